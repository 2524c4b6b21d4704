// The first screen.
import ../../share/wording
import ../../src/account
import ../../src/station
import ./layout { Shell }
import ./station_screen { SetUp }

view HomeScreen() at "/" in Shell {
  live overview = await Server.station.overview()

  if @overview is some(overview) {
    <h1>{wording.week_dates(overview.this_week)}</h1>
  } else {
    <SetUp/>
  }
}
