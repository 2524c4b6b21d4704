// The first screen.
import ../../src/account
import ../../src/station
import ./layout { Shell }
import ./station_screen { SetUp }

view HomeScreen() at "/" in Shell {
  live settings = await Server.station.settings()

  if @settings is some(settings) {
    <h1>{settings.name}</h1>
  } else {
    <SetUp/>
  }
}
