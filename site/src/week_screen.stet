// A week's results for every sponsor, and its logs.
import fields
import icons { Icon }
import time { Date }
import extra/data_table
import ../../share/basis { Basis }
import ../../share/calendar { monday_of, Week }
import ../../share/tally { Tally }
import ../../share/wording
import ../../src/station { Today }
import ../../src/weeks { Period, SponsorResult }
import ./close_week { CloseWeek }
import ./layout { Shell }
import ./logs_screen { LogTable }
import ./progress { Progress }
import ./week_parts { BasisSwitch, ForecastNotice, StageBadge, Totals }

view WeekScreen(of: Date? = none, edit basis: Basis = :accepted) at "/weeks" in Shell {
  live today = await Server.station.today()
  live report = await Server.weeks.report(of, @basis)
  live period = @report.period

  <title>{wording.week_dates(@period.week)}</title>
  <header>
    <hgroup>
      <h1>{wording.week_dates(@period.week)} " " <StageBadge period={@period}/></h1>
      if @period.stage is :closed(by) { <p>"Closed by {by}. These results are final."</p> }
    </hgroup>
    <WeekSteps week={@period.week} today={@today}/>
  </header>
  if @period.stage is :ended { <CloseWeek week={@period.week} key={@period.week}/> }
  <ForecastNotice period={@period} basis={@basis}/>
  <Totals tallies={@report.results.map(result => result.tally)} period={@period}/>
  <section>
    <header>
      <h2>"Sponsors"</h2>
      if @period.stage is not :closed(_) { <BasisSwitch basis={edit @basis}/> }
    </header>
    <Results results={@report.results} period={@period} basis={@basis}/>
  </section>
  <section>
    <h2>"Logs"</h2><LogTable logs={@report.logs} shows_reporter={true} key={@period.week}/>
  </section>
}

view WeekSteps(week: Week, today: Today) {
  <nav class="row screen-only" aria-label="Weeks">
    if week > today.first_week {
      <a class="button" href="/weeks?of={monday_of(week - 1)}">
        <Icon name={icons.chevron_left}/>"Earlier"
      </a>
    }
    if week < today.this_week {
      <a class="button" href="/weeks?of={monday_of(week + 1)}">
        "Later"<Icon name={icons.chevron_right}/>
      </a>
    }
  </nav>
}

data ResultRow { id: Text, name: Text, tally: Tally, not_counted: Int, left: Int }

ResultRow is fields.Fields

const columns = [
  data_table.column("name", "Sponsor"),
  data_table.column("progress", "Progress", has_data: false),
  data_table.column("tally.promised", "Promised"),
  data_table.column("tally.carried_in", "Carried in"),
  data_table.column("tally.counted", "Counted"),
  data_table.column("not_counted", "Not counted"),
  data_table.column("left", "Result", cell_class: "card-top"),
]

view Results(results: List<SponsorResult>, period: Period, basis: Basis) {
  live rows = results.map(it => ResultRow {
    id: it.id,
    name: it.name,
    tally: it.tally,
    not_counted: it.not_counted,
    left: it.tally.left(),
  })

  live table = data_table.table(@rows, row => row.id, columns)

  <data_table.Table
    table={@table}
    label="Results"
    class="results"
    empty="No sponsor was owed a mention in this week."
  >
    view cell(row, field) {
      match field {
        "name" => <a
          class="row-link"
          href="/weeks/{monday_of(period.week)}/{row.id}?basis={basis.name}"
        >
          {row.name}
        </a>
        "progress" => <Progress tally={row.tally}/>
        "left" => <Result tally={row.tally} is_running={period.stage is :running}/>
        else => "{@table.cell_text(row, field)}"
      }
    }
  </data_table.Table>
  if @table.page_count > 1 { <data_table.Footer table={@table}/> }
}

view Result(tally: Tally, is_running: Bool) {
  if tally.owed() == 0 {
    <span class="badge">"Not owed"</span>
  } else if tally.left() == 0 {
    <span class="badge success">"Met"</span>
  } else if is_running {
    <span class="badge">"{tally.left()} left"</span>
  } else {
    if tally.lapsed() > 0 {
      <span class="badge danger">"{tally.lapsed()} lapsed"</span> " "
    }
    if tally.shortfall() > 0 {
      <span class="badge warning">"{tally.shortfall()} to make up"</span>
    }
  }
}
