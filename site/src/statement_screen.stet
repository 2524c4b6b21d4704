// One sponsor's week, to read, print or download.
import csv
import fields
import icons { Icon }
import time { Date }
import extra/data_table
import ../../share/basis { Basis }
import ../../share/calendar { monday_of }
import ../../share/wording
import ../../src/statements { Aired, Statement }
import ./badges { result_label, RulingBadge }
import ./layout { BackLink, Shell }
import ./print_and_download { PrintAndDownload }
import ./tables { on_one_page }
import ./terms_fields { conditions }
import ./timeline { Timeline }
import ./week_parts { BasisSwitch, ForecastNotice, is_forecast, StageBadge, Totals }

view StatementScreen(
  day: Date,
  sponsor_id: Text,
  edit basis: Basis = :accepted,
) at "/weeks/{day}/{sponsor_id}" in Shell {
  live statement = await Server.statements.one(day, sponsor_id, @basis)
  live period = @statement.period
  live is_closed = @period.stage is :closed(_)

  <title>"{@statement.sponsor}, {wording.week_dates(@period.week)}"</title>
  <BackLink href="/weeks?of={day}&basis={@basis.name}">"All sponsors"</BackLink>
  <header>
    <hgroup>
      <h1>{@statement.sponsor} " " <StageBadge period={@period}/></h1>
      <p>
        {wording.week_dates(@period.week)}
        if @statement.terms is some(terms) { " · {conditions(terms)}" }
      </p>
    </hgroup>
    <div class="row screen-only">
      if @statement.invoice is some(number) {
        <a class="button" href="/invoices/{number}">
          <Icon name={icons.receipt}/>"Invoice {number}"
        </a>
      }
      <PrintAndDownload
        name={file_name(@statement, @basis)}
        make_csv={() => spreadsheet(@statement)}
      />
    </div>
  </header>
  <ForecastNotice period={@period} basis={@basis}/>
  <Totals tallies={[@statement.tally]} period={@period}/>
  <section>
    <header>
      <h2>"As aired"</h2>
      if not @is_closed { <BasisSwitch basis={edit @basis}/> }
    </header>
    if @statement.terms is some(terms) { <Timeline terms={terms} mentions={@statement.mentions}/> }
    <Mentions mentions={@statement.mentions}/>
  </section>
}

data MentionRow { when: Text, aired: Aired }

MentionRow is fields.Fields

// The rows stay in time order, since each one's reason depends on those before it.
const columns = [
  data_table.column("when", "Read at", sortable: false),
  data_table.column("aired.reporter", "Reporter", sortable: false),
  data_table.column("result", "Result", cell_class: "card-top", has_data: false),
  data_table.column("why", "Why", cell_class: "wrap", has_data: false),
]

view Mentions(mentions: List<Aired>) {
  live rows = mentions.map(aired => MentionRow {
    when: "{wording.short_day(aired.time.day)}, {wording.clock(aired.time.minute)}",
    aired,
  })

  live table = data_table.table(@rows, row => row.aired.id, columns, on_one_page(mentions.size))

  <data_table.Table
    table={@table}
    label="Mentions"
    class="aired"
    empty="Nobody has logged a mention for this week."
  >
    view cell(row, field) {
      match field {
        "when" => <a class="row-link" href="/logs/{row.aired.log_id}">{row.when}</a>
        "result" => <RulingBadge ruling={row.aired.ruling} status={row.aired.status}/>
        "why" => "{reason_for(row.aired)}"
        else => "{@table.cell_text(row, field)}"
      }
    }
  </data_table.Table>
}

fn reason_for(aired: Aired) -> Text {
  if aired.ruling is some(ruling) { return ruling.reason }
  match aired.status {
    :handed_in => "Its log is waiting for a decision."
    :returned => "Its log was returned."
    else => "Its log wasn't handed in."
  }
}

fn file_name(statement: Statement, basis: Basis) -> Text {
  suffix = if is_forecast(statement.period, basis) { " forecast" } else { "" }
  "{statement.sponsor} {monday_of(statement.period.week)}{suffix}"
}

fn spreadsheet(statement: Statement) -> Text {
  var sheet =
    csv.Writer.for_people(',', [:words, :general, :general, :words, :words, :words, :words])
  sheet.write_row(["Sponsor", "Day", "Time", "Reporter", "Log", "Result", "Why"])
  for aired in statement.mentions {
    row: List<Text> = [
      statement.sponsor,
      "{aired.time.day}",
      wording.clock(aired.time.minute),
      aired.reporter,
      aired.status.label,
      result_label(aired.ruling, aired.status),
      reason_for(aired),
    ]
    sheet.write_row(row)
  }

  sheet.take_text()
}
