// The button that closes a week, with all that closing it would settle.
import calls
import fields
import icons { Icon }
import extra/data_table
import widgets/dialog
import ../../share/calendar { Week }
import ../../share/wording
import ../../src/closing { Cause, Closing, LeftOut }
import ./tables { on_one_page }

pub view CloseWeek(week: Week) {
  live readiness = Server.closing.readiness(week)

  match @readiness {
    some(:ready(closing)) => <ReadyToClose closing={closing}/>
    some(:blocked(reason)) => <p class="alert warning">{reason}</p>
    none => {}
  }
}

// The confirmation draws the same `closing` that it sends, which the server refuses if it's stale.
view ReadyToClose(closing: Closing) {
  live decision = calls.deciding_on(closing)
  var is_asking = false

  <div class="card stack closing screen-only">
    <div class="row">
      <p>{consequences(closing)}</p>
      <button class="primary" on.click={@is_asking = true}>
        <Icon name={icons.lock}/>
        "Close the week"
      </button>
    </div>
    if not closing.left_out.is_empty() { <LeftOutLogs logs={closing.left_out} has_links={true}/> }
  </div>
  if @is_asking {
    <dialog.AlertDialog
      aria-label="Close this week for good?"
      class="last-question"
      on.close={@is_asking = false}
    >
      <form on.submit={await Server.closing.close(@decision.seen)}>
        // With the focus on a button, a long list would open at its end.
        <h2 tabindex="-1" autofocus>"Close this week for good?"</h2>
        <p>{consequences(closing)}</p>
        if not closing.left_out.is_empty() {
          <LeftOutLogs logs={closing.left_out} has_links={false}/>
        }
        <footer>
          <button class="primary">"Close it"</button>
          <button type="button" on.click={@is_asking = false}>"Cancel"</button>
        </footer>
      </form>
    </dialog.AlertDialog>
  }
}

fn consequences(closing: Closing) -> Text {
  carried = closing.tallies.sum(tally => Int(tally.shortfall()))
  lapsed = closing.tallies.sum(tally => tally.lapsed())
  var text = "Closing carries {carried.with_noun("mention", "mentions")} into the next week."
  if lapsed > 0 {
    text.add(" {lapsed.with_noun("make-up", "make-ups")} will lapse.")
  }

  text
}

data LeftOutRow { id: Text, day: Text, reporter: Text, mentions: Int, why: Text }

LeftOutRow is fields.Fields

const columns = [
  data_table.column("day", "Day", sortable: false),
  data_table.column("reporter", "Reporter", sortable: false),
  data_table.column("mentions", "Mentions", sortable: false),
  data_table.column("why", "Why", sortable: false),
]

view LeftOutLogs(logs: List<LeftOut>, has_links: Bool) {
  live rows = logs.map(log => LeftOutRow {
    id: log.stamp.id,
    day: wording.short_day(log.day),
    reporter: log.reporter,
    mentions: log.mentions,
    why: label_of(log.cause),
  })

  live table = data_table.table(@rows, row => row.id, columns, on_one_page(logs.size))

  <p class="alert warning">
    "{logs.size.with_noun("log", "logs")} will be left out. These mentions will never count or be billed."
  </p>
  <data_table.Table table={@table} label="Logs that will be left out">
    view cell(row, field) {
      match field {
        "day" if has_links => <a class="row-link" href="/logs/{row.id}">{row.day}</a>
        else => "{@table.cell_text(row, field)}"
      }
    }
  </data_table.Table>
}

fn label_of(cause: Cause) -> Str {
  match cause {
    :never_handed_in => "Never handed in"
    :changed => "Changed since it was handed in"
    :returned => "Returned"
  }
}
