// The logs that are waiting for this person, and a table of all that they may see.
import calls { Seen }
import fields
import icons { Icon }
import router
import time { Date }
import extra/data_table { FilterOption }
import widgets/dialog
import widgets/toasts
import ../../share/calendar { monday_of }
import ../../share/log_status { Status }
import ../../share/wording
import ../../src/account
import ../../src/doubts { Doubt }
import ../../src/log_lists { Summary, Waiting }
import ../../src/logs
import ../../src/review
import ../../src/station { Today }
import ./badges { StatusBadge }
import ./layout { Shell }

view LogsScreen() at "/logs" in Shell {
  live me = await Server.account.me()
  live today = await Server.station.today()
  live cards = await Server.log_lists.cards()
  live recent = await Server.log_lists.recent()

  <title>"Logs"</title>
  <header>
    <h1>
      if @me.is_coordinator { "Logs" } else { "Your logs" }
    </h1>
    if not @me.is_coordinator { <StartForm today={@today}/> }
  </header>
  if @me.is_coordinator {
    <ToDecide logs={@cards.to_decide}/>
  }
  if not @me.is_coordinator or not @cards.to_hand_in.is_empty() {
    <ToHandIn logs={@cards.to_hand_in}/>
  }
  <section>
    <h2>
      if @me.is_coordinator { "Recent logs" } else { "All your logs" }
    </h2>
    <LogTable logs={@recent} shows_reporter={@me.is_coordinator}/>
  </section>
}

view StartForm(today: Today) {
  <form
    class="row"
    on.submit={
      id = await Server.logs.start(form)
      router.push("/logs/{id}")
    }
  >
    <div>
      <select name="day" aria-label="Day of the log">
        for day in monday_of(today.first_open_week).through(today.date).reversed()
            key day.day_number() {
          <option value="{day}">
            if day == today.date { "Today" } else { "{wording.short_day(day)}" }
          </option>
        }
      </select>
    </div>
    <button class="primary"><Icon name={icons.plus}/>"Start a log"</button>
  </form>
}

view ToDecide(logs: List<Waiting>) {
  live clean = logs.filter(log => log.doubts.is_empty())

  fn accept_clean(asked: List<Waiting>) {
    (count, mentions) = (asked.size, asked.sum(log => log.summary.mention_count))
    is_confirmed = await dialog.confirm(
      "Accept {count.with_noun("log", "logs")} with {mentions.with_noun("mention", "mentions")}?",
      detail: "A log can still be returned until its week is closed.",
      accept: "Accept",
    )

    if not is_confirmed { return }

    // allow(unchecked-edit): the question was about just these, so a later log needn't stop them.
    await Server.review.accept_clean(Seen.of(asked.map(log => log.stamp)))
    toasts.show("Accepted {count.with_noun("log", "logs")}", kind: :success)
  }

  <section>
    <h2>"Waiting for your decision"</h2>
    if not @clean.is_empty() {
      <div class="row">
        <button class="primary" on.click={await accept_clean(@clean)}>
          <Icon name={icons.check_check}/>
          "Accept {@clean.size.with_noun("clean log", "clean logs")}"
        </button>
      </div>
    }
    if logs.is_empty() { <p class="muted">"Nothing is waiting for you."</p> }
    <ul class="log-cards">
      for log in logs key log.stamp.id { <LogCard log={log.summary} doubts={log.doubts}/> }
    </ul>
  </section>
}

view ToHandIn(logs: List<Summary>) {
  <section>
    <h2>"Still to hand in"</h2>
    if logs.is_empty() { <p class="muted">"Nothing is waiting for you."</p> }
    <ul class="log-cards">
      for log in logs { <LogCard log={log} doubts={none}/> }
    </ul>
  </section>
}

// `doubts` is none for a log of one's own.
view LogCard(log: Summary, doubts: read List<Doubt>?) {
  <li>
    <a class="card" href="/logs/{log.id}">
      <strong>{wording.short_day(log.day)}</strong>
      <StatusBadge status={log.status}/>
      if doubts is not none { <span>{log.reporter}</span> }
      <small class="muted">
        "{log.mention_count.with_noun("mention", "mentions")} · {times_of(log)}"
      </small>
      if doubts is some(found) {
        <div class="row doubts">
          if found.is_empty() { <span class="badge success">"Clean"</span> }
          for i, doubt in found key i { <span class="badge warning">{label_of(doubt)}</span> }
        </div>
      }
    </a>
  </li>
}

fn label_of(doubt: Doubt) -> Text {
  match doubt {
    :wont_count(mentions) => "{mentions} won't count"
    :has_note => "Has a note"
    :was_returned => "Was returned"
  }
}

fn times_of(log: Summary) -> Text {
  (some(first), some(last)) = (log.first_minute, log.last_minute) else return "–"
  if first == last {
    wording.clock(first)
  } else {
    "{wording.clock(first)} – {wording.clock(last)}"
  }
}

data LogRow { id: Text, day: Date, reporter: Text, times: Text, status: Status, mentions: Int }

LogRow is fields.Fields

pub view LogTable(logs: List<Summary>, shows_reporter: Bool) {
  live rows = logs.map(log => LogRow {
    id: log.id,
    day: log.day,
    reporter: log.reporter,
    times: times_of(log),
    status: log.status,
    mentions: log.mention_count,
  })

  live columns = [
    data_table.column("day", "Day"),
    data_table.column("reporter", "Reporter", filter: true, hidden: not shows_reporter),
    data_table.column("status", "Status", options: Status.all.map(it => FilterOption {
      value: it.name,
      label: it.label,
    })),
    data_table.column("times", "Times", sortable: false),
    data_table.column("mentions", "Mentions"),
  ]
  live table = data_table.table(@rows, row => row.id, @columns)

  <div class="stack">
    if logs.size > 1 {
      <div class="row">
        if shows_reporter { <data_table.Filter table={@table} field="reporter"/> }
        <data_table.Filter table={@table} field="status"/>
      </div>
    }
    <data_table.Table table={@table} label="Logs" empty="There are no logs yet.">
      view cell(row, field) {
        match field {
          "day" => <a class="row-link" href="/logs/{row.id}">{wording.short_day(row.day)}</a>
          "status" => <StatusBadge status={row.status}/>
          else => "{@table.cell_text(row, field)}"
        }
      }
    </data_table.Table>
    if @table.page_count > 1 { <data_table.Footer table={@table}/> }
  </div>
}
