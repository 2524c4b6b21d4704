// One log, for its reporter to fill in and hand in, or for a coordinator to decide on.
import icons { Icon }
import ../../share/wording
import ../../src/log_lists
import ../../src/log_views { HistoryLine, LogDetail }
import ./badges { StatusBadge }
import ./layout { BackLink, Shell }
import ./log_actions { Decide, Delete, HandIn }
import ./mention_lines { AddMentionForm, MentionLine }

view LogScreen(id: Text) at "/logs/{id}" in Shell {
  live log = await Server.log_views.one(id)
  live to_do = await Server.log_lists.to_do()
  live others = @to_do.filter(other => other.id != id)

  <title>"Log for {wording.short_day(@log.day)}"</title>
  <BackLink href="/logs">"Logs"</BackLink>
  <header>
    <hgroup>
      <h1>{wording.long_day(@log.day)} " " <StatusBadge status={@log.status}/></h1>
      <p>{summary(@log)}</p>
    </hgroup>
    if @others.first() is some(next) {
      <a class="button" href="/logs/{next.id}">
        "Next log ({@others.size} waiting)"<Icon name={icons.arrow_right}/>
      </a>
    }
  </header>
  <Notice log={@log}/>
  <div class="log">
    <div class="stack">
      if @log.allowed.has(:change) { <AddMentionForm log={@log}/> }
      if @log.lines.is_empty() { <p class="empty">"There are no mentions in this log."</p> }
      <ul class="mentions" aria-label="Mentions">
        for line in @log.lines key line.entry.id { <MentionLine log={@log} line={line}/> }
      </ul>
      if @log.status is not :accepted and not @log.is_week_closed and not @log.lines.is_empty() {
        <p class="muted footnote forecast">
          if @log.is_skipped_by_forecast {
            "This is a forecast, as if this log were handed in now. It also goes by {wording.forecast_logs}. The list leaves these mentions out until they're handed in."
          } else {
            "This is a forecast. It goes by {wording.forecast_logs}, so it may change once this log is accepted."
          }
        </p>
      }
    </div>
    <aside class="stack">
      if @log.allowed.has(:change) { <HandIn log={@log}/> }
      if @log.allowed.has(:delete) { <Delete log={@log}/> }
      if @log.allowed.has(:send_back) { <Decide log={@log}/> }
      if not @log.history.is_empty() { <History lines={@log.history}/> }
    </aside>
  </div>
}

fn summary(log: LogDetail) -> Text {
  read = "{log.reporter} · {log.lines.size.with_noun("mention", "mentions")}"
  counted = log.lines.count(line => line.ruling?.counts == true)
  if log.status is :accepted { return "{read} · {counted} counted" }
  if log.is_week_closed or log.lines.is_empty() { read } else { "{read} · {counted} should count" }
}

view Notice(log: LogDetail) {
  if log.is_week_closed and log.status is not :accepted {
    <p class="alert warning">
      "The week was closed before this log was accepted, so nothing in it counts."
    </p>
  } else if log.is_week_closed {
    <p class="alert">"The week has been closed, so this log is final."</p>
  } else if log.status is :returned and log.history.last() is some(step) {
    <p class="alert danger">"{step.by} returned this log: “{step.note}”"</p>
  } else if log.has_changed_since_handed_in and not log.lines.is_empty() {
    <p class="alert warning">
      "This log has changed since it was handed in, so it has to be handed in again."
    </p>
  }
}

view History(lines: List<HistoryLine>) {
  <h2>"History"</h2>
  <ol class="history">
    for i, line in lines.reversed() key i {
      <li>
        <span>"{line.status.label} by {line.by}"</span>
        <small>"{wording.short_day(line.time.day)}, {wording.clock(line.time.minute)}"</small>
        if not line.note.is_blank() { <q>{line.note}</q> }
      </li>
    }
  </ol>
}
