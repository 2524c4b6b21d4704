// One sponsor on the week's list, with the button that logs a mention as it's read.
import calls { Seen }
import icons { Icon }
import time { Date }
import widgets/toasts
import ../../share/calendar { minute_of, weekday_of }
import ../../share/wording
import ../../src/logs
import ../../src/on_air { Cue, Item, Logged }
import ./progress { Progress }
import ./terms_fields { conditions }

pub view SponsorCard(item: Item, today: Date, may_log: Bool) {
  live left = item.tally.left()
  live make_ups = item.tally.lapsed()

  <li class="card sponsor-card" class.is-clear={item.cue is :read_now}>
    <header>
      <h2>{item.name}</h2>
      <span
        class="status cue"
        class.success={item.cue is :read_now}
        class.danger={item.cue is :no_time_left}
      >
        {cue_text(item.cue, today)}
      </span>
    </header>
    if not item.script.is_blank() { <blockquote>{item.script}</blockquote> }
    <div class="standing">
      <p class="figures">
        <strong>"{@left} left of {item.tally.owed()}"</strong>
        if @make_ups > 0 { <span class="badge warning">"{@make_ups} to make up"</span> }
        if item.due_today > 0 {
          <span class="muted end">"Aim for {item.due_today} more today"</span>
        }
      </p>
      <Progress tally={item.tally}/>
      <small class="muted">{conditions(item.terms)}</small>
      if 0 < item.room < @left {
        <small class="danger">"There's only room for {item.room} more this week."</small>
      }
    </div>
    if may_log {
      <button
        class.primary={item.cue is :read_now}
        aria-label="I just read {item.name}"
        on.click={offer_undo(item.name, await Server.on_air.read_now(item.sponsor_id))}
      >
        <Icon name={icons.mic}/>
        "I just read this"
      </button>
    }
  </li>
}

fn cue_text(cue: Cue, today: Date) -> Text {
  match cue {
    :read_now => "Counts now"
    :wait_until(slot) if slot.weekday == weekday_of(today) =>
      "Wait until {wording.clock(slot.minute)}"
    :wait_until(slot) => "Wait until {slot.weekday.short} {wording.clock(slot.minute)}"
    :no_time_left => "No hours left"
    :done => "Done for the week"
  }
}

action offer_undo(name: Text, logged: Logged) {
  overlap if running

  news = "Logged {name} at {wording.clock(minute_of(logged.entry.reading.time))}."
  verdict = if logged.ruling.counts {
    "It should count."
  } else {
    "It won't count. {logged.ruling.reason}"
  }

  if await toasts.show_with_button(
    "{news} {verdict} That goes by {wording.forecast_logs}.",
    "Undo",
    kind: if logged.ruling.counts { :success } else { :warning },
  ) {
    // allow(unchecked-edit): this is the entry as it was logged, and no refresh changes it.
    await Server.logs.remove_mention(logged.log_id, Seen.of(logged.entry))
  }
}
