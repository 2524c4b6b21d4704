// One sponsor on the week's list, with the button that logs a mention as it's read.
import calls { CallError, Seen }
import icons { Icon }
import time { Date }
import widgets/toasts
import ../../share/calendar { minute_of, weekday_of }
import ../../share/wording
import ../../src/logs
import ../../src/on_air { Cue, Item, Logged }
import ./progress { Progress }
import ./terms_fields { conditions }

// The button takes no presses for this long after one, so that a double tap is one reading.
const double_tap_time = 500ms

pub view SponsorCard(item: Item, today: Date, may_log: Bool) {
  live left = item.tally.left()
  live make_ups = item.tally.make_ups_left()

  <li class="card sponsor-card" class.is-clear={item.cue is :read_now}>
    <header>
      <h2>{item.name}</h2>
      <span
        class="status cue"
        class.success={item.cue is :read_now}
        class.danger={item.cue is :no_time_left}
      >
        {cue_text(item.cue, today)}
      </span>
    </header>
    if not item.script.is_blank() { <blockquote>{item.script}</blockquote> }
    <div class="standing">
      <p class="figures">
        <strong>"{@left} left of {item.tally.owed()}"</strong>
        if @make_ups > 0 { <span class="badge warning">"{@make_ups} to make up"</span> }
        if item.due_today > 0 {
          <span class="muted end">"Aim for {item.due_today} more today"</span>
        }
      </p>
      <Progress tally={item.tally}/>
      <small class="muted">{conditions(item.terms)}</small>
      if 0 < item.room < @left {
        <small class="danger">"There's only room for {item.room} more this week."</small>
      }
    </div>
    if may_log {
      <button
        class.primary={item.cue is :read_now}
        aria-label="I just read {item.name}"
        on.click={
          log_reading(item, Clock.now())
          await sleep(double_tap_time)
        }
      >
        <Icon name={icons.mic}/>
        "I just read this"
      </button>
    }
  </li>
}

fn cue_text(cue: Cue, today: Date) -> Text {
  match cue {
    :read_now => "Counts now"
    :wait_until(slot) if slot.weekday == weekday_of(today) =>
      "Wait until {wording.clock(slot.minute)}"
    :wait_until(slot) => "Wait until {slot.weekday.short} {wording.clock(slot.minute)}"
    :no_time_left => "No hours left"
    :done => "Done for the week"
  }
}

// After a lost reply, the page takes the next press for another try at that call, unless it comes
// from an action that queues. So this one does, and the tap's Undo is part of it. Each tap has a
// queue to itself, so that one made in an outage fails, and isn't sent hours after it was read.
action log_reading(item: Item, tapped_at: Moment) {
  queue if running for tapped_at

  logged = await Server.on_air.read_now(item.sponsor_id) catch error {
    fate = if error.kind is :uncertain | :failed {
      "may or may not have been saved. Please check your log."
    } else {
      "wasn't logged. {error.message}"
    }

    fail CallError { ..error, message: "That tap for {item.name} {fate}" }
  }

  await offer_undo(item.name, logged)
}

fn offer_undo(name: Str, logged: Logged) {
  news = "Logged {name} at {wording.clock(minute_of(logged.entry.reading.time))}."
  verdict = if logged.ruling.counts {
    "It should count."
  } else {
    "It won't count. {logged.ruling.reason}"
  }

  if await toasts.show_with_button(
    "{news} {verdict} That goes by {wording.forecast_logs}.",
    "Undo",
    kind: if logged.ruling.counts { :success } else { :warning },
  ) {
    // allow(unchecked-edit): this is the entry as it was logged, and no refresh changes it.
    await Server.logs.remove_mention(logged.log_id, Seen.of(logged.entry))
  }
}
