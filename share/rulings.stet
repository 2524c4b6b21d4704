// A verdict on a mention, in words.
import ./calendar { AirTime, weekday_of }
import ./counting { Verdict }
import ./terms { Terms }
import ./wording

// `reason` is empty for a mention that counts.
pub data Ruling { counts: Bool, label: Text, reason: Text }

pub fn explain(verdict: Verdict, time: AirTime, terms: Terms?) -> Ruling {
  nothing_owed = against("Not owed", "Nothing was owed to this sponsor that week.")
  promised = terms else return nothing_owed
  match verdict {
    :counted => Ruling { counts: true, label: "Counts", reason: "" }
    :no_promise => nothing_owed
    :wrong_day => against("Wrong day", "Their days are {wording.days(promised)}.")
    :outside_hours => against("Outside hours", "Their hours are {wording.hours(promised)}.")
    :too_soon(last) => against(
      "Too soon",
      "{since(last, time)} They need {wording.gap(promised.gap)} between mentions.",
    )
  }
}

fn against(label: Str, reason: Str) -> Ruling { Ruling { counts: false, label, reason } }

fn since(last: AirTime, time: AirTime) -> Text {
  minutes = time.instant - last.instant
  if minutes < 0 {
    return "One of last week's counted later than this, before the time zone was changed."
  }

  if minutes == 0 { return "Another counted in the same minute." }
  day = if last.day == time.day { "" } else { " on {weekday_of(last.day).long}" }
  "Only {wording.gap(minutes)} after the one that counted at {wording.clock(last.minute)}{day}."
}
