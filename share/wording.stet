// How dates, times and terms are written, in the same way on the page and in the server's refusals.
import time { Date }
import ./calendar { Week, Weekday }
import ./terms { Terms }

// Every forecast says what it goes by, in these words.
pub const forecast_logs = "accepted logs, handed-in logs and this week's drafts"

pub const forecast_skips =
  "It leaves out returned logs, and drafts of a week that has ended, until they're handed in."

// Either the page or the server may be the one to notice.
pub const previews_changed = "Nothing was issued. Since you saw these previews, someone has changed a price or a name, closed a week, or issued or voided an invoice. Check the new figures."

// As in "Mar 1".
pub fn month_and_day(day: Date) -> Text { "{time.month_names[day.month - 1][..3]} {day.day}" }

// As in "Mon, Mar 1".
pub fn short_day(day: Date) -> Text { "{calendar.weekday_of(day).short}, {month_and_day(day)}" }

// As in "Monday, Mar 1".
pub fn long_day(day: Date) -> Text { "{calendar.weekday_of(day).long}, {month_and_day(day)}" }

// As in "Mar 1, 2027".
pub fn full_day(day: Date) -> Text { "{month_and_day(day)}, {day.year}" }

// A week's Monday, in the same way.
pub fn first_day(week: Week) -> Text { full_day(calendar.monday_of(week)) }

// As in "Mar 1 – Mar 7, 2027". New Year's week gets just its Sunday's year, which is clear enough.
pub fn week_dates(week: Week) -> Text {
  (monday, sunday) = (calendar.monday_of(week), calendar.day_in(week, :sunday))
  "{month_and_day(monday)} – {month_and_day(sunday)}, {sunday.year}"
}

// As in "Feb 1 – Feb 28, 2027". A period may be over a year long, so unlike `week_dates`, this
// gives both years if they differ, even for one week.
pub fn billing_period(from: Week, through: Week) -> Text {
  (monday, sunday) = (calendar.monday_of(from), calendar.day_in(through, :sunday))
  start = if monday.year == sunday.year { month_and_day(monday) } else { full_day(monday) }
  "{start} – {full_day(sunday)}"
}

// As in "7:05 am". The end of the day is written as the midnight that it is.
pub fn clock(minute: Int) -> Text {
  hour = minute / 60 % 24
  "{(hour + 11) % 12 + 1}:{(minute % 60).zero_pad(2)} {if hour < 12 { "am" } else { "pm" }}"
}

// As in "45 min" or "1 h 30 min".
pub fn gap(minutes: Int) -> Text {
  if minutes < 60 { return "{minutes} min" }
  if minutes % 60 == 0 { "{minutes / 60} h" } else { "{minutes / 60} h {minutes % 60} min" }
}

// As in "Mon–Fri" or "Mon, Wed".
pub fn days(terms: Terms) -> Text {
  chosen = Weekday.all.filter(weekday => terms.days.has(weekday))
  (some(first), some(last)) = (chosen.first(), chosen.last()) else return ""
  if chosen.size == 7 { return "Every day" }
  is_run = chosen.size > 2 and Int(last) - Int(first) + 1 == chosen.size
  if is_run {
    "{first.short}–{last.short}"
  } else {
    chosen.map(weekday => weekday.short).join(", ")
  }
}

// As in "6–10 am, 3:30–7 pm".
pub fn hours(terms: Terms) -> Text {
  terms.hours
    .sorted_by(span => span.start())
    .map(span => between(span.start(), span.end()))
    .join(", ")
}

fn between(start: Int, end: Int) -> Text {
  if end - start == calendar.minutes_per_day { return "all day" }
  (from, until) = (clock(start).replace(":00", ""), clock(end).replace(":00", ""))
  if end == calendar.minutes_per_day { return "{from}–midnight" }
  if (start < 12 * 60) == (end < 12 * 60) { "{from.cut(' ').0}–{until}" } else { "{from}–{until}" }
}
