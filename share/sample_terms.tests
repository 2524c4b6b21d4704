// Promises and times for the tests in share/ and src/ to use.
import time { TimeOfDay }
import ./calendar { Weekday }
import ./terms { PerWeek, Span, Terms }

// Reads a time such as "07:30".
pub fn clock(text: Str) -> TimeOfDay { TimeOfDay.parse(text) else panic("that isn't a time") }

pub fn span(from: Str, until: Str) -> Span { Span { from: clock(from), until: clock(until) } }

// Weekdays from 6 to 10 in the morning and 3 to 7 in the afternoon, half an hour apart.
pub fn drive_time(per_week: PerWeek) -> Terms {
  Terms {
    per_week,
    days: [:monday, :tuesday, :wednesday, :thursday, :friday],
    hours: [span("06:00", "10:00"), span("15:00", "19:00")],
    gap: 30,
  }
}

pub fn around_the_clock(gap: Int) -> Terms {
  Terms { per_week: 2, days: Weekday.all.map(it => it), hours: [span("00:00", "00:00")], gap }
}
