// How dates and times are written, in the same way on the page and in the server's refusals.
import time { Date }
import ./calendar { Week }

// As in "Mar 1".
pub fn month_and_day(day: Date) -> Text { "{time.month_names[day.month - 1][..3]} {day.day}" }

// As in "Mar 1 – Mar 7, 2027".
pub fn week_dates(week: Week) -> Text {
  (monday, sunday) = (calendar.monday_of(week), calendar.day_in(week, :sunday))
  "{month_and_day(monday)} – {month_and_day(sunday)}, {sunday.year}"
}

expect week_dates(2983) == "Mar 1 – Mar 7, 2027"
expect week_dates(2974) == "Dec 28 – Jan 3, 2027"
