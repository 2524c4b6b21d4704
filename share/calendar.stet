// Weeks, days and times as the station's own clock shows them. A week runs from Monday to Sunday.
import time { Date, TimeOfDay }

// Weeks are numbered from the one that 1970 began in, so the next week is `week + 1`.
pub type Week = Int where true

pub const minutes_per_day = 24 * 60

// A time of day, in minutes after midnight.
pub type Minute = Int where 0 <= it < minutes_per_day

pub table Weekday | short: Str | long: Str {
  monday          | "Mon"      | "Monday"
  tuesday         | "Tue"      | "Tuesday"
  wednesday       | "Wed"      | "Wednesday"
  thursday        | "Thu"      | "Thursday"
  friday          | "Fri"      | "Friday"
  saturday        | "Sat"      | "Saturday"
  sunday          | "Sun"      | "Sunday"
}

// 1970 began on a Thursday, three days into its week.
pub fn week_of(day: Date) -> Week {
  claim day.day_number() == result * 7 - 3 + (day.weekday() - 1)

  (day.day_number() + 3).floor_div(7)
}

pub fn day_in(week: Week, weekday: Weekday) -> Date {
  Date.from_day_number(week * 7 - 3 + Int(weekday))
}

pub fn monday_of(week: Week) -> Date { day_in(week, :monday) }

pub fn weekday_of(day: Date) -> Weekday {
  claim day_in(week_of(day), result) == day

  Weekday.all[day.weekday() - 1]
}

// Logs and promises go by whole minutes, so this drops the seconds.
pub fn minute_of(clock: TimeOfDay) -> Minute { clock.hour * 60 + clock.minute }

pub fn clock_at(minute: Minute) -> TimeOfDay {
  TimeOfDay { hour: minute / 60, minute: minute % 60, second: 0, ms: 0 }
}

// Minutes since 1970 began in UTC.
pub type Instant = Int where -1 << 40 <= it <= 1 << 40

// When a mention was read. Hours go by the `day` and `minute` on the station's clock. Order and
// gaps go by the `instant`, so that they're still right on the night that clocks change.
pub data AirTime { day: Date, minute: Minute, instant: Instant }

pub fn instant_of(moment: Moment) -> Instant { moment.ms().floor_div(60_000) }

test "every day is in the week of its Monday" (day_number: u16) {
  day = Date.from_day_number(day_number)
  expect monday_of(week_of(day)) == day.monday()
  expect day_in(week_of(day), weekday_of(day)) == day
}
