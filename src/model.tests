// A slow, plain account of counting and charging, from NOTES.md. It shares no code with the app, so
// keep it that way. Weeks are numbered from 0, and minutes from the start of week 0.
import ../share/sample_terms { drive_time, span }
import ../share/terms { Terms }
import ../share/calendar { Weekday }

pub const week_count = 4
const day_length = 24 * 60
pub const week_length = 7 * day_length

// There are few of each thing, so that they often meet.
pub type Brand = tires | bagels
pub type WeekNumber = Int where 0 <= it < week_count
pub type SmallNumber = Int where 0 <= it <= 3

pub table Plan | gap: Int {
  rush_hours   | 30
  any_time     | 40
  once_a_day   | 1440
}

pub table Spot    | day: Int | minute: Int {
  monday_midnight | 0        | 0
  monday_0020     | 0        | 20
  monday_0559     | 0        | 5 * 60 + 59
  monday_0600     | 0        | 6 * 60
  monday_0629     | 0        | 6 * 60 + 29
  monday_0630     | 0        | 6 * 60 + 30
  friday_1859     | 4        | 18 * 60 + 59
  friday_1900     | 4        | 19 * 60
  sunday_0600     | 6        | 6 * 60
  sunday_2320     | 6        | 23 * 60 + 20
  sunday_2340     | 6        | 23 * 60 + 40
}

pub fn Spot.in_week(self, week: Int) -> Int { week * week_length + @day * day_length + @minute }

// Of two for the same brand and week, the later replaces the earlier.
pub data Pledge { brand: Brand, from: WeekNumber, per_week: SmallNumber, plan: Plan }

pub data Heard { brand: Brand, minute: Int }

// `counted` has the minutes of the mentions that counted.
pub data Figures { promised: Int, carried_in: Int, counted: List<Int>, lapsed: Int, shortfall: Int }

// The pledge as the app is told it.
pub fn Pledge.terms(self) -> Terms {
  if @plan is :rush_hours { return drive_time(@per_week) }
  days = Weekday.all.map(it => it)
  Terms { per_week: @per_week, days, hours: [span("00:00", "00:00")], gap: @plan.gap }
}

fn Plan.allows(self, minute: Int) -> Bool {
  (day, hour) = (minute / day_length % 7, minute / 60 % 24)
  self is not :rush_hours or (day < 5 and hour is 6..=9 | 15..=18)
}

// Lives through the weeks with a queue of the mentions that are owed, each marked with the week
// that promised it. The newest is paid first.
pub fn lived_through(brand: Brand, pledges: [Pledge], heard: [Heard]) -> List<Figures> {
  var weeks = List<Figures>(), owed = List<Int>(), all_counted = List<Int>()
  var standing: Pledge? = none
  minutes = heard.filter(it => it.brand == brand).map(it => it.minute).sorted()
  for week in 0..week_count {
    for pledge in pledges {
      if pledge.brand == brand and pledge.from == week { standing = pledge }
    }

    (promised, carried_in) = (standing?.per_week else 0, owed.size)
    owed.grow_by(promised, week)
    var counted = List<Int>()
    for minute in minutes.filter(it => it / week_length == week) {
      plan = standing?.plan else continue
      if promised + carried_in == 0 or not plan.allows(minute) { continue }
      if all_counted.any(earlier => minute - earlier < plan.gap) { continue }
      all_counted.push(minute)
      counted.push(minute)
      _ = owed.pop()
    }

    lapsed = owed.count(promised_in => promised_in < week)
    owed.retain(promised_in => promised_in == week)
    weeks.push(Figures { promised, carried_in, counted, lapsed, shortfall: owed.size })
  }

  weeks
}

// A brand has at most one for a week.
pub data Tariff { brand: Brand, from: Int, cents: Int }

pub fn cents_in(tariffs: [Tariff], brand: Brand, week: Int) -> Int? {
  tariffs.filter(it => it.brand == brand and it.from <= week).max_by(it => it.from)?.cents
}

// Each mention that counted pays off one that's owed, at the price of the week that promised it.
pub fn charge_for(figures: Figures, week: Int, tariffs: [Tariff], brand: Brand) -> Int {
  var owed = List.filled(figures.carried_in, week - 1) + List.filled(figures.promised, week)
  var cents = 0
  for _ in figures.counted {
    promised_in = owed.pop() else continue
    cents += cents_in(tariffs, brand, promised_in) else 0
  }

  cents
}

test "the model itself, on four weeks that were worked out by hand" {
  pledges = [
    Pledge { brand: :tires, from: 0, per_week: 3, plan: :any_time },
    Pledge { brand: :tires, from: 2, per_week: 0, plan: :rush_hours },
  ]
  minutes = [
    Spot.sunday_2340.in_week(0),
    Spot.monday_midnight.in_week(1),
    Spot.monday_0020.in_week(1),
    Spot.monday_0559.in_week(2),
    Spot.monday_0600.in_week(2),
    Spot.monday_0600.in_week(3),
  ]
  expect lived_through(:tires, pledges, minutes.map(minute => Heard { brand: :tires, minute })) == [
    Figures { promised: 3, carried_in: 0, counted: [minutes[0]], lapsed: 0, shortfall: 2 },
    Figures { promised: 3, carried_in: 2, counted: [minutes[2]], lapsed: 2, shortfall: 2 },
    Figures { promised: 0, carried_in: 2, counted: [minutes[4]], lapsed: 1, shortfall: 0 },
    Figures { promised: 0, carried_in: 0, counted: [], lapsed: 0, shortfall: 0 },
  ]
}
