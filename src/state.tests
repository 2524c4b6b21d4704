// These tests break each rule in `State.rules` on purpose. The mutations never do, so nothing else
// would notice if a rule were weakened or removed.
import ../share/terms { drive_time }

const this_week = 2983
const now = calendar.monday_of(this_week).start_of_day() + 9h

// Cleo is a coordinator, and everyone else is a reporter.
fn is_allowed(user_id: Str, at: Moment = now, make_edit: fn(edit State)) -> Bool {
  before = sample_state()
  role = if user_id == "cleo" { Role.coordinator } else { Role.reporter }
  var after = copy before, tx = saved_state.fake_tx(user_id, at, role.rank())
  make_edit(edit after)
  saved_state.run_rules(before, after, edit tx)
  tx.broken_rule is none
}

fn sample_state() -> State {
  var sample = State { station: sample_station() }
  sample.sponsors.insert("tires", Sponsor { name: "Tires", script: "" })
  sample.promises.insert(("tires", this_week - 1), Promise { terms: drive_time(5) })
  for status in Status.all { sample.logs.insert(status.name, anns_log(status)) }
  sample.logs.insert("closed", anns_log(:draft, week: this_week - 1))
  sample.closed_weeks.insert(this_week - 1, closed_with(carried_in: 0))
  sample
}

// A week that falls 2 short, if nothing is carried into it.
fn closed_with(carried_in: Int, sponsor_id: Str = "tires") -> ClosedWeek {
  var outcomes = Map<Text, Outcome>()
  outcomes[sponsor_id] = Outcome {
    tally: Tally { promised: 5, carried_in, counted: 3 },
    last_counted: none,
  }

  ClosedWeek { by: "cleo", at: now, outcomes }
}

// A log for Monday, with one mention.
fn log_at(
  status: Status,
  minute: Int = 420,
  week: Week = this_week,
  sponsor_id: Str = "tires",
) -> Log {
  day = calendar.monday_of(week)
  time = AirTime { day, minute, instant: instant_of(day.start_of_day()) + minute }
  Log { day, week, status, mentions: [Mention { id: "1", sponsor_id, time }] }
}

fn anns_log(status: Status, minute: Int = 420, week: Week = this_week) -> Private<Log> {
  Private("ann", log_at(status, minute, week))
}

// The sample has one of Ann's logs under the name of each status.
fn may_put(user_id: Str, id: Str, log: Private<Log>) -> Bool {
  is_allowed(user_id, current => current.logs.put(id, log))
}

fn sample_station() -> Station {
  Station { name: "KTRF", zone: "UTC", first_week: this_week - 1, first_open_week: this_week }
}

test "only a coordinator sets someone else's name" {
  expect is_allowed(each("ann", "cleo"), current => current.names.put("ann", "Ann"))
  expect not is_allowed("bo", current => current.names.put("ann", "Ann"))
}

test "only a coordinator changes the station, its sponsors or their promises" {
  renamed = Station { ..sample_station(), name: "WXYZ" }
  expect is_allowed("cleo", current => { current.station = renamed })
  expect not is_allowed("ann", current => { current.station = renamed })

  who = each("cleo", "ann")
  bagels = Sponsor { name: "Bagels", script: "" }
  expect is_allowed(who, current => current.sponsors.put("bagels", bagels)) == (who == "cleo")
  expect is_allowed(who, current => current.promises.put(("tires", this_week), Promise {
    terms: drive_time(1),
  })) == (who == "cleo")
}

test "the time zone stays while an open week has logs" {
  moved = Station { ..sample_station(), zone: "America/Chicago" }
  expect not is_allowed("cleo", current => { current.station = moved })
}

test "a sponsor is never removed" {
  expect not is_allowed("cleo", current => current.sponsors.remove("tires"))
}

test "a closed week's promises never change" {
  last_week = ("tires", this_week - 1)
  expect not is_allowed("cleo", current => current.promises.put(last_week, Promise {
    terms: drive_time(1),
  }))

  expect not is_allowed("cleo", current => current.promises.remove(last_week))
}

test "a reporter changes only their own unaccepted logs" {
  expect may_put(
    "ann",
    each("new", "draft", "handed_in", "returned"),
    anns_log(:draft, minute: 421),
  )
  expect not may_put("ann", "accepted", anns_log(:draft))
  expect not may_put(each("bo", "cleo"), each("new", "draft"), anns_log(:draft, minute: 421))
  expect not may_put("bo", "draft", Private("bo", log_at(:draft)))
  expect not may_put("ann", "draft", Private("bo", log_at(:draft)))
}

test "only its reporter removes a log, and not once it's accepted" {
  (who, status) = (each("ann", "bo", "cleo"), each("draft", "accepted"))
  expect is_allowed(who, current => current.logs.remove(status))
    == (who == "ann" and status == "draft")
}

test "only a coordinator decides, on a log that's handed in and isn't their own" {
  decision = each(Status.accepted, Status.returned)
  expect may_put("cleo", "handed_in", anns_log(decision))
  expect not may_put(each("ann", "bo"), "handed_in", anns_log(decision))
  expect not may_put("cleo", "draft", anns_log(decision))
  expect not may_put("cleo", "handed_in", anns_log(decision, minute: 421))
  expect not may_put("cleo", "new", Private("cleo", log_at(decision)))
}

test "what's accepted is what was handed in" {
  expect may_put("ann", "draft", anns_log(:handed_in))
  expect not may_put("ann", "handed_in", anns_log(:handed_in, minute: 421))
}

test "a closed week's logs never change" {
  expect not may_put(
    "ann",
    each("closed", "new", "draft"),
    anns_log(:draft, minute: 421, week: this_week - 1),
  )
  expect not is_allowed("ann", current => current.logs.remove("closed"))
}

test "a log is in its day's week" {
  expect not may_put("ann", "new", Private("ann", Log { ..log_at(:draft), week: this_week + 1 }))
}

test "a mention is of a sponsor, on its log's day, at a time that has come" {
  expect may_put("ann", "draft", anns_log(:draft, minute: 9 * 60))
  expect not may_put("ann", "draft", anns_log(:draft, minute: 9 * 60 + 1))
  expect not may_put("ann", "draft", Private("ann", log_at(:draft, sponsor_id: "nobody")))
  tuesday = calendar.day_in(this_week, :tuesday)
  expect not may_put("ann", "new", Private("ann", Log { ..log_at(:draft), day: tuesday }))
}

fn close(edit current: State, week: Week, row: ClosedWeek = closed_with(carried_in: 2)) {
  current.closed_weeks.put(week, row)
  current.station = Station { ..sample_station(), first_open_week: week + 1 }
}

const later = now + 30 * 24h

test "weeks are closed in order, once each, and their results never change" {
  expect is_allowed("cleo", later, current => close(edit current, this_week))
  expect not is_allowed("ann", later, current => close(edit current, this_week))
  expect not is_allowed(
    "cleo",
    later,
    current => close(edit current, this_week + 1, closed_with(0)),
  )
  expect not is_allowed(
    "cleo",
    later,
    current => current.closed_weeks.put(this_week, closed_with(2)),
  )
  expect not is_allowed("cleo", later, current => current.closed_weeks.remove(this_week - 1))
  expect not is_allowed(
    "cleo",
    later,
    current => current.closed_weeks.put(this_week - 1, closed_with(0, "bagels")),
  )

  moved = Station { ..sample_station(), first_open_week: this_week + each(-1, 1) }
  expect not is_allowed("cleo", later, current => { current.station = moved })
}

test "a week is closed only after it has ended" {
  next_monday = calendar.monday_of(this_week + 1).start_of_day()
  expect is_allowed("cleo", next_monday, current => close(edit current, this_week))
  expect not is_allowed("cleo", next_monday - 1s, current => close(edit current, this_week))
}

test "a week takes on the last week's shortfalls, and nothing else" {
  wrong = each(closed_with(0), closed_with(4), closed_with(0, "bagels"), closed_with(2, "bagels"))
  expect not is_allowed("cleo", later, current => close(edit current, this_week, wrong))
}
