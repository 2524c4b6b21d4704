// These tests break each rule in `State.rules` on purpose. The mutations never do, so nothing else
// would notice if a rule were weakened or removed. Each names the rule that has to refuse the
// change, or another rule could hide its absence.
import ../share/sample_terms { drive_time }
import ../share/tally { PaidFirst }
import ./charges { Line }

const this_week = 2983
const now = calendar.monday_of(this_week).start_of_day() + 9h
const allowed = "allowed"

// Returns the first rule that the edit breaks, by its message if it has one, or else `allowed`.
// Cleo is a coordinator, and everyone else is a reporter.
fn verdict(
  user_id: Str,
  at: Moment = now,
  before: State = sample_state(),
  make_edit: fn(edit State),
) -> Text {
  role = if user_id == "cleo" { Role.coordinator } else { Role.reporter }
  var after = copy before, tx = saved_state.fake_tx(user_id, at, role.rank())
  make_edit(edit after)
  saved_state.run_rules(before, after, edit tx)
  tx.broken_rule.map(rule => "{rule}") else allowed
}

// Tires are promised 5 a week. Last week is closed, and 1 counted in it.
fn sample_state() -> State {
  var sample = State { station: sample_station() }
  sample.sponsors.insert("tires", Sponsor { name: "Tires", script: "" })
  sample.promises.insert(("tires", this_week - 1), Promise { terms: drive_time(5) })
  for status in Status.all {
    sample.logs.insert(status.name, anns_log(status, revision: 1))
  }

  sample.logs.insert("closed", anns_log(:draft, week: this_week - 1, revision: 1))
  sample.logs.insert("final", anns_log(:accepted, week: this_week - 1))
  sample.closed_weeks.insert(this_week - 1, closed_with(carried_in: 0, week: this_week - 1))
  sample
}

// As it stands, this is the true result of the sample's open week.
fn closed_with(
  carried_in: Int = 4,
  sponsor_id: Str = "tires",
  promised: Int = 5,
  counted: Int = 1,
  week: Week = this_week,
  paid_first: PaidFirst = :own_number,
) -> ClosedWeek {
  var outcomes = Map<Text, Outcome>()
  tally = Tally { promised, carried_in, counted, paid_first }
  outcomes[sponsor_id] = Outcome {
    tally,
    made_up: tally.made_up(),
    lapsed: tally.lapsed(),
    extra: tally.extra(),
    shortfall: tally.shortfall(),
    last_counted: log_at(:accepted, week: week).mentions[0].time,
  }

  ClosedWeek { by: "cleo", at: now, outcomes }
}

// A log for Monday, with one mention. Its revision is one past that of the sample's logs.
fn log_at(
  status: Status,
  minute: Int = 420,
  week: Week = this_week,
  sponsor_id: Str = "tires",
) -> Log {
  day = calendar.monday_of(week)
  time = AirTime { day, minute, instant: instant_of(day.start_of_day()) + minute }
  Log { day, week, status, revision: 2, mentions: [Mention { id: "1", sponsor_id, time }] }
}

fn anns_log(
  status: Status,
  minute: Int = 420,
  week: Week = this_week,
  revision: Int = 2,
) -> Private<Log> {
  Private("ann", Log { ..log_at(status, minute, week), revision })
}

// The same, with the step by which that person has just given it its status.
fn moved_to(status: Status, by: Str) -> Private<Log> {
  Private("ann", Log { ..log_at(status), history: [Step { status, by, at: now, note: "" }] })
}

// The sample has one of Ann's logs under the name of each status.
fn on_put(user_id: Str, id: Str, log: Private<Log>) -> Text {
  verdict(user_id, current => current.logs.put(id, log))
}

fn sample_station() -> Station {
  Station { name: "KTRF", zone: "UTC", first_week: this_week - 1, first_open_week: this_week }
}

test "only a coordinator changes a name, or sets another's" {
  rule = "only a coordinator changes a name, or sets another's"
  expect verdict(each("ann", "cleo"), current => current.names.put("ann", "Ann")) == allowed
  expect verdict("bo", current => current.names.put("ann", "Ann")) == rule

  var named = sample_state()
  named.names.put("ann", "Ann")
  expect verdict("cleo", now, named, current => current.names.put("ann", "Bo")) == allowed
  expect verdict("ann", now, named, current => current.names.put("ann", "Bo")) == rule
}

test "nobody is given a name that someone else has" {
  rule = "nobody is given a name that someone else has"
  var named = sample_state()
  for id in ["ann", "twin"] { named.names.put(id, "Sky Watch") }
  named.names.put("bo", "Bo")
  (id, name, expected) = each(
    ("bo", "sky  WATCH", rule),
    ("cleo", "Bo", rule),
    ("new", "Bo", rule),
    ("twin", "SKY WATCH", rule),
    ("twin", "Sky Watch", allowed),
    ("twin", "Sky Two", allowed),
    ("bo", "BO", allowed),
  )
  expect verdict("cleo", now, named, current => current.names.put(id, name)) == expected
}

const only_coordinators = "only a coordinator changes the station, its sponsors or their promises"

test "only a coordinator changes the station, its sponsors or their promises" {
  (who, expected) = each(("cleo", allowed), ("ann", only_coordinators))
  renamed = Station { ..sample_station(), name: "WXYZ" }
  expect verdict(who, current => { current.station = renamed }) == expected

  bagels = Sponsor { name: "Bagels", script: "" }
  expect verdict(who, current => current.sponsors.put("bagels", bagels)) == expected

  lower = Promise { terms: drive_time(1) }
  expect verdict(who, current => current.promises.put(("tires", this_week), lower)) == expected
}

test "the time zone stays while an open week has logs" {
  moved = Station { ..sample_station(), zone: "America/Chicago" }
  expect verdict("cleo", current => { current.station = moved })
    == "the time zone stays while an open week has logs"
}

test "a station begins with no closed week, and its first week stays" {
  rule = "a station begins with no closed week, and its first week stays"
  moved = Station { ..sample_station(), first_week: this_week }
  expect verdict("cleo", current => { current.station = moved }) == rule
  expect verdict("cleo", now, State {}, current => { current.station = moved }) == allowed
  expect verdict("cleo", now, State {}, current => { current.station = sample_station() }) == rule
}

test "a sponsor is never removed" {
  expect verdict("cleo", current => current.sponsors.remove("tires"))
    == "a sponsor is never removed"
}

test "a promise is made to a sponsor" {
  promise = Promise { terms: drive_time(1) }
  expect verdict("cleo", current => current.promises.put(("nobody", this_week), promise))
    == "a promise is made to a sponsor"
}

test "a closed week's promises never change" {
  rule = "a closed week's promises never change"
  last_week = ("tires", this_week - 1)
  lower = Promise { terms: drive_time(1) }
  expect verdict("cleo", current => current.promises.put(last_week, lower)) == rule
  expect verdict("cleo", current => current.promises.remove(last_week)) == rule
  expect once_ended(current => {
    current.promises.put(("tires", this_week), lower)
    close(edit current, this_week)
  }) == rule
}

const only_own_logs =
  "a reporter changes only their own unaccepted logs, and a coordinator only decides on others'"

test "a reporter changes only their own unaccepted logs" {
  changed = anns_log(:draft, minute: 421)
  expect on_put("ann", each("new", "draft", "handed_in", "returned"), changed) == allowed
  expect on_put("ann", "accepted", anns_log(:draft)) == only_own_logs
  expect on_put(each("bo", "cleo"), each("new", "draft"), changed) == only_own_logs
  expect on_put("bo", "draft", Private("bo", log_at(:draft))) == only_own_logs
  expect on_put("ann", "draft", Private("bo", log_at(:draft))) == only_own_logs
}

test "only its reporter removes a log, and not once it's accepted" {
  (who, status) = (each("ann", "bo", "cleo"), each("draft", "accepted"))
  expect verdict(who, current => current.logs.remove(status))
    == if who == "ann" and status == "draft" { allowed } else { only_own_logs }
}

test "a log that a coordinator has decided on is never removed" {
  rule = "a log that a coordinator has decided on is never removed"
  (statuses, expected): (List<Status>, Str) = each(
    ([:handed_in, :handed_in], allowed),
    ([:handed_in, :returned], rule),
    ([:handed_in, :returned, :handed_in], rule),
    ([:handed_in, :accepted], rule),
  )
  history = statuses.map(status => Step { status, by: "cleo", at: now, note: "" })
  var before = sample_state()
  before.logs.put("noted", Private("ann", Log { ..log_at(:draft), history }))
  expect verdict("ann", now, before, current => current.logs.remove("noted")) == expected
}

test "only a coordinator decides, on a log that's handed in and isn't their own" {
  decision = each(Status.accepted, Status.returned)
  expect on_put("cleo", "handed_in", moved_to(decision, "cleo")) == allowed
  expect on_put(each("ann", "bo"), "handed_in", anns_log(decision)) == only_own_logs
  expect on_put("cleo", "draft", anns_log(decision)) == only_own_logs
  expect on_put("cleo", "handed_in", anns_log(decision, minute: 421)) == only_own_logs
  expect on_put("cleo", "new", Private("cleo", log_at(decision))) == only_own_logs

  var promoted = sample_state()
  promoted.logs.put("own", Private("cleo", log_at(:handed_in)))
  decided = Private("cleo", log_at(decision))
  expect verdict("cleo", now, promoted, current => current.logs.put("own", decided))
    == only_own_logs
}

test "what's accepted is what was handed in" {
  expect on_put("ann", "draft", moved_to(:handed_in, "ann")) == allowed
  expect on_put("ann", "handed_in", anns_log(:handed_in, minute: 421))
    == "what's accepted is what was handed in"
}

test "a closed week's logs never change" {
  rule = "a closed week's logs never change"
  in_last_week = anns_log(:draft, minute: 421, week: this_week - 1)
  expect on_put("ann", each("closed", "new", "draft"), in_last_week) == rule
  expect on_put("ann", "closed", anns_log(:draft)) == rule
  expect verdict("ann", current => current.logs.remove("closed")) == rule
  expect once_ended(current => {
    current.logs.put("accepted", anns_log(:returned))
    close(edit current, this_week)
  }) == rule
}

test "a log's history is only added to, in one's own name" {
  rule = "a log's history is only added to, in one's own name"
  anns = Step { status: :handed_in, by: "ann", at: now, note: "I was late." }
  cleos = Step { status: :accepted, by: "cleo", at: now, note: "" }
  var before = sample_state()
  before.logs.put("noted", Private("ann", Log {
    ..log_at(:handed_in),
    history: [anns],
    revision: 1,
  }))

  (history, expected): (List<Step>, Str) = each(
    ([anns, cleos], allowed),
    ([], rule),
    ([cleos], rule),
    ([Step { ..anns, note: "" }, cleos], rule),
    ([anns, Step { ..cleos, by: "dee" }], rule),
  )
  decided = Private("ann", Log { ..log_at(:accepted), history })
  expect verdict("cleo", now, before, current => current.logs.put("noted", decided)) == expected
}

test "a log's history has each handing-in and decision as it happens, and nothing else" {
  rule = "a log's history has each handing-in and decision as it happens, and nothing else"
  expect on_put("ann", "draft", anns_log(:handed_in)) == rule
  expect on_put("cleo", "handed_in", anns_log(each(Status.accepted, Status.returned))) == rule

  honest = Step { status: :handed_in, by: "ann", at: now, note: "" }
  (status, history): (Status, List<Step>) = each(
    (:draft, [honest]),
    (:handed_in, [honest, honest]),
    (:handed_in, [Step { ..honest, status: :accepted }]),
    (:handed_in, [Step { ..honest, at: now - 1h }]),
  )
  expect on_put("ann", "draft", Private("ann", Log { ..log_at(status), history })) == rule
}

test "every change to a log gives it a new revision" {
  rule = "every change to a log gives it a new revision"
  revision = each(0, 1)
  expect on_put("ann", "draft", anns_log(:draft, minute: 421, revision: revision)) == rule
  expect on_put("cleo", "handed_in", anns_log(:accepted, revision: revision)) == rule
}

test "a log is filed in its day's week, and stays on that day" {
  rule = "a log is filed in its day's week, and stays on that day"
  misfiled = Private("ann", Log { ..log_at(:draft), week: this_week + 1 })
  expect on_put("ann", each("new", "draft"), misfiled) == rule
  expect on_put("ann", "draft", on_tuesday()) == rule
}

// Its mention is still on Monday.
fn on_tuesday() -> Private<Log> {
  Private("ann", Log { ..log_at(:draft), day: calendar.day_in(this_week, :tuesday) })
}

test "a mention is of a sponsor, on its log's day" {
  rule = "a mention is of a sponsor, on its log's day"
  expect on_put("ann", "draft", Private("ann", log_at(:draft, sponsor_id: "nobody"))) == rule
  expect on_put("ann", "new", on_tuesday()) == rule
}

test "a mention is logged at a time that has come" {
  expect on_put("ann", "draft", anns_log(:draft, minute: 9 * 60)) == allowed
  expect on_put("ann", each("new", "draft"), anns_log(:draft, minute: 9 * 60 + 1))
    == "a mention is logged at a time that has come"
}

// logs.tests tries this check on every zone's times, and can't see it itself.
pub fn is_a_true_time(clock: Zone, time: AirTime) -> Bool { is_shown_by(clock, time) }

// Ann's draft, with a mention at 7:00 am whose instant is that many minutes later.
fn out_by(minutes: Int) -> Private<Log> {
  var log = log_at(:draft)
  log.mentions[0].time.instant += minutes
  Private("ann", log)
}

test "a mention's instant is when the station's clock showed its time" {
  rule = "a mention's instant is when the station's clock showed its time"
  expect on_put("ann", each("new", "draft"), out_by(each(-24 * 60, -60, -1, 1))) == rule

  var in_berlin = sample_state()
  in_berlin.station = Station { ..sample_station(), zone: "Europe/Berlin" }
  expect verdict("ann", now, in_berlin, current => current.logs.put("new", out_by(-60))) == allowed
  expect verdict("ann", now, in_berlin, current => current.logs.put("new", out_by(0))) == rule

  // The sample's own mentions were saved by another clock, and can still be decided on.
  decided = moved_to(:accepted, "cleo")
  expect verdict("cleo", now, in_berlin, current => current.logs.put("handed_in", decided))
    == allowed
}

// Ann's draft, with that many mentions and that many handings-in behind it.
fn grown(mentions: Int, hand_ins: Int) -> Private<Log> {
  log = log_at(:draft)
  Private("ann", Log {
    ..log,
    mentions: List.filled(mentions, log.mentions[0]),
    history: List.filled(hand_ins, Step { status: :handed_in, by: "ann", at: now, note: "" }),
  })
}

test "a reporter's day has a limit, however it's spread over their logs" {
  // The sample's three other logs for that day have a mention each.
  expect on_put("ann", "draft", grown(997, 0)) == allowed
  expect on_put("ann", "draft", grown(998, 0))
    == "Your logs for that day have 1,000 mentions, which is the most that they can take."

  var before = sample_state()
  handed_in = moved_to(:handed_in, "ann")
  before.logs.put("busy", grown(1, 199))
  expect verdict("ann", now, before, current => current.logs.put("draft", handed_in)) == allowed
  before.logs.put("busy", grown(1, 200))
  expect verdict("ann", now, before, current => current.logs.put("draft", handed_in))
    == "Your logs for that day have been handed in 200 times, which is the limit."
}

test "a day that was saved over its limit can still be corrected and decided on" {
  var before = sample_state()
  before.logs.put("busy", grown(2_000, 300))
  (corrected, decided) = (anns_log(:draft, minute: 421), moved_to(:accepted, "cleo"))
  expect verdict("ann", now, before, current => current.logs.put("draft", corrected)) == allowed
  expect verdict("cleo", now, before, current => current.logs.put("handed_in", decided)) == allowed
}

// ## Closing a week

fn close(edit current: State, week: Week, row: ClosedWeek = closed_with()) {
  current.closed_weeks.put(week, row)
  current.station = Station { ..sample_station(), first_open_week: week + 1 }
}

const later = now + 30 * 24h

// Makes the edit once the sample's week has ended, and no log is waiting.
fn once_ended(user_id: Str = "cleo", at: Moment = later, make_edit: fn(edit State)) -> Text {
  var before = sample_state()
  before.logs.remove("handed_in")
  verdict(user_id, at, before, make_edit)
}

test "weeks are closed in order, once each, and their results never change" {
  rule = "weeks are closed in order, once each, and their results never change"
  expect once_ended(current => close(edit current, this_week)) == allowed
  expect once_ended("ann", current => close(edit current, this_week)) == only_coordinators
  expect once_ended(current => close(edit current, this_week + 1, closed_with(0))) == rule
  expect once_ended(current => current.closed_weeks.put(this_week, closed_with())) == rule
  expect once_ended(current => current.closed_weeks.remove(this_week - 1)) == rule
  expect once_ended(current => current.closed_weeks.put(this_week - 1, closed_with(0, "bagels")))
    == rule

  moved = Station { ..sample_station(), first_open_week: this_week + each(-1, 1) }
  expect once_ended(current => { current.station = moved }) == rule
}

test "a week is closed only after it has ended" {
  next_monday = calendar.monday_of(this_week + 1).start_of_day()
  expect once_ended("cleo", next_monday, current => close(edit current, this_week)) == allowed
  expect once_ended("cleo", next_monday - 1s, current => close(edit current, this_week))
    == "a week is closed only after it has ended"
}

test "no change leaves today outside the open weeks" {
  rule = "no change leaves today outside the open weeks"
  before = State { station: sample_station() }
  moved = Station { ..sample_station(), zone: "Pacific/Honolulu" }
  expect verdict("cleo", now, before, current => { current.station = moved }) == rule
  expect verdict("cleo", now + 1h, before, current => { current.station = moved }) == allowed

  early = Station { ..sample_station(), first_week: this_week + 1, first_open_week: this_week + 1 }
  expect verdict("cleo", now, State {}, current => { current.station = early }) == rule
}

test "a week isn't closed while one of its logs awaits a decision" {
  expect verdict("cleo", later, current => close(edit current, this_week))
    == "a week isn't closed while one of its logs awaits a decision"

  // One that's waiting in the next week doesn't hold it up.
  var before = sample_state()
  before.logs.put("handed_in", anns_log(:handed_in, week: this_week + 1))
  expect verdict("cleo", later, before, current => close(edit current, this_week)) == allowed
}

test "a week takes on the last week's shortfalls, and nothing else" {
  wrong = each(closed_with(0), closed_with(5), closed_with(0, "bagels"), closed_with(4, "bagels"))
  expect once_ended(current => close(edit current, this_week, wrong))
    == "a week takes on the last week's shortfalls, and nothing else"
}

test "a week is closed with the results of its promises and accepted logs" {
  var with_a_stranger = closed_with()
  with_a_stranger.outcomes["bagels"] = closed_with(0).outcomes["tires"]
  var with_less_carried = closed_with()
  with_less_carried.outcomes["tires"].shortfall = 3
  var with_less_lapsed = closed_with()
  with_less_lapsed.outcomes["tires"].lapsed = 3
  wrong = each(
    with_less_carried,
    with_less_lapsed,
    closed_with(paid_first: :make_ups),
    closed_with(promised: 4),
    closed_with(counted: 0),
    closed_with(counted: 2),
    closed_with(week: this_week - 1),
    with_a_stranger,
  )
  expect once_ended(current => close(edit current, this_week, wrong))
    == "a week is closed with the results of its promises and accepted logs"
}

// The rules go by the rows before a change, and this invariant by those after it.
test "a closed week's screens show the results that were saved" {
  var before = sample_state()
  before.logs.remove("handed_in")
  before.promises.put(("bagels", this_week), Promise { terms: drive_time(1) })
  expect verdict("cleo", later, before, current => {
    current.sponsors.put("bagels", Sponsor { name: "Bagels", script: "" })
    close(edit current, this_week)
  }) == "a closed week's screens show the results that were saved"
}

test "a week that was closed before its figures were saved keeps them" {
  (counted, expected) = each(
    (0, [0, 3, 10, 0]),
    (2, [2, 1, 10, 0]),
    (3, [3, 0, 10, 0]),
    (10, [3, 0, 3, 0]),
    (13, [3, 0, 0, 0]),
    (15, [3, 0, 0, 2]),
  )
  first = OutcomeV1 { tally: TallyV1 { promised: 10, carried_in: 3, counted }, last_counted: none }
  Outcome { tally, made_up, lapsed, shortfall, extra, .. } =
    Outcome.upgrade(OutcomeV2.upgrade(first))
  expect [made_up, lapsed, shortfall, extra] == expected
  expect [tally.made_up(), tally.lapsed(), tally.shortfall(), tally.extra()] == expected
}

// ## Prices and invoices

fn price(rate: Rate) -> Private<Price> { Private("tires", Price { rate }) }

test "only a coordinator changes a price or an invoice" {
  (who, expected) =
    each(("cleo", allowed), ("ann", "only a coordinator changes a price or an invoice"))
  expect verdict(who, current => current.prices.put(("tires", this_week), price(25))) == expected
  expect verdict(who, current => current.invoices.put(1, for_last_week())) == expected
}

// The true line for the sample's closed week.
const last_weeks_line = Line {
  week: this_week - 1,
  promised: 5,
  own: 1,
  rate: 25,
  make_ups: 0,
  make_up_rate: none,
  extra: 0,
  lapsed: 0,
  amount: 25,
}

fn invoice_with(lines: List<Line>) -> Invoice {
  bill = Bill {
    station: "KTRF",
    sponsor: "Tires",
    from: this_week - 1,
    through: this_week - 1,
    lines,
    total: lines.sum(line => line.amount),
    carried_forward: 4,
  }

  time = log_at(:accepted, week: this_week - 1).mentions[0].time
  Invoice { issued: calendar.monday_of(this_week), bill, times: lines.map(_ => time) }
}

fn for_last_week() -> Private<Invoice> { Private("tires", invoice_with([last_weeks_line])) }

// Makes the edit once last week is on invoice 1.
fn once_billed(make_edit: fn(edit State)) -> Text {
  var before = sample_state()
  before.prices.put(("tires", this_week - 1), price(25))
  before.invoices.put(1, for_last_week())
  verdict("cleo", now, before, make_edit)
}

test "a price changes only if it starts after every week on its sponsor's standing invoices" {
  rule = "a price changes only if it starts after every week on its sponsor's standing invoices"
  expect once_billed(current => current.prices.put(("tires", this_week), price(30))) == allowed
  expect once_billed(current => current.prices.put(("bagels", this_week - 1), price(30))) == allowed
  expect once_billed(current => current.prices.remove(("tires", this_week - 1))) == rule
  week = this_week - each(1, 2)
  expect once_billed(current => current.prices.put(("tires", week), price(30))) == rule
  expect verdict("cleo", current => {
    current.invoices.put(1, for_last_week())
    current.prices.put(("tires", week), price(30))
  }) == rule
}

const invoices_stay =
  "an invoice never changes or disappears, apart from being voided once, in one's own name"

test "an invoice never changes or disappears" {
  var renamed = invoice_with([last_weeks_line])
  renamed.bill.sponsor = "Tyres"
  changed = each(Private("tires", renamed), Private("bagels", invoice_with([last_weeks_line])))
  expect once_billed(current => current.invoices.put(1, changed)) == invoices_stay
  expect once_billed(current => current.invoices.remove(1)) == invoices_stay
}

const cleos_voiding = Voiding { by: "cleo", at: now, reason: "wrong rate" }

fn voided(voiding: Voiding = cleos_voiding, line: Line = last_weeks_line) -> Private<Invoice> {
  Private("tires", Invoice { ..invoice_with([line]), voiding })
}

test "an invoice is voided once, in one's own name, and keeps its contents" {
  expect once_billed(current => current.invoices.put(1, voided())) == allowed
  wrong = each(
    voided(Voiding { ..cleos_voiding, by: "dee" }),
    voided(Voiding { ..cleos_voiding, at: now - 1h }),
    voided(line: Line { ..last_weeks_line, lapsed: 1 }),
    Private("bagels", Invoice { ..invoice_with([last_weeks_line]), voiding: cleos_voiding }),
  )
  expect once_billed(current => current.invoices.put(1, wrong)) == invoices_stay
  expect verdict("cleo", current => current.invoices.put(1, voided())) == invoices_stay

  var before = sample_state()
  before.invoices.put(1, voided())
  for again in [for_last_week(), voided(Voiding { ..cleos_voiding, reason: "another" })] {
    expect verdict("cleo", now, before, current => current.invoices.put(1, again)) == invoices_stay
  }

  expect verdict("cleo", now, before, current => current.invoices.put(2, for_last_week()))
    == allowed
}

test "only a sponsor's latest standing invoice is voided" {
  var before = sample_state(), next = invoice_with([])
  next.bill = Bill { ..next.bill, from: this_week, through: this_week }
  before.invoices.put(1, for_last_week())
  before.invoices.put(2, Private("tires", next))
  expect verdict("cleo", now, before, current => current.invoices.put(1, voided())) == only_latest
}

test "invoices are numbered from 1, and none is skipped" {
  rule = "invoices are numbered from 1, and none is skipped"
  bagels = Private("bagels", invoice_with([]))
  (first, second) = (each(0, 2), each(0, 3))
  expect verdict("cleo", current => current.invoices.put(first, bagels)) == rule
  expect once_billed(current => current.invoices.put(second, bagels)) == rule
  expect once_billed(current => current.invoices.put(2, bagels)) == allowed
}

const only_latest =
  "an invoice is issued or voided only if its weeks follow its sponsor's other standing ones"

test "no week is on two of a sponsor's standing invoices" {
  expect once_billed(current => current.invoices.put(2, for_last_week())) == only_latest
  expect verdict("cleo", current => {
    for number in [1, 2] { current.invoices.put(number, for_last_week()) }
  }) == only_latest
}

test "an invoice charges only for mentions that were owed and counted in its closed weeks" {
  line = last_weeks_line
  var before = sample_state(), invoice = invoice_with([line])
  match each(0..10) {
    0 => invoice = invoice_with([line, line])
    1 => invoice = invoice_with([Line { ..line, own: 2, amount: 50 }])
    2 => invoice = invoice_with([Line { ..line, own: 0, make_ups: 1, make_up_rate: 25 }])
    3 => invoice = invoice_with([Line { ..line, amount: 26 }])
    4 => invoice = invoice_with([Line { ..line, week: this_week }])
    5 => invoice.bill.from = this_week
    6 => invoice.bill.through = this_week
    7 => invoice.bill.total = 26
    8 => invoice.times = []
    else => before.closed_weeks.put(this_week - 1, closed_with(promised: 0))
  }

  expect verdict("cleo", now, before, current => current.invoices.put(1, Private("tires", invoice)))
    == "an invoice charges only for mentions that were owed and counted in its closed weeks"
}
