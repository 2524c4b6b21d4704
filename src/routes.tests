// Plays random histories through the real server and through model.tests. After each step, the two
// have to agree on whether it was allowed, and on every week's figures and every invoice.
import calls { CallError, Edit, Seen }
import random
import time
import server/scenarios { kill, move_clock, start, TestClient }
import ../share/basis { Basis }
import ../share/calendar { clock_at }
import ../share/log_status { Status }
import ../share/money { Usd }
import ./closing { Closing }
import ./doubts { Doubt }
import ./helpers { add_sponsor, detail, joined, march_1, refusal_of, signed_in }
import ./log_views { LogDetail }
import ./logs { Reading }
import ./main { play }
import ./model { Brand, Heard, Plan, Pledge, Spot, Tariff, week_count, week_length }
import ./prices { Price }
import ./sponsors { Promise }
import ./station { Settings }

// The model's last week is the one that a scene starts in.
const this_week = week_count - 1
const first_week = march_1 - this_week

data ModelLog {
  id: Text,
  reporter: Int,
  day: Int,
  status: Status,
  heard: List<Heard>,
  is_decided: Bool = false,
  had_note: Bool = false,
  was_returned: Bool = false,
}

// `amounts` has the cents for each of the `weeks` in which anything was owed.
data ModelInvoice {
  brand: Brand,
  weeks: List<Int>,
  amounts: List<Int>,
  minutes: List<Int>,
  carried_forward: Int,
  is_void: Bool = false,
}

type World {
  admin: TestClient,
  reporters: List<TestClient>,
  sponsor_ids: List<Text> = [],  // by Brand
  pledges: List<Pledge> = [],
  logs: List<ModelLog> = [],
  logged: List<(Text, Heard)> = [],  // Each mention with its log's id, in the order of logging.
  tariffs: List<Tariff> = [],
  invoices: List<ModelInvoice> = [],  // Number 1 is the first.
  closed: Int = 0,
  now: Int = this_week * week_length + 9 * 60,
}

type Step =
  | read
  | hand_in
  | accept
  | accept_clean
  | send_back
  | strike_out
  | delete
  | promise
  | close
  | tap
  | restart

// Each is here as often as it should come up.
const steps: List<Step> = [
  :read, :read, :read, :read, :read, :read, :read, :read, :hand_in, :hand_in, :hand_in, :accept,
  :accept, :accept, :accept, :send_back, :strike_out, :promise, :promise, :close, :tap, :tap,
  :restart, :delete, :hand_in, :accept_clean,
]

test "the server agrees with the model through a month of logs, promises and closings" (seed: u32)
    with scenarios {
  set_time_limit(5m)
  play(() => {
    var rng = random.new(seed)
    var world = World { admin: signed_in("admin"), reporters: [joined("ann"), joined("bo")] }
    world.admin.send(Server.station.set_up(Settings { name: "KTRF", zone: "UTC" }, this_week))
    for brand in Brand.all {
      pledge = Pledge { ..any_pledge(edit rng, brand), from: Int(brand) }
      world.sponsor_ids.push(
        add_sponsor(world.admin, brand.name, pledge.terms(), week: first_week + pledge.from)
      )
      world.pledges.push(pledge)
    }

    for _ in 0..90 {
      world.take_step(edit rng)
      world.check_results(pick(edit rng, Basis.all))
      world.check_cards()
      if rng.below(2) == 0 { world.take_billing_step(edit rng) }
    }

    // Few weeks are closed early on, so there's little to bill until now.
    for _ in 0..30 { world.take_billing_step(edit rng) }
    world.check_invoices()

    for basis in Basis.all { world.check_statements(basis) }
    for log in world.logs { world.check_log(log, detail(world.admin, log.id)) }
  })
}

fn pick<T: Copy>(edit rng: random.Rng, choices: [T]) -> T { choices[rng.below(choices.size)] }

fn any_pledge(edit rng: random.Rng, brand: Brand) -> Pledge {
  Pledge {
    brand,
    from: rng.below(week_count),
    per_week: rng.below(4),
    plan: pick(edit rng, Plan.all),
  }
}

fn date_of(day: Int) -> time.Date { calendar.monday_of(first_week).plus_days(day) else never }

// ## Steps

fn World.take_step(edit self, edit rng: random.Rng) {
  (brand, reporter) = (pick(edit rng, Brand.all), rng.below(2))
  step = pick(edit rng, steps)
  match step {
    :read => {
      // Most are for the oldest open week, so that it has mentions by the time it's closed.
      week = if rng.below(2) == 0 { @closed } else { rng.below(week_count) }
      @read(reporter, Heard { brand, minute: pick(edit rng, Spot.all).in_week(week) })
    }
    :promise => @promise(any_pledge(edit rng, brand), is_withdrawn: rng.below(4) == 0)
    :accept_clean => @accept_clean()
    :close => @close()
    :tap => {
      minutes = rng.below(45)
      move_clock(1m * minutes)
      @now += minutes
      @tap(reporter, brand)
    }
    :restart => {
      kill()
      start([])
    }
    else => {
      // Most go to a log that's ready for the step, or few would ever be accepted.
      wanted = if step is :hand_in { Status.draft } else { Status.handed_in }
      ready = @logs.find_where(it => it.status == wanted and it.day / 7 >= @closed)
      if @logs.is_empty() { return }
      any_log = rng.below(@logs.size)
      note = pick(edit rng, ["", "", " ", "I was late"])
      @change_log(if rng.below(4) == 0 { any_log } else { ready else any_log }, step, note)
    }
  }
}

fn World.read(edit self, reporter: Int, heard: Heard) {
  (day, who) = (heard.minute / 1440, copy @reporters[reporter])
  var id = ""
  is_started = refusal_of(() => { id = who.send(Server.logs.start(date_of(day))) }) is none
  expect is_started == (day / 7 >= @closed and day <= @now / 1440)
  if not is_started { return }

  reading = Reading {
    sponsor_id: @sponsor_ids[Int(heard.brand)],
    time: clock_at(heard.minute % 1440),
  }

  at = @draft(id, reporter, day)
  is_added = refusal_of(() => who.send(Server.logs.add_mention(id, reading))) is none
  expect is_added == (heard.minute <= @now and not @logs[at].heard.has(heard))
  if is_added { @add(at, heard) }
}

fn World.add(edit self, at: Int, heard: Heard) {
  @logs[at].heard.push(heard)
  @logged.push((@logs[at].id, heard))
}

// Returns the place of the draft that the server gave, and adds it if it's new.
fn World.draft(edit self, id: Str, reporter: Int, day: Int) -> Int {
  if not @logs.any(it => it.id == id) {
    expect not @logs.any(it => it.reporter == reporter and it.day == day and it.status is :draft)
    @logs.push(ModelLog { id, reporter, day, status: :draft, heard: [] })
  }

  at = @logs.find_where(it => it.id == id) else never
  expect @logs[at].reporter == reporter and @logs[at].day == day and @logs[at].status is :draft
  at
}

// The list has to say "Counts now" if a tap will count, unless the week is done.
fn World.tap(edit self, reporter: Int, brand: Brand) {
  (who, sponsor_id) = (copy @reporters[reporter], copy @sponsor_ids[Int(brand)])
  items = who.send(Server.on_air.list())?.items else never
  item = items.first_where(it => it.sponsor_id == sponsor_id)
  before = @figures(brand, :forecast)[this_week]
  owed = before.promised + before.carried_in
  expect item?.tally.left()
    == if owed > 0 { some(max(0, owed - before.counted.size)) } else { none }

  heard = Heard { brand, minute: @now }
  tapped = who.send(Server.on_air.read_now(sponsor_id)) catch error {
    expect error.message.contains("already in this log") and @logs.any(it => it.heard.has(heard))
    return
  }

  at = @draft(tapped.log_id, reporter, @now / 1440)
  @add(at, heard)
  counts = @figures(brand, :forecast)[this_week].counted.size > before.counted.size
  expect tapped.ruling.counts == counts
  if item?.cue != :done { expect (item?.cue == :read_now) == counts }
}

fn World.change_log(edit self, at: Int, step: Step, note: Str) {
  var log = @logs[at]
  (who, admin) = (copy @reporters[log.reporter], copy @admin)
  shown = detail(who, log.id)
  expect shown.status == log.status and shown.lines.size == log.heard.size
  @check_log(log, shown)
  stamp = Seen.of(shown.stamp)
  (is_allowed, was_taken) = match step {
    :hand_in => (
      log.status is :draft | :returned and not log.heard.is_empty(),
      refusal_of(() => who.send(Server.logs.hand_in(stamp, note))) is none,
    )
    :accept =>
      (log.status is :handed_in, refusal_of(() => admin.send(Server.review.accept(stamp))) is none)
    :send_back => (
      log.status is :handed_in | :accepted,
      refusal_of(() => admin.send(Server.review.send_back(stamp, "No"))) is none,
    )
    :delete => (not log.is_decided, refusal_of(() => who.send(Server.logs.delete(stamp))) is none)
    else => {
      entry = shown.lines.first()?.entry else return
      (
        log.status is not :accepted,
        refusal_of(() => who.send(Server.logs.remove_mention(log.id, Seen.of(entry)))) is none,
      )
    }
  }

  expect was_taken == (is_allowed and log.day / 7 >= @closed)
  if step is :delete { expect shown.allowed.has(:delete) == was_taken }
  if not was_taken { return }
  if step is :accept | :send_back { log.is_decided = true }
  if step is :send_back { log.was_returned = true }
  if step is :hand_in and note.contains("late") { log.had_note = true }
  match step {
    :delete => {
      _ = @logs.remove(at)
      return
    }
    :hand_in => log.status = :handed_in
    :accept => log.status = :accepted
    :send_back => log.status = :returned
    else => {
      log.heard.sort_by(it => it.minute)
      _ = log.heard.remove(0)
      if log.status is :handed_in { log.status = :draft }
    }
  }

  @logs[at] = log
}

// The button takes those that the model calls clean, and refuses a call that has any other.
fn World.accept_clean(edit self) {
  waiting = @logs.filter(it => it.status is :handed_in)
  clean = waiting.filter(it => @doubts_about(it).is_empty())
  for asked in [copy waiting, copy clean] {
    stamps = asked.map(it => detail(@admin, it.id).stamp)
    is_accepted = refusal_of(() => @admin.send(Server.review.accept_clean(Seen.of(stamps)))) is none
    expect is_accepted == (asked == clean)
    if is_accepted { break }
  }

  for edit log in @logs {
    if clean.has(log) { (log.status, log.is_decided) = (:accepted, true) }
  }
}

fn World.promise(edit self, pledge: Pledge, is_withdrawn: Bool) {
  (id, week, admin) = (copy @sponsor_ids[Int(pledge.brand)], first_week + pledge.from, copy @admin)
  is_open = pledge.from >= @closed
  at = @pledges.find_where(it => it.brand == pledge.brand and it.from == pledge.from) else {
    adding = Server.sponsors.add_promise(id, Promise { week, terms: pledge.terms() })
    expect (refusal_of(() => admin.send(adding)) is none) == is_open
    if is_open { @pledges.push(pledge) }
    return
  }

  saved = @pledges[at].terms()
  if is_withdrawn {
    may_go = is_open and @pledges.count(it => it.brand == pledge.brand) > 1
    removing = Server.sponsors.remove_promise(id, Seen.of(Promise { week, terms: saved }))
    expect (refusal_of(() => admin.send(removing)) is none) == may_go
    if may_go { _ = @pledges.remove(at) }
  } else {
    changing = Server.sponsors.change_promise(id, week, Edit.of(saved, pledge.terms()))
    expect (refusal_of(() => { _ = admin.send(changing) }) is none) == is_open
    if is_open { @pledges[at] = pledge }
  }
}

fn World.close(edit self) {
  week = first_week + @closed
  closing = match @admin.send(Server.closing.readiness(week)) {
    :ready(shown) => shown
    :blocked(_) => Closing { week, tallies: [], left_out: [] }
  }

  is_waiting = @logs.any(it => it.day / 7 == @closed and it.status is :handed_in)
  is_closed = refusal_of(() => @admin.send(Server.closing.close(Seen.of(closing)))) is none
  expect is_closed == (@closed < this_week and not is_waiting)
  if is_closed { @closed += 1 }
}

// ## What the screens have to show

fn ModelLog.is_used(self, basis: Basis, closed: Int) -> Bool {
  if basis is :accepted or @day / 7 < closed { return @status is :accepted }
  @status is :accepted | :handed_in or (@status is :draft and @day / 7 == this_week)
}

// `also` is a log that's used whatever its status.
fn World.heard(self, basis: Basis, also: Str = "") -> List<Heard> {
  @logs.filter(it => it.is_used(basis, @closed) or it.id == also).flat_map(it => it.heard)
}

fn World.figures(self, brand: Brand, basis: Basis) -> List<model.Figures> {
  model.lived_through(brand, @pledges, @heard(basis))
}

fn World.check_results(self, basis: Basis) {
  for week in 0..week_count {
    results = @admin.send(Server.weeks.report(date_of(week * 7), basis)).results
    for brand in Brand.all {
      expected = @figures(brand, basis)[week]
      tally = results.first_where(it => it.name == brand.name)?.tally
      expect (tally?.promised else 0) == expected.promised
      expect (tally?.carried_in else 0) == expected.carried_in
      expect (tally?.counted else 0) == expected.counted.size
    }
  }
}

fn World.doubts_about(self, log: ModelLog) -> List<Doubt> {
  wont_count = log.heard.count(heard => {
    rivals = @logs.filter(it => it.is_used(:forecast, @closed) and it.heard.has(heard))
    first =
      rivals.min_by(it => @logged.find_last_where(entry => entry == (it.id, heard)) else never)
    first?.id != log.id
      or not @figures(heard.brand, :forecast)[log.day / 7].counted.has(heard.minute)
  })

  var found = List<Doubt>()
  if wont_count > 0 { found.push(:wont_count(wont_count)) }
  if log.had_note { found.push(:has_note) }
  if log.was_returned { found.push(:was_returned) }
  found
}

fn World.check_cards(self) {
  cards = @admin.send(Server.log_lists.cards()).to_decide.map(it => (it.stamp.id, it.doubts))
  waiting = @logs.filter(it => it.status is :handed_in)
  expect cards.size == waiting.size
  for log in waiting {
    expected = @doubts_about(log)
    expect cards.has((log.id, expected))

    // A card's number is that of the log's own screen.
    wont_count = detail(@admin, log.id).lines.count(line => line.ruling?.counts != true)
    expect expected.filter(it => it is :wont_count(_))
      == if wont_count > 0 { [Doubt.wont_count(wont_count)] } else { [] }
  }
}

// A statement lists every mention, and judges just those in the logs that it goes by.
fn World.check_statements(self, basis: Basis) {
  for week in 0..week_count {
    for brand in Brand.all {
      asking = Server.statements.one(date_of(week * 7), @sponsor_ids[Int(brand)], basis)
      statement = @admin.send(asking)
      expect statement.invoice == @standing_on(brand, week).map(at => at + 1)
      aired = statement.mentions
      expect aired.map(minute_of) == minutes_in(@logs.flat_map(it => it.heard), brand, week)
      expect aired.filter(it => it.ruling is not none).map(minute_of)
        == minutes_in(@heard(basis), brand, week)
      expect aired.filter(it => it.ruling?.counts == true).map(minute_of)
        == @figures(brand, basis)[week].counted
    }
  }
}

fn minutes_in(heard: [Heard], brand: Brand, week: Int) -> List<Int> {
  heard
    .filter(it => it.brand == brand and it.minute / week_length == week)
    .map(it => it.minute)
    .sorted()
}

// An unaccepted log in an open week is judged as if it were handed in.
fn World.check_log(self, log: ModelLog, shown: LogDetail) {
  week = log.day / 7
  if log.status is not :accepted and week < @closed {
    expect shown.lines.all(line => line.ruling is none)
    return
  }

  heard = @heard(if log.status is :accepted { :accepted } else { :forecast }, also: log.id)
  for line in shown.lines {
    brand = Brand.from_name(line.sponsor) else never
    minute = log.day * 1440 + calendar.minute_of(line.entry.reading.time)
    is_counted = model.lived_through(brand, @pledges, heard)[week].counted.has(minute)

    // The model doesn't say which of two in the same minute counts.
    is_tied = heard.count(it => it == Heard { brand, minute }) > 1
    expect line.ruling is not none
    if not (is_counted and is_tied) { expect line.ruling?.counts == is_counted }
  }
}

fn minute_of(aired: statements.Aired) -> Int { minute_at(aired.time) }

fn minute_at(aired: calendar.AirTime) -> Int {
  (aired.day.day_number() - date_of(0).day_number()) * 1440 + aired.minute
}

// ## Billing

fn World.take_billing_step(edit self, edit rng: random.Rng) {
  (brand, week) = (pick(edit rng, Brand.all), rng.below(week_count))
  match rng.below(6) {
    0..=2 => {
      cents = pick(edit rng, [0, 1, 1_999, 2_500, 9_999_999])
      @price(Tariff { brand, from: week, cents }, is_withdrawn: rng.below(3) == 0)
    }
    3 | 4 => @issue(week, left_out: if rng.below(3) == 0 { brand } else { none })
    else => if not @invoices.is_empty() { @void(rng.below(@invoices.size)) }
  }
}

// The place of the standing invoice that has this week.
fn World.standing_on(self, brand: Brand, week: Int) -> Int? {
  @invoices.find_where(it => it.brand == brand and not it.is_void and it.weeks.has(week))
}

fn World.price(edit self, tariff: Tariff, is_withdrawn: Bool) {
  (id, week, admin) = (copy @sponsor_ids[Int(tariff.brand)], first_week + tariff.from, copy @admin)
  is_free = @invoices.all(it => {
    it.brand != tariff.brand or it.is_void or it.weeks.all(billed => billed < tariff.from)
  })

  rate = Usd.units(tariff.cents)
  at = @tariffs.find_where(it => it.brand == tariff.brand and it.from == tariff.from) else {
    expect (refusal_of(() => admin.send(Server.prices.add(id, Price { week, rate }))) is none)
      == is_free
    if is_free { @tariffs.push(tariff) }
    return
  }

  saved = Usd.units(@tariffs[at].cents)
  if is_withdrawn {
    removing = Server.prices.remove(id, Seen.of(Price { week, rate: saved }))
    expect (refusal_of(() => admin.send(removing)) is none) == is_free
    if is_free { _ = @tariffs.remove(at) }
  } else {
    changing = Server.prices.change(id, week, Edit.of(saved, rate))
    expect (refusal_of(() => { _ = admin.send(changing) }) is none) == is_free
    if is_free { @tariffs[at] = tariff }
  }
}

fn World.invoice_due(self, brand: Brand, through: Int) -> ModelInvoice? {
  figures = @figures(brand, :accepted)
  weeks = List.filled_by(through + 1, week => week).filter(week => {
    model.cents_in(@tariffs, brand, week) is not none and @standing_on(brand, week) is none
  })

  amounts = weeks
    .filter(week => figures[week].promised + figures[week].carried_in > 0)
    .map(week => model.charge_for(figures[week], week, @tariffs, brand))
  if amounts.sum() == 0 { return none }
  minutes = weeks.flat_map(week => figures[week].counted)
  ModelInvoice { brand, weeks, amounts, minutes, carried_forward: figures[through].shortfall }
}

// The weeks in which mentions were owed, that a first invoice would leave behind for good.
fn World.weeks_passed_over(self, brand: Brand, through: Int) -> List<Int> {
  if @invoices.any(it => it.brand == brand and not it.is_void) { return [] }
  figures = @figures(brand, :accepted)
  List.filled_by(through + 1, week => week).filter(week => {
    figures[week].promised + figures[week].carried_in > 0
      and model.cents_in(@tariffs, brand, week) is none
  })
}

fn World.issue(edit self, through: Int, left_out: Brand?) {
  asking = Server.billing.due(date_of(through * 7))
  if through >= @closed {
    expect @admin.send(asking) fails e and e.kind is :invalid
    return
  }

  (due, by_name) = (@admin.send(asking) else never, [Brand.bagels, Brand.tires])
  expected = by_name.filter_map(brand => @invoice_due(brand, through))
  expect due.previews.map(it => it.bill.total.units) == expected.map(it => it.amounts.sum())
  unpriced = by_name.filter_map(brand => {
    weeks = @weeks_passed_over(brand, through)
    (Text(brand.name), try weeks.min(), try weeks.max())
  })

  expect due.unpriced.map(it => (it.name, it.from - first_week, it.through - first_week))
    == unpriced
  chosen = due.previews.filter(it => it.bill.sponsor != left_out?.name)
  if chosen.is_empty() { return }
  @admin.send(Server.billing.issue(first_week + through, Seen.of(chosen)))
  @invoices.extend(expected.filter(it => it.brand != left_out))
}

fn World.void(edit self, at: Int) {
  brand = @invoices[at].brand
  is_latest = @invoices.find_last_where(it => it.brand == brand and not it.is_void) == at
  expect @admin.send(Server.invoices.one(at + 1)).may_void == is_latest
  expect (refusal_of(() => @admin.send(Server.invoices.void(at + 1, "No"))) is none) == is_latest
  if is_latest { @invoices[at].is_void = true }
}

fn World.check_invoices(self) {
  expect @admin.send(Server.invoices.list()).size == @invoices.size
  for at, expected in @invoices {
    shown = @admin.send(Server.invoices.one(at + 1))
    bill = shown.bill
    expect expected == ModelInvoice {
      brand: Brand.from_name(bill.sponsor) else never,
      weeks: List.filled_by(bill.through - bill.from + 1, i => bill.from - first_week + i),
      amounts: bill.lines.map(line => line.amount.units),
      minutes: shown.times.map(minute_at),
      carried_forward: bill.carried_forward,
      is_void: shown.voided is not none,
    }
  }
}
