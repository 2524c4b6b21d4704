// The rules that every change to the saved data has to follow. Those that say `keeps_rule` are
// proved for every mutation, and all of them are checked as the server runs.
part of state

pub State is saved_state.Stored {
  keeps_members = true
  keeps_jobs = true
  staff_role = Role.coordinator.rank()  // The lowest rank for an export that takes `Staff`.

  // This runs after every change, whichever mutation or job made it. If a rule is broken, nothing
  // is saved, and the first such rule is reported. state.tests breaks each one on purpose.
  fn rules(before: State, after: State, edit tx: saved_state.Tx) {
    // A new table won't compile until it's listed here, as a reminder to give it rules.
    State {
      names: _,
      station: _,
      sponsors: _,
      promises: _,
      logs: _,
      closed_weeks: _,
      prices: _,
      invoices: _,
    } = after

    check_names(before, after, edit tx)
    check_station_and_sponsors(before, after, edit tx)
    check_logs(before, after, edit tx)
    check_mentions(before, after, edit tx)
    check_histories(before, after, edit tx)
    check_daily_limits(before, after, edit tx)
    check_closing(before, after, edit tx)
    check_billing(before, after, edit tx)

    // Only a function that has such a line hands on those of the functions that it calls. With it,
    // the rules below are proved of each mutation. Without it, they'd be asked of any two states.
    proved require true
  }

  // A release that has changed these, or the counting, tests them on every row as it starts.
  fn invariants(before: State, after: State, edit checks: saved_state.Checks) {
    // So a release that counts differently won't start, where it would rewrite closed weeks.
    same_results = after.closed_weeks.all_changes(
      before.closed_weeks,
      (week, _, row) => are_results_of(after, week, row?.outcomes else Map()),
    )

    checks.guard_rule("a closed week's screens show the results that were saved", same_results)
  }
}

// ## Names

fn check_names(before: State, after: State, edit tx: saved_state.Tx) {
  State { names, .. } = after

  // Coordinators go by reporters' names to tell whose log is whose.
  is_joining = names.all_changes(
    before.names,
    (member_id, old_name, _) => member_id == tx.user_id and old_name is none,
  )

  tx.guard_rule(
    "only a coordinator changes a name, or sets another's",
    is_joining or is_by_a_coordinator(tx),
  )

  // An admin who is added at a start is always "Admin", and nothing may keep them out.
  is_new_admin = is_joining and tx.role >= Role.admin.rank()
  own_names = names.all_changes(before.names, (member_id, old_name, new_name) => {
    name = new_name else return true
    name == old_name or not after.is_anothers_name(member_id, name)
  })

  tx.guard_rule("nobody is given a name that someone else has", own_names or is_new_admin)
}

// ## The station, its sponsors and their promises

fn check_station_and_sponsors(before: State, after: State, edit tx: saved_state.Tx) {
  State { station, sponsors, promises, .. } = after

  are_terms_untouched = station == before.station
    and sponsors.all_changes(before.sponsors, (_, _, _) => false)
    and promises.all_changes(before.promises, (_, _, _) => false)
  kept_terms = tx.keeps_rule(
    "only a coordinator changes the station, its sponsors or their promises",
    are_terms_untouched or is_by_a_coordinator(tx),
  )
  proved require kept_terms

  // Otherwise times that were entered by two different clocks would be compared.
  kept_zone = tx.keeps_rule(
    "the time zone stays while an open week has logs",
    station?.zone == before.station?.zone or not before.has_open_logs(),
  )
  proved require kept_zone

  // The weeks from the first up to the first open one are then just those that have been closed.
  kept_first_week = tx.keeps_rule(
    "a station begins with no closed week, and its first week stays",
    station?.first_week
      == if before.station is none { station?.first_open_week } else { before.station?.first_week },
  )
  proved require kept_first_week

  sponsors_stay = sponsors.all_changes(before.sponsors, (_, _, sponsor) => sponsor is not none)
  kept_sponsors_stay = tx.keeps_rule("a sponsor is never removed", sponsors_stay)
  proved require kept_sponsors_stay

  // Otherwise adding that sponsor later would put them in weeks that are closed.
  has_sponsor = promises.all_changes(
    before.promises,
    ((id, _), old_row, _) => old_row is not none or sponsors.has(id),
  )

  kept_has_sponsor = tx.keeps_rule("a promise is made to a sponsor", has_sponsor)
  proved require kept_has_sponsor

  only_open_promises = promises.all_changes(
    before.promises,
    ((_, week), _, _) => before.is_open(week) and after.is_open(week),
  )
  kept_only_open_promises =
    tx.keeps_rule("a closed week's promises never change", only_open_promises)
  proved require kept_only_open_promises
}

// ## Who may change a log, and when
// A log is none before it's added, and after it's removed.

fn check_logs(before: State, after: State, edit tx: saved_state.Tx) {
  State { logs, .. } = after

  only_own_logs = logs.all_changes(before.logs, (_, old_log, new_log) => {
    is_own_edit(old_log, new_log, tx.user_id)
      or (is_by_a_coordinator(tx) and is_decision(old_log, new_log, tx.user_id))
  })

  kept_only_own_logs = tx.keeps_rule(
    "a reporter changes only their own unaccepted logs, and a coordinator only decides on others'",
    only_own_logs,
  )
  proved require kept_only_own_logs

  as_handed_in = logs.all_changes(before.logs, (_, old_log, new_log) => {
    changed = log_inside(new_log) else return true
    changed.status is :draft | :returned or log_inside(old_log)?.mentions == changed.mentions
  })

  kept_as_handed_in = tx.keeps_rule("what's accepted is what was handed in", as_handed_in)
  proved require kept_as_handed_in

  // A decision names the revision that was on the screen, so each has to be new.
  is_revised = logs.all_changes(before.logs, (_, old_log, new_log) => {
    (some(previous), some(changed)) = (log_inside(old_log), log_inside(new_log)) else return true
    changed.revision > previous.revision
  })

  kept_is_revised = tx.keeps_rule("every change to a log gives it a new revision", is_revised)
  proved require kept_is_revised

  only_open_logs = logs.all_changes(before.logs, (_, old_log, new_log) => {
    is_in_open_week(before, after, old_log) and is_in_open_week(before, after, new_log)
  })

  kept_only_open_logs = tx.keeps_rule("a closed week's logs never change", only_open_logs)
  proved require kept_only_open_logs

  in_right_week = logs.all_changes(before.logs, (_, old_log, new_log) => {
    changed = log_inside(new_log) else return true
    previous = log_inside(old_log) else return changed.week == week_of(changed.day)
    changed.day == previous.day and changed.week == previous.week
  })

  kept_in_right_week =
    tx.keeps_rule("a log is filed in its day's week, and stays on that day", in_right_week)
  proved require kept_in_right_week
}

fn is_own_edit(old_log: Private<Log>?, new_log: Private<Log>?, user_id: Str) -> Bool {
  (old_status, new_status) = (log_inside(old_log)?.status, log_inside(new_log)?.status)
  (old_log is none or old_log?.owner == user_id)
    and (new_log is none or new_log?.owner == user_id)
    and old_status != :accepted
    and new_status != :accepted
    and (new_status != :returned or old_status == :returned)
}

// A coordinator may also return a log that they accepted by mistake.
fn is_decision(old_log: Private<Log>?, new_log: Private<Log>?, user_id: Str) -> Bool {
  (some(previous), some(decided)) = (log_inside(old_log), log_inside(new_log)) else return false
  old_log?.owner != user_id
    and new_log?.owner == old_log?.owner
    and decided.day == previous.day
    and decided.mentions == previous.mentions
    and (previous.status, decided.status) is (:handed_in, :accepted)
      | (:handed_in, :returned)
      | (:accepted, :returned)
}

// The change that closes a week can't touch it either.
fn is_in_open_week(before: State, after: State, stored: Private<Log>?) -> Bool {
  log = log_inside(stored) else return true
  before.is_open(log.week) and after.is_open(log.week)
}

// ## A log's mentions

fn check_mentions(before: State, after: State, edit tx: saved_state.Tx) {
  State { station, sponsors, logs, .. } = after

  only_real_mentions = logs.all_changes(before.logs, (_, _, new_log) => {
    changed = log_inside(new_log) else return true
    changed.mentions.all(it => it.time.day == changed.day and sponsors.has(it.sponsor_id))
  })

  tx.guard_rule("a mention is of a sponsor, on its log's day", only_real_mentions)

  only_past_times = logs.all_changes(before.logs, (_, old_log, new_log) => {
    changed = log_inside(new_log) else return true
    previous = log_inside(old_log)?.mentions else []
    changed.mentions.all(it => it.time.instant <= instant_of(tx.now) or previous.has(it))
  })

  kept_only_past_times =
    tx.keeps_rule("a mention is logged at a time that has come", only_past_times)
  proved require kept_only_past_times

  // The hours go by a mention's day and minute, and the gap by its instant. One that's already
  // saved is let be, since a newer tzdata may disagree with it.
  only_true_times = logs.all_changes(before.logs, (_, old_log, new_log) => {
    changed = log_inside(new_log) else return true
    clock = tzdata.load(station?.zone else "") else return false
    previous = log_inside(old_log)?.mentions else []
    changed.mentions.all(mention => {
      is_shown_by(clock, mention.time) or keeps_its_time(mention, previous)
    })
  })

  tx.guard_rule("a mention's instant is when the station's clock showed its time", only_true_times)
}

fn is_shown_by(clock: Zone, time: AirTime) -> Bool {
  moment = Moment.checked_from_ms(time.instant * 60_000) else return false
  shown = clock.to_local(moment)
  shown.date == time.day and shown.time.hour * 60 + shown.time.minute == time.minute
}

fn keeps_its_time(mention: Mention, previous: [Mention]) -> Bool {
  previous.any(it => it.id == mention.id and it.time == mention.time)
}

// ## A log's history

fn check_histories(before: State, after: State, edit tx: saved_state.Tx) {
  State { logs, .. } = after

  true_history = logs.all_changes(before.logs, (_, old_log, new_log) => {
    changed = log_inside(new_log) else return true
    is_own_addition(log_inside(old_log)?.history else [], changed.history, tx.user_id)
  })

  kept_true_history =
    tx.keeps_rule("a log's history is only added to, in one's own name", true_history)
  proved require kept_true_history

  // The rule above then keeps its history too.
  decisions_stay = logs.all_changes(before.logs, (_, old_log, new_log) => {
    new_log is not none
      or (log_inside(old_log)?.history else []).all(step => step.status is :draft | :handed_in)
  })

  kept_decisions_stay =
    tx.keeps_rule("a log that a coordinator has decided on is never removed", decisions_stay)
  proved require kept_decisions_stay

  is_recorded = logs.all_changes(before.logs, (_, old_log, new_log) => {
    changed = log_inside(new_log) else return true
    records_its_status(log_inside(old_log), changed, tx.now)
  })

  kept_is_recorded = tx.keeps_rule(
    "a log's history has each handing-in and decision as it happens, and nothing else",
    is_recorded,
  )
  proved require kept_is_recorded
}

fn is_own_addition(previous: [Step], history: [Step], user_id: Str) -> Bool {
  history.size >= previous.size
    and history[..previous.size] == previous
    and history[previous.size..].all(step => step.by == user_id)
}

fn records_its_status(previous: Log?, changed: Log, now: Moment) -> Bool {
  steps = previous?.history.size else 0
  if changed.status is :draft or changed.status == previous?.status {
    return changed.history.size == steps
  }

  changed.history.size == steps + 1
    and changed.history[steps].status == changed.status
    and changed.history[steps].at == now
}

// ## The limits on a reporter's day

fn check_daily_limits(before: State, after: State, edit tx: saved_state.Tx) {
  // Nobody else can remove a reporter's logs, so one reporter mustn't be able to fill the server.
  // A new log is begun only once the last was handed in, so these also limit the number of logs.
  tx.guard_rule(
    "a reporter's day has at most 1,000 mentions",
    stays_within(before, after, 1_000, log => log.mentions.size),
    message: "Your logs for that day have 1,000 mentions, which is the most that they can take.",
  )

  tx.guard_rule(
    "a reporter's logs for a day are handed in at most 200 times",
    stays_within(before, after, 200, log => log.history.count(step => step.status is :handed_in)),
    message: "Your logs for that day have been handed in 200 times, which is the limit.",
  )
}

// False if the change adds to a reporter's total for a day, and leaves it over the limit. So a day
// that's full can still be corrected and decided on.
fn stays_within(before: State, after: State, limit: Int, size_of: fn(Log) -> Int) -> Bool {
  after.logs.all_changes(before.logs, (_, old_log, new_log) => {
    changed = log_inside(new_log) else return true
    if size_of(changed) <= (log_inside(old_log).map(size_of) else 0) { return true }
    total = after.log_ids_in(changed.week).sum(id => {
      stored = after.logs.get(id)
      if stored?.owner == new_log?.owner
          and log_inside(stored) is some(log)
          and log.day == changed.day {
        size_of(log)
      } else {
        0
      }
    })

    total <= limit
  })
}

// ## Closing a week

fn check_closing(before: State, after: State, edit tx: saved_state.Tx) {
  State { station, closed_weeks, .. } = after

  // `closing` is the one week that this change may close, and then has to.
  closing = if station?.first_open_week != before.station?.first_open_week {
    before.station?.first_open_week
  } else {
    none
  }

  closed_in_order = closed_weeks.all_changes(
    before.closed_weeks,
    (week, old_row, _) => old_row is none and week == closing,
  )
    and (closing is none
      or (closing is some(week)
        and station?.first_open_week == week + 1
        and closed_weeks.has(week)))
  kept_closed_in_order = tx.keeps_rule(
    "weeks are closed in order, once each, and their results never change",
    closed_in_order,
  )
  proved require kept_closed_in_order

  kept_ended = tx.keeps_rule(
    "a week is closed only after it has ended",
    closing.map(week => has_ended(before, week, tx.now)) else true,
  )
  proved require kept_ended

  // Otherwise reporters would have nowhere to log what they're reading.
  kept_today_open = tx.keeps_rule(
    "no change leaves today outside the open weeks",
    (station?.zone == before.station?.zone and closing is none) or is_today_open(after, tx.now),
  )
  proved require kept_today_open

  kept_all_decided = tx.keeps_rule(
    "a week isn't closed while one of its logs awaits a decision",
    closing.map(week => not awaits_a_decision(before, week)) else true,
  )
  proved require kept_all_decided

  carried_once = closed_weeks.all_changes(before.closed_weeks, (week, _, row) => {
    takes_on_shortfalls(row?.outcomes else Map(), closed_weeks.get(week - 1)?.outcomes else Map())
  })

  tx.guard_rule("a week takes on the last week's shortfalls, and nothing else", carried_once)

  true_results = closed_weeks.all_changes(
    before.closed_weeks,
    (week, _, row) => are_results_of(before, week, row?.outcomes else Map()),
  )

  kept_true_results = tx.keeps_rule(
    "a week is closed with the results of its promises and accepted logs",
    true_results,
  )
  proved require kept_true_results
}

fn has_ended(db: State, week: Week, now: Moment) -> Bool {
  zone = tzdata.load(db.station?.zone else "") else return false
  week < week_of(zone.to_local(now).date)
}

fn is_today_open(db: State, now: Moment) -> Bool {
  zone = tzdata.load(db.station?.zone else "") else return false
  db.is_open(week_of(zone.to_local(now).date))
}

fn awaits_a_decision(db: State, week: Week) -> Bool {
  db.log_ids_in(week).any(id => log_inside(db.logs.get(id))?.status == :handed_in)
}

fn takes_on_shortfalls(outcomes: Map<Text, Outcome>, previous: Map<Text, Outcome>) -> Bool {
  (outcomes.keys() + previous.keys()).all(sponsor_id => {
    (outcomes.get(sponsor_id)?.tally.carried_in else 0)
      == (previous.get(sponsor_id)?.shortfall else 0)
  })
}

// `outcomes` has to be what that week's screens work out, since the next week goes by it.
fn are_results_of(db: State, week: Week, outcomes: Map<Text, Outcome>) -> Bool {
  by_sponsor = standings.in_week(db, week, :accepted) catch _ { return false }
  outcomes == standings.outcomes_of(by_sponsor)
}

// ## Prices and invoices

fn check_billing(before: State, after: State, edit tx: saved_state.Tx) {
  State { prices, invoices, .. } = after

  is_billing_untouched = prices.all_changes(before.prices, (_, _, _) => false)
    and invoices.all_changes(before.invoices, (_, _, _) => false)
  kept_only_coordinators_bill = tx.keeps_rule(
    "only a coordinator changes a price or an invoice",
    is_billing_untouched or is_by_a_coordinator(tx),
  )
  proved require kept_only_coordinators_bill

  only_unbilled_prices = prices.all_changes(before.prices, ((id, week), _, _) => {
    is_billed_only_before(before, id, week) and is_billed_only_before(after, id, week)
  })

  kept_only_unbilled_prices = tx.keeps_rule(
    "a price changes only if it starts after every week on its sponsor's standing invoices",
    only_unbilled_prices,
  )
  proved require kept_only_unbilled_prices

  invoices_stay = invoices.all_changes(before.invoices, (_, old_row, new_row) => {
    previous = old_row else return new_row is some(row) and invoice_inside(row).voiding is none
    new_row is some(row) and is_own_voiding(previous, row, tx.user_id, tx.now)
  })

  kept_invoices_stay = tx.keeps_rule(
    "an invoice never changes or disappears, apart from being voided once, in one's own name",
    invoices_stay,
  )
  proved require kept_invoices_stay

  // The rule above keeps a number from being used twice.
  in_sequence = invoices.all_changes(before.invoices, (number, old_row, _) => {
    old_row is not none or number == 1 or (number > 1 and invoices.has(number - 1))
  })

  kept_in_sequence = tx.keeps_rule("invoices are numbered from 1, and none is skipped", in_sequence)
  proved require kept_in_sequence

  // So no week is on two standing invoices, and only the latest is voided.
  only_latest = invoices.all_changes(before.invoices, (number, _, new_row) => {
    row = new_row else return true
    is_billed_only_before(after, row.owner, invoice_inside(row).bill.from, apart_from: number)
  })

  kept_only_latest = tx.keeps_rule(
    "an invoice is issued or voided only if its weeks follow its sponsor's other standing ones",
    only_latest,
  )
  proved require kept_only_latest

  only_what_aired = invoices.all_changes(before.invoices, (_, old_row, new_row) => {
    (none, some(row)) = (old_row, new_row) else return true
    charges_what_aired(before, row.owner, invoice_inside(row))
  })

  tx.guard_rule(
    "an invoice charges only for mentions that were owed and counted in its closed weeks",
    only_what_aired,
  )
}

fn is_own_voiding(
  old_row: Private<Invoice>,
  new_row: Private<Invoice>,
  user_id: Str,
  now: Moment,
) -> Bool {
  (previous, voided) = (invoice_inside(old_row), invoice_inside(new_row))
  new_row.owner == old_row.owner
    and Invoice { ..voided, voiding: none } == previous
    and voided.voiding?.by == user_id
    and voided.voiding?.at == now
}

// True if each of the sponsor's standing invoices ends before that week.
fn is_billed_only_before(db: State, sponsor_id: Str, week: Week, apart_from: Int? = none) -> Bool {
  claim result == db.is_billed_before(sponsor_id, week, apart_from)

  db.standing_invoices(sponsor_id).all(number => {
    number == apart_from
      or db.invoices.read(number, row => invoice_inside(row).bill.through < week) == true
  })
}

// This goes by the saved tallies alone, and not by how the charges are worked out.
fn charges_what_aired(db: State, sponsor_id: Str, invoice: Invoice) -> Bool {
  bill = invoice.bill
  var next = bill.from, counted = 0
  for line in bill.lines {
    tally = db.closed_weeks.get(line.week)?.outcomes.get(sponsor_id)?.tally else return false
    is_fair = next <= line.week <= bill.through
      and 0 <= line.own <= tally.promised
      and 0 <= line.make_ups <= tally.carried_in
      and line.own + line.make_ups <= tally.counted
      and line.amount == line.rate * line.own + (line.make_up_rate else 0) * line.make_ups
    if not is_fair { return false }
    next = line.week + 1
    counted += tally.counted
  }

  db.closed_weeks.has(bill.through)
    and bill.total == bill.lines.sum(line => line.amount)
    and invoice.times.size == counted
}

// ## What several subjects need

fn is_by_a_coordinator(tx: saved_state.Tx) -> Bool { tx.role >= Role.coordinator.rank() }

fn log_inside(stored: Private<Log>?) -> Log? {
  row = try stored
  row.read(private_rows.read_as(row.owner))
}

fn invoice_inside(stored: Private<Invoice>) -> read Invoice {
  from stored

  stored.read(private_rows.read_as(stored.owner)) else panic("that's its owner")
}
