// Previewing the invoices that are due, issuing them, and warning of weeks that they'd pass over.
import calls { Seen }
import time { Date }
import server/backend { Now, Staff }
import server/private_rows { Private }
import ../share/calendar { AirTime, day_in, Week, week_of }
import ../share/wording
import ./charges { Bill, outcome_in }
import ./invoices
import ./prices { prices_of, rate_in }
import ./sponsors
import ./standings
import ./state { Invoice, State, Station }
import ./station

// Any week from `first_week` to `last_closed` can be billed through. Both lists are in order of
// name, and go by the weeks up to `through`.
pub data Due {
  through: Week,
  first_week: Week,
  last_closed: Week,
  previews: List<Preview>,
  unpriced: List<Unpriced>,
}

// `day` is any day in the week to bill through. With none, this chooses the week, and is none
// itself if no week has been closed.
export query due(staff: Staff, db: State, day: Date?) -> Due? {
  settings = station.saved(db)
  through = day.map(week_of) else try usual_week(settings)
  check_is_closed(db, through)
  Due {
    through,
    first_week: settings.first_week,
    last_closed: settings.first_open_week - 1,
    previews: previews_through(staff, db, through),
    unpriced: unpriced_sponsors(staff, db, settings.first_week, through),
  }
}

// The latest closed week that has a month's last Sunday, or else the latest closed week.
fn usual_week(settings: Station) -> Week? {
  for week in reverse settings.first_week..settings.first_open_week {
    if day_in(week, :sunday).month != day_in(week + 1, :sunday).month { return week }
  }

  if settings.first_week < settings.first_open_week { settings.first_open_week - 1 } else { none }
}

fn check_is_closed(db: State, week: Week) {
  if not db.closed_weeks.has(week) { fail calls.invalid("Only a closed week can be billed.") }
}

// ## Previews

pub data Preview { key sponsor_id: Text, bill: Bill }

fn previews_through(staff: Staff, db: State, through: Week) -> List<Preview> {
  claim if succeeds { are_unbilled(db, result) }

  var previews = List<Preview>()
  in_order = sponsors.by_name(db)
  for done, (id, _) in in_order {
    invariant are_unbilled(db, previews)
    invariant every preview in previews {
      every i in done..in_order.size { preview.sponsor_id != in_order[i].0 }
    }

    if preview_for(staff, db, id, through) is some(preview) { previews.push(preview) }
  }

  previews
}

// This is none if the sponsor's total would be $0.00.
fn preview_for(staff: Staff, db: State, sponsor_id: Str, through: Week) -> Preview? {
  claim if succeeds and result is some(preview) {
    preview.sponsor_id == sponsor_id and db.is_billed_before(sponsor_id, preview.bill.from, none)
  }

  claim if succeeds and result?.bill is some(bill) {
    bill.through == through
      and bill.lines
        == charges.lines_for(db, sponsor_id, prices_of(staff, db, sponsor_id), bill.from, through)
      and bill.total == bill.lines.sum(line => line.amount)
      and bill.total != 0
  }

  price_list = prices_of(staff, db, sponsor_id)

  // No price can be added before a billed week, so all the priced weeks up to there are billed.
  from = invoices.week_after_billed(staff, db, sponsor_id) else try price_list.first()?.week
  lines = charges.lines_for(db, sponsor_id, price_list, from, through)
  total = lines.sum(line => line.amount)
  if total == 0 { return none }
  Preview {
    sponsor_id,
    bill: Bill {
      station: station.saved(db).name,
      sponsor: sponsors.saved(db, sponsor_id).name,
      from,
      through,
      lines,
      total,
      carried_forward: outcome_in(db, sponsor_id, through)?.shortfall else 0,
    },
  }
}

// True if each is for a different sponsor, and begins after all their standing invoices.
spec fn are_unbilled(db: State, previews: [Preview]) -> Bool {
  (every preview in previews {
    db.is_billed_before(preview.sponsor_id, preview.bill.from, none)
  })
    and every i in 0..previews.size {
      every j in 0..i { previews[i].sponsor_id != previews[j].sponsor_id }
    }
}

// ## Issuing

// Issues all of the chosen previews, or none of them.
export mutation issue(
  staff: Staff,
  edit db: State,
  now: Now,
  through: Week,
  seen: Seen<List<Preview>>,
) {
  check_is_closed(db, through)
  if seen.value.is_empty() { fail calls.invalid("Choose an invoice to issue.") }
  ids = Set.of(seen.value.map(preview => preview.sponsor_id))
  chosen = previews_through(staff, db, through).filter(preview => ids.has(preview.sponsor_id))
  seen.check_unchanged(chosen, message: wording.previews_changed)

  times = counted_times(db, chosen)
  add_invoices(edit db, chosen, station.today_at(station.saved(db), now).date, times)
}

fn add_invoices(
  edit db: State,
  previews: [Preview],
  issued: Date,
  times: Map<Text, List<AirTime>>,
) {
  proved require are_unbilled(db, previews)
  claim identical(db, State { ..old db, invoices: db.invoices })
  claim every number: Int { is_kept_or_issued(old db, db, number, previews) }

  for done, preview in previews {
    invariant identical(db, State { ..old db, invoices: db.invoices })
    invariant every number: Int { is_kept_or_issued(old db, db, number, previews[..done]) }
    invariant every i in done..previews.size {
      db.is_billed_before(previews[i].sponsor_id, previews[i].bill.from, none)
    }

    invoice = Invoice { issued, bill: preview.bill, times: times.get(preview.sponsor_id) else [] }
    db.invoices.insert(next_number(db), Private(preview.sponsor_id, invoice))
  }
}

fn next_number(db: State) -> Int {
  claim db.invoices.row(result) is none
  claim result == 1 or (result > 1 and db.invoices.row(result - 1) is not none)

  last = db.invoices.all().keys().last() else return 1
  if last < 1 { panic("numbers begin at 1") }
  last + 1
}

// When the mentions in each preview's weeks counted, by sponsor. Judging a week reads all of its
// logs, so each is judged once for everyone.
fn counted_times(db: State, previews: [Preview]) -> Map<Text, List<AirTime>> {
  var sponsors_in = Map<Week, List<Text>>(), times = Map<Text, List<AirTime>>()
  for preview in previews {
    for line in preview.bill.lines {
      sponsors_in.get_or_insert(line.week, []).push(preview.sponsor_id)
    }
  }

  for week in sponsors_in.keys().sorted() {
    by_sponsor = standings.in_week(db, week, :accepted)
    for id in sponsors_in[week] {
      standing = by_sponsor.get(id) else panic("a closed week's screens show what was saved")
      counted = standing.judged.filter(it => it.verdict is :counted)
      times.get_or_insert(id, []).extend(counted.map(it => it.airing.time))
    }
  }

  times
}

// True if that number is as it was, or else is new, for one of the previews, and in sequence.
spec fn is_kept_or_issued(before: State, after: State, number: Int, previews: [Preview]) -> Bool {
  if before.invoices.row(number) is not none {
    return identical(after.invoices.row(number), before.invoices.row(number))
  }

  (some(row), some(invoice)) =
    (after.invoices.row(number), after.invoice_under(number)) else return true
  invoice.voiding is none
    and (number == 1 or (number > 1 and after.invoices.row(number - 1) is not none))
    and after.is_billed_before(row.owner, invoice.bill.from, number)
    and any preview in previews {
      preview.sponsor_id == row.owner and preview.bill == invoice.bill
    }
}

// ## Weeks that have no price

// A sponsor with no standing invoice, and the first and last weeks in which they were owed mentions
// but had no price.
pub data Unpriced { key sponsor_id: Text, name: Text, from: Week, through: Week }

fn unpriced_sponsors(staff: Staff, db: State, from: Week, through: Week) -> List<Unpriced> {
  sponsors.by_name(db).filter_map(((id, sponsor)) => {
    (first, last) = try unpriced_weeks(staff, db, id, from, through)
    Unpriced { sponsor_id: id, name: sponsor.name, from: first, through: last }
  })
}

// The first and last of those weeks in which the sponsor was owed mentions but had no price. It's
// none once they have a standing invoice, since no earlier price can then be added.
fn unpriced_weeks(
  staff: Staff,
  db: State,
  sponsor_id: Str,
  from: Week,
  through: Week,
) -> (Week, Week)? {
  spec is_invoiced = any number: Int { db.stands_for(sponsor_id, number) }
  claim every week in from..=through {
    if not is_invoiced and lacks_a_price(db, sponsor_id, week) {
      result is some((first, last)) and first <= week <= last
    }
  }

  claim if result is some((first, last)) {
    not is_invoiced
      and from <= first <= last <= through
      and lacks_a_price(db, sponsor_id, first)
      and lacks_a_price(db, sponsor_id, last)
  }

  if not db.standing_invoices(sponsor_id).is_empty() { return none }
  price_list = prices_of(staff, db, sponsor_id)
  var found: (Week, Week)? = none
  for week in from..=through {
    invariant every earlier in from..week {
      if lacks_a_price(db, sponsor_id, earlier) {
        found is some((first, last)) and first <= earlier <= last
      }
    }

    invariant if found is some((first, last)) {
      from <= first <= last < week
        and lacks_a_price(db, sponsor_id, first)
        and lacks_a_price(db, sponsor_id, last)
    }

    if rate_in(price_list, week) is none
        and (outcome_in(db, sponsor_id, week)?.tally.owed() else 0) > 0 {
      found = (found?.0 else week, week)
    }
  }

  found
}

// True if that week was closed with mentions owed, and none of the sponsor's prices had begun.
spec fn lacks_a_price(db: State, sponsor_id: Str, week: Week) -> Bool {
  outcome = outcome_in(db, sponsor_id, week) else return false
  outcome.tally.promised + outcome.tally.carried_in > 0
    and every start: Week { start > week or db.prices.row((sponsor_id, start)) is none }
}
