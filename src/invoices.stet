// The invoices that have been issued, and voiding one.
import calls
import time { Date }
import server/backend { Staff, Tx }
import server/private_rows { Private }
import ../share/calendar { AirTime, Week }
import ../share/money { Usd }
import ./access
import ./account
import ./charges { Bill }
import ./state { Invoice, State, Voiding, VoidReason }
import ./station

// `sponsor` is their name when it was issued.
pub data Summary {
  key number: Int,
  issued: Date,
  sponsor_id: Text,
  sponsor: Text,
  from: Week,
  through: Week,
  total: Usd,
  is_void: Bool,
}

// `by` is their present name.
pub data Voided { by: Text, time: AirTime, reason: Text }

pub data Detail {
  number: Int,
  issued: Date,
  bill: Bill,
  times: List<AirTime>,
  voided: Voided?,
  may_void: Bool,
}

// Newest first.
export query list(staff: Staff, db: State) -> List<Summary> {
  db.invoices.all().keys().reversed().map(number => summary(staff, db, number))
}

export query one(staff: Staff, db: State, number: Int) -> Detail {
  stored = saved(db, number)
  (invoice, settings) = (access.invoice(staff, stored), station.saved(db))
  Detail {
    number,
    issued: invoice.issued,
    bill: invoice.bill,
    times: invoice.times,
    voided: invoice.voiding.map(it => Voided {
      by: account.name_of(db, it.by),
      time: station.air_time_at(settings, it.at),
      reason: it.reason,
    }),
    may_void: refusal_to_void(staff, db, number) is none,
  }
}

// An invoice never changes, so its number says all that the coordinator saw.
export mutation void(staff: Staff, edit db: State, edit tx: Tx, number: Int, reason: VoidReason) {
  claim succeeds == may_void(old db, number)
  claim db.invoices.differs_only_at((old db).invoices, number)
  claim if succeeds {
    db.invoices.row(number) is some(row)
      and row.owner == (old db).invoices.row(number)?.owner
      and (old db).invoice_under(number) is some(was)
      and db.invoice_under(number)
        == Invoice { ..was, voiding: Voiding { by: tx.user_id, at: tx.now, reason } }
      and db.is_billed_before(row.owner, was.bill.from, number)
  }

  stored = saved(db, number)
  if refusal_to_void(staff, db, number) is some(why) { fail calls.invalid(why) }
  voiding = Voiding { by: tx.user_id, at: tx.now, reason }
  invoice = access.invoice(staff, stored)
  db.invoices.put(number, Private(stored.owner, Invoice { ..invoice, voiding }))
}

fn refusal_to_void(staff: Staff, db: State, number: Int) -> Text? {
  claim (result is none) == may_void(db, number)

  invoice = summary(staff, db, number)
  if invoice.is_void { return "This invoice has already been voided." }
  has_later = db.standing_invoices(invoice.sponsor_id)
    .any(other => other != number and summary(staff, db, other).through >= invoice.from)
  if has_later { "Only a sponsor's latest standing invoice can be voided." } else { none }
}

spec fn may_void(db: State, number: Int) -> Bool {
  (some(row), some(invoice)) = (db.invoices.row(number), db.invoice_under(number)) else return false
  invoice.voiding is none and db.is_billed_before(row.owner, invoice.bill.from, number)
}

fn saved(db: State, number: Int) -> Private<Invoice> {
  db.invoices.get(number) else fail calls.not_found("There's no such invoice.")
}

// The number of the standing invoice that has this week of the sponsor's.
pub fn covering(staff: Staff, db: State, sponsor_id: Str, week: Week) -> Int? {
  db.standing_invoices(sponsor_id).first_where(number => {
    invoice = summary(staff, db, number)
    invoice.from <= week <= invoice.through
  })
}

// The week after a sponsor's standing invoices end, or none if they have none.
pub fn week_after_billed(staff: Staff, db: State, sponsor_id: Str) -> Week? {
  billed_through(staff, db, sponsor_id).map(week => week + 1)
}

// The last week on any of a sponsor's standing invoices.
pub fn billed_through(staff: Staff, db: State, sponsor_id: Str) -> Week? {
  claim every number: Int {
    if db.stands_for(sponsor_id, number) {
      result is some(last) and db.invoice_under(number) is some(it) and it.bill.through <= last
    }
  }

  claim if result is some(last) {
    any number: Int {
      db.stands_for(sponsor_id, number) and db.invoice_under(number)?.bill.through == last
    }
  }

  db.standing_invoices(sponsor_id).map(number => summary(staff, db, number).through).max()
}

// This doesn't copy the invoice's times, of which there may be many.
fn summary(staff: Staff, db: State, number: Int) -> Summary {
  db.invoices.read(number, stored => {
    invoice = access.invoice(staff, stored)
    Summary {
      number,
      issued: invoice.issued,
      sponsor_id: stored.owner,
      sponsor: invoice.bill.sponsor,
      from: invoice.bill.from,
      through: invoice.bill.through,
      total: invoice.bill.total,
      is_void: invoice.voiding is not none,
    }
  }) else panic("that number came from the table")
}
