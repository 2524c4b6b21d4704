// The invoices that have been issued.
import calls
import time { Date }
import server/backend { Staff }
import ../share/calendar { AirTime, Week }
import ../share/money { Usd }
import ./access
import ./charges { Bill }
import ./state { State }

// `sponsor` is their name when it was issued.
pub data Summary {
  key number: Int,
  issued: Date,
  sponsor_id: Text,
  sponsor: Text,
  from: Week,
  through: Week,
  total: Usd,
}

pub data Detail { number: Int, issued: Date, bill: Bill, times: List<AirTime> }

// Newest first.
export query list(staff: Staff, db: State) -> List<Summary> {
  db.invoices.all().keys().reversed().map(number => summary(staff, db, number))
}

export query one(staff: Staff, db: State, number: Int) -> Detail {
  stored = db.invoices.get(number) else fail calls.not_found("There's no such invoice.")
  invoice = access.invoice(staff, stored)
  Detail { number, issued: invoice.issued, bill: invoice.bill, times: invoice.times }
}

// The number of the standing invoice that has this week of the sponsor's.
pub fn covering(staff: Staff, db: State, sponsor_id: Str, week: Week) -> Int? {
  db.standing_invoices(sponsor_id).first_where(number => {
    invoice = summary(staff, db, number)
    invoice.from <= week <= invoice.through
  })
}

// The last week on any of a sponsor's standing invoices.
pub fn billed_through(staff: Staff, db: State, sponsor_id: Str) -> Week? {
  db.standing_invoices(sponsor_id).map(number => summary(staff, db, number).through).max()
}

// This doesn't copy the invoice's times, of which there may be many.
fn summary(staff: Staff, db: State, number: Int) -> Summary {
  db.invoices.read(number, stored => {
    invoice = access.invoice(staff, stored)
    Summary {
      number,
      issued: invoice.issued,
      sponsor_id: stored.owner,
      sponsor: invoice.bill.sponsor,
      from: invoice.bill.from,
      through: invoice.bill.through,
      total: invoice.bill.total,
    }
  }) else panic("that number came from the table")
}
