// The invoices that have been issued.
import time { Date }
import server/backend { Staff }
import ../share/calendar { Week }
import ../share/money { Usd }
import ./access
import ./state { State }

// `sponsor` is their name when it was issued.
pub data Summary {
  key number: Int,
  issued: Date,
  sponsor_id: Text,
  sponsor: Text,
  from: Week,
  through: Week,
  total: Usd,
}

// Newest first.
export query list(staff: Staff, db: State) -> List<Summary> {
  db.invoices.all().keys().reversed().map(number => summary(staff, db, number))
}

// The last week on any of a sponsor's standing invoices.
pub fn billed_through(staff: Staff, db: State, sponsor_id: Str) -> Week? {
  db.standing_invoices(sponsor_id).map(number => summary(staff, db, number).through).max()
}

// This doesn't copy the invoice's times, of which there may be many.
fn summary(staff: Staff, db: State, number: Int) -> Summary {
  db.invoices.read(number, stored => {
    invoice = access.invoice(staff, stored)
    Summary {
      number,
      issued: invoice.issued,
      sponsor_id: stored.owner,
      sponsor: invoice.bill.sponsor,
      from: invoice.bill.from,
      through: invoice.bill.through,
      total: invoice.bill.total,
    }
  }) else panic("that number came from the table")
}
