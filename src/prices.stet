// What each sponsor pays for a mention, from week to week.
import calls { Edit, Seen }
import server/backend { Now, Staff }
import server/private_rows { Private }
import ../share/calendar { Week }
import ../share/money { Rate }
import ../share/terms { max_weeks_ahead }
import ../share/wording
import ./access
import ./invoices
import ./sponsors
import ./state { State }
import ./station

// A price stands from its `week` until the sponsor's next one.
pub data Price { week: Week, rate: Rate }

// `prices` is in order of week, and only those from `first_free_week` on may change.
pub data PriceList { prices: List<Price>, first_free_week: Week }

export query list(staff: Staff, db: State, id: Text) -> PriceList {
  _ = sponsors.saved(db, id)
  first_free_week = invoices.week_after_billed(staff, db, id) else station.saved(db).first_week
  PriceList { prices: prices_of(staff, db, id), first_free_week }
}

export mutation add(staff: Staff, edit db: State, now: Now, id: Text, price: Price) {
  Price { week, rate } = price
  _ = sponsors.saved(db, id)
  today = station.today_at(station.saved(db), now)
  if week < today.first_week {
    fail calls.invalid("That's before the station's first week.")
  }

  if week > today.this_week + max_weeks_ahead {
    fail calls.invalid("A price can start at most a year ahead.")
  }

  check_is_unbilled(staff, db, id, week)
  if db.prices.has((id, week)) {
    fail calls.invalid("A price already starts in that week. Edit that one instead.")
  }

  db.prices.put((id, week), Private(id, state.Price { rate }))
}

export mutation change(
  staff: Staff,
  edit db: State,
  id: Text,
  week: Week,
  rate: Edit<Rate>,
) -> Rate {
  check_is_unbilled(staff, db, id, week)
  changed = rate.over(saved_rate(staff, db, id, week))
  db.prices.put((id, week), Private(id, state.Price { rate: changed }))
  changed
}

export mutation remove(staff: Staff, edit db: State, id: Text, seen: Seen<Price>) {
  week = seen.value.week
  check_is_unbilled(staff, db, id, week)
  seen.check_unchanged(Price { week, rate: saved_rate(staff, db, id, week) })
  db.prices.remove((id, week))
}

pub fn prices_of(staff: Staff, db: State, id: Str) -> List<Price> {
  claim every price in result { db.rate_under(id, price.week) == price.rate }
  claim every week: Week {
    db.prices.row((id, week)) is none or any price in result { price.week == week }
  }

  claim every i in 0..result.size {
    every j in i + 1..result.size { result[i].week < result[j].week }
  }

  db.prices.all()
    .under(id)
    .to_list()
    .map((((_, week), row)) => Price { week, rate: access.price(staff, row).rate })
}

// The price that stands in a week, if one has begun by then.
pub fn rate_in(prices: [Price], week: Week) -> Rate? {
  claim (result is none) == every price in prices { price.week > week }
  claim every i in 0..prices.size {
    if prices[i].week <= week and every j in i + 1..prices.size { prices[j].week > week } {
      result == prices[i].rate
    }
  }

  prices.last_where(price => price.week <= week)?.rate
}

fn saved_rate(staff: Staff, db: State, id: Str, week: Week) -> Rate {
  row = db.prices.get((id, week)) else fail calls.not_found("That price has been removed.")
  access.price(staff, row).rate
}

fn check_is_unbilled(staff: Staff, db: State, id: Str, week: Week) {
  if invoices.billed_through(staff, db, id) is some(last) and week <= last {
    fail calls.invalid(
      "They're invoiced through the week of {wording.first_day(last)}, so only a later price can change."
    )
  }
}
