// Previews of the invoices that are due.
import calls
import time { Date }
import server/backend { Staff }
import ../share/calendar { day_in, Week, week_of }
import ./charges { Bill, outcome_in }
import ./prices { prices_of, rate_in }
import ./sponsors
import ./state { State, Station }
import ./station

pub data Preview { key sponsor_id: Text, bill: Bill }

pub data Unpriced { key sponsor_id: Text, name: Text }

// Any week from `first_week` to `last_closed` can be billed through. `unpriced` has the sponsors
// who were owed mentions in this one, but have no price for it. Both lists are in order of name.
pub data Due {
  through: Week,
  first_week: Week,
  last_closed: Week,
  previews: List<Preview>,
  unpriced: List<Unpriced>,
}

// `day` is any day in the week to bill through. With none, this chooses the week, and is none
// itself if no week has been closed.
export query due(staff: Staff, db: State, day: Date?) -> Due? {
  settings = station.saved(db)
  through = day.map(week_of) else try usual_week(settings)
  check_is_closed(db, through)
  unpriced = sponsors.by_name(db).filter(((id, _)) => {
    (outcome_in(db, id, through)?.tally.owed() else 0) > 0
      and rate_in(prices_of(staff, db, id), through) is none
  })

  Due {
    through,
    first_week: settings.first_week,
    last_closed: settings.first_open_week - 1,
    previews: sponsors.by_name(db).filter_map(((id, _)) => preview_for(staff, db, id, through)),
    unpriced: unpriced.map(((id, sponsor)) => Unpriced { sponsor_id: id, name: sponsor.name }),
  }
}

// The latest closed week that has a month's last Sunday, or else the latest closed week.
fn usual_week(settings: Station) -> Week? {
  for week in reverse settings.first_week..settings.first_open_week {
    if day_in(week, :sunday).month != day_in(week + 1, :sunday).month { return week }
  }

  if settings.first_week < settings.first_open_week { settings.first_open_week - 1 } else { none }
}

fn check_is_closed(db: State, week: Week) {
  if not db.closed_weeks.has(week) { fail calls.invalid("Only a closed week can be billed.") }
}

// This is none if the sponsor's total would be $0.00.
fn preview_for(staff: Staff, db: State, sponsor_id: Str, through: Week) -> Preview? {
  price_list = prices_of(staff, db, sponsor_id)
  from = try price_list.first()?.week
  lines = charges.lines_for(db, sponsor_id, price_list, from, through)
  total = lines.sum(line => line.amount)
  if total == 0 { return none }
  Preview {
    sponsor_id,
    bill: Bill {
      station: station.saved(db).name,
      sponsor: sponsors.saved(db, sponsor_id).name,
      from,
      through,
      lines,
      total,
      carried_forward: outcome_in(db, sponsor_id, through)?.shortfall else 0,
    },
  }
}
