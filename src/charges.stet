// What a sponsor is charged for some closed weeks, by the figures that those were closed with.
import ../share/calendar { Week }
import ../share/money { Rate, Usd }
import ./prices { Price, rate_in }
import ./state { Outcome, State }

// `own` mentions went to the week's own number, at `rate`. Make-ups go by the week before, which
// fell short, and are free if `make_up_rate` is none.
pub data Line {
  week: Week,
  promised: Int,
  own: Int,
  rate: Rate,
  make_ups: Int,
  make_up_rate: Rate?,
  extra: Int,
  lapsed: Int,
  amount: Usd,
}

// What a preview and its invoice have in common. `station` and `sponsor` are names. There's a line
// for each of the weeks in which anything was owed.
pub data Bill {
  station: Text,
  sponsor: Text,
  from: Week,
  through: Week,
  lines: List<Line>,
  total: Usd,
  carried_forward: Int,
}

// This is none unless the week is closed, and something was owed or read in it.
pub fn outcome_in(db: State, sponsor_id: Str, week: Week) -> Outcome? {
  try db.closed_weeks.read(week, closed => copy closed.outcomes.get(sponsor_id))
}

// Leaves out the weeks that have no price, and those in which nothing was owed.
pub fn lines_for(
  db: State,
  sponsor_id: Str,
  prices: [Price],
  from: Week,
  through: Week,
) -> List<Line> {
  var lines = List<Line>()
  for week in from..=through {
    outcome = outcome_in(db, sponsor_id, week) else continue
    rate = rate_in(prices, week) else continue
    if outcome.tally.owed() > 0 {
      lines.push(line_for(week, outcome, rate, rate_in(prices, week - 1)))
    }
  }

  lines
}

fn line_for(week: Week, outcome: Outcome, rate: Rate, make_up_rate: Rate?) -> Line {
  Outcome { tally, made_up, extra, lapsed, .. } = outcome
  own = tally.counted - made_up - extra
  Line {
    week,
    promised: tally.promised,
    own,
    rate,
    make_ups: made_up,
    make_up_rate,
    extra,
    lapsed,
    amount: rate * own + (make_up_rate else 0) * made_up,
  }
}
