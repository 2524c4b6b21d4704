// What a sponsor is charged for some closed weeks, by the figures that those were closed with.
import ../share/calendar { Week }
import ../share/money { Rate, Usd }
import ./prices { Price, rate_in }
import ./state { Outcome, State }

// `own` mentions went to the week's own number, at `rate`. Make-ups go by the week before, which
// fell short, and are free if `make_up_rate` is none.
pub data Line {
  week: Week,
  promised: Int,
  own: Int,
  rate: Rate,
  make_ups: Int,
  make_up_rate: Rate?,
  extra: Int,
  lapsed: Int,
  amount: Usd,
}

// What a preview and its invoice have in common. `station` and `sponsor` are names. There's a line
// for each of the weeks in which anything was owed.
pub data Bill {
  station: Text,
  sponsor: Text,
  from: Week,
  through: Week,
  lines: List<Line>,
  total: Usd,
  carried_forward: Int,
}

// This is none unless the week is closed, and something was owed or read in it.
pub fn outcome_in(db: State, sponsor_id: Str, week: Week) -> Outcome? {
  claim result == db.closed_weeks.row(week)?.outcomes.get(sponsor_id)

  try db.closed_weeks.read(week, closed => copy closed.outcomes.get(sponsor_id))
}

// Leaves out the weeks that have no price, and those in which nothing was owed.
pub fn lines_for(
  db: State,
  sponsor_id: Str,
  prices: [Price],
  from: Week,
  through: Week,
) -> List<Line> {
  claim every line in result {
    from <= line.week <= through and is_true_line(db, sponsor_id, prices, line)
  }

  claim every i in 0..result.size {
    every j in 0..i { result[j].week < result[i].week }
  }

  claim every week in from..=through {
    if outcome_in(db, sponsor_id, week) is some(outcome)
        and outcome.tally.promised + outcome.tally.carried_in > 0
        and rate_in(prices, week) is not none {
      any line in result { line.week == week }
    }
  }

  var lines = List<Line>()
  for week in from..=through {
    outcome = outcome_in(db, sponsor_id, week) else continue
    rate = rate_in(prices, week) else continue
    if outcome.tally.owed() > 0 {
      lines.push(line_for(week, outcome, rate, rate_in(prices, week - 1)))
    }
  }

  lines
}

fn line_for(week: Week, outcome: Outcome, rate: Rate, make_up_rate: Rate?) -> Line {
  Outcome { tally, made_up, extra, lapsed, .. } = outcome
  own = tally.counted - made_up - extra
  Line {
    week,
    promised: tally.promised,
    own,
    rate,
    make_ups: made_up,
    make_up_rate,
    extra,
    lapsed,
    amount: rate * own + (make_up_rate else 0) * made_up,
  }
}

// A line has its week's saved figures. Own mentions are at its price, and make-ups at the last's.
spec fn is_true_line(db: State, sponsor_id: Str, prices: [Price], line: Line) -> Bool {
  outcome = outcome_in(db, sponsor_id, line.week) else return false
  outcome.tally.promised + outcome.tally.carried_in > 0
    and line.promised == outcome.tally.promised
    and line.make_ups == outcome.made_up
    and line.extra == outcome.extra
    and line.lapsed == outcome.lapsed
    and line.own + line.make_ups + line.extra == outcome.tally.counted
    and line.rate == rate_in(prices, line.week)
    and line.make_up_rate == rate_in(prices, line.week - 1)
    and line.amount.units
      == line.own * line.rate.units + line.make_ups * (line.make_up_rate?.units else 0)
}

// A sponsor never pays for more than aired, or for more of a week's promise than was made, even
// with the next week's make-ups. This holds whichever order each week was paid in.
pub proof fn nobody_is_overcharged(
  week: Week,
  first: Outcome,
  second: Outcome,
  rates: (Rate, Rate, Rate?),
) {
  require follows_its_tally(first) and follows_its_tally(second)
  require second.tally.carried_in == first.shortfall

  spec line = line_for(week, first, rates.0, rates.2)
  spec next = line_for(week, second, rates.1, rates.0)
  claim 0 <= line.own and 0 <= line.make_ups and line.own + line.make_ups <= first.tally.counted
  claim line.own + next.make_ups <= first.tally.promised

  // Nor is anything given away that was owed and counted.
  claim line.own + line.make_ups
    == min(first.tally.counted, first.tally.promised + first.tally.carried_in)
}

// A week is only closed with such figures.
spec fn follows_its_tally(outcome: Outcome) -> Bool {
  outcome.made_up == outcome.tally.made_up()
    and outcome.extra == outcome.tally.extra()
    and outcome.shortfall == outcome.tally.shortfall()
}
