// Where each sponsor stands in a week: which mentions count, and what's still owed.
import ../share/basis { Basis }
import ../share/calendar { AirTime, Week }
import ../share/counting { Airing, Verdict }
import ../share/rulings { Ruling }
import ../share/tally { PaidFirst, Tally }
import ../share/terms { Terms }
import ./access { Scope }
import ./sponsors
import ./state { Outcome, State }
import ./station

pub fn scope_of(basis: Basis, this_week: Week) -> Scope {
  if basis is :accepted { :accepted } else { :forecast(this_week, none) }
}

pub data Judged { airing: Airing, verdict: Verdict }

// `judged` is in time order, and `terms` is none if the sponsor's first promise hadn't begun.
pub data Standing { terms: Terms?, judged: List<Judged>, tally: Tally, last_counted: AirTime? }

pub fn Standing.ruling_on(self, mention_id: Str) -> Ruling? {
  found = try @judged.first_where(it => it.airing.id == mention_id)
  rulings.explain(found.verdict, found.airing.time, @terms)
}

// By mention id. Asking for each one's ruling would search the week's mentions every time.
pub fn Standing.which_count(self) -> Map<Text, Bool> {
  claim every id: Text { result.get(id) == counts_among(@judged, id) }

  var counts = Map<Text, Bool>()
  for done, it in @judged {
    invariant every id: Text { counts.get(id) == counts_among(@judged[..done], id) }

    if not counts.has(it.airing.id) { counts[it.airing.id] = it.verdict is :counted }
  }

  counts
}

// This is none if the mention wasn't judged.
pub spec fn counts_among(judged: [Judged], mention_id: Text) -> Bool? {
  found = try judged.first_where(it => it.airing.id == mention_id)
  found.verdict is :counted
}

fn Standing.outcome(self) -> Outcome {
  Outcome {
    tally: @tally,
    made_up: @tally.made_up(),
    lapsed: @tally.lapsed(),
    extra: @tally.extra(),
    shortfall: @tally.shortfall(),
    last_counted: @last_counted,
  }
}

// By sponsor, leaving out those with nothing owed and nothing read. Nothing is saved about an open
// week, so this works forward from the last one that was closed. A shortfall is thus on the next
// week's list straight away, and follows any log that's accepted late.
pub fn in_week(db: State, week: Week, scope: Scope) -> Map<Text, Standing> {
  claim succeeds == (db.station is not none)
  claim if succeeds { are_standings_in(db, week, scope, result) }

  // A shortfall is on one week's list only. So an open week hands on just what's missing from its
  // own promise, whatever it was handed.
  claim if succeeds and db.is_open(week) {
    every id: Text {
      if result.get(id)?.tally is some(tally) {
        tally.shortfall() == max(0, tally.promised - tally.counted)
      }
    }
  }

  start = min(week, station.saved(db).first_open_week)
  var previous = db.closed_weeks.get(start - 1)?.outcomes else Map()
  for open_week in start..week {
    invariant is_handed_to(db, open_week, scope, previous)

    previous = outcomes_of(judge_week(db, open_week, scope, previous))
  }

  judge_week(db, week, if db.is_open(week) { scope } else { :accepted }, previous)
}

pub fn outcomes_of(standings: Map<Text, Standing>) -> Map<Text, Outcome> {
  claim are_outcomes_of(standings, result)

  var outcomes = Map<Text, Outcome>()
  for id, standing in standings { outcomes[id] = standing.outcome() }

  outcomes
}

fn judge_week(
  db: State,
  week: Week,
  scope: Scope,
  previous: Map<Text, Outcome>,
) -> Map<Text, Standing> {
  claim are_judged(db, week, scope, previous, result)

  airings = access.airings(db, week, scope)
  paid_first = paid_first_in(db, week)
  var standings = Map<Text, Standing>()
  ids = db.sponsors.all().keys()
  for done, id in ids {
    invariant every other: Text {
      standings.get(other)
        == if ids[..done].has(other) {
          listed(
            standing_from(
              sponsors.terms_in(db, other, week),
              airings.get(other) else [],
              previous.get(other),
              paid_first,
            )
          )
        } else {
          none
        }
    }

    standing = standing_from(
      sponsors.terms_in(db, id, week),
      airings.get(id) else [],
      previous.get(id),
      paid_first,
    )
    if standing.tally.owed() > 0 or not standing.judged.is_empty() { standings[id] = standing }
  }

  standings
}

// A closed week keeps the order that it was closed with, which is the same for all its sponsors.
fn paid_first_in(db: State, week: Week) -> PaidFirst {
  if db.is_open(week) { return :own_number }
  db.closed_weeks.get(week)?.outcomes.values().first()?.tally.paid_first else :own_number
}

fn standing_from(
  terms: Terms?,
  airings: [Airing],
  previous: Outcome?,
  paid_first: PaidFirst,
) -> Standing {
  claim result.terms == terms and result.tally.paid_first == paid_first
  claim result.tally.promised == (terms?.per_week else 0)
  claim result.tally.carried_in == (previous?.shortfall else 0)
  claim result.tally.counted == result.judged.count(it => it.verdict is :counted)

  // Every mention is judged once, in time order, and by the rule in counting.stet.
  claim is_permutation(result.judged.map(it => it.airing), airings)
  claim every i in 1..result.judged.size {
    result.judged[i - 1].airing.time.instant <= result.judged[i].airing.time.instant
  }

  claim if terms is some(promise) and result.tally.owed() > 0 {
    result.judged.map(it => it.verdict)
      == counting.judge(result.judged.map(it => it.airing.time), promise, previous?.last_counted)
  } else {
    result.judged.all(it => it.verdict is :no_promise)
  }

  // It passes on the latest mention that has counted, which is last week's if none did in this one.
  claim if result.tally.counted == 0 {
    result.last_counted == previous?.last_counted
  } else {
    any it in result.judged {
      it.verdict is :counted and result.last_counted == it.airing.time
    }
  }

  claim every it in result.judged {
    if it.verdict is :counted {
      result.last_counted is some(last) and it.airing.time.instant <= last.instant
    }
  }

  promised = terms?.per_week else 0
  carried_in = previous?.shortfall else 0
  in_order = counting.in_time_order(airings)
  verdicts = if terms is some(standing) and promised + carried_in > 0 {
    counting.judge(in_order.map(airing => airing.time), standing, previous?.last_counted)
  } else {
    List.filled(in_order.size, Verdict.no_promise)
  }

  judged = List.filled_by(in_order.size, i => Judged { airing: in_order[i], verdict: verdicts[i] })
  latest = judged.last_where(it => it.verdict is :counted)?.airing.time
  Standing {
    terms,
    tally: Tally {
      promised,
      carried_in,
      counted: judged.count(it => it.verdict is :counted),
      paid_first,
    },
    last_counted: if latest is none { previous?.last_counted } else { latest },
    judged,
  }
}

// A sponsor is never charged for a mention that came too soon after one of last week's.
pub proof fn the_gap_reaches_into_the_next_week(
  last_terms: Terms?,
  last_airings: [Airing],
  previous: Outcome?,
  terms: Terms,
  airings: [Airing],
  paid_first: (PaidFirst, PaidFirst),
) {
  spec last_week = standing_from(last_terms, last_airings, previous, paid_first.0)
  spec this_week = standing_from(terms, airings, last_week.outcome(), paid_first.1)
  claim every earlier in last_week.judged {
    every later in this_week.judged {
      if earlier.verdict is :counted and later.verdict is :counted {
        later.airing.time.instant - earlier.airing.time.instant >= terms.gap
      }
    }
  }
}

// ## What a week's standings have to be

// Each sponsor's standing follows from what the week before handed on. A closed week goes by its
// accepted logs, whatever the scope.
pub spec fn are_standings_in(
  db: State,
  week: Week,
  scope: Scope,
  standings: Map<Text, Standing>,
) -> Bool {
  any previous: Map<Text, Outcome> {
    is_handed_to(db, week, scope, previous)
      and are_judged(
        db,
        week,
        if db.is_open(week) { scope } else { :accepted },
        previous,
        standings,
      )
  }
}

// A closed week hands on what was saved, and an open one what its own standings come to.
spec fn is_handed_to(db: State, week: Week, scope: Scope, previous: Map<Text, Outcome>) -> Bool {
  decreases max(0, week - (db.station?.first_open_week else 0))

  // A proof's numbers have no limit, but a table's keys do.
  if week <= Int.min_value() or week > Int.max_value() { return false }
  if db.station is some(station) and week > station.first_open_week {
    any earlier: Map<Text, Outcome> {
      any standings: Map<Text, Standing> {
        is_handed_to(db, week - 1, scope, earlier)
          and are_judged(db, week - 1, scope, earlier, standings)
          and are_outcomes_of(standings, previous)
      }
    }
  } else {
    every id: Text {
      previous.get(id) == db.closed_weeks.row(week - 1)?.outcomes.get(id)
    }
  }
}

spec fn are_outcomes_of(standings: Map<Text, Standing>, outcomes: Map<Text, Outcome>) -> Bool {
  every id: Text {
    outcomes.get(id)?.tally == standings.get(id)?.tally
      and outcomes.get(id)?.made_up == standings.get(id)?.tally.made_up()
      and outcomes.get(id)?.lapsed == standings.get(id)?.tally.lapsed()
      and outcomes.get(id)?.extra == standings.get(id)?.tally.extra()
      and outcomes.get(id)?.shortfall == standings.get(id)?.tally.shortfall()
      and outcomes.get(id)?.last_counted == standings.get(id)?.last_counted
  }
}

// A sponsor is judged by their own promise and mentions for that week, and is left out only if
// nothing is owed and nothing was read.
spec fn are_judged(
  db: State,
  week: Week,
  scope: Scope,
  previous: Map<Text, Outcome>,
  standings: Map<Text, Standing>,
) -> Bool {
  airings = access.airings(db, week, scope)
  every id: Text {
    standings.get(id)
      == if db.sponsors.row(id) is not none {
        listed(
          standing_from(
            sponsors.terms_in(db, id, week),
            airings.get(id) else [],
            previous.get(id),
            paid_first_in(db, week),
          )
        )
      } else {
        none
      }
  }
}

spec fn listed(standing: Standing) -> Standing? {
  if standing.tally.promised == 0 and standing.tally.carried_in == 0 and standing.judged.size == 0 {
    none
  } else {
    standing
  }
}
