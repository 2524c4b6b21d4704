// One sponsor's account for one week, and what it passes on to the next.

// `carried_in` is last week's shortfall.
pub data Tally {
  promised: Count,
  carried_in: Count,
  counted: Size,
  paid_first: PaidFirst = :own_number,
}

// What counted mentions go to first. Only a week that an earlier release closed has `make_ups`.
pub type PaidFirst = own_number | make_ups

// A shortfall is never more than one week's promise, so it fits wherever that does.
pub type Count = Int where 0 <= it <= 999

pub fn Tally.owed(self) -> Int { @promised + @carried_in }

// How many more would have to count to clear the week.
pub fn Tally.left(self) -> Int { max(0, @owed() - @counted) }

// Mentions beyond what was owed. They aren't saved up against a later week.
pub fn Tally.extra(self) -> Int { max(0, @counted - @owed()) }

pub fn Tally.made_up(self) -> Int {
  match @paid_first {
    :own_number => min(max(0, @counted - @promised), @carried_in)
    :make_ups => min(@counted, @carried_in)
  }
}

// The make-ups that are still to read.
pub fn Tally.make_ups_left(self) -> Int { @carried_in - @made_up() }

// Those that are left when the week ends have had their one carry, so they go no further.
pub fn Tally.lapsed(self) -> Int { @make_ups_left() }

// What's missing from the week's own promise, which is added to the next week.
pub fn Tally.shortfall(self) -> Count { max(0, @promised - (@counted - @made_up())) }

pub proof fn nothing_goes_missing(tally: Tally) {
  claim tally.promised + tally.carried_in
    == tally.counted - tally.extra() + tally.shortfall() + tally.lapsed()
  claim tally.left() == tally.shortfall() + tally.lapsed()
  claim 0 <= tally.lapsed() <= tally.carried_in
  claim (tally.left() == 0) == (tally.counted >= tally.promised + tally.carried_in)
  claim tally.extra() == 0 or tally.left() == 0
}

pub proof fn a_shortfall_is_carried_only_once(first: Tally, second: Tally) {
  require second.carried_in == first.shortfall()

  // By the end of the second week, all of it has been made up or has lapsed.
  claim second.made_up() + second.lapsed() == first.shortfall()

  // Debts can't pile up, since a week passes on no more than its own promise.
  claim second.shortfall() <= second.promised

  // Nothing lapses while a counted mention could have made it up.
  claim if second.lapsed() > 0 {
    match second.paid_first {
      :own_number => second.made_up() == max(0, second.counted - second.promised)
      :make_ups => second.made_up() == second.counted
    }
  }
}
