// Made up, lapsed, short and extra, with 3 carried in.
fn figures(promised: Count, counted: Size, paid_first: PaidFirst) -> (Int, Int, Int, Int) {
  tally = Tally { promised, carried_in: 3, counted, paid_first }
  (tally.made_up(), tally.lapsed(), tally.shortfall(), tally.extra())
}

test figures {
  10, 2, :own_number  => (0, 3, 8, 0)
  10, 8, :own_number  => (0, 3, 2, 0)
  10, 12, :own_number => (2, 1, 0, 0)
  10, 15, :own_number => (3, 0, 0, 2)
  0, 2, :own_number   => (2, 1, 0, 0)
  10, 0, :make_ups    => (0, 3, 10, 0)
  10, 2, :make_ups    => (2, 1, 10, 0)
  10, 3, :make_ups    => (3, 0, 10, 0)
  10, 10, :make_ups   => (3, 0, 3, 0)
  10, 13, :make_ups   => (3, 0, 0, 0)
  10, 15, :make_ups   => (3, 0, 0, 2)
}
