import ./sketch { squares_of }

test "tells gains and losses from squares that were hidden or revealed" {
  earlier = squares_of("AAAA.??B")
  later = squares_of(".?BAAAAB")
  before = View { squares: earlier, colony_at: [0, 0, 0, 0, none, none, none, 1] }
  after = View { squares: later, colony_at: [none, 0, 2, 0, 0, 0, 0, 1] }
  expect by_colony(before, after, 3) == [
    Tally { size: 4, gained: 1, lost: 2, hidden: 1, revealed: 2 },
    Tally { size: 1 },
    Tally { size: 1, gained: 1 },
  ]
}

test "a square that was out of sight isn't a loss when it turns out to be sand" {
  before = View { squares: [:unreadable], colony_at: [0] }
  after = View { squares: [:sand], colony_at: [none] }
  expect by_colony(before, after, 1) == [Tally {}]
}
