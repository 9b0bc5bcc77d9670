import ./sketch { pinned_site }

// Returns one type's rows.
fn rows_of(kind: Kind, maps: [Str]) -> List<Row> {
  pages(pinned_site(maps)).map(page => page.total([kind]))
}

test "a change under silt is counted once, when the square is next read" {
  expect rows_of('A', ["AA.", "???", "???", "A.A", "A.A"]) == [
    Row { seen: 2, found: 2 },
    Row { unseen: 2 },
    Row { unseen: 2 },
    Row { seen: 2, late_gain: 1, late_loss: 1 },
    Row { seen: 2 },
  ]
}

test "a change of type is a loss for one and a gain for the other" {
  maps: List<Str> = ["AA", "A?", "BB"]
  expect rows_of('A', maps)[2] == Row { lost: 1, late_loss: 1 }
  expect rows_of('B', maps) == [Row {}, Row {}, Row { seen: 2, gained: 1, late_gain: 1 }]
}

test "coral on a square that was never read is found, and not gained" {
  expect rows_of('A', ["?", "?", "AA"])[2] == Row { seen: 2, found: 2 }
}

test "coral under a pin, or off the map, is unseen" {
  expect rows_of('A', ["AA", "3"])[1] == Row { unseen: 2 }
}
