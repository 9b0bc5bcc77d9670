import ./sketch { site_of }

// Returns one type's rows for maps of one row, to which it adds the pins.
fn rows_of(kind: Kind, lines: [Str]) -> List<Row> {
  maps: List<Text> = lines.map(line => "12{line}")
  pages(site_of(maps.map(map => map[..]))).map(page => page.total([kind]))
}

test "a change under silt is counted once, when the square is next read" {
  expect rows_of('A', ["AA.", "???", "???", "A.A", "A.A"]) == [
    Row { seen: 2, found: 2 },
    Row { unseen: 2 },
    Row { unseen: 2 },
    Row { seen: 2, late_gain: 1, late_loss: 1 },
    Row { seen: 2 },
  ]
}

test "a change of type is a loss for one and a gain for the other" {
  lines: List<Str> = ["AA", "A?", "BB"]
  expect rows_of('A', lines)[2] == Row { lost: 1, late_loss: 1 }
  expect rows_of('B', lines) == [Row {}, Row {}, Row { seen: 2, gained: 1, late_gain: 1 }]
}

test "coral on a square that was never read is found, and not gained" {
  expect rows_of('A', ["?", "?", "AA"])[2] == Row { seen: 2, found: 2 }
}

test "coral under a pin, or off the map, is unseen" {
  expect rows_of('A', ["AA", "3"])[1] == Row { unseen: 2 }
}
