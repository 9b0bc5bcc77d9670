import ./sketch { squares_of }

test "counts gains and losses by type" {
  expect balances(squares_of("BBBA.."), squares_of("B.AAA.")) == [
    Balance { kind: 'A', old_cover: 1, gained: 2, lost: 0, new_cover: 3 },
    Balance { kind: 'B', old_cover: 3, gained: 0, lost: 2, new_cover: 1 },
  ]
}

test "a square that's unreadable or pinned in either survey isn't counted" {
  expect balances(squares_of("AA?1?A"), squares_of("?1AA?A"))
    == [Balance { kind: 'A', old_cover: 1, gained: 0, lost: 0, new_cover: 1 }]
}

test "bare sand has no balances" {
  expect balances(squares_of(".?"), squares_of("..")).is_empty()
}
