import ./sketch { pinned_site }

// Measures the first colony.
fn growth_of(maps: [Str]) -> Growth { overall(history.follow(pinned_site(maps))[0].entries) }

test "a percentage goes to the nearest whole number, halves up" {
  (squares, first_size, percent) = each((1, 8, 13), (1, 3, 33), (1, 200, 1), (1, 201, 0))
  expect amount(squares, first_size) == Amount { squares, percent }
}

test "a colony that's still seen has shrunk by 99% at most, and other rounding stays" {
  (from, to, percent) = each((200, 1, 99), (1000, 1, 99), (199, 1, 99), (200, 3, 99), (200, 4, 98))
  expect growth_of(["A".repeat(from), "A".repeat(to).pad_end(from, '.')])
    == :shrank(Amount { squares: from - to, percent })
  expect growth_of(["A".repeat(200).pad_end(399, '.'), "A".repeat(399)])
    == :grew(Amount { squares: 199, percent: 100 })
}

test "growth isn't known after a passed part, a may have, or a split and then death" {
  expect growth_of(["AAAA.AA", "AA.AAAA"]) == :not_known
  expect growth_of(["AA.AAAA", "AAAA.AA"]) == :not_known
  expect growth_of(["A.A", "A?A", "AAA"]) == :not_known
  expect growth_of(["AAAA", "AA.A", "AAAA"]) == :not_known
  expect growth_of(["AAAA", "AA.A", "...."]) == :not_known
}

test "coral that's still hidden is no loss" {
  expect growth_of(["AAAA", "AA??"]) == :not_known
  expect growth_of(["AAAA", "AA"]) == :not_known
  expect growth_of(["AAAA", "AAA3"]) == :not_known
  expect growth_of(["AAAA", "????", "A???"]) == :not_known
  expect growth_of(["AA.", "AAA", "AA?"]) == :not_known
}

test "a colony that's out of sight hasn't shrunk by 100%" {
  expect growth_of(["AA", "??"]) == :not_known
  expect growth_of(["A?", "AA", ".?"]) == :not_known
}

test "coral that may have been there from the start is no growth" {
  expect growth_of(["AA??", "AAAA"]) == :not_known
  expect growth_of(["AA??", "AAAA", "AAAA"]) == :not_known
  expect growth_of(["...", "A??", "AAA"]) == :not_known
}

test "coral that was hidden at the start doesn't make up for coral that's hidden at the end" {
  expect growth_of([".A???", ".AAAA", "AA???"]) == :not_known
  expect growth_of(["AA?", "AAA", "?A."]) == :not_known
  expect growth_of(["AA?", "?AA"]) == :not_known
  expect growth_of(["AAAA....", "?AAAAAAA"]) == :not_known
}

test "silt that doesn't distort the difference leaves it known" {
  expect growth_of(["AAAA", "A??A", "AAAA"]) == :no_change
  expect growth_of(["AAAA", "????", "A..."]) == :shrank(Amount { squares: 3, percent: 75 })
  expect growth_of(["AA.", "AA?", "AAA"]) == :grew(Amount { squares: 1, percent: 50 })
  expect growth_of(["AA?", "AA.", "AAA"]) == :grew(Amount { squares: 1, percent: 50 })
  expect growth_of(["AA.?", "AAA?"]) == :grew(Amount { squares: 1, percent: 50 })
}

test "a colony that disappeared has shrunk by 100%, whatever silt hid before" {
  expect growth_of(["AA", "??", ".."]) == :shrank(Amount { squares: 2, percent: 100 })
  expect growth_of(["AA?", "AAA", "..."]) == :shrank(Amount { squares: 2, percent: 100 })
}
