import ./sketch { squares_of }

test "colonies could be joined through unreadable squares and their own type, and nothing else" {
  squares = squares_of("A?A?ABA.A")
  kinds: List<Kind> = ['A', 'A', 'A', 'B', 'A', 'A']
  colony_at: List<Size?> = [0, none, 1, none, 2, 3, 4, none, 5]
  var joins = HiddenJoins(View { squares, colony_at }, 9, kinds)
  expect joins.could_join(0, 2)
  expect not joins.could_join(2, 4)
  expect not joins.could_join(4, 5)
}

test "a colony's hidden ground counts, even apart from the rest of it" {
  squares = squares_of("A.?A")
  kinds: List<Kind> = ['A', 'A']
  colony_at: List<Size?> = [0, none, 0, 1]
  var joins = HiddenJoins(View { squares, colony_at }, 4, kinds)
  expect joins.could_join(0, 1)
}

test "one region in common is enough, though each colony has another" {
  squares = squares_of("A.??.A")
  kinds: List<Kind> = ['A', 'A']
  colony_at: List<Size?> = [0, none, 0, 1, none, 1]
  var joins = HiddenJoins(View { squares, colony_at }, 6, kinds)
  expect joins.could_join(0, 1)
}
