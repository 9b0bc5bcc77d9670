import ./sketch { squares_of }

// Whether two colonies could be joined in a map of one row. In the next survey they've merged into
// colony 0, which has every A of the `next` row.
fn were_joinable(
  row: Str,
  colony_at: [Size?],
  kinds: [Kind],
  next: Str,
  one: Size,
  other: Size,
) -> Bool {
  (squares, next_squares) = (squares_of(row), squares_of(next))
  merged: List<Size?> = next_squares.map(square => if square == :coral('A') { 0 } else { none })
  before = View { squares, colony_at }
  after = View { squares: next_squares, colony_at: merged }
  frame = Frame { top_left: Point { row: 0, column: 0 }, height: 1, width: row.size }
  var joins = HiddenJoins(squares, before, after, frame, frame, kinds)
  joins.could_join(Part { giver: one, taker: 0 }, Part { giver: other, taker: 0 })
}

test "parts could be joined through unreadable squares and their own type, and nothing else" {
  kinds: List<Kind> = ['A', 'A', 'A', 'B', 'A', 'A']
  colony_at: List<Size?> = [0, none, 1, none, 2, 3, 4, none, 5]
  (one, other, is_joinable) = each((0, 2, true), (2, 4, false), (4, 5, false))
  expect were_joinable("A?A?ABA.A", colony_at, kinds, "AAAAAAAAA", one, other) == is_joinable
}

test "a hidden scrap of a colony counts if it's all that merges, and not if the rest does too" {
  expect were_joinable("A.?A", [0, none, 0, 1], ['A', 'A'], "..AA", 0, 1)
  expect not were_joinable("A.?A", [0, none, 0, 1], ['A', 'A'], "AAAA", 0, 1)
}

test "one region in common is enough, though each hidden part has another" {
  expect were_joinable("?.??.?", [0, none, 0, 1, none, 1], ['A', 'A'], "AAAAAA", 0, 1)
}

test "a part that was seen could be joined to any piece of a hidden one" {
  (one, other) = each((0, 1), (1, 0))
  expect were_joinable("?.?A", [0, none, 0, 1], ['A', 'A'], "AAAA", one, other)
}
