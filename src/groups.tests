import ./sketch { first_groups, squares_of }

// Draws each square as its group's index.
fn numbered(map: Str) -> Text {
  width = map.cut('/').0.size
  grouping = first_groups(squares_of(map), width)
  marks: List<Text> = grouping.group_at.map(group => if group is some(n) { "{n}" } else { "." })
  marks.chunks(width).map(row => row.join("")).join("/")
}

test "letters of one type that share a side are in one group" {
  expect numbered("A.A/A.A/AAA") == "0.0/0.0/000"
  expect numbered("AAA/ABA/AAA") == "000/010/000"
  expect numbered("A/A/./A") == "0/0/./1"
}

test "corners, other types and unreadable squares don't join patches" {
  expect numbered("A./.A") == "0./.1"
  expect numbered("ABa") == "012"
  expect numbered("A?A1A") == "0.1.2"
}

test "the end of a row doesn't touch the start of the next" {
  expect numbered("..A/A..") == "..0/1.."
  expect numbered("A.A/A..") == "0.1/0.."
}

test "a group knows its type and its first square" {
  expect first_groups(squares_of(".B/AB"), 2).groups
    == [Group { kind: 'B', first: 1 }, Group { kind: 'A', first: 2 }]
}
