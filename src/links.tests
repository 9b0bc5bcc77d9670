import ./groups
import ./sketch { first_groups, squares_of }

// Takes two maps of one row, and treats the first one's groups as the colonies.
fn links_between(before: Str, after: Str) -> List<Link> {
  earlier = first_groups(squares_of(before), before.size)
  (squares, kinds) = (squares_of(after), earlier.groups.map(group => group.kind))
  scene = Scene { squares, width: after.size, kinds, colony_at: earlier.group_at }
  find(scene, groups.find(scene))
}

// Returns pairs of a colony and the group that keeps its name.
fn names_kept(before: Str, after: Str) -> List<(Size, Size)> {
  pass_names(by_strength(links_between(before, after))).of_colony
    .map((colony, link) => (colony, link.group))
    .sorted()
}

test "links groups of one type that overlap" {
  expect links_between("B.AAA.", "...AAA") == [Link { colony: 1, group: 0, overlap: 2, square: 3 }]
}

test "being next to a colony, or on one of another type, isn't a link" {
  expect links_between("AA..", each("..AA", "BB..", "aa..", "??AA")).is_empty()
}

test "the largest overlap keeps the name" {
  expect names_kept("AAAA", "A.AA") == [(0, 1)]
  expect names_kept("A.AA", "AAAA") == [(1, 0)]
}

test "joined patches overlap as one, and only where they're seen" {
  expect names_kept("AAAAAAAA", "AA.A?A?A") == [(0, 1)]
  expect names_kept("AAAAAAAA", "A???.AA.") == [(0, 1)]
}

test "a tie goes to the older colony, and then to the first group" {
  expect names_kept("A.A", "AAA") == [(0, 0)]
  expect names_kept("AAA", "A.A") == [(0, 0)]
}

test "a colony that loses its largest part to another lives on in the rest" {
  expect names_kept("AAAA.AAA", "A.AAAAAA") == [(0, 0), (1, 1)]
}
