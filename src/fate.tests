import ./sketch { pinned_site }

// Returns how many of type A survived, are unknown and died.
fn fates_of(maps: [Str]) -> List<Int> {
  counts = count(history.follow(pinned_site(maps)), maps.size - 1)
  Fate.all.map(fate => counts.get(('A', fate)) else 0)
}

test "a colony's fate is unknown while any of its line is out of sight" {
  expect fates_of(["A.A.A", "A.?.."]) == [1, 1, 1]
  expect fates_of(["AAAA", "AA.A", "...?"]) == [0, 1, 0]
}

test "a colony survives in a part that split off, or that passed to another" {
  expect fates_of(["AAAA", "AA.A", "...A"]) == [1, 0, 0]
  expect fates_of(["AAAA.AA", "AA.AAAA", "......A"]) == [2, 0, 0]
  expect fates_of(["AAAA.AA", "AA.AAAA", "A......"]) == [1, 0, 1]
}

test "a merged colony's line has a part that splits off later, but not in the same survey" {
  expect fates_of(["AAAAAA.A", "AAAAAAAA", "A.AAAAAA", "A......."]) == [2, 0, 0]
  expect fates_of(["AAAAAA.A", "A.AAAAAA", "A......."]) == [1, 0, 1]
}

test "coral that returns where a colony died isn't in its line" {
  expect fates_of(["A", ".", "A"]) == [0, 0, 1]
}
