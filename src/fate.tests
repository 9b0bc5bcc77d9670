import ./sketch { site_of }

// Returns how many of type A survived, are unknown and died.
fn fates_of(maps: [Str]) -> List<Int> {
  counts = count(history.follow(site_of(maps)), maps.size - 1)
  Fate.all.map(fate => counts.get(('A', fate)) else 0)
}

test "a colony's fate is unknown while any of its line is out of sight" {
  expect fates_of(["12A.A.A", "12A.?.."]) == [1, 1, 1]
  expect fates_of(["12AAAA", "12AA.A", "12...?"]) == [0, 1, 0]
}

test "a colony survives in a part that split off, or that passed to another" {
  expect fates_of(["12AAAA", "12AA.A", "12...A"]) == [1, 0, 0]
  expect fates_of(["12AAAA.AA", "12AA.AAAA", "12......A"]) == [2, 0, 0]
  expect fates_of(["12AAAA.AA", "12AA.AAAA", "12A......"]) == [1, 0, 1]
}

test "a merged colony's line has a part that splits off later, but not in the same survey" {
  expect fates_of(["12AAAAAA.A", "12AAAAAAAA", "12A.AAAAAA", "12A......."]) == [2, 0, 0]
  expect fates_of(["12AAAAAA.A", "12A.AAAAAA", "12A......."]) == [1, 0, 1]
}

test "coral that returns where a colony died isn't in its line" {
  expect fates_of(["12A", "12.", "12A"]) == [0, 0, 1]
}
