import ./sketch { pinned_site }

// Returns the rows of type A.
fn rows_of(maps: [Str]) -> List<Row> {
  pages(history.follow(pinned_site(maps)), maps.size).map(page => page.total(['A']))
}

test "a colony is recruited only if all of its squares have a last reading" {
  expect rows_of(["...?..?", ".????.?", "A.A.AAA"])[2] == Row { seen: 3, found: 1, recruited: 2 }
}

test "a colony that dies under silt is counted when its ground is next read" {
  expect rows_of(["AA", ".?", "?B", ".."])
    == [Row { seen: 1, found: 1 }, Row { unseen: 1 }, Row { died: 1 }, Row {}]
}

test "a colony that merges into two, or splits from two, is counted once" {
  expect rows_of(["AA.AAA.AA", "AAAA.AAAA"])[1] == Row { seen: 2, merged: 1 }
  expect rows_of(["AAAA.AAAA", "AA.AAA.AA"])[1] == Row { seen: 3, split: 1 }
}

test "a part that passes between two colonies is neither a split nor a merge" {
  expect rows_of(["AAAA.AA", "AA.AAAA"])[1] == Row { seen: 2 }
}

test "silt can part a colony from its own growth, until they may have merged" {
  expect rows_of(["A..", "A?A", "AAA"])[1..]
    == [Row { seen: 2, recruited: 1 }, Row { seen: 1, merged: 1 }]
}
