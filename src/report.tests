import ./sketch { pinned_site, site_of }

test "the map has a mark for each change, and numbers rows as the first survey does" {
  site = site_of(["1AA.A?A.2", "BBBBBBBBB/1A.AB.?.2"])
  expect change_map(site.frame, site.layers[0], site.layers[1]) == "0  ?????????\n1  1A-+*??.2\n"
}

// Returns the words for one colony's entries.
fn told(name: Str, maps: [Str]) -> List<Text> {
  colonies = history.follow(pinned_site(maps))
  colony = colonies.first_where(each_one => each_one.name() == name) else panic("no such colony")
  colony.entries.map(entry => describe(entry, colonies))
}

test "words a colony's growth" {
  expect told("A1", ["A...", "AAA.", ".AAA", ".AA?", ".A..", ".?..", "...."]) == [
    "first seen",
    "grew by 2",
    "gained as much as it lost",
    "no change seen",
    "shrank by 1; lost 1 while hidden",
    "out of sight",
    "disappeared; lost 1 while hidden",
  ]
  expect told("A1", ["AA", "A.", ".."]) == ["first seen", "shrank by 1", "disappeared"]
}

test "a colony that settled under silt is first seen" {
  expect told("A1", [".", "?", "A"]) == ["first seen; gained 1 while hidden"]
}

test "changes under silt follow a row's other words, in plain digits" {
  expect told("A1", [".AAAA.", "?AAA?.", "A.AA.."])[2] == "shrank by 1; lost 1 while hidden"
  expect told("A1", ["A..", "A?.", "AAA"])[2] == "grew by 1; gained 1 while hidden"
  expect told("A2", ["AAAA.", "AAAA?", "AA.AA"]) == ["gained 1 while hidden; split from A1"]

  rows: List<Text> = ["A", "?", "."].map(mark => mark.repeat(1200))
  expect told("A1", rows.map(row => row[..]))[2] == "disappeared; lost 1200 while hidden"
}

test "a loss under silt goes to the colony that has taken over the ground" {
  maps: List<Str> = ["AAA.AAA", "AAAAA??", "AAAAA.."]
  expect told("A1", maps)[2] == "lost 2 while hidden"
  expect told("A2", maps) == ["first seen", "merged into A1"]
}

test "words splits and merges" {
  maps: List<Str> = ["AAAAA.", "A.A.A.", "AAAAA."]
  expect told("A1", maps)
    == ["first seen", "shrank by 2; split off A2, A3", "grew by 2; merged with A2, A3"]
  expect told("A3", maps) == ["split from A1", "merged into A1"]

  traded: List<Str> = ["AAAA.AA.", "AA.AAAA."]
  expect told("A1", traded)[1] == "shrank by 1; passed a part to A2"
  expect told("A2", traded)[1] == "grew by 1; joined a part of A1"
}

test "says which splits are in doubt" {
  expect told("A1", ["AAAAA./......", "A.A.A./???..."])[1]
    == "shrank by 2; may have split off A2; split off A3"
}

test "colonies are listed by type and number, and placed as in the first map" {
  site = site_of(["12B", "...A/.12B"])
  report = write(["a", "b"], site, history.follow(site))
  expect report.lines().filter(line => line.starts_with("Colony"))
    == ["Colony A1, found at row 0, column 3", "Colony B1, found at row 1, column 3"]
}

test "two colonies that swap parts are worded in the same order" {
  maps: List<Str> = ["AAAAA/...../AAAAA", "AAA.A/A...A/AA.AA"]
  expect told("A1", maps)[1]
    == "gained as much as it lost; passed a part to A2; joined a part of A2"
  expect told("A2", maps)[1]
    == "gained as much as it lost; passed a part to A1; joined a part of A1"
}

test "parts with sand between them split and merge for certain, whatever else is hidden" {
  maps: List<Str> = ["AAAAA./......", "A.A.?./..???.", "AAA.../......"]
  expect told("A2", maps) == ["split from A1", "merged into A1"]
  expect told("A2", ["AAA..", "A.?A.", "AAAA."]) == ["new", "merged into A1"]
}
