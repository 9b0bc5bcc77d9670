import ./dives
import ./sketch { first_groups, pinned_site, site_of }

// Returns a line for each colony.
fn stories(maps: [Str]) -> List<Text> {
  colonies = follow(pinned_site(maps))
  colonies.map(colony => {
    steps = colony.entries.map(entry => {
      ties = entry.ties.map(tie => {
        " {tie.relation.name} {colonies[tie.other].name()}{if tie.is_in_doubt { "?" } else { "" }}"
      })

      "{entry.status.name}{ties.join("")}"
    })

    "{colony.name()}: {steps.join(", ")}"
  })
}

test "colonies settle, carry on and disappear" {
  expect stories(["AA..", ".AAB", "...B", "A..B"])
    == ["A1: first_seen, present, disappeared", "B1: settled, present, present", "A2: settled"]
}

test "a colony that's overgrown by another type isn't linked to it" {
  expect stories(["AA", "BB"]) == ["A1: first_seen, disappeared", "B1: settled"]
}

test "gains and losses are counted whether or not silt hid them" {
  (maps, nets) = each(
    (["AA..", ".AAA", ".AB."], [0, 1, -2]),
    (["AAAA", "????", "A..."], [0, 0, -3]),
    (["AAAA", "????", "A???"], [0, 0, 0]),
    (["A...", "A???", "AAA."], [0, 0, 2]),
    (["A???", "A???", "AAA."], [0, 0, 0]),
  )
  expect follow(pinned_site(maps))[0].entries.map(entry => {
    entry.tally.gained + entry.silt.late_gain - entry.tally.lost - entry.silt.late_loss
  }) == nets
}

test "a square is uncovered if it hasn't been read since the colony began" {
  (maps, last) = each(
    (["A???", "A???", "AAA."], Silt { uncovered: 2 }),
    (["A.?", "A??", "AA?"], Silt { late_gain: 1 }),
    (["...", "A??", "AAA"], Silt { late_gain: 2, uncovered: 2 }),
    (["AAA", "A??", "A.?"], Silt { late_loss: 1, unseen: 1 }),
  )
  expect follow(pinned_site(maps))[0].entries.last()?.silt == last
}

test "colonies split and merge" {
  expect stories(["AAAA", "A.AA", "AAAA", "AAAA"]) == [
    "A1: first_seen, present split_off A2, present took_in A2, present",
    "A2: broke_away split_from A1, absorbed merged_into A1",
  ]
}

test "part of one colony joins another" {
  expect stories(["AAAA.AA", "AA.AAAA"])
    == ["A1: first_seen, present gave_part A2", "A2: first_seen, present took_part A1"]
}

test "a hidden colony is found again under its own name" {
  expect stories(["AA", "??", "??", ".A"])
    == ["A1: first_seen, out_of_sight, out_of_sight, present"]
  expect stories(["AAAA", "AA??", "..?A"]) == ["A1: first_seen, present, present"]
}

test "a colony has only disappeared once all of its ground has been seen without it" {
  expect stories(["AAA", "A??", "..?", "?.."])
    == ["A1: first_seen, present, out_of_sight, disappeared"]
}

test "coral on ground that was unreadable isn't called new" {
  expect stories(["?..", "AA."]) == ["A1: first_seen"]
}

test "a colony settled unseen if all of its ground had been read, even in different surveys" {
  expect stories([".?", "?.", "??", "AA"]) == ["A1: settled_unseen"]
  expect stories(["B", "?", "A"])[1] == "A1: settled_unseen"
  expect stories([".?", "??", "AA"]) == ["A1: first_seen"]
}

test "a colony beside a hidden one isn't taken for it" {
  expect stories(["AA..", "??AA"]) == ["A1: first_seen, out_of_sight", "A2: settled"]
}

test "the hidden ground of a merged colony goes with it" {
  expect stories(["AAA.AAA", "AAAAA??", "......A"])
    == ["A1: first_seen, present took_in A2, present", "A2: first_seen, absorbed merged_into A1"]
}

test "hidden ground that no part of a merged colony leads to passes to its heir" {
  expect stories(["AAA.AAA", "AAAAA.?", "......A"])
    == ["A1: first_seen, present took_in A2, present", "A2: first_seen, absorbed merged_into A1"]
}

test "a colony that merges into two leaves its hidden ground to the one that it overlapped most" {
  maps: List<Str> = ["AAAA.AAAAAA.AAAA", "AAAAAAA.?.AAAAAA", "........A......."]
  expect stories(maps)[0] == "A1: first_seen, present took_in A2, present"

  mirrored: List<Str> = ["AAAA.AAAAAA.AAAA", "AAAAAA.?.AAAAAAA", ".......A........"]
  expect stories(mirrored)[2] == "A3: first_seen, present took_in A2, present"
}

test "after a split, hidden ground goes with the part that leads to it" {
  expect stories(["AAAAAAAA", "A????.AA", "AAAAA.AA"])
    == ["A1: first_seen, present split_off A2, present", "A2: broke_away split_from A1, present"]
}

test "a colony's own hidden ground joins its patches, however long it has been hidden" {
  expect stories(["AAAA", "A?AA", "AAAA"]) == ["A1: first_seen, present, present"]
  expect stories(["AAAA", "????", "A??A"]) == ["A1: first_seen, out_of_sight, present"]
}

test "a path has to start and end on the colony's ground" {
  expect stories([".AAA.", "A???A"])
    == ["A1: first_seen, out_of_sight", "A2: settled", "A3: settled"]
  expect stories(["AAAA.", "A???A"]) == ["A1: first_seen, present", "A2: settled"]
}

test "a path stays on the ground of one colony, and crosses no other type" {
  expect stories(["AA??", "??AA", "A??A"])
    == ["A1: first_seen, out_of_sight, present", "A2: first_seen, present"]
  expect stories(["AAAAA", "A?B?A"])[0] == "A1: first_seen, present split_off A2"
  expect stories(["BBB", "A?A"]) == ["B1: first_seen, out_of_sight", "A1: settled", "A2: settled"]
}

test "a split or a merge is in doubt across unreadable squares that weren't the colony's" {
  expect stories(["AAAA/....", "A.AA/???.", "AAAA/...."]) == [
    "A1: first_seen, present split_off A2?, present took_in A2?",
    "A2: broke_away split_from A1?, absorbed merged_into A1?",
  ]
}

test "a gap that was seen leaves no doubt" {
  expect stories(["AAAAA", "A?.AA", "AAAAA"])[1]
    == "A2: broke_away split_from A1, absorbed merged_into A1"
}

// Whether coral on every unreadable square would connect the two squares of type A.
fn are_joinable(squares: [Square], width: Size, one: Size, other: Size) -> Bool {
  filled = squares.map(square => if square is :unreadable { Square.coral('A') } else { square })
  group_at = first_groups(filled, width).group_at
  group_at[one] == group_at[other]
}

test "parts that were seen are in doubt just if unreadable squares could join them" (seed: u64) {
  maps: List<Text> = dives.restless_dives(seed).map(dive => dive.file().utf8_lossy())
  reef = site_of(maps.map(map => map[..]))
  (width, area) = (reef.frame.width, reef.frame.area())
  indexes = List.filled_by(area, at => at)
  var before = List.filled(area, Square.unreadable), tracker = Tracker(area)
  for survey, layer in reef.layers {
    after = layer.squares
    seen = indexes.filter(at => after[at] is :coral(_))
    held = copy tracker.colony_at
    tracker.advance(reef, survey)
    for giver, colony in tracker.colonies {
      entry = colony.entries.first_where(entry => entry.survey == survey) else continue
      for tie in entry.ties {
        taken = seen.filter(at => tracker.colony_at[at] == tie.other)
        if tie.relation is :split_off {
          kept = seen.filter(at => tracker.colony_at[at] == giver)
          expect tie.is_in_doubt == are_joinable(after, width, kept[0], taken[0])
        }

        seen_twice = taken.filter(at => before[at] is :coral(_))
        if tie.relation is :merged_into
            and seen_twice.first_where(at => held[at] == giver) is some(one)
            and seen_twice.first_where(at => held[at] == tie.other) is some(other) {
          expect tie.is_in_doubt == are_joinable(before, width, one, other)
        }
      }
    }

    before = after
  }
}
