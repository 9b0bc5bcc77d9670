// Groups the letters of a survey. A group is a colony as one survey shows it: a patch of touching
// letters of one type, and any other patches that paths over a colony's ground join to it.
import ./grid { Kind, Square }

// A survey, and the colony that held each square before it. `kinds` has each colony's type.
pub data Scene { squares: [Square], width: Size, kinds: [Kind], colony_at: [Size?] }
  where width > 0 and colony_at.size == squares.size

// `first` is the index of its first letter in reading order.
pub data Group { kind: Kind, first: Size }

// `group_at` has an index in `groups` for each square of coral, and for each unreadable square
// that a path from one of those leads to.
pub data Grouping { groups: List<Group>, group_at: List<Size?> }

// Whether the squares at two indexes share a side.
pub spec fn touch(a: Int, b: Int, width: Int) -> Bool {
  (b == a + 1 and b % width != 0)
    or (a == b + 1 and a % width != 0)
    or b == a + width
    or a == b + width
}

// Whether a colony held the square, and it now shows that colony's type or is unreadable.
fn Scene.carries_paths(self, at: Size) -> Bool {
  require at < @squares.size

  match @squares[at] {
    :coral(kind) => @colony_at[at] is some(colony) and @kinds.get(colony) == kind
    :unreadable => @colony_at[at] is not none
    :sand => false
  }
}

// Whether two squares belong together, if they share a side.
fn Scene.binds(self, a: Size, b: Size) -> Bool {
  require a < @squares.size, b < @squares.size

  (@squares[a] is :coral(_) and @squares[a] == @squares[b])
    or (@carries_paths(b) and @colony_at[a] == @colony_at[b] and @carries_paths(a))
}

// Every square of coral is in a group of its own type, and sand is in none.
pub spec fn covers(grouping: Grouping, squares: [Square]) -> Bool {
  grouping.group_at.size == squares.size and every at, square in squares {
    match grouping.group_at[at] {
      some(group) => group < grouping.groups.size
        and (square is :unreadable or square == :coral(grouping.groups[group].kind))
      none => square is not :coral(_)
    }
  }
}

// Each group's `first` is one of its letters, and none comes earlier.
pub spec fn has_first_squares(squares: [Square], groups: [Group], group_at: [Size?]) -> Bool {
  group_at.size == squares.size and every index, group in groups {
    group.first < group_at.size
      and group_at[group.first] == index
      and squares[group.first] is :coral(_)
      and every at in 0..group.first { group_at[at] != index or squares[at] is :unreadable }
  }
}

// The square at `at` was a colony's, and its group has a letter on that colony's ground.
spec fn is_anchored(scene: Scene, group_at: [Size?], at: Int) -> Bool {
  scene.colony_at[at] is some(colony) and any from in 0..scene.squares.size {
    group_at[from] == group_at[at]
      and scene.colony_at[from] == colony
      and scene.squares[from] is :coral(kind)
      and scene.kinds.get(colony) == kind
  }
}

// All the squares that the one at `at` touches and is bound to are in its group.
spec fn has_spread(scene: Scene, group_at: [Size?], at: Size) -> Bool {
  every other in 0..scene.squares.size {
    if touch(at, other, scene.width) and scene.binds(at, other) { group_at[other] == group_at[at] }
  }
}

// `cut` sorts the squares into two sides, without parting any that touch and are bound.
spec fn is_clean_cut(cut: [Bool], scene: Scene) -> Bool {
  cut.size == scene.squares.size and every a in 0..scene.squares.size {
    every b in 0..scene.squares.size {
      if touch(a, b, scene.width) and scene.binds(a, b) { cut[a] == cut[b] }
    }
  }
}

// The squares that were added since `before` are all connected to the one at `first`.
spec fn adds_one_piece(scene: Scene, before: [Size?], after: [Size?], first: Int) -> Bool {
  every cut: [Bool] {
    if is_clean_cut(cut, scene) {
      every at in 0..scene.squares.size {
        if after[at] != before[at] { cut[at] == cut[first] }
      }
    }
  }
}

// No clean cut parts a square from the first one of its group.
pub spec fn are_connected(scene: Scene, groups: [Group], group_at: [Size?]) -> Bool {
  every cut: [Bool] {
    if is_clean_cut(cut, scene) {
      every at in 0..scene.squares.size {
        if group_at[at] is some(group) {
          group < groups.size
            and groups[group].first < scene.squares.size
            and cut[at] == cut[groups[group].first]
        }
      }
    }
  }
}

// Every group so far is whole, apart from its squares that are still waiting to spread.
spec fn is_settled(scene: Scene, group_at: [Size?], waiting: [Size]) -> Bool {
  every at in 0..scene.squares.size {
    if group_at[at] is not none and not waiting.has(at) { has_spread(scene, group_at, at) }
  }
}

// The only change is that free squares have joined `group`. They're like the one at `first`, or are
// the hidden ground of a colony that the group overlaps.
spec fn only_adds(scene: Scene, before: [Size?], after: [Size?], first: Int, group: Int) -> Bool {
  after.size == before.size and every at in 0..before.size {
    after[at] == before[at]
      or (before[at] is none
        and after[at] is some(p)
        and p == group
        and (scene.squares[at] == scene.squares[first]
          or (scene.squares[at] is :unreadable and is_anchored(scene, after, at))))
  }
}

// Returns the indexes of the squares that share a side with the one at `at`.
fn neighbors(at: Size, width: Size, area: Size) -> [Size?; 4] {
  require width > 0, at < area
  claim every side in result {
    if side is some(next) { next < area and touch(at, next, width) }
  }

  claim every next: Size {
    if next < area and touch(at, next, width) { result.has(next) }
  }

  [
    if at >= width { at - width } else { none },
    if at % width != 0 { at - 1 } else { none },
    if at + 1 < area and (at + 1) % width != 0 { at + 1 } else { none },
    if at + width < area { at + width } else { none },
  ]
}

// Puts the letter at `first`, and all the squares that it leads to, in `group`.
fn flood(scene: Scene, edit group_at: List<Size?>, first: Size, group: Size) {
  require first < scene.squares.size, group_at.size == scene.squares.size
  proved require scene.squares[first] is :coral(_), not group_at.has(group)
  proved require group_at[first] is none, is_settled(scene, group_at, [])
  claim group_at[first] == group and only_adds(scene, old group_at, group_at, first, group)
  claim is_settled(scene, group_at, [])
  claim adds_one_piece(scene, old group_at, group_at, first)

  spec before = group_at
  group_at[first] = group
  var waiting: List<Size> = [first]
  while waiting.pop() is some(at) {
    invariant every w in waiting {
      w < scene.squares.size and before[w] is none and group_at[w] == group
    }

    // The group stays in one piece, and only its waiting squares have yet to spread.
    invariant is_settled(scene, group_at, waiting), adds_one_piece(scene, before, group_at, first)

    sides = neighbors(at, scene.width, scene.squares.size)
    for done, side in sides {
      invariant group_at[first] == group and only_adds(scene, before, group_at, first, group)

      invariant adds_one_piece(scene, before, group_at, first)
      invariant every other in 0..scene.squares.size {
        if other != at and group_at[other] is not none and not waiting.has(other) {
          has_spread(scene, group_at, other)
        }
      }

      invariant every i in 0..done {
        if sides[i] is some(next) and scene.binds(at, next) { group_at[next] == group }
      }

      if side is some(next) and group_at[next] is none and scene.binds(at, next) {
        group_at[next] = group
        waiting.push(next)
      }
    }
  }
}

// The groups come in the reading order of their first letters.
pub fn find(scene: Scene) -> Grouping {
  claim covers(result, scene.squares)
  claim has_first_squares(scene.squares, result.groups, result.group_at)
  claim are_connected(scene, result.groups, result.group_at)
  claim every at, holder in result.group_at {
    if holder is not none { has_spread(scene, result.group_at, at) }
  }

  claim every at, square in scene.squares {
    if square is :unreadable and result.group_at[at] is not none {
      is_anchored(scene, result.group_at, at)
    }
  }

  var groups = List<Group>(), group_at: List<Size?> = List.filled(scene.squares.size, none)
  for first, square in scene.squares {
    // Between floods, every group is whole.
    invariant group_at.size == scene.squares.size and is_settled(scene, group_at, [])

    // And each is in one piece.
    invariant are_connected(scene, groups, group_at)

    invariant every holder in group_at {
      if holder is some(group) { group < groups.size }
    }

    if square is :coral(kind) and group_at[first] is none {
      flood(scene, edit group_at, first, groups.size)
      groups.push(Group { kind, first })
    }
  }

  Grouping { groups, group_at }
}
