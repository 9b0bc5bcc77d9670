// Groups the letters of a survey. A patch is a colony as one survey shows it: touching letters of
// one type, and any others that a path over one colony's ground joins them to.
import ./grid { Kind, Square }

// A survey, and the colony that held each square before it. `kinds` has each colony's type.
pub data Scene { squares: [Square], width: Size, kinds: [Kind], colony_at: [Size?] }
  where width > 0 and colony_at.size == squares.size

// `first` is the index of its first letter in reading order.
pub data Patch { kind: Kind, first: Size }

// `patch_at` has an index in `patches` for each square of coral, and for each unreadable square
// that a path from one of those leads to.
pub data Grouping { patches: List<Patch>, patch_at: List<Size?> }

// Whether the squares at two indexes share a side.
pub spec fn touch(a: Int, b: Int, width: Int) -> Bool {
  (b == a + 1 and b % width != 0)
    or (a == b + 1 and a % width != 0)
    or b == a + width
    or a == b + width
}

// Whether a colony held the square, and it now shows that colony's type or is unreadable.
fn Scene.carries_paths(self, at: Size) -> Bool {
  require at < @squares.size

  match @squares[at] {
    :coral(kind) => @colony_at[at] is some(colony) and @kinds.get(colony) == kind
    :unreadable => @colony_at[at] is not none
    :sand => false
  }
}

// Whether two squares belong together, if they share a side.
fn Scene.binds(self, a: Size, b: Size) -> Bool {
  require a < @squares.size, b < @squares.size

  (@squares[a] is :coral(_) and @squares[a] == @squares[b])
    or (@carries_paths(b) and @colony_at[a] == @colony_at[b] and @carries_paths(a))
}

// Every square of coral is in a patch of its own type, and sand is in none.
pub spec fn covers(grouping: Grouping, squares: [Square]) -> Bool {
  grouping.patch_at.size == squares.size and every at, square in squares {
    match grouping.patch_at[at] {
      some(patch) => patch < grouping.patches.size
        and (square is :unreadable or square == :coral(grouping.patches[patch].kind))
      none => square is not :coral(_)
    }
  }
}

// Each patch's `first` is one of its letters, and none comes earlier.
pub spec fn has_first_squares(squares: [Square], patches: [Patch], patch_at: [Size?]) -> Bool {
  patch_at.size == squares.size and every index, patch in patches {
    patch.first < patch_at.size
      and patch_at[patch.first] == index
      and squares[patch.first] is :coral(_)
      and every at in 0..patch.first { patch_at[at] != index or squares[at] is :unreadable }
  }
}

// The square at `at` was a colony's, and its patch has a letter on that colony's ground.
spec fn is_anchored(scene: Scene, patch_at: [Size?], at: Int) -> Bool {
  scene.colony_at[at] is some(colony) and any from in 0..scene.squares.size {
    patch_at[from] == patch_at[at]
      and scene.colony_at[from] == colony
      and scene.squares[from] is :coral(kind)
      and scene.kinds.get(colony) == kind
  }
}

// All the squares that the one at `at` touches and is bound to are in its patch.
spec fn has_spread(scene: Scene, patch_at: [Size?], at: Size) -> Bool {
  every other in 0..scene.squares.size {
    if touch(at, other, scene.width) and scene.binds(at, other) { patch_at[other] == patch_at[at] }
  }
}

// `cut` sorts the squares into two sides, without parting any that touch and are bound.
spec fn is_clean_cut(cut: [Bool], scene: Scene) -> Bool {
  cut.size == scene.squares.size and every a in 0..scene.squares.size {
    every b in 0..scene.squares.size {
      if touch(a, b, scene.width) and scene.binds(a, b) { cut[a] == cut[b] }
    }
  }
}

// The squares that were added since `before` are all connected to the one at `first`.
spec fn adds_one_piece(scene: Scene, before: [Size?], after: [Size?], first: Int) -> Bool {
  every cut: [Bool] {
    if is_clean_cut(cut, scene) {
      every at in 0..scene.squares.size {
        if after[at] != before[at] { cut[at] == cut[first] }
      }
    }
  }
}

// No clean cut parts a square from the first one of its patch.
pub spec fn are_connected(scene: Scene, patches: [Patch], patch_at: [Size?]) -> Bool {
  every cut: [Bool] {
    if is_clean_cut(cut, scene) {
      every at in 0..scene.squares.size {
        if patch_at[at] is some(patch) {
          patch < patches.size
            and patches[patch].first < scene.squares.size
            and cut[at] == cut[patches[patch].first]
        }
      }
    }
  }
}

// Every patch so far is whole, apart from its squares that are still waiting to spread.
spec fn is_settled(scene: Scene, patch_at: [Size?], waiting: [Size]) -> Bool {
  every at in 0..scene.squares.size {
    if patch_at[at] is not none and not waiting.has(at) { has_spread(scene, patch_at, at) }
  }
}

// The only change is that free squares have joined `patch`. They're like the one at `first`, or are
// the hidden ground of a colony that the patch overlaps.
spec fn only_adds(scene: Scene, before: [Size?], after: [Size?], first: Int, patch: Int) -> Bool {
  after.size == before.size and every at in 0..before.size {
    after[at] == before[at]
      or (before[at] is none
        and after[at] is some(p)
        and p == patch
        and (scene.squares[at] == scene.squares[first]
          or (scene.squares[at] is :unreadable and is_anchored(scene, after, at))))
  }
}

// Returns the indexes of the squares that share a side with the one at `at`.
fn neighbors(at: Size, width: Size, area: Size) -> [Size?; 4] {
  require width > 0, at < area
  claim every side in result {
    if side is some(next) { next < area and touch(at, next, width) }
  }

  claim every next: Size {
    if next < area and touch(at, next, width) { result.has(next) }
  }

  [
    if at >= width { at - width } else { none },
    if at % width != 0 { at - 1 } else { none },
    if at + 1 < area and (at + 1) % width != 0 { at + 1 } else { none },
    if at + width < area { at + width } else { none },
  ]
}

// Puts the letter at `first`, and all the squares that it leads to, in `patch`.
fn flood(scene: Scene, edit patch_at: List<Size?>, first: Size, patch: Size) {
  require first < scene.squares.size, patch_at.size == scene.squares.size
  proved require scene.squares[first] is :coral(_), not patch_at.has(patch)
  proved require patch_at[first] is none, is_settled(scene, patch_at, [])
  claim patch_at[first] == patch and only_adds(scene, old patch_at, patch_at, first, patch)
  claim is_settled(scene, patch_at, [])
  claim adds_one_piece(scene, old patch_at, patch_at, first)

  spec before = patch_at
  patch_at[first] = patch
  var waiting: List<Size> = [first]
  while waiting.pop() is some(at) {
    invariant every w in waiting {
      w < scene.squares.size and before[w] is none and patch_at[w] == patch
    }

    // The patch stays in one piece, and only its waiting squares have yet to spread.
    invariant is_settled(scene, patch_at, waiting), adds_one_piece(scene, before, patch_at, first)

    sides = neighbors(at, scene.width, scene.squares.size)
    for done, side in sides {
      invariant patch_at[first] == patch and only_adds(scene, before, patch_at, first, patch)

      invariant adds_one_piece(scene, before, patch_at, first)
      invariant every other in 0..scene.squares.size {
        if other != at and patch_at[other] is not none and not waiting.has(other) {
          has_spread(scene, patch_at, other)
        }
      }

      invariant every i in 0..done {
        if sides[i] is some(next) and scene.binds(at, next) { patch_at[next] == patch }
      }

      if side is some(next) and patch_at[next] is none and scene.binds(at, next) {
        patch_at[next] = patch
        waiting.push(next)
      }
    }
  }
}

// The patches come in the reading order of their first letters.
pub fn group(scene: Scene) -> Grouping {
  claim covers(result, scene.squares)
  claim has_first_squares(scene.squares, result.patches, result.patch_at)
  claim are_connected(scene, result.patches, result.patch_at)
  claim every at, holder in result.patch_at {
    if holder is not none { has_spread(scene, result.patch_at, at) }
  }

  claim every at, square in scene.squares {
    if square is :unreadable and result.patch_at[at] is not none {
      is_anchored(scene, result.patch_at, at)
    }
  }

  var patches = List<Patch>(), patch_at: List<Size?> = List.filled(scene.squares.size, none)
  for first, square in scene.squares {
    // Between floods, every patch is whole.
    invariant patch_at.size == scene.squares.size and is_settled(scene, patch_at, [])

    // And each is in one piece.
    invariant are_connected(scene, patches, patch_at)

    invariant every holder in patch_at {
      if holder is some(patch) { patch < patches.size }
    }

    if square is :coral(kind) and patch_at[first] is none {
      flood(scene, edit patch_at, first, patches.size)
      patches.push(Patch { kind, first })
    }
  }

  Grouping { patches, patch_at }
}
