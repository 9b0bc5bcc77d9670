// Groups touching letters. A patch is a colony as one survey shows it.
import ./grid { Kind, Square }

// `first` is the index of its first square in reading order.
pub data Patch { kind: Kind, first: Size }

// `patch_at` has an index in `patches` for each square of coral.
pub data Grouping { patches: List<Patch>, patch_at: List<Size?> }

// Whether the squares at two indexes share a side.
spec fn touch(a: Int, b: Int, width: Int) -> Bool {
  (b == a + 1 and b % width != 0)
    or (a == b + 1 and a % width != 0)
    or b == a + width
    or a == b + width
}

// Every square of coral is in a patch of its own type, and no other square is in any.
pub spec fn covers(grouping: Grouping, squares: [Square]) -> Bool {
  grouping.patch_at.size == squares.size and every at, square in squares {
    match grouping.patch_at[at] {
      some(patch) =>
        patch < grouping.patches.size and square == :coral(grouping.patches[patch].kind)
      none => square is not :coral(_)
    }
  }
}

// Each patch's `first` is one of its squares, and none comes earlier.
pub spec fn has_first_squares(patches: [Patch], patch_at: [Size?]) -> Bool {
  every index, patch in patches {
    patch.first < patch_at.size
      and patch_at[patch.first] == index
      and every at in 0..patch.first { patch_at[at] != index }
  }
}

// All the letters of the same type that touch the square at `at` are in its patch.
pub spec fn has_spread(squares: [Square], width: Int, patch_at: [Size?], at: Int) -> Bool {
  every other in 0..squares.size {
    if touch(at, other, width) and squares[other] == squares[at] { patch_at[other] == patch_at[at] }
  }
}

// `cut` sorts the squares into two sides, without parting any touching letters of one type.
pub spec fn is_clean_cut(cut: [Bool], squares: [Square], width: Int) -> Bool {
  cut.size == squares.size and every a in 0..squares.size {
    every b in 0..squares.size {
      if touch(a, b, width) and squares[a] == squares[b] { cut[a] == cut[b] }
    }
  }
}

// The squares that were added since `before` are all connected to the one at `first`.
spec fn adds_one_piece(
  squares: [Square],
  width: Int,
  before: [Size?],
  after: [Size?],
  first: Int,
) -> Bool {
  every cut: [Bool] {
    if is_clean_cut(cut, squares, width) {
      every at in 0..squares.size {
        if after[at] != before[at] { cut[at] == cut[first] }
      }
    }
  }
}

// No clean cut parts a square from the first one of its patch.
pub spec fn are_connected(
  squares: [Square],
  width: Int,
  patches: [Patch],
  patch_at: [Size?],
) -> Bool {
  every cut: [Bool] {
    if is_clean_cut(cut, squares, width) {
      every at in 0..squares.size {
        if patch_at[at] is some(patch) {
          patch < patches.size
            and patches[patch].first < squares.size
            and cut[at] == cut[patches[patch].first]
        }
      }
    }
  }
}

// Every patch so far is whole, apart from its squares that are still waiting to spread.
spec fn is_settled(squares: [Square], width: Int, patch_at: [Size?], waiting: [Size]) -> Bool {
  every at in 0..squares.size {
    if patch_at[at] is not none and not waiting.has(at) { has_spread(squares, width, patch_at, at) }
  }
}

// The only change is that free squares like the one at `first` have joined `patch`.
spec fn only_adds(
  squares: [Square],
  before: [Size?],
  after: [Size?],
  first: Int,
  patch: Int,
) -> Bool {
  after.size == before.size and every at in 0..before.size {
    after[at] == before[at]
      or (before[at] is none
        and after[at] is some(p)
        and p == patch
        and squares[at] == squares[first])
  }
}

// Returns the indexes of the squares that share a side with the one at `at`.
pub fn neighbors(at: Size, width: Size, area: Size) -> [Size?; 4] {
  require width > 0, at < area
  claim every side in result {
    if side is some(next) { next < area and touch(at, next, width) }
  }

  claim every next: Size {
    if next < area and touch(at, next, width) { result.has(next) }
  }

  [
    if at >= width { at - width } else { none },
    if at % width != 0 { at - 1 } else { none },
    if at + 1 < area and (at + 1) % width != 0 { at + 1 } else { none },
    if at + width < area { at + width } else { none },
  ]
}

// Puts the square at `first`, and all the letters of its type that it leads to, in `patch`.
fn flood(squares: [Square], width: Size, edit patch_at: List<Size?>, first: Size, patch: Size) {
  require width > 0, first < squares.size, patch_at.size == squares.size
  proved require patch_at[first] is none, is_settled(squares, width, patch_at, [])
  claim patch_at[first] == patch and only_adds(squares, old patch_at, patch_at, first, patch)
  claim is_settled(squares, width, patch_at, [])
  claim adds_one_piece(squares, width, old patch_at, patch_at, first)

  spec before = patch_at
  patch_at[first] = patch
  var waiting: List<Size> = [first]
  while waiting.pop() is some(at) {
    invariant every w in waiting {
      w < squares.size and before[w] is none and patch_at[w] == patch
    }

    // The patch stays in one piece, and only its waiting squares have yet to spread.
    invariant is_settled(squares, width, patch_at, waiting),
      adds_one_piece(squares, width, before, patch_at, first)

    sides = neighbors(at, width, squares.size)
    for done, side in sides {
      invariant patch_at[first] == patch and only_adds(squares, before, patch_at, first, patch)

      invariant adds_one_piece(squares, width, before, patch_at, first)
      invariant every other in 0..squares.size {
        if other != at and patch_at[other] is not none and not waiting.has(other) {
          has_spread(squares, width, patch_at, other)
        }
      }

      invariant every i in 0..done {
        if sides[i] is some(next) and squares[next] == squares[first] { patch_at[next] == patch }
      }

      if side is some(next) and squares[next] == squares[first] and patch_at[next] is none {
        patch_at[next] = patch
        waiting.push(next)
      }
    }
  }
}

// The patches come in the reading order of their first squares.
pub fn group(squares: [Square], width: Size) -> Grouping {
  require width > 0
  claim covers(result, squares) and has_first_squares(result.patches, result.patch_at)
  claim are_connected(squares, width, result.patches, result.patch_at)
  claim every at, square in squares {
    if square is :coral(_) { has_spread(squares, width, result.patch_at, at) }
  }

  var patches = List<Patch>(), patch_at: List<Size?> = List.filled(squares.size, none)
  for first, square in squares {
    // Between floods, every patch is whole.
    invariant patch_at.size == squares.size and is_settled(squares, width, patch_at, [])

    // And each is in one piece.
    invariant are_connected(squares, width, patches, patch_at)

    invariant every at in 0..first {
      if squares[at] is :coral(_) { patch_at[at] is not none }
    }

    invariant every holder in patch_at {
      if holder is some(patch) { patch < patches.size }
    }

    if square is :coral(kind) and patch_at[first] is none {
      flood(squares, width, edit patch_at, first, patches.size)
      patches.push(Patch { kind, first })
    }
  }

  Grouping { patches, patch_at }
}
