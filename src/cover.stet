// Compares two aligned surveys square by square.
import ./grid { Kind, Square }

pub type Change = not_compared | bare | kept(Kind) | gained | lost | replaced

pub fn change(before: Square, after: Square) -> Change {
  claim (result is :not_compared) == (before is :unreadable or after is :unreadable)
  claim (result is :gained) == (before is :sand and after is :coral(_))
  claim (result is :lost) == (before is :coral(_) and after is :sand)
  claim (result is :replaced) == (before is :coral(_) and after is :coral(_) and before != after)

  match (before, after) {
    (:unreadable, _) | (_, :unreadable) => :not_compared
    (:sand, :sand) => :bare
    (:sand, :coral(_)) => :gained
    (:coral(_), :sand) => :lost
    (:coral(was), :coral(now)) => if was == now { :kept(now) } else { :replaced }
  }
}

// One type's cover, over the squares that are visible in both surveys.
pub data Balance { kind: Kind, old_cover: Int, gained: Int, lost: Int, new_cover: Int }

// Counts the squares that are visible in both surveys and pass a test.
spec fn count_visible(
  before: [Square],
  after: [Square],
  passes: fn(Square, Square) -> Bool,
) -> Int {
  range_list(0, min(before.size, after.size)).count(at => {
    before[at] is not :unreadable and after[at] is not :unreadable and passes(before[at], after[at])
  })
}

// Each of the four numbers is the true count. A square that goes from one type to another is a loss
// for the first and a gain for the second.
spec fn is_exact(b: Balance, before: [Square], after: [Square]) -> Bool {
  own = Square.coral(b.kind)
  b.old_cover == count_visible(before, after, (was, _) => was == own)
    and b.new_cover == count_visible(before, after, (_, now) => now == own)
    and b.gained == count_visible(before, after, (was, now) => was != own and now == own)
    and b.lost == count_visible(before, after, (was, now) => was == own and now != own)
}

pub fn balance(before: [Square], after: [Square], kind: Kind) -> Balance {
  require before.size == after.size
  claim result.kind == kind
  claim result.old_cover + result.gained - result.lost == result.new_cover
  claim is_exact(result, before, after)

  var total = Balance { kind, old_cover: 0, gained: 0, lost: 0, new_cover: 0 }
  for at in 0..before.size {
    if change(before[at], after[at]) is :not_compared { continue }
    was_there = before[at] == :coral(kind)
    is_there = after[at] == :coral(kind)
    if was_there { total.old_cover += 1 }
    if is_there { total.new_cover += 1 }
    if is_there and not was_there { total.gained += 1 }
    if was_there and not is_there { total.lost += 1 }
  }

  total
}

// Silt alone, coming or going, never shows as growth or loss.
pub proof fn silt_changes_nothing(before: [Square], after: [Square], kind: Kind) {
  require before.size == after.size
  require every at in 0..before.size {
    before[at] == after[at] or before[at] is :unreadable or after[at] is :unreadable
  }

  claim balance(before, after, kind).gained == 0 and balance(before, after, kind).lost == 0
}

// Returns a balance for each type that either survey shows, in the order of their letters.
pub fn balances(before: [Square], after: [Square]) -> List<Balance> {
  require before.size == after.size
  claim every b in result {
    is_exact(b, before, after) and b.old_cover + b.gained - b.lost == b.new_cover
  }

  claim every kind: Kind {
    result.any(b => b.kind == kind) == (before.has(:coral(kind)) or after.has(:coral(kind)))
  }

  claim every j in 0..result.size {
    every i in 0..j { result[i].kind < result[j].kind }
  }

  var kinds = Set<Kind>()
  for at in 0..before.size {
    invariant every kind: Kind {
      kinds.has(kind)
        == any done in 0..at { before[done] == :coral(kind) or after[done] == :coral(kind) }
    }

    if before[at] is :coral(kind) { kinds.add(kind) }
    if after[at] is :coral(kind) { kinds.add(kind) }
  }

  kinds.keys().sorted().map(kind => balance(before, after, kind))
}
