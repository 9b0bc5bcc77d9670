// Counts what became of each colony's squares from one survey to the next.
import ./cover
import ./grid { Square }

// `hidden` squares became unreadable, and `revealed` ones were unreadable before. So for a colony
// that didn't split or merge, size = its previous size + gained - lost - hidden + revealed.
pub data Tally { size: Int = 0, gained: Int = 0, lost: Int = 0, hidden: Int = 0, revealed: Int = 0 }

// A survey, with the colony that was last seen on each square.
pub data View { squares: [Square], colony_at: [Size?] } where squares.size == colony_at.size

// Counts the colony's squares in `view` that were readable in `other`, and held something else.
spec fn count_differing(view: View, other: View, colony: Size, area: Int) -> Int {
  range_list(0, min(area, min(view.squares.size, other.squares.size))).count(at => {
    view.colony_at[at] == colony
      and view.squares[at] is :coral(_)
      and other.squares[at] is not :unreadable
      and other.squares[at] != view.squares[at]
  })
}

// Returns a tally for each colony. A gain goes to the colony that has the square now, and a loss to
// the one that had it.
pub fn by_colony(before: View, after: View, colony_count: Size) -> List<Tally> {
  require before.squares.size == after.squares.size
  claim result.size == colony_count
  claim every colony, tally in result {
    tally.gained == count_differing(after, before, colony, after.squares.size)
      and tally.lost == count_differing(before, after, colony, after.squares.size)
  }

  var tallies = List.filled(colony_count, Tally {})
  for at in 0..after.squares.size {
    invariant tallies.size == colony_count
    invariant every colony, tally in tallies {
      tally.gained == count_differing(after, before, colony, at)
        and tally.lost == count_differing(before, after, colony, at)
    }

    change = cover.change(before.squares[at], after.squares[at])
    if before.squares[at] is :coral(_) and before.colony_at[at] is some(colony) {
      if change is :lost | :replaced { tallies[colony].lost += 1 }
      if change is :not_compared { tallies[colony].hidden += 1 }
    }

    if after.squares[at] is :coral(_) and after.colony_at[at] is some(colony) {
      tallies[colony].size += 1
      if change is :gained | :replaced { tallies[colony].gained += 1 }
      if change is :not_compared { tallies[colony].revealed += 1 }
    }
  }

  tallies
}
