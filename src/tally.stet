// Counts what became of each colony's squares from one survey to the next.
import ./cover
import ./grid { Square }
import ./readings
import ./site { Layer }

// `hidden` squares became unreadable, and `revealed` ones were unreadable before. So for a colony
// that didn't split or merge, size = its previous size + gained - lost - hidden + revealed.
pub data Tally { size: Int = 0, gained: Int = 0, lost: Int = 0, hidden: Int = 0, revealed: Int = 0 }

// A survey, with the colony that was last seen on each square.
pub data View { squares: [Square], colony_at: [Size?] } where squares.size == colony_at.size

// Counts the squares before `end` on which `view` shows the colony, and that pass a test of what
// `view` and `other` have there.
spec fn count_seen(
  view: View,
  other: View,
  colony: Int,
  end: Int,
  passes: fn(Square, Square) -> Bool,
) -> Int {
  range_list(0, min(end, min(view.squares.size, other.squares.size))).count(at => {
    view.colony_at[at] is some(holder)
      and holder == colony
      and view.squares[at] is :coral(_)
      and passes(view.squares[at], other.squares[at])
  })
}

spec fn differs(own: Square, other: Square) -> Bool { other is not :unreadable and other != own }

// Each of the tally's numbers is the colony's true count, over the squares before `end`.
pub spec fn is_exact(tally: Tally, before: View, after: View, colony: Int, end: Int) -> Bool {
  tally.size == count_seen(after, before, colony, end, (_, _) => true)
    and tally.gained == count_seen(after, before, colony, end, (now, was) => differs(now, was))
    and tally.lost == count_seen(before, after, colony, end, (was, now) => differs(was, now))
    and tally.hidden == count_seen(before, after, colony, end, (_, now) => now is :unreadable)
    and tally.revealed == count_seen(after, before, colony, end, (_, was) => was is :unreadable)
}

// Returns a tally for each colony. A gain goes to the colony that has the square now, and a loss to
// the one that had it.
pub fn by_colony(before: View, after: View, colony_count: Size) -> List<Tally> {
  require before.squares.size == after.squares.size
  claim result.size == colony_count
  claim every colony, tally in result { is_exact(tally, before, after, colony, after.squares.size) }

  var tallies = List.filled(colony_count, Tally {})
  for at in 0..after.squares.size {
    invariant tallies.size == colony_count
    invariant every colony, tally in tallies { is_exact(tally, before, after, colony, at) }

    change = cover.change(before.squares[at], after.squares[at])
    if before.squares[at] is :coral(_) and before.colony_at[at] is some(colony) {
      if change is :lost | :replaced { tallies[colony].lost += 1 }
      if change is :not_compared { tallies[colony].hidden += 1 }
    }

    if after.squares[at] is :coral(_) and after.colony_at[at] is some(colony) {
      tallies[colony].size += 1
      if change is :gained | :replaced { tallies[colony].gained += 1 }
      if change is :not_compared { tallies[colony].revealed += 1 }
    }
  }

  tallies
}

// What a colony's tally leaves out because of silt. A late gain or loss is a change from a square's
// last reading, where the survey just before couldn't read it.
pub data Silt {
  late_gain: Size = 0,
  late_loss: Size = 0,
  unseen: Size = 0,     // its ground that's unreadable
  uncovered: Size = 0,  // its squares that were unreadable from the survey where it began until now
}

// Counts the squares before `end` that are the colony's ground in `view`, and that pass a test.
pub spec fn count_held(view: View, colony: Int, end: Int, passes: fn(Int) -> Bool) -> Int {
  range_list(0, min(end, view.squares.size)).count(at => {
    view.colony_at[at] is some(holder) and holder == colony and passes(at)
  })
}

// Counts those where `view` shows its coral, `other` shows something else, and `between` is
// unreadable.
pub spec fn count_late(view: View, other: View, between: [Square], colony: Int, end: Int) -> Int {
  count_held(view, colony, end, at => {
    between.get(at) is some(:unreadable)
      and view.squares[at] is :coral(_)
      and other.squares.get(at) is some(square)
      and differs(view.squares[at], square)
  })
}

// Each number is the true count, over the squares before `end`, for a colony that began in survey
// `start`.
pub spec fn is_true_silt(
  silt: Silt,
  earlier: [Layer],
  last: View,
  before: [Square],
  after: View,
  colony: Int,
  start: Int,
  end: Int,
) -> Bool {
  if last.squares.size != before.size or after.squares.size != before.size { return false }
  silt.late_gain == count_late(after, last, before, colony, end)
    and silt.late_loss == count_late(last, after, before, colony, end)
    and silt.unseen == count_held(after, colony, end, at => after.squares[at] is :unreadable)
    and silt.uncovered == count_held(after, colony, end, at => {
      before[at] is :unreadable
        and after.squares[at] is :coral(_)
        and start < earlier.size
        and not readings.has_reading_since(earlier, start, at)
    })
}

// Returns those counts for each colony in the survey `after`. The `earlier` layers end with
// `before`, and have these `last` readings. `start_of` gives the survey that a colony began in. A
// gain goes to the colony that has the square now, and a loss to the one whose ground it was.
pub fn under_silt(
  earlier: [Layer],
  last: View,
  before: [Square],
  after: View,
  colony_count: Size,
  start_of: fn(Size) -> Size,
) -> List<Silt> {
  require last.squares.size == before.size, after.squares.size == before.size
  claim result.size == colony_count
  claim every colony, silt in result {
    is_true_silt(silt, earlier, last, before, after, colony, start_of(colony), before.size)
  }

  var counts = List.filled(colony_count, Silt {})
  for at, now in after.squares {
    invariant every colony, silt in counts {
      is_true_silt(silt, earlier, last, before, after, colony, start_of(colony), at)
    }

    if now is :unreadable {
      if after.colony_at[at] is some(colony) { counts[colony].unseen += 1 }
    } else if before[at] is :unreadable {
      change = cover.change(last.squares[at], now)
      if change is :lost | :replaced and last.colony_at[at] is some(colony) {
        counts[colony].late_loss += 1
      }

      if now is :coral(_) and after.colony_at[at] is some(colony) {
        if change is :gained | :replaced { counts[colony].late_gain += 1 }
        start = start_of(colony)
        if start < earlier.size and not readings.is_read_since(earlier, start, at) {
          counts[colony].uncovered += 1
        }
      }
    }
  }

  counts
}

pub spec fn count_ground(view: View, colony: Int) -> Int {
  count_held(view, colony, view.squares.size, _ => true)
}

// No ground passes between this colony and another. It has any square that's still as it was `last`
// read or is unreadable just if it had it before, and otherwise just coral that it had or has.
spec fn keeps_to_itself(last: View, after: View, colony: Size) -> Bool {
  last.squares.size == after.squares.size and every at, now in after.squares {
    (had, has) = (last.colony_at[at] == colony, after.colony_at[at] == colony)
    (not had or last.squares[at] is :coral(_))
      and if now is :unreadable or now == last.squares[at] {
        had == has
      } else {
        not has or (now is :coral(_) and not had)
      }
  }
}

// So if each of its squares had been read before, its ground changes by just its gains and losses.
pub proof fn ground_changes_by_gains_and_losses(
  last: View,
  before: View,
  after: View,
  colony: Size,
  end: Size,
) {
  require keeps_to_itself(last, after, colony),
    last.colony_at == before.colony_at,
    end <= after.squares.size
  require every at, square in last.squares {
    (before.squares[at] is :unreadable or before.squares[at] == square)
      and (square is not :unreadable or after.colony_at[at] != colony)
  }

  decreases end
  claim count_held(after, colony, end, _ => true)
    == count_held(before, colony, end, _ => true)
      + count_seen(after, before, colony, end, (now, was) => differs(now, was))
      + count_late(after, last, before.squares, colony, end)
      - count_seen(before, after, colony, end, (was, now) => differs(was, now))
      - count_late(last, after, before.squares, colony, end)

  if end > 0 {
    ground_changes_by_gains_and_losses(last, before, after, colony, end - 1)
  }
}
