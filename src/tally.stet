// Counts what became of each colony's squares from one survey to the next.
import ./cover
import ./grid { Square }
import ./readings
import ./site { Layer }

// `hidden` squares became unreadable, and `revealed` ones were unreadable before. So for a colony
// that didn't split or merge, size = its previous size + gained - lost - hidden + revealed.
pub data Tally { size: Int = 0, gained: Int = 0, lost: Int = 0, hidden: Int = 0, revealed: Int = 0 }

// A survey, with the colony that was last seen on each square.
pub data View { squares: [Square], colony_at: [Size?] } where squares.size == colony_at.size

// Counts the squares before `end` on which `view` shows the colony, and that pass a test of what
// `view` and `other` have there.
spec fn count_seen(
  view: View,
  other: View,
  colony: Int,
  end: Int,
  passes: fn(Square, Square) -> Bool,
) -> Int {
  range_list(0, min(end, min(view.squares.size, other.squares.size))).count(at => {
    view.colony_at[at] is some(holder)
      and holder == colony
      and view.squares[at] is :coral(_)
      and passes(view.squares[at], other.squares[at])
  })
}

spec fn differs(own: Square, other: Square) -> Bool { other is not :unreadable and other != own }

// Each of the tally's numbers is the colony's true count, over the squares before `end`.
pub spec fn is_exact(tally: Tally, before: View, after: View, colony: Int, end: Int) -> Bool {
  tally.size == count_seen(after, before, colony, end, (_, _) => true)
    and tally.gained == count_seen(after, before, colony, end, (now, was) => differs(now, was))
    and tally.lost == count_seen(before, after, colony, end, (was, now) => differs(was, now))
    and tally.hidden == count_seen(before, after, colony, end, (_, now) => now is :unreadable)
    and tally.revealed == count_seen(after, before, colony, end, (_, was) => was is :unreadable)
}

// Returns a tally for each colony. A gain goes to the colony that has the square now, and a loss to
// the one that had it.
pub fn by_colony(before: View, after: View, colony_count: Size) -> List<Tally> {
  require before.squares.size == after.squares.size
  claim result.size == colony_count
  claim every colony, tally in result { is_exact(tally, before, after, colony, after.squares.size) }

  var tallies = List.filled(colony_count, Tally {})
  for at in 0..after.squares.size {
    invariant tallies.size == colony_count
    invariant every colony, tally in tallies { is_exact(tally, before, after, colony, at) }

    change = cover.change(before.squares[at], after.squares[at])
    if before.squares[at] is :coral(_) and before.colony_at[at] is some(colony) {
      if change is :lost | :replaced { tallies[colony].lost += 1 }
      if change is :not_compared { tallies[colony].hidden += 1 }
    }

    if after.squares[at] is :coral(_) and after.colony_at[at] is some(colony) {
      tallies[colony].size += 1
      if change is :gained | :replaced { tallies[colony].gained += 1 }
      if change is :not_compared { tallies[colony].revealed += 1 }
    }
  }

  tallies
}

// A colony's true gains less its losses, over the squares before `end`. It began in survey `start`.
pub spec fn true_net(
  earlier: [Layer],
  last: View,
  after: View,
  colony: Int,
  start: Int,
  end: Int,
) -> Int {
  gains = range_list(0, min(end, min(last.squares.size, after.squares.size))).count(at => {
    after.colony_at[at] is some(holder)
      and holder == colony
      and after.squares[at] is :coral(_)
      and differs(after.squares[at], last.squares[at])
      and readings.has_reading_since(earlier, start, at)
  })

  gains - count_seen(last, after, colony, end, (was, now) => differs(was, now))
}

// Returns each colony's gains less its losses, from the `last` readings in the `earlier` layers to
// the next survey. `start_of` gives the survey that a colony began in. A square that hasn't been
// read since then is no gain, as the colony may have had it all along.
pub fn net_changes(
  earlier: [Layer],
  last: View,
  after: View,
  colony_count: Size,
  start_of: fn(Size) -> Size,
) -> List<Int> {
  require last.squares.size == after.squares.size
  claim result.size == colony_count
  claim every colony, net in result {
    net == true_net(earlier, last, after, colony, start_of(colony), after.squares.size)
  }

  var nets = List.filled(colony_count, 0)
  for at in 0..after.squares.size {
    invariant every colony, net in nets {
      net == true_net(earlier, last, after, colony, start_of(colony), at)
    }

    change = cover.change(last.squares[at], after.squares[at])
    if change is :lost | :replaced and last.colony_at[at] is some(colony) { nets[colony] -= 1 }
    if change is :gained | :replaced and after.colony_at[at] is some(colony) {
      if readings.is_read_since(earlier, start_of(colony), at) { nets[colony] += 1 }
    }
  }

  nets
}

// What a colony's tally leaves out because of silt. A late gain or loss is a change from a square's
// last reading, where the survey just before couldn't read it.
pub data Silt { late_gain: Int = 0, late_loss: Int = 0 }

// Returns those counts for each colony, from the `last` readings to the survey `after`. A gain goes
// to the colony that has the square now, and a loss to the one whose ground it was.
pub fn under_silt(last: View, before: [Square], after: View, colony_count: Size) -> List<Silt> {
  require last.squares.size == after.squares.size, before.size == after.squares.size
  claim result.size == colony_count

  var counts = List.filled(colony_count, Silt {})
  for at in 0..after.squares.size {
    if before[at] is not :unreadable { continue }

    change = cover.change(last.squares[at], after.squares[at])
    if change is :lost | :replaced and last.colony_at[at] is some(colony) {
      counts[colony].late_loss += 1
    }

    if change is :gained | :replaced and after.colony_at[at] is some(colony) {
      counts[colony].late_gain += 1
    }
  }

  counts
}
