// Measures a colony's growth over its whole history.
import ./history { Entry }
import ./readings
import ./site { Site }

// `percent` is of the colony's first size.
pub data Amount { squares: Int, percent: Int }

pub type Growth = grew(Amount) | shrank(Amount) | no_change | not_known

// `percent` is the nearest whole percentage, with halves rounded up.
spec fn rounds_to(squares: Int, first_size: Int, percent: Int) -> Bool {
  -first_size < 2 * (percent * first_size - 100 * squares) <= first_size
}

spec fn is_exact(given: Amount, squares: Int, first_size: Int) -> Bool {
  given.squares == squares and rounds_to(squares, first_size, given.percent)
}

// A loss is exact, except that one which leaves some of the colony is 99% where it would round to
// 100%.
spec fn is_true_loss(given: Amount, from: Int, to: Int) -> Bool {
  if to > 0 and rounds_to(from - to, from, 100) {
    given.squares == from - to and given.percent == 99
  } else {
    is_exact(given, from - to, from)
  }
}

// Whether a history has any growth to give.
spec fn is_measurable(entries: [Entry]) -> Bool {
  if entries.size < 2 { return false }
  last = entries[entries.size - 1]
  (every entry in entries { entry.ties.is_empty() })
    and last.status is not :out_of_sight
    and (last.status is :disappeared
      or (last.silt.unseen == 0 and every entry in entries { entry.silt.uncovered == 0 }))
}

fn amount(squares: Int, first_size: Int) -> Amount {
  proved require squares > 0, first_size > 0
  claim is_exact(result, squares, first_size)

  Amount { squares, percent: (200 * squares + first_size) / (2 * first_size) }
}

// Only a colony with nothing left has lost 100%.
fn loss(first_size: Int, last_size: Int) -> Amount {
  proved require first_size > 0, last_size < first_size

  rounded = amount(first_size - last_size, first_size)
  if last_size > 0 { Amount { ..rounded, percent: min(rounded.percent, 99) } } else { rounded }
}

// Compares the last size in a history with the first.
pub fn overall(entries: [Entry]) -> Growth {
  proved require entries.size > 0 and entries[0].tally.size > 0
  claim (result is not :not_known) == is_measurable(entries)
  claim if entries.first() is some(start) and entries.last() is some(end) {
    (from, to) = (start.tally.size, end.tally.size)
    match result {
      :grew(given) => to > from and is_exact(given, to - from, from)
      :shrank(given) => to < from and is_true_loss(given, from, to)
      :no_change => to == from
      :not_known => true
    }
  }

  // Readers take a loss of 100% for a death, so a colony that's still seen never has one.
  claim if result is :shrank(given) and entries.last() is some(end) and end.tally.size > 0 {
    given.percent < 100
  }

  if entries.size < 2 or entries.any(entry => not entry.ties.is_empty()) { return :not_known }

  (first, last) = (entries[0], entries[entries.size - 1])
  difference = last.tally.size - first.tally.size

  // A size leaves out unreadable squares, which must never count as growth or loss. All the ground
  // of a colony that disappeared has been read.
  is_distorted = match last.status {
    :disappeared => false
    :out_of_sight => true
    else => last.silt.unseen > 0 or entries.any(entry => entry.silt.uncovered > 0)
  }

  if is_distorted {
    :not_known
  } else if difference > 0 {
    :grew(amount(difference, first.tally.size))
  } else if difference < 0 {
    :shrank(loss(first.tally.size, last.tally.size))
  } else {
    :no_change
  }
}

proof fn changes_add_up(entries: [Entry], last: Size) {
  require last < entries.size, history.adds_up(entries)
  require every entry in entries { entry.ties.is_empty() and entry.silt.uncovered == 0 }
  decreases last
  claim history.ground_size(entries[last])
    == entries[0].tally.size + entries[1..last + 1].sum(entry => history.net_change(entry))

  if last > 0 { changes_add_up(entries, last - 1) }
}

// Any difference that's given for a colony that's still seen is the squares that it gained less
// those that it lost, after its first survey.
pub proof fn growth_is_gains_less_losses(site: Site, index: Size) {
  claim if history.follow(site).get(index) is some(colony)
      and colony.entries.last() is some(last)
      and last.tally.size > 0 {
    net = colony.entries[1..].sum(entry => history.net_change(entry))
    match overall(colony.entries) {
      :grew(given) => net == given.squares
      :shrank(given) => net == -given.squares
      :no_change => net == 0
      :not_known => true
    }
  }

  if history.follow(site).get(index) is some(colony)
      and is_measurable(colony.entries)
      and colony.entries.last()?.status != :disappeared {
    changes_add_up(colony.entries, colony.entries.size - 1)
  }
}

// On a reef that doesn't change, no colony grows or shrinks overall, whatever silt hides.
pub proof fn silt_is_never_growth_or_loss(site: Site, index: Size) {
  require readings.never_change(site.layers)
  claim if history.follow(site).get(index) is some(colony) {
    overall(colony.entries) is :no_change | :not_known
  }

  growth_is_gains_less_losses(site, index)
}
