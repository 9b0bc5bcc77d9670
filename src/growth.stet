// Measures a colony's growth over its whole history.
import ./history { Entry }

// `percent` is of the colony's first size.
pub data Amount { squares: Int, percent: Int }

pub type Growth = grew(Amount) | shrank(Amount) | no_change | not_known

// Halves of a percent are rounded up.
fn amount(squares: Int, first_size: Int) -> Amount {
  require squares > 0, first_size > 0

  Amount { squares, percent: (200 * squares + first_size) / (2 * first_size) }
}

// Compares the last size in a history with the first.
pub fn overall(entries: [Entry]) -> Growth {
  if entries.size < 2 or entries.any(entry => not entry.ties.is_empty()) { return :not_known }

  (first, last) = (entries[0], entries[entries.size - 1])
  difference = last.tally.size - first.tally.size

  // A size leaves out unreadable squares, which must never count as growth or loss. All the ground
  // of a colony that disappeared has been read.
  is_distorted = match last.status {
    :disappeared => false
    :out_of_sight => true
    else => difference != entries.sum(entry => entry.net_change)
  }

  if is_distorted {
    :not_known
  } else if difference > 0 {
    :grew(amount(difference, first.tally.size))
  } else if difference < 0 {
    :shrank(amount(-difference, first.tally.size))
  } else {
    :no_change
  }
}
