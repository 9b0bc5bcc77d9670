// Proves from history_rules.stet that the numbers in the histories add up.
part of history

pub spec fn net_change(entry: Entry) -> Int {
  entry.tally.gained + entry.silt.late_gain - entry.tally.lost - entry.silt.late_loss
}

pub spec fn ground_size(entry: Entry) -> Int { entry.tally.size + entry.silt.unseen }

// Apart from splits and merges, a colony begins with no hidden ground. Then its ground changes only
// by its gains and losses, or when squares are uncovered.
pub spec fn adds_up(entries: [Entry]) -> Bool {
  every index, entry in entries {
    if not entry.ties.is_empty() {
      true
    } else if index == 0 {
      entry.silt.unseen == 0
    } else {
      entry.silt.uncovered > 0
        or ground_size(entry) == ground_size(entries[index - 1]) + net_change(entry)
    }
  }
}

// The history adds up, and unless it has ended, its last entry has the colony's ground in `view`.
spec fn adds_up_to(colony: Colony, index: Int, view: View) -> Bool {
  adds_up(colony.entries)
    and colony.entries.last() is some(entry)
    and (colony.has_ended() or ground_size(entry) == tally.count_ground(view, index))
}

proof fn entry_adds_up(
  was: Tracker,
  next: Tracker,
  earlier: [Layer],
  before: [Square],
  after: [Square],
  width: Size,
  index: Size,
) {
  require is_true_step(was, next, earlier.size, before, after, width)
  require has_true_silt(was, next, earlier, before, after), remembers(was, before)
  require every at, square in was.last_read {
    if square is :unreadable {
      was.colony_at[at] is none and not readings.has_reading_since(earlier, 0, at)
    }
  }

  require index < next.colonies.size

  spec old_view = View { squares: before, colony_at: was.colony_at }
  spec now = View { squares: after, colony_at: next.colony_at }

  require if was.colonies.get(index) is some(colony) {
    is_unbroken(colony, earlier.size) and adds_up_to(colony, index, old_view)
  }

  claim adds_up_to(next.colonies[index], index, now)

  colony = next.colonies[index]
  last = View { squares: was.last_read, colony_at: was.colony_at }
  if index >= was.colonies.size or not was.colonies[index].has_ended() {
    entry = colony.entries[colony.entries.size - 1]
    prove is_updated(was, old_view, now, earlier.size, index, colony)
    prove ground_size(entry) == tally.count_ground(now, index)
    if entry.ties.is_empty() {
      prove every other: Size {
        if other != index {
          not is_linked(was, now, index, other) and not is_linked(was, now, other, index)
        }
      }

      if index >= was.colonies.size {
        prove entry.silt.unseen == 0
      } else if entry.silt.uncovered == 0 {
        tally.ground_changes_by_gains_and_losses(last, old_view, now, index, after.size)
      }
    }
  }
}

proof fn unread_squares_have_no_reading(was: Tracker, layers: [Layer], count: Size) {
  require count <= layers.size, holds_last_readings(was, layers, count)
  claim every at, square in was.last_read {
    if square is :unreadable {
      was.colony_at[at] is none and not readings.has_reading_since(layers[..count], 0, at)
    }
  }
}

proof fn whole_run_adds_up(
  stages: [Tracker],
  layers: [Layer],
  width: Size,
  unseen: [Square],
  count: Size,
) {
  require is_true_run(stages, layers, width, unseen), 0 < count <= layers.size
  require every square in unseen { square is :unreadable }
  require every done, stage in stages { holds_last_readings(stage, layers, done) }
  require keeps_true_silt(stages, layers, unseen, layers.size)
  decreases count

  spec now = View { squares: layers[count - 1].squares, colony_at: stages[count].colony_at }
  claim every index, colony in stages[count].colonies { adds_up_to(colony, index, now) }

  survey = count - 1
  before = if survey == 0 { unseen } else { layers[survey - 1].squares }
  if survey > 0 { whole_run_adds_up(stages, layers, width, unseen, survey) }
  whole_run_keeps_the_rules(stages, layers, width, unseen, survey)
  unread_squares_have_no_reading(stages[survey], layers, survey)
  prove remembers(stages[survey], before)
  prove every index, colony in stages[count].colonies { adds_up_to(colony, index, now) } by {
    entry_adds_up(
      stages[survey],
      stages[count],
      layers[..survey],
      before,
      layers[survey].squares,
      width,
      index,
    )
  }
}
