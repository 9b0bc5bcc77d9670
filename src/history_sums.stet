// Proves that the numbers add up down each colony's history.
part of history

// The history adds up, and unless it has ended, its last entry has the colony's ground in `view`.
spec fn adds_up_to(colony: Colony, index: Int, view: View) -> Bool {
  adds_up(colony.entries)
    and colony.entries.last() is some(entry)
    and (colony.has_ended() or ground_size(entry) == tally.count_ground(view, index))
}

proof fn entry_adds_up(was: Tracker, next: Tracker, site: Site, survey: Size, index: Size) {
  require is_true_step(was, next, site, survey), index < next.colonies.size
  require if was.colonies.get(index) is some(colony) {
    is_unbroken(colony, survey) and adds_up_to(colony, index, was.view())
  }

  claim adds_up_to(next.colonies[index], index, next.view())

  (colony, now) = (next.colonies[index], next.view())
  prove remembers(was)
  unread_squares_have_no_reading(was, site.layers, survey)
  if index >= was.colonies.size or not was.colonies[index].has_ended() {
    entry = colony.entries[colony.entries.size - 1]
    prove is_updated(was, now, site.layers[..survey], index, colony)
    prove ground_size(entry) == tally.count_ground(now, index)
    if entry.ties.is_empty() {
      prove every other: Size {
        if other != index {
          not is_linked(was, now, index, other) and not is_linked(was, now, other, index)
        }
      }

      if index >= was.colonies.size {
        prove entry.silt.unseen == 0
      } else if entry.silt.uncovered == 0 {
        tally.ground_changes_by_gains_and_losses(
          was.last_view(),
          was.view(),
          now,
          index,
          now.squares.size,
        )
      }
    }
  }
}

proof fn unread_squares_have_no_reading(was: Tracker, layers: [Layer], count: Size) {
  require count <= layers.size, holds_last_readings(was, layers, count)
  claim every at, square in was.last_read {
    if square is :unreadable {
      was.colony_at[at] is none and not readings.has_reading_since(layers[..count], 0, at)
    }
  }
}

proof fn run_adds_up(run: Run, count: Size) {
  require count < run.stages.size
  decreases count

  spec stage = run.stages[count]
  claim every index, colony in stage.colonies { adds_up_to(colony, index, stage.view()) }

  if count > 0 {
    run_adds_up(run, count - 1)
    run_is_unbroken(run, count - 1)
    prove every index, colony in stage.colonies { adds_up_to(colony, index, stage.view()) } by {
      entry_adds_up(run.stages[count - 1], stage, run.site, count - 1, index)
    }
  }
}
