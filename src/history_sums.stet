// Proves that the numbers add up down each colony's history.
part of history

// The history adds up, and unless it has ended, its last entry has the colony's ground in `view`.
spec fn adds_up_to(colony: Colony, index: Int, view: View) -> Bool {
  adds_up(colony.entries)
    and colony.entries.last() is some(entry)
    and (colony.has_ended() or ground_size(entry) == tally.count_ground(view, index))
}

// If a colony has uncovered nothing, each of its squares had been read before.
proof fn all_ground_was_read(
  was: Tracker,
  now: View,
  layers: [Layer],
  survey: Size,
  colony: Size,
  start: Size,
  silt: Silt,
) {
  require start < survey <= layers.size, holds_last_readings(was, layers, survey), remembers(was)
  require keeps_hidden_ground(was, now), silt.uncovered == 0
  require every at, square in now.squares {
    if square is :sand { now.colony_at[at] is none }
  }

  spec last = was.last_view()
  spec area = now.squares.size

  require tally.is_true_silt(silt, layers[..survey], last, was.squares, now, colony, start, area)

  claim every at, square in was.last_read {
    if square is :unreadable { now.colony_at[at] != colony }
  }

  prove every at, square in was.last_read {
    if square is :unreadable {
      was.colony_at[at] is none and not readings.has_reading_since(layers[..survey], start, at)
    }
  }
}

proof fn entry_adds_up(was: Tracker, next: Tracker, site: Site, survey: Size, index: Size) {
  require is_true_step(was, next, site, survey), index < next.colonies.size
  require if was.colonies.get(index) is some(colony) {
    is_unbroken(colony, survey) and adds_up_to(colony, index, was.view())
  }

  claim adds_up_to(next.colonies[index], index, next.view())

  (colony, now) = (next.colonies[index], next.view())
  prove remembers(was)
  if index >= was.colonies.size or not was.colonies[index].has_ended() {
    entry = colony.entries[colony.entries.size - 1]
    prove is_updated(was, now, site.layers[..survey], index, colony)
    prove ground_size(entry) == tally.count_ground(now, index)
    if entry.ties.is_empty() {
      prove every other: Size {
        if other != index {
          not is_linked(was, now, index, other) and not is_linked(was, now, other, index)
        }
      }

      if index >= was.colonies.size {
        prove entry.silt.unseen == 0
      } else if entry.silt.uncovered == 0 {
        start = colony.entries[0].survey
        all_ground_was_read(was, now, site.layers, survey, index, start, entry.silt)
        tally.ground_changes_by_gains_and_losses(
          was.last_view(),
          was.view(),
          now,
          index,
          now.squares.size,
        )
      }
    }
  }
}

proof fn run_adds_up(run: Run, count: Size) {
  require count < run.stages.size
  decreases count

  spec stage = run.stages[count]
  claim every index, colony in stage.colonies { adds_up_to(colony, index, stage.view()) }

  if count > 0 {
    run_adds_up(run, count - 1)
    run_is_unbroken(run, count - 1)
    prove every index, colony in stage.colonies { adds_up_to(colony, index, stage.view()) } by {
      entry_adds_up(run.stages[count - 1], stage, run.site, count - 1, index)
    }
  }
}
