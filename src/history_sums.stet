// Proves from history_rules.stet that the numbers in the histories add up: first down each colony's
// rows, and then across the colonies of one survey.
part of history

pub spec fn net_change(entry: Entry) -> Int {
  entry.tally.gained + entry.silt.late_gain - entry.tally.lost - entry.silt.late_loss
}

pub spec fn ground_size(entry: Entry) -> Int { entry.tally.size + entry.silt.unseen }

// Apart from splits and merges, a colony begins with no hidden ground. Then its ground changes only
// by its gains and losses, or when squares are uncovered.
pub spec fn adds_up(entries: [Entry]) -> Bool {
  every index, entry in entries {
    if not entry.ties.is_empty() {
      true
    } else if index == 0 {
      entry.silt.unseen == 0
    } else {
      entry.silt.uncovered > 0
        or ground_size(entry) == ground_size(entries[index - 1]) + net_change(entry)
    }
  }
}

// The history adds up, and unless it has ended, its last entry has the colony's ground in `view`.
spec fn adds_up_to(colony: Colony, index: Int, view: View) -> Bool {
  adds_up(colony.entries)
    and colony.entries.last() is some(entry)
    and (colony.has_ended() or ground_size(entry) == tally.count_ground(view, index))
}

proof fn entry_adds_up(was: Tracker, next: Tracker, site: Site, survey: Size, index: Size) {
  require is_true_step(was, next, site, survey), index < next.colonies.size
  require if was.colonies.get(index) is some(colony) {
    is_unbroken(colony, survey) and adds_up_to(colony, index, was.view())
  }

  claim adds_up_to(next.colonies[index], index, next.view())

  (colony, now) = (next.colonies[index], next.view())
  prove remembers(was)
  unread_squares_have_no_reading(was, site.layers, survey)
  if index >= was.colonies.size or not was.colonies[index].has_ended() {
    entry = colony.entries[colony.entries.size - 1]
    prove is_updated(was, now, site.layers[..survey], index, colony)
    prove ground_size(entry) == tally.count_ground(now, index)
    if entry.ties.is_empty() {
      prove every other: Size {
        if other != index {
          not is_linked(was, now, index, other) and not is_linked(was, now, other, index)
        }
      }

      if index >= was.colonies.size {
        prove entry.silt.unseen == 0
      } else if entry.silt.uncovered == 0 {
        tally.ground_changes_by_gains_and_losses(
          was.last_view(),
          was.view(),
          now,
          index,
          now.squares.size,
        )
      }
    }
  }
}

proof fn unread_squares_have_no_reading(was: Tracker, layers: [Layer], count: Size) {
  require count <= layers.size, holds_last_readings(was, layers, count)
  claim every at, square in was.last_read {
    if square is :unreadable {
      was.colony_at[at] is none and not readings.has_reading_since(layers[..count], 0, at)
    }
  }
}

proof fn run_adds_up(run: Run, count: Size) {
  require count < run.stages.size
  decreases count

  spec stage = run.stages[count]
  claim every index, colony in stage.colonies { adds_up_to(colony, index, stage.view()) }

  if count > 0 {
    run_adds_up(run, count - 1)
    run_is_unbroken(run, count - 1)
    prove every index, colony in stage.colonies { adds_up_to(colony, index, stage.view()) } by {
      entry_adds_up(run.stages[count - 1], stage, run.site, count - 1, index)
    }
  }
}

// A colony's `while hidden` figure in one survey, if it's of this type: its gain, or else its loss.
pub spec fn late_figure(colony: Colony, kind: Kind, survey: Int, is_gain: Bool) -> Int {
  entry = entry_of(colony, survey) else return 0
  if colony.kind != kind {
    0
  } else if is_gain {
    entry.silt.late_gain
  } else {
    entry.silt.late_loss
  }
}

// The survey before couldn't read the square, and it has since come to show this type, or else has
// ceased to.
pub spec fn is_late(layers: [Layer], kind: Kind, survey: Int, is_gain: Bool, at: Int) -> Bool {
  (last, now) = (last_reading(layers, survey, at), readings.reading(layers, survey, at))
  (with_it, without) = if is_gain { (now, last) } else { (last, now) }
  readings.reading(layers, survey - 1, at) is :unreadable
    and with_it == :coral(kind)
    and without is not :unreadable
    and without != with_it
}

// The figures in the histories count each such square once.
pub spec fn tells_late(
  colonies: [Colony],
  layers: [Layer],
  area: Int,
  kind: Kind,
  survey: Int,
  is_gain: Bool,
) -> Bool {
  colonies.sum(colony => late_figure(colony, kind, survey, is_gain))
    == range_list(0, area).count(at => is_late(layers, kind, survey, is_gain, at))
}

// If each of the first `count` colonies counts its own of some squares, they count all that they
// hold.
proof fn shares_add_up(
  colonies: [Colony],
  colony_at: [Size?],
  count: Size,
  share: fn(Colony) -> Int,
  passes: fn(Int) -> Bool,
) {
  require count <= colonies.size
  require every index, colony in colonies {
    share(colony) == range_list(0, colony_at.size)
      .count(at => colony_at[at] is some(holder) and holder == index and passes(at))
  }

  decreases count
  claim colonies[..count].sum(share) == range_list(0, colony_at.size)
    .count(at => colony_at[at] is some(holder) and holder < count and passes(at))

  if count > 0 { shares_add_up(colonies, colony_at, count - 1, share, passes) }
}

proof fn figure_is_its_share(
  was: Tracker,
  next: Tracker,
  site: Site,
  survey: Size,
  kind: Kind,
  is_gain: Bool,
  index: Size,
) {
  require is_true_step(was, next, site, survey), index < next.colonies.size
  require is_unbroken(next.colonies[index], survey + 1)
  require index >= was.colonies.size or is_unbroken(was.colonies[index], survey)

  spec colony_at = if is_gain { next.colony_at } else { was.colony_at }
  claim late_figure(next.colonies[index], kind, survey, is_gain)
    == range_list(0, colony_at.size).count(at => {
      colony_at[at] is some(holder)
        and holder == index
        and is_late(site.layers, kind, survey, is_gain, at)
    })

  colony = next.colonies[index]
  prove is_updated(was, next.view(), site.layers[..survey], index, colony)
  if index < was.colonies.size and was.colonies[index].has_ended() {
    prove entry_of(colony, survey) is none
    prove not holds_ground(colony_at, index)
  } else {
    prove entry_of(colony, survey) == colony.entries.last()
    (last, now, area) = (was.last_view(), next.view(), next.squares.size)
    late = if is_gain {
      tally.count_late(now, last, was.squares, index, area)
    } else {
      tally.count_late(last, now, was.squares, index, area)
    }

    prove late_figure(colony, kind, survey, is_gain) == if colony.kind == kind { late } else { 0 }
  }
}

proof fn old_figures_stay(
  was: Tracker,
  next: Tracker,
  site: Site,
  newest: Size,
  kind: Kind,
  survey: Size,
  is_gain: Bool,
) {
  require is_true_step(was, next, site, newest), survey < newest
  require every colony in was.colonies { is_unbroken(colony, newest) }
  claim next.colonies.sum(colony => late_figure(colony, kind, survey, is_gain))
    == was.colonies.sum(colony => late_figure(colony, kind, survey, is_gain))

  prove every index, colony in next.colonies {
    late_figure(colony, kind, survey, is_gain)
      == if was.colonies.get(index) is some(earlier) {
        late_figure(earlier, kind, survey, is_gain)
      } else {
        0
      }
  }

  prove next.colonies[..was.colonies.size].sum(colony => late_figure(colony, kind, survey, is_gain))
    == was.colonies.sum(colony => late_figure(colony, kind, survey, is_gain))
}

proof fn run_tells_late(run: Run, count: Size, kind: Kind, survey: Size, is_gain: Bool) {
  require survey < count < run.stages.size
  decreases count

  spec site = run.site
  claim tells_late(
    run.stages[count].colonies,
    site.layers,
    site.layers[survey].squares.size,
    kind,
    survey,
    is_gain,
  )

  newest = count - 1
  (was, next) = (run.stages[newest], run.stages[count])
  run_is_unbroken(run, newest)
  if survey < newest {
    run_tells_late(run, newest, kind, survey, is_gain)
    old_figures_stay(was, next, site, newest, kind, survey, is_gain)
  } else {
    colony_at = if is_gain { next.colony_at } else { was.colony_at }
    prove every index, colony in next.colonies {
      late_figure(colony, kind, survey, is_gain) == range_list(0, colony_at.size).count(at => {
        colony_at[at] is some(holder)
          and holder == index
          and is_late(site.layers, kind, survey, is_gain, at)
      })
    } by {
      figure_is_its_share(was, next, site, survey, kind, is_gain, index)
    }

    shares_add_up(
      next.colonies,
      colony_at,
      next.colonies.size,
      colony => late_figure(colony, kind, survey, is_gain),
      at => is_late(site.layers, kind, survey, is_gain, at),
    )
    prove every at, holder in colony_at {
      if is_late(site.layers, kind, survey, is_gain, at) {
        holder is some(index) and index < next.colonies.size
      }
    }
  }
}
