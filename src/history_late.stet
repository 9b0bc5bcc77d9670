// Proves that the `while hidden` figures of a survey's colonies count each late gain and loss once.
part of history

// If each of the first `count` colonies counts its own of some squares, they count all that they
// hold.
proof fn shares_add_up(
  colonies: [Colony],
  colony_at: [Size?],
  count: Size,
  share: fn(Colony) -> Int,
  passes: fn(Int) -> Bool,
) {
  require count <= colonies.size
  require every index, colony in colonies {
    share(colony) == range_list(0, colony_at.size)
      .count(at => colony_at[at] is some(holder) and holder == index and passes(at))
  }

  decreases count
  claim colonies[..count].sum(share) == range_list(0, colony_at.size)
    .count(at => colony_at[at] is some(holder) and holder < count and passes(at))

  if count > 0 { shares_add_up(colonies, colony_at, count - 1, share, passes) }
}

proof fn figure_is_its_share(
  was: Tracker,
  next: Tracker,
  site: Site,
  survey: Size,
  kind: Kind,
  direction: Direction,
  index: Size,
) {
  require is_true_step(was, next, site, survey), index < next.colonies.size
  require is_unbroken(next.colonies[index], survey + 1)
  require index >= was.colonies.size or is_unbroken(was.colonies[index], survey)

  spec colony_at = if direction is :gain { next.colony_at } else { was.colony_at }
  claim late_figure(next.colonies[index], kind, survey, direction)
    == range_list(0, colony_at.size).count(at => {
      colony_at[at] is some(holder)
        and holder == index
        and is_late(site.layers, kind, survey, direction, at)
    })

  colony = next.colonies[index]
  prove is_updated(was, next.view(), site.layers[..survey], index, colony)
  if index < was.colonies.size and was.colonies[index].has_ended() {
    prove entry_of(colony, survey) is none
    prove not holds_ground(colony_at, index)
  } else {
    prove entry_of(colony, survey) == colony.entries.last()
    (last, now, area) = (was.last_view(), next.view(), next.squares.size)
    late = if direction is :gain {
      tally.count_late(now, last, was.squares, index, area)
    } else {
      tally.count_late(last, now, was.squares, index, area)
    }

    prove late_figure(colony, kind, survey, direction) == if colony.kind == kind { late } else { 0 }
  }
}

proof fn old_figures_stay(
  was: Tracker,
  next: Tracker,
  site: Site,
  newest: Size,
  kind: Kind,
  survey: Size,
  direction: Direction,
) {
  require is_true_step(was, next, site, newest), survey < newest
  require every colony in was.colonies { is_unbroken(colony, newest) }
  claim next.colonies.sum(colony => late_figure(colony, kind, survey, direction))
    == was.colonies.sum(colony => late_figure(colony, kind, survey, direction))

  prove every index, colony in next.colonies {
    late_figure(colony, kind, survey, direction)
      == if was.colonies.get(index) is some(earlier) {
        late_figure(earlier, kind, survey, direction)
      } else {
        0
      }
  }

  prove next.colonies[..was.colonies.size].sum(
    colony => late_figure(colony, kind, survey, direction)
  ) == was.colonies.sum(colony => late_figure(colony, kind, survey, direction))
}

proof fn run_tells_late(run: Run, count: Size, kind: Kind, survey: Size, direction: Direction) {
  require survey < count < run.stages.size
  decreases count

  spec site = run.site
  claim tells_late(
    run.stages[count].colonies,
    site.layers,
    site.layers[survey].squares.size,
    kind,
    survey,
    direction,
  )

  newest = count - 1
  (was, next) = (run.stages[newest], run.stages[count])
  run_is_unbroken(run, newest)
  if survey < newest {
    run_tells_late(run, newest, kind, survey, direction)
    old_figures_stay(was, next, site, newest, kind, survey, direction)
  } else {
    colony_at = if direction is :gain { next.colony_at } else { was.colony_at }
    prove every index, colony in next.colonies {
      late_figure(colony, kind, survey, direction) == range_list(0, colony_at.size).count(at => {
        colony_at[at] is some(holder)
          and holder == index
          and is_late(site.layers, kind, survey, direction, at)
      })
    } by {
      figure_is_its_share(was, next, site, survey, kind, direction, index)
    }

    shares_add_up(
      next.colonies,
      colony_at,
      next.colonies.size,
      colony => late_figure(colony, kind, survey, direction),
      at => is_late(site.layers, kind, survey, direction, at),
    )
    prove every at, holder in colony_at {
      if is_late(site.layers, kind, survey, direction, at) {
        holder is some(index) and index < next.colonies.size
      }
    }
  }
}

proof fn run_tells_all_late(run: Run) {
  spec layers = run.site.layers

  require run.stages.size == layers.size + 1

  claim tells_all_late(run.stages[layers.size].colonies, layers)

  colonies = run.stages[layers.size].colonies
  prove every survey, layer in layers {
    every kind: Kind {
      every direction: Direction {
        tells_late(colonies, layers, layer.squares.size, kind, survey, direction)
      }
    }
  } by {
    run_tells_late(run, layers.size, kind, survey, direction)
  }
}
