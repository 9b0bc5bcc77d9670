// What the claims of `advance` and `follow` say: first of one step, then of a run of steps, and
// then of whole histories. `was` is the tracker before a survey, and `now` is that survey with the
// colonies put on it.
part of history

// The latest survey, with the colonies on it.
spec fn Tracker.view(self) -> View { View { squares: @squares, colony_at: @colony_at } }

// The same, with each square's last reading.
spec fn Tracker.last_view(self) -> View { View { squares: @last_read, colony_at: @colony_at } }

// Whether the survey shows coral of this colony on the square at `at`.
spec fn shows(now: View, colony: Int, at: Int) -> Bool {
  0 <= at < now.squares.size
    and now.squares[at] is :coral(_)
    and now.colony_at[at] is some(holder)
    and holder == colony
}

spec fn is_seen(now: View, colony: Int) -> Bool {
  any at in 0..now.squares.size { shows(now, colony, at) }
}

// The colony has some squares, seen or hidden.
spec fn holds_ground(colony_at: [Size?], colony: Int) -> Bool {
  any holder in colony_at { holder is some(index) and index == colony }
}

// The giver had the square at `at`, and the taker is seen on it now, with the giver's type.
spec fn overlap_at(was: Tracker, now: View, giver: Int, taker: Int, at: Int) -> Bool {
  shows(now, taker, at)
    and at < was.colony_at.size
    and was.colony_at[at] is some(holder)
    and holder == giver
    and giver < was.colonies.size
    and now.squares[at] == :coral(was.colonies[giver].kind)
}

// Two colonies are of one type and overlap. One that carries on is linked to itself.
spec fn is_linked(was: Tracker, now: View, giver: Int, taker: Int) -> Bool {
  any at in 0..now.squares.size { overlap_at(was, now, giver, taker, at) }
}

// Some of the colony's ground shows its type.
spec fn survives(was: Tracker, now: View, colony: Int) -> Bool {
  any taker: Size { is_linked(was, now, colony, taker) }
}

// Each square of coral is in a colony of its own type, and sand is in none.
spec fn fits_survey(colonies: [Colony], colony_at: [Size?], squares: [Square]) -> Bool {
  colony_at.size == squares.size and every at, square in squares {
    match colony_at[at] {
      some(colony) => colony < colonies.size
        and (square is :unreadable or square == :coral(colonies[colony].kind))
      none => square is not :coral(_)
    }
  }
}

// A path over the colony's ground can use the square at `at`. The colony held it, seen or hidden,
// and it now shows the colony's type or is unreadable.
spec fn is_open_to(was: Tracker, squares: [Square], colony: Int, at: Int) -> Bool {
  was.colony_at.get(at) is some(some(holder))
    and holder == colony
    and colony < was.colonies.size
    and squares.get(at) is some(square)
    and (square is :unreadable or square == :coral(was.colonies[colony].kind))
}

// Two squares share a side, and either show one type or are a step on a path over one colony's
// ground.
spec fn is_step(was: Tracker, squares: [Square], width: Int, a: Int, b: Int) -> Bool {
  width > 0
    and 0 <= a < squares.size
    and 0 <= b < squares.size
    and groups.touch(a, b, width)
    and ((squares[a] is :coral(_) and squares[a] == squares[b]) or any colony: Size {
      is_open_to(was, squares, colony, a) and is_open_to(was, squares, colony, b)
    })
}

// No step leads from one colony to another. So touching letters of one type are in one colony, and
// so are patches that a path joins, or a chain of paths.
spec fn joins_by_steps(was: Tracker, now: View, width: Size) -> Bool {
  every a in 0..now.squares.size {
    every b in 0..now.squares.size {
      if is_step(was, now.squares, width, a, b) { now.colony_at[a] == now.colony_at[b] }
    }
  }
}

// `cut` sorts the squares into two sides, and no step crosses from one to the other.
spec fn parts_no_step(cut: [Bool], was: Tracker, squares: [Square], width: Size) -> Bool {
  cut.size == squares.size and every a in 0..squares.size {
    every b in 0..squares.size {
      if is_step(was, squares, width, a, b) { cut[a] == cut[b] }
    }
  }
}

// Steps connect all that's seen of each colony, so nothing else joins patches.
spec fn joins_only_by_steps(was: Tracker, now: View, width: Size) -> Bool {
  every cut: [Bool] {
    if parts_no_step(cut, was, now.squares, width) {
      every a in 0..now.squares.size {
        every b in 0..now.squares.size {
          if now.squares[a] is :coral(_)
              and now.squares[b] is :coral(_)
              and now.colony_at[a] == now.colony_at[b] {
            cut[a] == cut[b]
          }
        }
      }
    }
  }
}

// An unreadable square is neither given up nor newly taken. It goes to a colony that its holder is
// linked to, or stays where it is if there's none.
spec fn keeps_hidden_ground(was: Tracker, now: View) -> Bool {
  was.colony_at.size == now.squares.size and every at, square in now.squares {
    if square is :unreadable {
      match was.colony_at[at] {
        some(giver) => now.colony_at[at] is some(taker)
          and (is_linked(was, now, giver, taker)
            or (taker == giver and not survives(was, now, giver)))
        none => now.colony_at[at] is none
      }
    }
  }
}

// A colony that was known is only seen where its coral overlaps its own ground.
spec fn keeps_names_by_overlap(was: Tracker, now: View) -> Bool {
  every colony in 0..was.colonies.size {
    every at in 0..now.squares.size {
      if shows(now, colony, at) { is_linked(was, now, colony, colony) }
    }
  }
}

// A colony doesn't lose its name while a part of it gets a new one.
spec fn renames_nothing(was: Tracker, now: View) -> Bool {
  every giver: Size {
    every taker: Size {
      if is_linked(was, now, giver, taker) { is_seen(now, giver) or taker < was.colonies.size }
    }
  }
}

spec fn is_true_ground(was: Tracker, now: View, width: Size) -> Bool {
  joins_by_steps(was, now, width)
    and joins_only_by_steps(was, now, width)
    and keeps_hidden_ground(was, now)
    and keeps_names_by_overlap(was, now)
    and renames_nothing(was, now)
}

// What a link between two colonies is called by the giver, and by the taker.
spec fn relations(was: Tracker, now: View, giver: Int, taker: Int) -> (Relation, Relation) {
  if not is_seen(now, giver) { return (:merged_into, :took_in) }
  if taker < was.colonies.size { (:gave_part, :took_part) } else { (:split_off, :split_from) }
}

spec fn has_tie(ties: [Tie], relation: Relation, other: Int) -> Bool {
  any tie in ties { tie.relation == relation and tie.other == other }
}

spec fn comes_from_link(was: Tracker, now: View, colony: Int, tie: Tie) -> Bool {
  other = tie.other
  gives =
    is_linked(was, now, colony, other) and tie.relation == relations(was, now, colony, other).0
  takes =
    is_linked(was, now, other, colony) and tie.relation == relations(was, now, other, colony).1
  other != colony and (gives or takes)
}

// Each split or merge comes from a link, and each link with another colony is told as one.
spec fn are_true_ties(was: Tracker, now: View, colony: Int, ties: [Tie]) -> Bool {
  (every tie in ties { comes_from_link(was, now, colony, tie) })
    and (every taker: Size {
      if taker != colony and is_linked(was, now, colony, taker) {
        has_tie(ties, relations(was, now, colony, taker).0, taker)
      }
    })
    and every giver: Size {
      if giver != colony and is_linked(was, now, giver, colony) {
        has_tie(ties, relations(was, now, giver, colony).1, giver)
      }
    }
}

// All of the colony's ground could be read in `squares`, and had no coral of this type.
spec fn is_seen_without(squares: [Square], colony_at: [Size?], colony: Int, kind: Kind) -> Bool {
  every at, holder in colony_at {
    if holder is some(index) and index == colony {
      at < squares.size and squares[at] is not :unreadable and squares[at] != :coral(kind)
    }
  }
}

// What each status means. No two of them can be true at once.
spec fn is_true_status(was: Tracker, now: View, colony: Int, kind: Kind, status: Status) -> Bool {
  is_new = colony >= was.colonies.size
  has_parent = any giver: Size { is_linked(was, now, giver, colony) }
  was_absent = is_seen_without(was.squares, now.colony_at, colony, kind)
  was_last_absent = is_seen_without(was.last_read, now.colony_at, colony, kind)
  is_absent = is_seen_without(now.squares, was.colony_at, colony, kind)
  match status {
    :first_seen => is_new and not has_parent and not was_last_absent and not was_absent
    :settled => is_new and not has_parent and was_last_absent and was_absent
    :settled_unseen => is_new and not has_parent and was_last_absent and not was_absent
    :broke_away => is_new and has_parent
    :present => is_linked(was, now, colony, colony)
    :absorbed => survives(was, now, colony) and not holds_ground(now.colony_at, colony)
    :out_of_sight => not is_new and not survives(was, now, colony) and not is_absent
    :disappeared => not is_new and is_absent
  }
}

// A colony that had ended is left alone. Any other gets one more entry, which is true of the survey
// that follows the `earlier` ones.
spec fn is_updated(was: Tracker, now: View, earlier: [Layer], index: Int, colony: Colony) -> Bool {
  known = was.colonies.get(index) else Colony { ..colony, entries: [] }
  if known.has_ended() { return colony == known }
  entry = colony.entries.last() else return false
  (start, area) = (colony.entries[0].survey, now.squares.size)
  (colony.kind, colony.number, colony.first) == (known.kind, known.number, known.first)
    and colony.entries == known.entries + [entry]
    and entry.survey == earlier.size
    and tally.is_exact(entry.tally, was.view(), now, index, area)
    and tally.is_true_silt(
      entry.silt,
      earlier,
      was.last_view(),
      was.squares,
      now,
      index,
      start,
      area,
    )
    and entry.status.is_seen() == (entry.tally.size > 0)
    and are_true_ties(was, now, index, entry.ties)
    and is_true_status(was, now, index, colony.kind, entry.status)
}

// Each new colony is seen, and starts at its `first` square.
spec fn finds_new_colonies(was: Tracker, now: View, colonies: [Colony]) -> Bool {
  every colony in was.colonies.size..colonies.size {
    first = colonies[colony].first
    shows(now, colony, first) and every at in 0..first { not shows(now, colony, at) }
  }
}

// Every colony has a history, which has ended just if the colony has no ground.
spec fn lives_on_its_ground(tracker: Tracker) -> Bool {
  every index, colony in tracker.colonies {
    not colony.entries.is_empty() and colony.has_ended() != holds_ground(tracker.colony_at, index)
  }
}

// After `count` layers, a square is in a colony just if it last showed coral. That colony is of the
// same type, and hasn't ended. The tracker has each square's last reading.
spec fn holds_last_readings(tracker: Tracker, layers: [Layer], count: Int) -> Bool {
  readings.are_last(tracker.last_read, layers, count) and every at, holder in tracker.colony_at {
    match holder {
      some(index) => tracker.colonies.get(index) is some(colony)
        and last_reading(layers, count, at) == :coral(colony.kind)
        and not colony.has_ended()
      none => last_reading(layers, count, at) is not :coral(_)
    }
  }
}

// All that holds of the tracker after the first `count` layers.
spec fn is_true_stage(tracker: Tracker, layers: [Layer], count: Int) -> Bool {
  (every at, square in tracker.squares { square == readings.reading(layers, count - 1, at) })
    and fits_survey(tracker.colonies, tracker.colony_at, tracker.squares)
    and lives_on_its_ground(tracker)
    and holds_last_readings(tracker, layers, count)
}

// All that holds of one step, which takes the tracker `was` through this survey to `next`.
spec fn is_true_step(was: Tracker, next: Tracker, site: Site, survey: Int) -> Bool {
  0 <= survey < site.layers.size
    and next.squares == site.layers[survey].squares
    and is_true_stage(was, site.layers, survey)
    and is_true_stage(next, site.layers, survey + 1)
    and is_true_ground(was, next.view(), site.frame.width)
    and next.colonies.size >= was.colonies.size
    and (every index, colony in next.colonies {
      is_updated(was, next.view(), site.layers[..survey], index, colony)
    })
    and finds_new_colonies(was, next.view(), next.colonies)
}

// The stages start with no colonies, and take a true step for each survey that they reach.
spec fn is_true_run(stages: [Tracker], site: Site) -> Bool {
  0 < stages.size <= site.layers.size + 1
    and stages[0].colonies.is_empty()
    and (every holder in stages[0].colony_at { holder is none })
    and every survey in 0..stages.size - 1 {
      is_true_step(stages[survey], stages[survey + 1], site, survey)
    }
}

// The tracker as it starts, and then after each survey so far. Only a true run is a Run, so a lemma
// that takes one needn't require that.
spec data Run { site: Site, stages: List<Tracker> } where is_true_run(stages, site)

// The run has gone through the first `count` surveys of this site.
spec fn is_run_of(run: Run, site: Site, count: Int) -> Bool {
  identical(run.site, site) and run.stages.size == count + 1
}

// The colonies are those at the end of a true run through all of the site's surveys.
spec fn come_from_true_run(colonies: [Colony], site: Site) -> Bool {
  count = site.layers.size
  any run: Run {
    is_run_of(run, site, count) and colonies == run.stages[count].colonies
  }
}

// No name is used twice.
spec fn have_own_names(colonies: [Colony]) -> Bool {
  colonies.all_distinct(colony => (colony.kind, colony.number))
}

// In an unbroken history, this is the entry for that survey.
pub spec fn entry_of(colony: Colony, survey: Int) -> Entry? {
  first = try colony.entries.first()
  colony.entries.get(survey - first.survey)
}

// The colony has an entry for each of the first `count` surveys, from its beginning until its end.
// Only the first says that it began, and only the last can say that it ended.
pub spec fn is_unbroken(colony: Colony, count: Int) -> Bool {
  first = colony.entries.first() else return false
  end = first.survey + colony.entries.size
  (end == count or (end < count and colony.has_ended())) and every index, entry in colony.entries {
    entry.survey == first.survey + index
      and (entry.status is :first_seen | :settled | :settled_unseen | :broke_away) == (index == 0)
      and (entry.status is not :absorbed | :disappeared or index == colony.entries.size - 1)
      and entry.status.is_seen() == (entry.tally.size > 0)
  }
}

pub spec fn net_change(entry: Entry) -> Int {
  entry.tally.gained + entry.silt.late_gain - entry.tally.lost - entry.silt.late_loss
}

pub spec fn ground_size(entry: Entry) -> Int { entry.tally.size + entry.silt.unseen }

// Apart from splits and merges, a colony begins with no hidden ground. Then its ground changes only
// by its gains and losses, or when squares are uncovered.
pub spec fn adds_up(entries: [Entry]) -> Bool {
  every index, entry in entries {
    if not entry.ties.is_empty() {
      true
    } else if index == 0 {
      entry.silt.unseen == 0
    } else {
      entry.silt.uncovered > 0
        or ground_size(entry) == ground_size(entries[index - 1]) + net_change(entry)
    }
  }
}

pub spec type Direction = gain | loss

// A colony's `while hidden` gain or loss in one survey, if it's of this type.
pub spec fn late_figure(colony: Colony, kind: Kind, survey: Int, direction: Direction) -> Int {
  entry = entry_of(colony, survey) else return 0
  if colony.kind != kind { return 0 }
  match direction {
    :gain => entry.silt.late_gain
    :loss => entry.silt.late_loss
  }
}

// The survey before couldn't read the square, and it has since gained or lost this type.
pub spec fn is_late(
  layers: [Layer],
  kind: Kind,
  survey: Int,
  direction: Direction,
  at: Int,
) -> Bool {
  (last, now) = (last_reading(layers, survey, at), readings.reading(layers, survey, at))
  (with_it, without) = if direction is :gain { (now, last) } else { (last, now) }
  readings.reading(layers, survey - 1, at) is :unreadable
    and with_it == :coral(kind)
    and without is not :unreadable
    and without != with_it
}

// The figures in the histories count each such square once.
pub spec fn tells_late(
  colonies: [Colony],
  layers: [Layer],
  area: Int,
  kind: Kind,
  survey: Int,
  direction: Direction,
) -> Bool {
  colonies.sum(colony => late_figure(colony, kind, survey, direction))
    == range_list(0, area).count(at => is_late(layers, kind, survey, direction, at))
}

// They do so for every survey and type, and for both gains and losses.
pub spec fn tells_all_late(colonies: [Colony], layers: [Layer]) -> Bool {
  every survey, layer in layers {
    every kind: Kind {
      tells_late(colonies, layers, layer.squares.size, kind, survey, :gain)
        and tells_late(colonies, layers, layer.squares.size, kind, survey, :loss)
    }
  }
}

pub spec fn never_settles_or_dies(colony: Colony) -> Bool {
  every entry in colony.entries {
    entry.status is not :settled | :settled_unseen | :disappeared
  }
}

pub spec fn never_gains_or_loses(colony: Colony) -> Bool {
  every entry in colony.entries {
    entry.tally.gained == 0
      and entry.tally.lost == 0
      and entry.silt.late_gain == 0
      and entry.silt.late_loss == 0
  }
}
