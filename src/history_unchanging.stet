// Proves what silt can't do on a reef that doesn't change: first that no colony settles, dies,
// gains or loses, and then that one which has been seen whole isn't disturbed.
part of history

// Each square that the survey reads is as it was last read, if it ever was.
spec fn reads_the_same(was: Tracker, next: Tracker) -> Bool {
  was.last_read.size == next.squares.size and every at, square in next.squares {
    square is :unreadable or was.last_read[at] is :unreadable or was.last_read[at] == square
  }
}

proof fn silt_settles_and_kills_nothing(was: Tracker, next: Tracker, site: Site, survey: Size) {
  require is_true_step(was, next, site, survey), reads_the_same(was, next)
  require every colony in was.colonies { never_settles_or_dies(colony) }
  claim every colony in next.colonies { never_settles_or_dies(colony) }
}

proof fn silt_gains_and_loses_nothing(was: Tracker, next: Tracker, site: Site, survey: Size) {
  require is_true_step(was, next, site, survey), reads_the_same(was, next)
  require every colony in was.colonies { never_gains_or_loses(colony) }
  claim every colony in next.colonies { never_gains_or_loses(colony) }

  (last, now) = (was.last_view(), next.view())
  prove remembers(was)
  prove every index in 0..next.colonies.size {
    tally.count_late(now, last, was.squares, index, now.squares.size) == 0
  }

  prove every index in 0..next.colonies.size {
    tally.count_late(last, now, was.squares, index, now.squares.size) == 0
  }

  prove every index, colony in next.colonies { never_gains_or_loses(colony) } by {
    prove is_updated(was, now, site.layers[..survey], index, colony)
    if index >= was.colonies.size or not was.colonies[index].has_ended() {
      entry = colony.entries[colony.entries.size - 1]
      prove entry.tally.gained == 0
      prove entry.tally.lost == 0
      prove entry.silt.late_gain == 0 and entry.silt.late_loss == 0
    }
  }
}

proof fn run_shows_no_change(run: Run, count: Size) {
  require count < run.stages.size, readings.never_change(run.site.layers)
  decreases count
  claim every colony in run.stages[count].colonies { never_settles_or_dies(colony) }
  claim every colony in run.stages[count].colonies { never_gains_or_loses(colony) }

  if count > 0 {
    (was, next) = (run.stages[count - 1], run.stages[count])
    run_shows_no_change(run, count - 1)
    silt_settles_and_kills_nothing(was, next, run.site, count - 1)
    silt_gains_and_loses_nothing(was, next, run.site, count - 1)
  }
}

// A colony as it really is, on a reef that doesn't change. `has` marks its squares, and `spot` is
// one of them.
spec data Body { reef: List<Square>, width: Size, kind: Kind, has: List<Bool>, spot: Size }

// The body is of one type, and leaves out no letter of that type that touches it.
spec fn is_closed(body: Body) -> Bool {
  body.width > 0 and body.has.size == body.reef.size and every a, square in body.reef {
    if body.has[a] {
      square == :coral(body.kind) and every b, other in body.reef {
        if groups.touch(a, b, body.width) and other == square { body.has[b] }
      }
    }
  }
}

// `cut` sorts the squares into two sides, and parts none of the body's that touch.
spec fn parts_no_neighbors(cut: [Bool], body: Body) -> Bool {
  body.width > 0 and cut.size == body.has.size and every a in 0..cut.size {
    every b in 0..cut.size {
      if body.has[a] and body.has[b] and groups.touch(a, b, body.width) { cut[a] == cut[b] }
    }
  }
}

// The body is all that touching letters of its type connect to its spot, and no more.
spec fn is_real_colony(body: Body) -> Bool {
  is_closed(body) and body.spot < body.has.size and body.has[body.spot] and every cut: [Bool] {
    if parts_no_neighbors(cut, body) {
      every at, is_in in body.has {
        if is_in { cut[at] == cut[body.spot] }
      }
    }
  }
}

// The survey shows the reef as it is, wherever it can be read.
spec fn is_view_of(squares: [Square], reef: [Square]) -> Bool {
  squares.size == reef.size
    and every at, square in squares { square is :unreadable or square == reef[at] }
}

// Every survey of the site is of the body's reef.
spec fn is_on(body: Body, site: Site) -> Bool {
  body.width == site.frame.width
    and every layer in site.layers { is_view_of(layer.squares, body.reef) }
}

spec fn is_seen_whole(body: Body, squares: [Square]) -> Bool {
  body.has.size == squares.size and every at, square in squares {
    if body.has[at] { square is not :unreadable }
  }
}

// The colony's ground is the body, no more and no less.
spec fn holds_just(tracker: Tracker, colony: Size, body: Body) -> Bool {
  colony < tracker.colonies.size
    and tracker.colonies[colony].kind == body.kind
    and tracker.colony_at.size == body.has.size
    and every at, holder in tracker.colony_at { (holder == colony) == body.has[at] }
}

// In this survey the colony keeps its name, and neither splits nor merges.
spec fn is_undisturbed(was: Tracker, next: Tracker, survey: Int, colony: Size) -> Bool {
  was.colonies.get(colony) is some(earlier)
    and next.colonies.get(colony) is some(later)
    and (later.kind, later.number) == (earlier.kind, earlier.number)
    and later.entries.last() is some(entry)
    and entry.survey == survey
    and entry.status is :present | :out_of_sight
    and entry.ties.is_empty()
}

// A colony that was seen whole in the survey at `whole` has just its own ground in each `survey`
// from then on. It keeps its name, and never splits or merges afterwards. `follow` claims that its
// histories come from such a run.
pub proof fn silt_disturbs_no_whole_colony(run: Run, body: Body, whole: Size, survey: Size) {
  require is_real_colony(body), is_on(body, run.site)
  require whole <= survey < run.stages.size - 1, is_seen_whole(body, run.site.layers[whole].squares)
  decreases survey
  claim run.stages[whole + 1].colony_at.get(body.spot) is some(some(colony))
    and holds_just(run.stages[survey + 1], colony, body)
    and (survey == whole
      or is_undisturbed(run.stages[survey], run.stages[survey + 1], survey, colony))

  (was, next) = (run.stages[survey], run.stages[survey + 1])
  now = next.view()
  no_colony_ever_crosses_the_edge(run, body, survey + 1)
  if survey == whole {
    steps_unite_the_body(was, now, body)
  } else {
    silt_disturbs_no_whole_colony(run, body, whole, survey - 1)
    if run.stages[whole + 1].colony_at.get(body.spot) is some(some(colony)) {
      body_stays_with_its_colony(was, next, now, body, colony)
      same_ground_is_undisturbed(was, next, run.site, survey, body, colony)
    }
  }
}

// No colony has ground both in the body and outside it.
spec fn keeps_to_one_side(colony_at: [Size?], body: Body) -> Bool {
  every a in 0..min(colony_at.size, body.has.size) {
    every b in 0..min(colony_at.size, body.has.size) {
      if colony_at[a] is not none and colony_at[a] == colony_at[b] { body.has[a] == body.has[b] }
    }
  }
}

spec fn has_known_holders(tracker: Tracker) -> Bool {
  every holder in tracker.colony_at {
    if holder is some(colony) { colony < tracker.colonies.size }
  }
}

proof fn no_colony_crosses_the_edge(was: Tracker, next: Tracker, now: View, body: Body) {
  require has_known_holders(was), fits_survey(next.colonies, now.colony_at, now.squares)
  require is_true_ground(was, now, body.width), is_view_of(now.squares, body.reef)
  require is_closed(body), keeps_to_one_side(was.colony_at, body)
  claim keeps_to_one_side(now.colony_at, body)

  prove parts_no_step(body.has, was, now.squares, body.width)
}

proof fn no_colony_ever_crosses_the_edge(run: Run, body: Body, count: Size) {
  require count < run.stages.size, is_closed(body), is_on(body, run.site)
  decreases count
  claim keeps_to_one_side(run.stages[count].colony_at, body)
    and has_known_holders(run.stages[count])

  if count > 0 {
    no_colony_ever_crosses_the_edge(run, body, count - 1)
    now = run.stages[count].view()
    no_colony_crosses_the_edge(run.stages[count - 1], run.stages[count], now, body)
  }
}

// If each two of the body's squares that touch are a step, they're all in one colony.
proof fn steps_unite_the_body(was: Tracker, now: View, body: Body) {
  require joins_by_steps(was, now, body.width), is_real_colony(body)
  require now.squares.size == body.has.size
  require every a in 0..body.has.size {
    every b in 0..body.has.size {
      if body.has[a] and body.has[b] and groups.touch(a, b, body.width) {
        is_step(was, now.squares, body.width, a, b)
      }
    }
  }

  claim every at, is_in in body.has {
    if is_in { now.colony_at[at] == now.colony_at[body.spot] }
  }

  prove parts_no_neighbors(now.colony_at.map(holder => holder == now.colony_at[body.spot]), body)
}

proof fn body_stays_with_its_colony(
  was: Tracker,
  next: Tracker,
  now: View,
  body: Body,
  colony: Size,
) {
  require now.colony_at == next.colony_at, fits_survey(next.colonies, next.colony_at, now.squares)
  require is_true_ground(was, now, body.width), keeps_to_one_side(next.colony_at, body)
  require is_view_of(now.squares, body.reef), is_real_colony(body), holds_just(was, colony, body)
  claim every at, holder in next.colony_at { (holder == colony) == body.has[at] }

  // Whatever is hidden, a path over the colony's ground can use every square of the body.
  prove every at, is_in in body.has {
    if is_in { is_open_to(was, now.squares, colony, at) }
  }

  steps_unite_the_body(was, now, body)
  prove now.colony_at[body.spot] == colony
}

proof fn same_ground_is_undisturbed(
  was: Tracker,
  next: Tracker,
  site: Site,
  survey: Size,
  body: Body,
  colony: Size,
) {
  require is_true_step(was, next, site, survey)
  require is_real_colony(body), holds_just(was, colony, body), next.colony_at.size == body.has.size
  require every at, holder in next.colony_at { (holder == colony) == body.has[at] }
  claim holds_just(next, colony, body) and is_undisturbed(was, next, survey, colony)

  prove not was.colonies[colony].has_ended()
}
