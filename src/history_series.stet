// What the summary and overall growth rely on of whole histories, and its proofs from
// history_rules.stet.
part of history

// In an unbroken history, this is the entry for that survey.
pub spec fn entry_of(colony: Colony, survey: Int) -> Entry? {
  first = try colony.entries.first()
  colony.entries.get(survey - first.survey)
}

// The colony has an entry for each of the first `count` surveys, from its beginning until its end.
// Only the first says that it began, and only the last can say that it ended.
pub spec fn is_unbroken(colony: Colony, count: Int) -> Bool {
  first = colony.entries.first() else return false
  end = first.survey + colony.entries.size
  (end == count or (end < count and colony.has_ended())) and every index, entry in colony.entries {
    entry.survey == first.survey + index
      and (entry.status is :first_seen | :settled | :settled_unseen | :broke_away) == (index == 0)
      and (entry.status is not :absorbed | :disappeared or index == colony.entries.size - 1)
      and entry.status.is_seen() == (entry.tally.size > 0)
  }
}

pub spec fn never_settles_or_dies(colony: Colony) -> Bool {
  every entry in colony.entries {
    entry.status is not :settled | :settled_unseen | :disappeared
  }
}

proof fn silt_settles_and_kills_nothing(was: Tracker, next: Tracker, site: Site, survey: Size) {
  require is_true_step(was, next, site, survey), reads_the_same(was, next)
  require every colony in was.colonies { never_settles_or_dies(colony) }
  claim every colony in next.colonies { never_settles_or_dies(colony) }
}

// Each square that the survey reads is as it was last read, if it ever was.
spec fn reads_the_same(was: Tracker, next: Tracker) -> Bool {
  was.last_read.size == next.squares.size and every at, square in next.squares {
    square is :unreadable or was.last_read[at] is :unreadable or was.last_read[at] == square
  }
}

proof fn run_is_unbroken(run: Run, count: Size) {
  require count < run.stages.size
  decreases count
  claim every colony in run.stages[count].colonies { is_unbroken(colony, count) }

  if count > 0 { run_is_unbroken(run, count - 1) }
}

pub spec fn never_gains_or_loses(colony: Colony) -> Bool {
  every entry in colony.entries {
    entry.tally.gained == 0
      and entry.tally.lost == 0
      and entry.silt.late_gain == 0
      and entry.silt.late_loss == 0
  }
}

proof fn silt_gains_and_loses_nothing(was: Tracker, next: Tracker, site: Site, survey: Size) {
  require is_true_step(was, next, site, survey), reads_the_same(was, next)
  require every colony in was.colonies { never_gains_or_loses(colony) }
  claim every colony in next.colonies { never_gains_or_loses(colony) }

  (last, now) = (was.last_view(), next.view())
  prove remembers(was)
  prove every index in 0..next.colonies.size {
    tally.count_late(now, last, was.squares, index, now.squares.size) == 0
  }

  prove every index in 0..next.colonies.size {
    tally.count_late(last, now, was.squares, index, now.squares.size) == 0
  }

  prove every index, colony in next.colonies { never_gains_or_loses(colony) } by {
    prove is_updated(was, now, site.layers[..survey], index, colony)
    if index >= was.colonies.size or not was.colonies[index].has_ended() {
      entry = colony.entries[colony.entries.size - 1]
      prove entry.tally.gained == 0
      prove entry.tally.lost == 0
      prove entry.silt.late_gain == 0 and entry.silt.late_loss == 0
    }
  }
}

proof fn run_shows_no_change(run: Run, count: Size) {
  require count < run.stages.size, readings.never_change(run.site.layers)
  decreases count
  claim every colony in run.stages[count].colonies { never_settles_or_dies(colony) }
  claim every colony in run.stages[count].colonies { never_gains_or_loses(colony) }

  if count > 0 {
    (was, next) = (run.stages[count - 1], run.stages[count])
    run_shows_no_change(run, count - 1)
    silt_settles_and_kills_nothing(was, next, run.site, count - 1)
    silt_gains_and_loses_nothing(was, next, run.site, count - 1)
  }
}

// Whether a member's entry takes its line on to the colony `next`.
pub spec fn passes_line(entry: Entry, member: Int, next: Int) -> Bool {
  (next == member and entry.status is :present | :out_of_sight) or any tie in entry.ties {
    tie.other == next and tie.relation is :split_off | :merged_into | :gave_part
  }
}

// A line goes to each colony that's seen on a member's ground with that member's type, and stays
// with a member that's out of sight.
pub proof fn lines_follow_the_ground(
  was: Tracker,
  now: View,
  earlier: [Layer],
  member: Size,
  colony: Colony,
  next: Size,
) {
  require member < was.colonies.size, not was.colonies[member].has_ended()
  require is_updated(was, now, earlier, member, colony)
  claim colony.entries.last() is some(entry)
    and passes_line(entry, member, next)
      == (is_linked(was, now, member, next) or (next == member and entry.status is :out_of_sight))
}
