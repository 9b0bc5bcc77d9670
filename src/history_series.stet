// What the summary and overall growth rely on of whole histories, and its proofs from
// history_rules.stet.
part of history

// In an unbroken history, this is the entry for that survey.
pub spec fn entry_of(colony: Colony, survey: Int) -> Entry? {
  first = try colony.entries.first()
  colony.entries.get(survey - first.survey)
}

// The colony has an entry for each of the first `count` surveys, from its beginning until its end.
// Only the first says that it began, and only the last can say that it ended.
pub spec fn is_unbroken(colony: Colony, count: Int) -> Bool {
  first = colony.entries.first() else return false
  end = first.survey + colony.entries.size
  (end == count or (end < count and colony.has_ended())) and every index, entry in colony.entries {
    entry.survey == first.survey + index
      and (entry.status is :first_seen | :settled | :settled_unseen | :broke_away) == (index == 0)
      and (entry.status is not :absorbed | :disappeared or index == colony.entries.size - 1)
      and entry.status.is_seen() == (entry.tally.size > 0)
  }
}

pub spec fn never_settles_or_dies(colony: Colony) -> Bool {
  every entry in colony.entries {
    entry.status is not :settled | :settled_unseen | :disappeared
  }
}

proof fn silt_settles_and_kills_nothing(
  was: Tracker,
  next: Tracker,
  layers: [Layer],
  survey: Size,
  before: [Square],
  width: Size,
) {
  require survey < layers.size, readings.never_change(layers)
  require is_true_step(was, next, survey, before, layers[survey].squares, width)
  require holds_last_readings(was, layers, survey), lives_on_its_ground(was)
  require every colony in was.colonies { never_settles_or_dies(colony) }
  claim every colony in next.colonies { never_settles_or_dies(colony) }

  prove every at, square in layers[survey].squares {
    square is :unreadable or was.last_read[at] is :unreadable or was.last_read[at] == square
  }
}

proof fn whole_run_keeps_the_rules(
  stages: [Tracker],
  layers: [Layer],
  width: Size,
  unseen: [Square],
  count: Size,
) {
  require is_true_run(stages, layers, width, unseen), count <= layers.size
  require every done, stage in stages { holds_last_readings(stage, layers, done) }
  decreases count
  claim every colony in stages[count].colonies { is_unbroken(colony, count) }
  claim if readings.never_change(layers) {
    every colony in stages[count].colonies { never_settles_or_dies(colony) }
  }

  if count > 0 {
    survey = count - 1
    before = if survey == 0 { unseen } else { layers[survey - 1].squares }
    (was, next) = (stages[survey], stages[count])
    whole_run_keeps_the_rules(stages, layers, width, unseen, survey)
    if readings.never_change(layers) {
      silt_settles_and_kills_nothing(was, next, layers, survey, before, width)
    }
  }
}

pub spec fn never_gains_or_loses(colony: Colony) -> Bool {
  every entry in colony.entries {
    entry.tally.gained == 0
      and entry.tally.lost == 0
      and entry.silt.late_gain == 0
      and entry.silt.late_loss == 0
  }
}

proof fn same_readings_are_no_change(
  was: Tracker,
  next: Tracker,
  earlier: [Layer],
  before: [Square],
  after: [Square],
  width: Size,
) {
  require is_true_step(was, next, earlier.size, before, after, width)
  require has_true_silt(was, next, earlier, before, after), remembers(was, before)
  require every at, square in after {
    square is :unreadable or was.last_read[at] is :unreadable or was.last_read[at] == square
  }

  require every colony in was.colonies { never_gains_or_loses(colony) }
  claim every colony in next.colonies { never_gains_or_loses(colony) }

  last = View { squares: was.last_read, colony_at: was.colony_at }
  now = View { squares: after, colony_at: next.colony_at }
  prove every index in 0..next.colonies.size {
    tally.count_late(now, last, before, index, after.size) == 0
  }

  prove every index in 0..next.colonies.size {
    tally.count_late(last, now, before, index, after.size) == 0
  }

  prove every index, colony in next.colonies { never_gains_or_loses(colony) } by {
    prove is_updated(
      was,
      View { squares: before, colony_at: was.colony_at },
      now,
      earlier.size,
      index,
      colony,
    )
  }
}

proof fn silt_gains_and_loses_nothing(
  stages: [Tracker],
  layers: [Layer],
  width: Size,
  unseen: [Square],
  count: Size,
) {
  require is_true_run(stages, layers, width, unseen), count <= layers.size
  require every square in unseen { square is :unreadable }
  require every done, stage in stages { holds_last_readings(stage, layers, done) }
  require keeps_true_silt(stages, layers, unseen, layers.size), readings.never_change(layers)
  decreases count
  claim every colony in stages[count].colonies { never_gains_or_loses(colony) }

  if count > 0 {
    survey = count - 1
    before = if survey == 0 { unseen } else { layers[survey - 1].squares }
    silt_gains_and_loses_nothing(stages, layers, width, unseen, survey)
    same_readings_are_no_change(
      stages[survey],
      stages[count],
      layers[..survey],
      before,
      layers[survey].squares,
      width,
    )
  }
}

// Whether a member's entry takes its line on to the colony `next`.
pub spec fn passes_line(entry: Entry, member: Int, next: Int) -> Bool {
  (next == member and entry.status is :present | :out_of_sight) or any tie in entry.ties {
    tie.other == next and tie.relation is :split_off | :merged_into | :gave_part
  }
}

// A line goes to each colony that's seen on a member's ground with that member's type, and stays
// with a member that's out of sight.
pub proof fn lines_follow_the_ground(
  was: Tracker,
  before: View,
  now: View,
  survey: Size,
  member: Size,
  colony: Colony,
  next: Size,
) {
  require member < was.colonies.size, not was.colonies[member].has_ended()
  require is_updated(was, before, now, survey, member, colony)
  claim colony.entries.last() is some(entry)
    and passes_line(entry, member, next)
      == (is_linked(was, now, member, next) or (next == member and entry.status is :out_of_sight))
}
