// Proves how colonies carry on from one survey to the next: no history has a gap, and a line of
// descent follows the ground.
part of history

proof fn run_is_unbroken(run: Run, count: Size) {
  require count < run.stages.size
  decreases count
  claim every colony in run.stages[count].colonies { is_unbroken(colony, count) }

  if count > 0 { run_is_unbroken(run, count - 1) }
}

// Whether a member's entry takes its line on to the colony `next`.
pub spec fn passes_line(entry: Entry, member: Int, next: Int) -> Bool {
  (next == member and entry.status is :present | :out_of_sight) or any tie in entry.ties {
    tie.other == next and tie.relation is :split_off | :merged_into | :gave_part
  }
}

// A line goes to each colony that's seen on a member's ground with that member's type, and stays
// with a member that's out of sight.
pub proof fn lines_follow_the_ground(
  was: Tracker,
  now: View,
  earlier: [Layer],
  member: Size,
  colony: Colony,
  next: Size,
) {
  require member < was.colonies.size, not was.colonies[member].has_ended()
  require is_updated(was, now, earlier, member, colony)
  claim colony.entries.last() is some(entry)
    and passes_line(entry, member, next)
      == (is_linked(was, now, member, next) or (next == member and entry.status is :out_of_sight))
}
