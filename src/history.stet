// Follows each colony through the surveys of a site. All of the code is here, history_rules.stet
// says what its main claims mean, and each other part proves one subject.
part history_rules, history_step, history_continuity, history_sums, history_late, history_unchanging

import ./doubt { HiddenJoins, Part }
import ./grid { Kind, Square }
import ./groups { Grouping, Scene }
import ./links { Link, Succession }
import ./readings { last_reading }
import ./site { Layer, Site }
import ./tally { Silt, Tally, View }

pub type Status =
  | first_seen      // Some of its ground had never been read, so it may be older.
  | settled         // All of its ground was seen without it in the survey before.
  | settled_unseen  // All of its ground was last seen without it, but some has been hidden since.
  | broke_away
  | present
  | out_of_sight  // None of it was seen, but some of its ground is unreadable.
  | absorbed
  | disappeared

pub fn Status.is_seen(self) -> Bool { self is not :out_of_sight | :absorbed | :disappeared }

// What a colony had to do with another. The last two are for when both keep their names.
pub type Relation = split_from | split_off | merged_into | took_in | gave_part | took_part

// A tie is in doubt if unreadable squares could join the parts that looked separate.
pub data Tie { relation: Relation, other: Size, is_in_doubt: Bool }

pub data Entry { survey: Size, status: Status, tally: Tally, silt: Silt, ties: List<Tie> }

// `number` counts from 1 within its type, and `first` is the first square that it was seen on.
pub data Colony { kind: Kind, number: Size, first: Size, entries: List<Entry> = [] }

pub fn Colony.name(self) -> Text { "{Char(@kind)}{@number}" }

// Returns none before the colony began, and after it ended.
pub fn Colony.entry_in(self, survey: Size) -> read Entry? {
  claim result == entry_of(self, survey)

  first = try @entries.first()
  @entries.get(survey - first.survey)
}

fn Colony.has_ended(self) -> Bool {
  @entries.last() is some(entry) and entry.status is :absorbed | :disappeared
}

// What's known after the surveys so far. A colony is known by its index in `colonies`.
type Tracker {
  colonies: List<Colony> = [],
  last_number: Map<Kind, Size> = Map(),

  // The colonies that haven't ended. Most have in a long series, so it's slow to visit them all.
  living: List<Size> = [],

  // What each square showed in the latest survey.
  squares: List<Square>,

  // What each square showed when it was last readable, and the colony whose ground it is. That's
  // how one is found again after it was out of sight.
  last_read: List<Square>,
  colony_at: List<Size?>,
}
  claim @last_read.size == @colony_at.size and @squares.size == @colony_at.size
  claim have_own_names(@colonies)
  claim every colony in @colonies { colony.number <= (@last_number.get(colony.kind) else 0) }
  claim lists_living(@living, @colonies)

// Before the first survey, every square counts as unreadable.
fn Tracker.new(area: Size) -> Tracker {
  squares = List.filled(area, Square.unreadable)
  Tracker { colony_at: List.filled(area, none), last_read: squares, squares }
}

fn Tracker.kinds(self) -> List<Kind> { @colonies.map(colony => colony.kind) }

// Returns each group's colony, and starts a colony for any group that no name has passed to.
fn Tracker.name_groups(edit self, later: Grouping, succession: Succession) -> List<Size> {
  proved require every group, link in succession.of_group {
    group < later.groups.size
      and link.group == group
      and succession.of_colony.get(link.colony) == link
      and link.colony < @colonies.size
      and @colonies[link.colony].kind == later.groups[group].kind
  }

  claim @colony_at == old @colony_at and only_adds(old @colonies, @colonies)
  claim are_named(result, later, succession, old @colonies.size)
  claim every group, colony in result {
    colony < @colonies.size and @colonies[colony].kind == later.groups[group].kind
  }

  claim start_at_groups(@colonies, old @colonies.size, result, later)

  spec known = @colonies
  var named = List<Size>()
  for index, group in later.groups {
    invariant named.size == index and only_adds(known, @colonies)
    invariant start_at_groups(@colonies, known.size, named, later)
    invariant every done, colony in named {
      colony < @colonies.size and @colonies[colony].kind == later.groups[done].kind
    }

    invariant every done, colony in named {
      if succession.of_group.get(done) is some(link) {
        colony == link.colony
      } else {
        colony >= known.size
      }
    }

    invariant every j in 0..named.size {
      every i in 0..j { named[i] != named[j] }
    }

    if succession.of_group.get(index) is some(link) {
      named.push(link.colony)
      continue
    }

    edit number = @last_number.get_or_insert(group.kind, 0)
    number += 1
    named.push(@colonies.size)
    @living.push(@colonies.size)
    @colonies.push(Colony { kind: group.kind, number, first: group.first })
  }

  named
}

// Returns the colony that each absorbed one mostly went into. The strongest links come first.
fn find_heirs(found: [Link], succession: Succession, named: [Size]) -> Map<Size, Size> {
  claim are_heirs(result, found, succession, named)

  var heirs = Map<Size, Size>()
  for link in found {
    if not succession.of_colony.has(link.colony) and not heirs.has(link.colony) {
      heirs[link.colony] = named[link.group]
    }
  }

  heirs
}

// Returns the colony on each square of a new survey. A colony's hidden squares go with the group
// that leads to them. Any that no group leads to stay, or pass to its heir.
fn Tracker.place_colonies(
  self,
  squares: [Square],
  later: Grouping,
  named: [Size],
  heirs: Map<Size, Size>,
) -> List<Size?> {
  List.filled_by(squares.size, at => {
    if later.group_at[at] is some(group) { return named[group] }
    if squares[at] is not :unreadable { return none }
    colony = try @colony_at[at]
    heirs.get(colony) else colony
  })
}

// The links to a new survey's groups, the colony that each group is in, and the one on each
// square.
data Handover {
  found: List<Link>,
  succession: Succession,
  named: List<Size>,
  colony_at: List<Size?>,
}

// Puts the colonies on a new survey. The only change to the tracker is that new colonies are added.
fn Tracker.hand_over(edit self, squares: [Square], width: Size) -> Handover {
  require width > 0, squares.size == @colony_at.size
  proved require every holder in @colony_at {
    if holder is some(colony) { colony < @colonies.size }
  }

  claim @colony_at == old @colony_at and only_adds(old @colonies, @colonies)
  claim fits_survey(@colonies, result.colony_at, squares)
  claim is_true_handover(result, old self, squares, width)
  claim finds_new_colonies(old self, View { squares, colony_at: result.colony_at }, @colonies)

  spec was = self
  kinds = @kinds()
  scene = Scene { squares, width, kinds, colony_at: @colony_at }
  later = groups.find(scene)
  found = links.by_strength(links.find(scene, later))
  succession = links.pass_names(found)
  prove are_matched(was, squares, later, found, succession)
  named = @name_groups(later, succession)
  heirs = find_heirs(found, succession, named)
  colony_at = @place_colonies(squares, later, named, heirs)
  proof {
    now = View { squares, colony_at }
    ground_follows_links(was, now, later, found, succession, named, heirs)
  }

  Handover { found, succession, named, colony_at }
}

// Every link that didn't carry a name is part of a split or a merge. Returns each colony's ties.
fn find_ties(
  handover: Handover,
  take before: HiddenJoins,
  take after: HiddenJoins,
  was: ProofOnly<Tracker>,
  now: ProofOnly<View>,
) -> Map<Size, List<Tie>> {
  proved require are_the_links(handover.found, handover.named, was, now)
  proved require tells_survivors(handover.found, handover.succession, handover.named, was, now)
  claim every colony: Size { are_true_ties(was, now, colony, ties_of(result, colony)) }
  claim every _, list in result { not list.is_empty() }

  Handover { found, succession, named, .. } = handover
  var ties = Map<Size, List<Tie>>()
  for done, link in found {
    invariant tells_links(ties, found[..done], named, was, now)

    (giver, taker) = (link.colony, named[link.group])
    if giver == taker { continue }

    is_split = succession.of_colony.has(giver)      // The giver lives on in another group.
    is_merge = succession.of_group.has(link.group)  // The taker was there already.
    (giving, taking) = if is_split and is_merge {
      (Relation.gave_part, Relation.took_part)
    } else if is_split {
      (Relation.split_off, Relation.split_from)
    } else {
      (Relation.merged_into, Relation.took_in)
    }

    passed = Part { giver, taker }
    is_in_doubt = (is_split and after.could_join(passed, Part { giver, taker: giver }))
      or (is_merge and before.could_join(passed, Part { giver: taker, taker }))
    ties.get_or_insert(giver, []).push(Tie { relation: giving, other: taker, is_in_doubt })
    ties.get_or_insert(taker, []).push(Tie { relation: taking, other: giver, is_in_doubt })
  }

  ties
}

// What one survey shows of each colony.
data Findings { survey: Size, tallies: List<Tally>, silts: List<Silt>, ties: Map<Size, List<Tie>> }

// Compares the ground that each colony had with what it has after the handover.
fn Tracker.examine(
  self,
  site: Site,
  survey: Size,
  handover: Handover,
  was: ProofOnly<Tracker>,
) -> Findings {
  require survey < site.layers.size
  proved require is_true_handover(handover, was, site.layers[survey].squares, site.frame.width)

  spec after = View { squares: site.layers[survey].squares, colony_at: handover.colony_at }
  claim has_true_counts(result, self, after, site.layers[..survey])
  claim every colony: Size {
    are_true_ties(was, after, colony, ties_of(result.ties, colony))
  }

  earlier = site.layers[..survey]
  layer = site.layers[survey]
  kinds = @kinds()
  before = View { squares: @squares, colony_at: @colony_at }
  last = View { squares: @last_read, colony_at: @colony_at }
  now = View { squares: layer.squares, colony_at: handover.colony_at }

  // Only the part of the frame that's mapped so far can join anything, or a later map would change
  // this survey's entries.
  ties = find_ties(
    handover,
    HiddenJoins(before.squares, before, now, site.frame, layer.mapped, kinds),
    HiddenJoins(now.squares, before, now, site.frame, layer.mapped, kinds),
    was,
    proof_only(now),
  )
  tallies = tally.by_colony(before, now, @colonies.size)
  silts = tally.under_silt(earlier, last, @squares, now, @colonies.size, colony => {
    @colonies[colony].entries.first()?.survey else survey
  })

  Findings { survey, tallies, silts, ties }
}

fn status_of(is_new: Bool, counts: Tally, silt: Silt, has_ties: Bool) -> Status {
  if is_new {
    if has_ties { return :broke_away }

    // Each square that it has revealed is a late gain, unless it had never been read.
    if counts.revealed > silt.late_gain { return :first_seen }
    if counts.revealed > 0 { :settled_unseen } else { :settled }
  } else if counts.size > 0 {
    :present
  } else if has_ties {
    :absorbed
  } else if silt.unseen > 0 {
    :out_of_sight
  } else {
    :disappeared
  }
}

fn in_order(ties: [Tie]) -> List<Tie> { ties.sorted_by(tie => (tie.other, Int(tie.relation))) }

fn Findings.entry(self, colony: Size, is_new: Bool) -> Entry {
  claim is_written_from(result, self, colony, is_new)

  (counts, silt) = (@tallies[colony], @silts[colony])
  ties = if @ties.get(colony) is some(list) { in_order(list) } else { [] }
  status = status_of(is_new, counts, silt, has_ties: not ties.is_empty())
  Entry { survey: @survey, status, tally: counts, silt, ties }
}

// Gives each living colony its entry, which may be its last.
fn Tracker.write_entries(edit self, findings: Findings) {
  claim @colonies.size == old @colonies.size
  claim every index, colony in @colonies {
    gets_entry((old @colonies)[index], colony, findings, index)
  }

  spec known = @colonies
  for done, index in @living {
    invariant are_written(known, @colonies, findings, @living[..done])

    edit entries = @colonies[index].entries
    entries.push(findings.entry(index, is_new: entries.is_empty()))
  }

  @living.retain(index => not @colonies[index].has_ended())
}

// Moves on to the next survey.
fn Tracker.advance(edit self, site: Site, survey: Size) {
  require survey < site.layers.size
  proved require is_true_stage(self, site.layers, survey)
  claim is_true_step(old self, self, site, survey)

  // No colony is said to have disappeared while some of its ground is unreadable.
  claim every at, holder in old @colony_at {
    if holder is some(index) and site.layers[survey].squares[at] is :unreadable {
      @colonies[index].entries.last() is some(entry) and entry.status is not :disappeared
    }
  }

  spec was = self
  squares = site.layers[survey].squares
  handover = @hand_over(squares, site.frame.width)
  findings = @examine(site, survey, handover, proof_only(was))
  spec named = self
  @colony_at = take handover.colony_at
  @squares.copy_from(squares)
  readings.update(edit @last_read, squares)

  // This comes last so that the entries can reuse the handover's memory.
  @write_entries(findings)

  prove every index, colony in @colonies {
    is_updated(was, @view(), site.layers[..survey], index, colony)
      and colony.has_ended() != holds_ground(@colony_at, index)
  } by {
    findings_update_colony(was, named, @view(), site.layers[..survey], findings, index, colony)
  }
}

// Returns the colonies in the order that they were found.
pub fn follow(site: Site) -> List<Colony> {
  // Every entry is true of the ground that its colony held before and after that survey.
  claim come_from_true_run(result, site)

  // No name is used twice.
  claim have_own_names(result)

  // A history has an entry for each survey from its colony's beginning to its end.
  claim every colony in result { is_unbroken(colony, site.layers.size) }

  // A colony's ground changes only as its entries say.
  claim every colony in result { adds_up(colony.entries) }

  // The `while hidden` figures count each change under silt once.
  claim tells_all_late(result, site.layers)

  // On a reef that doesn't change, silt never makes a colony settle, die, gain or lose.
  claim if readings.never_change(site.layers) {
    every colony in result {
      never_settles_or_dies(colony) and never_gains_or_loses(colony)
    }
  }

  var tracker = Tracker(site.frame.area())
  spec var run = Run { site, stages: [tracker] }
  for survey in 0..site.layers.size {
    // The stages so far are a true run, which ends with the tracker.
    invariant is_run_of(run, site, survey) and identical(run.stages[survey], tracker)

    tracker.advance(site, survey)
    spec run = Run { site, stages: run.stages + [tracker] }
  }

  proof {
    run_is_unbroken(run, site.layers.size)
    run_adds_up(run, site.layers.size)
    run_tells_all_late(run)
    if readings.never_change(site.layers) { run_shows_no_change(run, site.layers.size) }
  }

  tracker.colonies
}
