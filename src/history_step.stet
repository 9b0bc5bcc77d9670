// Proves that `advance` takes a true step. It has the facts that history.stet's helpers pass to
// each other, and the lemmas that lead from those to the rules.
part of history

// `living` has each colony that hasn't ended, once, and no other.
spec fn lists_living(living: [Size], colonies: [Colony]) -> Bool {
  living.all_distinct(index => index)
    and (every index in living { index < colonies.size })
    and every index, colony in colonies { living.has(index) != colony.has_ended() }
}

// `found` has the links from the tracker's colonies to the groups, and `succession` passes names
// along them.
spec fn are_matched(
  was: Tracker,
  squares: [Square],
  later: Grouping,
  found: [Link],
  succession: Succession,
) -> Bool {
  groups.covers(later, squares)
    and was.colony_at.size == squares.size
    and (every link in found {
      link.square < squares.size
        and link.colony < was.colonies.size
        and was.colony_at[link.square] == link.colony
        and later.group_at[link.square] == link.group
        and squares[link.square] == :coral(was.colonies[link.colony].kind)
    })
    and (every at, square in squares {
      if was.colony_at[at] is some(colony)
          and colony < was.colonies.size
          and square == :coral(was.colonies[colony].kind) {
        any link in found { link.colony == colony and later.group_at[at] == link.group }
      }
    })
    and links.passes_along(succession, found)
}

// The only change from `known` is that there are more colonies, which have no entries yet.
spec fn only_adds(known: [Colony], colonies: [Colony]) -> Bool {
  known.is_prefix_of(colonies)
    and every index in known.size..colonies.size { colonies[index].entries.is_empty() }
}

// Each group has the name that passed to it, or else a new one, and no two have the same.
spec fn are_named(named: [Size], later: Grouping, succession: Succession, known: Int) -> Bool {
  named.size == later.groups.size
    and (every group, colony in named {
      if succession.of_group.get(group) is some(link) {
        colony == link.colony
      } else {
        colony >= known
      }
    })
    and every j in 0..named.size {
      every i in 0..j { named[i] != named[j] }
    }
}

// Each new colony was made for a group, and has its first square.
spec fn start_at_groups(colonies: [Colony], known: Size, named: [Size], later: Grouping) -> Bool {
  every colony in known..colonies.size {
    any group in 0..min(named.size, later.groups.size) {
      named[group] == colony and colonies[colony].first == later.groups[group].first
    }
  }
}

// The colonies that are linked, but lost their names, each have an heir that they're linked to.
spec fn are_heirs(
  heirs: Map<Size, Size>,
  found: [Link],
  succession: Succession,
  named: [Size],
) -> Bool {
  (every link in found {
    succession.of_colony.has(link.colony) or heirs.has(link.colony)
  })
    and every colony, heir in heirs {
      any link in found { link.colony == colony and named.get(link.group) == heir }
    }
}

// Each readable square is in the colony that its group was named as.
spec fn shows_names(now: View, later: Grouping, named: [Size]) -> Bool {
  later.group_at.size == now.squares.size and every at, square in now.squares {
    if square is not :unreadable {
      match later.group_at[at] {
        some(group) => group < named.size and now.colony_at[at] == named[group]
        none => now.colony_at[at] is none
      }
    }
  }
}

// Each hidden square has gone with a part of its colony, or to its heir, or has stayed.
spec fn hands_on_hidden(was: Tracker, now: View, heirs: Map<Size, Size>) -> Bool {
  was.colony_at.size == now.squares.size and every at, square in now.squares {
    if square is :unreadable {
      match was.colony_at[at] {
        some(giver) => now.colony_at[at] is some(taker)
          and (is_linked(was, now, giver, taker) or taker == (heirs.get(giver) else giver))
        none => now.colony_at[at] is none
      }
    }
  }
}

// The links to groups are just the links between colonies.
spec fn are_the_links(found: [Link], named: [Size], was: Tracker, now: View) -> Bool {
  (every link in found {
    link.group < named.size and is_linked(was, now, link.colony, named[link.group])
  })
    and every giver: Size {
      every taker: Size {
        if is_linked(was, now, giver, taker) {
          any link in found { link.colony == giver and named.get(link.group) == taker }
        }
      }
    }
}

// A colony's name passed on just if it's still seen, and a group got an old name just if one passed
// to it.
spec fn tells_survivors(
  found: [Link],
  succession: Succession,
  named: [Size],
  was: Tracker,
  now: View,
) -> Bool {
  every link in found {
    link.group < named.size
      and succession.of_colony.has(link.colony) == is_seen(now, link.colony)
      and succession.of_group.has(link.group) == (named[link.group] < was.colonies.size)
  }
}

spec fn is_true_handover(handover: Handover, was: Tracker, squares: [Square], width: Size) -> Bool {
  Handover { found, succession, named, colony_at } = handover
  if colony_at.size != squares.size { return false }
  now = View { squares, colony_at }
  is_true_ground(was, now, width)
    and are_the_links(found, named, was, now)
    and tells_survivors(found, succession, named, was, now)
}

spec fn ties_of(ties: Map<Size, List<Tie>>, colony: Size) -> [Tie] { ties.get(colony) else [] }

// Each tie comes from a link, and each of the `told` links has a tie at both of its ends.
spec fn tells_links(
  ties: Map<Size, List<Tie>>,
  told: [Link],
  named: [Size],
  was: Tracker,
  now: View,
) -> Bool {
  (every colony: Size {
    every tie in ties_of(ties, colony) { comes_from_link(was, now, colony, tie) }
  })
    and every link in told {
      if named.get(link.group) is some(taker) and taker != link.colony {
        (giving, taking) = relations(was, now, link.colony, taker)
        has_tie(ties_of(ties, link.colony), giving, taker)
          and has_tie(ties_of(ties, taker), taking, link.colony)
      }
    }
}

proof fn ground_follows_links(
  was: Tracker,
  now: View,
  later: Grouping,
  found: [Link],
  succession: Succession,
  named: [Size],
  heirs: Map<Size, Size>,
) {
  require are_the_links(found, named, was, now), links.passes_along(succession, found)
  require are_named(named, later, succession, was.colonies.size), shows_names(now, later, named)
  require are_heirs(heirs, found, succession, named), hands_on_hidden(was, now, heirs)
  claim keeps_hidden_ground(was, now)
  claim keeps_names_by_overlap(was, now)
  claim tells_survivors(found, succession, named, was, now)
  claim renames_nothing(was, now)

  prove every colony, _ in succession.of_colony { is_linked(was, now, colony, colony) }
}

// The tracker's last readings fit its colonies, and have all that could be read in its latest
// survey.
spec fn remembers(tracker: Tracker) -> Bool {
  fits_survey(tracker.colonies, tracker.colony_at, tracker.last_read)
    and every at, square in tracker.squares {
      square is :unreadable or tracker.last_read.get(at) == square
    }
}

// The findings count the squares of each of the tracker's colonies, in the survey that follows the
// `earlier` ones.
spec fn has_true_counts(findings: Findings, tracker: Tracker, now: View, earlier: [Layer]) -> Bool {
  (last, area) = (tracker.last_view(), now.squares.size)
  findings.survey == earlier.size
    and findings.tallies.size == tracker.colonies.size
    and findings.silts.size == tracker.colonies.size
    and every index, colony in tracker.colonies {
      (silt, start) = (findings.silts[index], colony.entries.first()?.survey else earlier.size)
      tally.is_exact(findings.tallies[index], tracker.view(), now, index, area)
        and tally.is_true_silt(silt, earlier, last, tracker.squares, now, index, start, area)
    }
}

spec fn is_written_from(entry: Entry, findings: Findings, colony: Size, is_new: Bool) -> Bool {
  entry.survey == findings.survey
    and findings.tallies.get(colony) == entry.tally
    and findings.silts.get(colony) == entry.silt
    and is_permutation(entry.ties, ties_of(findings.ties, colony))
    and entry.status == status_of(is_new, entry.tally, entry.silt, not entry.ties.is_empty())
}

// The only change from `known` is one more entry, unless it had ended.
spec fn gets_entry(known: Colony, colony: Colony, findings: Findings, index: Size) -> Bool {
  if known.has_ended() { return colony == known }
  (colony.kind, colony.number, colony.first) == (known.kind, known.number, known.first)
    and colony.entries.last() is some(entry)
    and colony.entries == known.entries + [entry]
    and is_written_from(entry, findings, index, known.entries.is_empty())
}

// The colonies that are `done` have their entries, and the rest are as they were.
spec fn are_written(known: [Colony], colonies: [Colony], findings: Findings, done: [Size]) -> Bool {
  colonies.size == known.size and every index, colony in colonies {
    if done.has(index) {
      gets_entry(known[index], colony, findings, index)
    } else {
      colony == known[index]
    }
  }
}

// If no square of a colony last showed its type, each that it reveals is a late gain or had never
// been read.
proof fn revealed_tells_what_was_read(was: Tracker, now: View, colony: Size, counts: Tally) {
  spec area = now.squares.size

  require was.squares.size == area, remembers(was)
  require tally.is_exact(counts, was.view(), now, colony, area)
  require every at in 0..area {
    if shows(now, colony, at) { was.last_read[at] != now.squares[at] }
  }

  spec late_gain = tally.count_late(now, was.last_view(), was.squares, colony, area)
  claim (counts.revealed > 0)
    == any at in 0..area { shows(now, colony, at) and was.squares[at] is :unreadable }
  claim (counts.revealed > late_gain)
    == any at in 0..area { shows(now, colony, at) and was.last_read[at] is :unreadable }

  prove counts.revealed
    == late_gain + range_list(0, area)
      .count(at => { shows(now, colony, at) and was.last_read[at] is :unreadable })
}

// `status_of` only looks at a few totals, but they're enough.
proof fn totals_settle_status(
  was: Tracker,
  now: View,
  colonies: [Colony],
  colony: Size,
  entry: Entry,
) {
  require fits_survey(was.colonies, was.colony_at, was.squares), remembers(was)
  require only_adds(was.colonies, colonies), fits_survey(colonies, now.colony_at, now.squares)
  require keeps_hidden_ground(was, now), keeps_names_by_overlap(was, now)
  require colony < colonies.size, colony < was.colonies.size or is_seen(now, colony)

  spec area = now.squares.size
  spec is_new = colony >= was.colonies.size

  require tally.is_exact(entry.tally, was.view(), now, colony, area)
  require entry.silt.late_gain == tally.count_late(now, was.last_view(), was.squares, colony, area)
  require entry.silt.unseen
    == tally.count_held(now, colony, area, at => now.squares[at] is :unreadable)
  require are_true_ties(was, now, colony, entry.ties)
  require entry.status == status_of(is_new, entry.tally, entry.silt, not entry.ties.is_empty())

  claim is_true_status(was, now, colony, colonies[colony].kind, entry.status)
  claim entry.status.is_seen() == (entry.tally.size > 0)
  claim (entry.status is :absorbed | :disappeared) != holds_ground(now.colony_at, colony)

  prove (entry.tally.size > 0) == is_seen(now, colony)
  prove (entry.silt.unseen > 0) == any at in 0..area {
    now.colony_at[at] == colony and now.squares[at] is :unreadable
  }

  prove if entry.ties.size > 0 { comes_from_link(was, now, colony, entry.ties[0]) }
  if is_new and entry.ties.is_empty() {
    revealed_tells_what_was_read(was, now, colony, entry.tally)
  }
}

// `named` is the tracker once the survey's new colonies have been added.
proof fn findings_update_colony(
  was: Tracker,
  named: Tracker,
  now: View,
  earlier: [Layer],
  findings: Findings,
  index: Size,
  colony: Colony,
) {
  require fits_survey(was.colonies, was.colony_at, was.squares),
    remembers(was),
    lives_on_its_ground(was)
  require named.squares == was.squares,
    named.last_read == was.last_read,
    named.colony_at == was.colony_at
  require only_adds(was.colonies, named.colonies), finds_new_colonies(was, now, named.colonies)
  require fits_survey(named.colonies, now.colony_at, now.squares)
  require keeps_hidden_ground(was, now), keeps_names_by_overlap(was, now)
  require has_true_counts(findings, named, now, earlier)
  require are_true_ties(was, now, index, ties_of(findings.ties, index))
  require index < named.colonies.size, gets_entry(named.colonies[index], colony, findings, index)
  claim is_updated(was, now, earlier, index, colony)
  claim colony.has_ended() != holds_ground(now.colony_at, index)

  if not named.colonies[index].has_ended() {
    totals_settle_status(was, now, named.colonies, index, colony.entries[colony.entries.size - 1])
  }
}
