// A slow, plain version of the colony histories, on sets of spots. It's written from README.md and
// NOTES.md, and uses only the program's types.
import ./dives { Chart, Dive, Spot, readings, rectangle_around }
import ./history { Colony, Entry, Relation, Status, Tie }
import ./tally { Silt, Tally }

pub data Body { letter: u8, ground: Set<Spot> }

fn grown(spots: Set<Spot>, within: Set<Spot>) -> Set<Spot> {
  var more = copy spots
  for (row, column) in spots {
    for next in [(row - 1, column), (row + 1, column), (row, column - 1), (row, column + 1)] {
      if within.has(next) { more.add(next) }
    }
  }

  more
}

// Whether steps through `within` lead from one set to the other.
fn leads_to(from: Set<Spot>, to: Set<Spot>, within: Set<Spot>) -> Bool {
  var reached = copy from
  while not reached.has_any(to) {
    more = grown(reached, within)
    if more.size == reached.size { return false }
    reached = more
  }

  true
}

fn marked(chart: Chart, mark: u8) -> Set<Spot> {
  Set.of(chart.keys().filter(spot => chart[spot] == mark))
}

// Returns the patches of touching letters.
pub fn bodies_in(chart: Chart) -> List<Body> {
  var bodies = List<Body>()
  for spot, letter in chart {
    if not letter.is_letter() or bodies.any(body => body.ground.has(spot)) { continue }
    alike = marked(chart, letter)
    var ground = Set.of([spot])
    while grown(ground, alike).size > ground.size { ground = grown(ground, alike) }
    bodies.push(Body { letter, ground })
  }

  bodies
}

fn overlap(one: Body, other: Body) -> Int {
  if one.letter == other.letter { one.ground.intersection(other.ground).size } else { 0 }
}

// Whether a path leads from one body to the other over a colony's ground, ends included, where that
// ground now shows its type or is unreadable.
fn are_joined(one: Body, other: Body, colony: Body, chart: Chart) -> Bool {
  if overlap(one, colony) == 0 or overlap(other, colony) == 0 { return false }
  ways = colony.ground.intersection(marked(chart, colony.letter).union(marked(chart, '?')))
  leads_to(one.ground.intersection(ways), other.ground.intersection(ways), ways)
}

// Returns what's seen of each colony: a patch, and all those that a chain of joins leads to.
fn parts_in(chart: Chart, earlier: [Body]) -> List<Body> {
  var parts = List<Body>(), left = bodies_in(chart)
  while not left.is_empty() {
    var part = left.remove(0)
    while left.find_where(other => earlier.any(colony => are_joined(part, other, colony, chart)))
        is some(next) {
      part.ground.add_all(left.remove(next).ground)
    }

    parts.push(part)
  }

  parts
}

// Returns the earlier colony whose name each part takes.
fn names_for(earlier: [Body], seen: [Body]) -> List<Int?> {
  var names: List<Int?> = List.filled(seen.size, none)
  loop {
    var best = 0, pair = (0, 0)
    for colony, body in earlier {
      for part, later in seen {
        if names[part] is none and not names.has(colony) and overlap(body, later) > best {
          best = overlap(body, later)
          pair = (colony, part)
        }
      }
    }

    if best == 0 { return names }
    names[pair.1] = pair.0
  }
}

// Returns who gets a hidden spot of `earlier[colony]`. `seen` is what's visible of each colony now.
fn keeper(spot: Spot, colony: Int, earlier: [Body], seen: [Body], chart: Chart) -> Int {
  body = earlier[colony]
  hidden = body.ground.intersection(marked(chart, '?'))
  parts = List.filled_by(seen.size, index => index).filter(index => overlap(body, seen[index]) > 0)
  for part in parts {
    if leads_to(body.ground.intersection(seen[part].ground), Set.of([spot]), hidden) { return part }
  }

  if not seen[colony].ground.is_empty() { return colony }
  parts.min_by(part => (-overlap(body, seen[part]), seen[part].ground.keys().min() else (0, 0)))
    else colony
}

// The ground that passed from one body to another.
fn passed(from: Body, to: Body) -> Body {
  Body { letter: from.letter, ground: from.ground.intersection(to.ground) }
}

// What the chart shows of a part, or all of it if it's out of sight.
fn as_it_looked(part: Body, chart: Chart) -> Set<Spot> {
  visible = part.ground.intersection(marked(chart, part.letter))
  if visible.is_empty() { part.ground } else { visible }
}

fn could_join(one: Body, other: Body, chart: Chart, mapped: Set<Spot>) -> Bool {
  ways = marked(chart, one.letter).union(marked(chart, '?')).intersection(mapped)
  leads_to(as_it_looked(one, chart), as_it_looked(other, chart), ways)
}

fn tally_of(was: Body, now: Body, before: Chart, after: Chart) -> Tally {
  had = was.ground.intersection(marked(before, now.letter))
  has = now.ground.intersection(marked(after, now.letter))
  Tally {
    size: has.size,
    gained: has.count(spot => before[spot] != '?' and before[spot] != now.letter),
    lost: had.count(spot => after[spot] != '?' and after[spot] != now.letter),
    hidden: had.count(spot => after[spot] == '?'),
    revealed: has.count(spot => before[spot] == '?'),
  }
}

// `past` has all the charts before `after`, and the colony began in survey `start`.
fn silt_of(was: Body, now: Body, past: [Chart], start: Int, after: Chart) -> Silt {
  buried = if past.last() is some(before) { marked(before, '?') } else { Set() }
  seen = now.ground.intersection(marked(after, now.letter))
  Silt {
    late_gain: seen.intersection(buried).count(spot => {
      past.last_where(chart => chart[spot] != '?') is some(last) and last[spot] != now.letter
    }),
    late_loss: was.ground.intersection(buried)
      .count(spot => { after[spot] != '?' and after[spot] != now.letter }),
    unseen: now.ground.size - seen.size,
    uncovered: seen.count(
      spot => start < past.size and past[start..].all(chart => chart[spot] == '?')
    ),
  }
}

// `grounds` has, for each survey, the ground that each colony known by then held after it.
pub data Record { colonies: List<Colony>, grounds: List<List<Body>> }

// Whether silt kept any of a colony out of its first size or its last: some of its ground is
// unreadable at the end, or a spot that was unreadable when it began showed it when next read.
pub fn Record.is_undercounted(self, charts: [Chart], colony: Int) -> Bool {
  (start, end) = (@colonies[colony].entries[0].survey, charts.size - 1)
  @grounds[end][colony].ground.has_any(marked(charts[end], '?'))
    or marked(charts[start], '?').any(spot => {
      charts[start..].find_where(chart => chart[spot] != '?') is some(wait)
        and @grounds[start + wait][colony].ground.has(spot)
    })
}

pub fn histories(series: [Dive]) -> List<Colony> { record_of(series).colonies }

pub fn record_of(series: [Dive]) -> Record {
  charts = readings(series)
  var colonies = List<Colony>(), earlier = List<Body>(), grounds = List<List<Body>>()
  var before = Map.of_pairs(charts[0].map((spot, _) => (spot, u8('?'))))
  for survey, after in charts {
    mapped = Set.of(rectangle_around(series[..=survey].flat_map(dive => dive.chart.keys())))
    found = parts_in(after, earlier)
    var seen = earlier.map(body => Body { letter: body.letter, ground: Set() })
    for part, name in names_for(earlier, found) {
      body = found[part]
      if name is some(colony) {
        seen[colony] = body
        continue
      }

      first =
        after.keys().find_where(spot => body.ground.has(spot)) else panic("a part has a square")
      number = colonies.count(colony => colony.kind == body.letter) + 1
      colonies.push(Colony { kind: body.letter, number, first })
      earlier.push(Body { letter: body.letter, ground: Set() })
      seen.push(body)
    }

    var now = copy seen
    for colony, body in earlier {
      for spot in body.ground.intersection(marked(after, '?')) {
        now[keeper(spot, colony, earlier, seen, after)].ground.add(spot)
      }
    }

    for me in 0..colonies.size {
      is_new = colonies[me].entries.is_empty()
      if not is_new and earlier[me].ground.is_empty() { continue }

      var ties = List<Tie>()
      for other in 0..colonies.size {
        for (giver, taker) in [(me, other), (other, me)] {
          if me == other or overlap(earlier[giver], seen[taker]) == 0 { continue }
          lives_on = not seen[giver].ground.is_empty()
          was_there = not earlier[taker].ground.is_empty()
          relation: Relation = match (lives_on, was_there, me == giver) {
            (false, _, true) => :merged_into
            (false, _, false) => :took_in
            (true, false, true) => :split_off
            (true, false, false) => :split_from
            (true, true, true) => :gave_part
            (true, true, false) => :took_part
          }

          moved = passed(earlier[giver], seen[taker])
          is_in_doubt = could_join(moved, passed(earlier[giver], seen[giver]), after, mapped)
            or could_join(moved, passed(earlier[taker], seen[taker]), before, mapped)
          ties.push(Tie { relation, other, is_in_doubt })
        }
      }

      tally = tally_of(earlier[me], now[me], before, after)
      status: Status = if ties.any(tie => tie.relation is :split_from) {
        :broke_away
      } else if ties.any(tie => tie.relation is :merged_into) {
        :absorbed
      } else if now[me].ground.is_empty() {
        :disappeared
      } else if tally.size == 0 {
        :out_of_sight
      } else if not is_new {
        :present
      } else if tally.gained == tally.size {
        :settled
      } else if now[me].ground.all(spot => charts[..survey].any(chart => chart[spot] != '?')) {
        :settled_unseen
      } else {
        :first_seen
      }

      start = survey - colonies[me].entries.size
      silt = silt_of(earlier[me], now[me], charts[..survey], start, after)
      colonies[me].entries.push(Entry { survey, status, tally, silt, ties })
    }

    grounds.push(now)
    earlier = now
    before = after
  }

  Record { colonies, grounds }
}
