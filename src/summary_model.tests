// A slow, plain version of the summary, worked out from the dives as README.md describes it. It has
// the tables' words, with one space between them.
import ./dives { Chart, Dive, Spot, readings }
import ./history_model { Record }

fn last_reading(earlier: [Chart], spot: Spot) -> u8? {
  earlier.map(chart => chart[spot]).last_where(mark => mark != '?')
}

// Returns the columns of a type's cover table that count this spot in this survey.
fn cover_columns(charts: [Chart], index: Int, spot: Spot, letter: u8) -> List<Str> {
  now = charts[index][spot]
  last = last_reading(charts[..index], spot)
  if now == '?' {
    return if last == letter { ["unseen"] } else { [] }
  }

  var columns = List<Str>()
  if now == letter { columns.push("seen") }
  if now == letter and last is none { columns.push("found") }
  if index > 0 and charts[index - 1][spot] != '?' {
    was = charts[index - 1][spot]
    if was != letter and now == letter { columns.push("gained") }
    if was == letter and now != letter { columns.push("lost") }
  } else if last is some(was) {
    if was != letter and now == letter { columns.push("late-gain") }
    if was == letter and now != letter { columns.push("late-loss") }
  }

  columns
}

// Says how often each of the headings was counted.
fn numbers(headings: Str, counted: [Str]) -> Text {
  headings.words().map(heading => "{counted.count(word => word == heading)}").join(" ")
}

fn percent(seen: Int, readable: Int) -> Text {
  if readable == 0 { return "-" }
  ((F64(1000 * seen) / F64(readable)).round() / 10.0).to_fixed(1)
}

fn cover_lines(charts: [Chart], letters: [u8]) -> List<Text> {
  headings = "unseen found gained lost late-gain late-loss"
  var lines: List<Text> = ["survey readable seen percent {headings}"]
  for index, chart in charts {
    counted = letters.flat_map(letter => {
      chart.keys().flat_map(spot => cover_columns(charts, index, spot, letter))
    })

    readable = chart.count((_, mark) => mark != '?')
    seen = counted.count(word => word == "seen")
    lines.push(
      "{index + 1} {readable} {seen} {percent(seen, readable)} {numbers(headings, counted)}"
    )
  }

  lines
}

// Returns the columns of a colony table that count this colony in this survey.
fn colony_columns(charts: [Chart], record: Record, index: Int, colony: Int) -> List<Str> {
  entries = record.colonies[colony].entries
  entry = entries.first_where(entry => entry.survey == index) else return []
  ground = record.grounds[index][colony].ground
  if ground.is_empty() {
    return if entry.ties.is_empty() { ["died"] } else { ["merged"] }
  }

  if ground.all(spot => charts[index][spot] == '?') { return ["unseen"] }
  if entries[0].survey < index { return ["seen"] }
  if entry.ties.any(tie => tie.relation is :split_from) { return ["seen", "split"] }

  was_read = ground.all(spot => last_reading(charts[..index], spot) is not none)
  ["seen", if was_read { "recruited" } else { "found" }]
}

fn colony_lines(charts: [Chart], record: Record, letters: [u8]) -> List<Text> {
  headings = "seen unseen found recruited split merged died"
  var lines: List<Text> = ["survey {headings}"]
  for index in 0..charts.size {
    var counted = List<Str>()
    for colony, body in record.grounds[index] {
      if letters.has(body.letter) {
        counted.append(colony_columns(charts, record, index, colony))
      }
    }

    lines.push("{index + 1} {numbers(headings, counted)}")
  }

  lines
}

// Follows one colony's line forward, by the ground that its members hold.
fn fate_of(charts: [Chart], record: Record, colony: Int) -> Str {
  var line = Set.of([colony]), is_seen = true
  for index in 1..charts.size {
    var next = Set<Int>()
    is_seen = false
    for member in line {
      body = record.grounds[index - 1][member]
      showing = body.ground.filter(spot => charts[index][spot] == body.letter)
      for other, later in record.grounds[index] {
        if later.ground.has_any(showing) { next.add(other) }
      }

      if not showing.is_empty() {
        is_seen = true
      } else if body.ground.any(spot => charts[index][spot] == '?') {
        next.add(member)
      }
    }

    line = next
  }

  if is_seen { "survived" } else if line.is_empty() { "died" } else { "unknown" }
}

fn fate_numbers(charts: [Chart], record: Record, letters: [u8]) -> Text {
  var fates = List<Str>()
  for colony, body in record.grounds[0] {
    if letters.has(body.letter) { fates.push(fate_of(charts, record, colony)) }
  }

  "{fates.size} {numbers("survived unknown died", fates)}"
}

// Returns the lines after the list of surveys that aren't blank.
pub fn table_lines(series: [Dive]) -> List<Text> {
  charts = readings(series)
  record = history_model.record_of(series)
  marks = Set.of(charts.flat_map(chart => chart.values()))
  letters = marks.keys().filter(mark => mark.is_letter()).sorted()
  var lines = List<Text>()
  for letter in letters {
    lines.push("Cover of {Char(letter)}")
    lines.append(cover_lines(charts, [letter]))
    lines.push("Colonies of {Char(letter)}")
    lines.append(colony_lines(charts, record, [letter]))
  }

  lines.push("Cover of all types")
  lines.append(cover_lines(charts, letters))
  lines.push("Colonies of all types")
  lines.append(colony_lines(charts, record, letters))
  lines.append(["Fate of the colonies of survey 1", "type colonies survived unknown died"])
  for letter in letters {
    lines.push("{Char(letter)} {fate_numbers(charts, record, [letter])}")
  }

  lines.push("all {fate_numbers(charts, record, letters)}")
  lines
}
