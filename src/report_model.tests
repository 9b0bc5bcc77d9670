// A slow, plain version of the report, worked out from the dives as README.md and NOTES.md describe
// it. It has the report's words, with one space between them. The main_*.tests files check how
// they're laid out.
import ./dives { Chart, Dive, Spot, readings }
import ./history { Colony, Entry, Tie }
import ./history_model

pub const legend = """
  In the maps, + is gained, - is lost, * changed from one type to another, and ? wasn't visible in
  both surveys. Letters and sand (.) are unchanged, and digits are pins.
  """

fn survey_lines(series: [Dive]) -> List<Text> {
  List.filled_by(series.size, index => {
    degrees = series[index].turns * 90
    note = if degrees == 0 { "" } else { " turned {degrees} degrees clockwise to fit" }
    "{index + 1} map{index}{note}"
  })
}

fn mark(was: u8, now: u8) -> u8 {
  match (was, now) {
    ('?', _) | (_, '?') => '?'
    _ if was == now => now
    ('.', _) => '+'
    (_, '.') => '-'
    else => '*'
  }
}

// `origin` is the top left spot of the first map, and `written` has the later dive's pins.
fn map_lines(before: Chart, after: Chart, written: Chart, origin: Spot) -> List<Text> {
  after.keys().chunks_by(spot => spot.0).map(row => {
    marks = row.map(spot => {
      if written.get(spot) is some(pin) and pin.is_digit() { return pin }
      mark(before[spot], after[spot])
    })

    "{row[0].0 - origin.0 + 1} {marks.utf8_lossy()}"
  })
}

// `visible` has the two marks of each spot that both dives could read.
fn cover_numbers(visible: [(u8, u8)], counts: fn(u8) -> Bool) -> Text {
  old_cover = visible.count(((was, _)) => counts(was))
  gained = visible.count(((was, now)) => counts(now) and was != now)
  lost = visible.count(((was, now)) => counts(was) and was != now)
  new_cover = visible.count(((_, now)) => counts(now))
  "{old_cover} {gained} {lost} {new_cover}"
}

fn comparison_lines(series: [Dive], index: Int, origin: Spot) -> List<Text> {
  charts = readings(series)
  (before, after) = (charts[index - 1], charts[index])
  visible = before.map((spot, was) => (was, after[spot])).filter(((a, b)) => a != '?' and b != '?')
  letters = Set.of(before.values() + after.values()).keys().filter(mark => mark.is_letter())

  squares = if visible.size == 1 { "1 square" } else { "{visible.size} squares" }
  var lines = List<Text>()
  lines.push("Cover from survey {index} to survey {index + 1}, in the {squares} visible in both")
  lines.append(map_lines(before, after, series[index].chart, origin))
  lines.push("type old gained lost new")
  for letter in letters.sorted() {
    lines.push("{Char(letter)} {cover_numbers(visible, mark => mark == letter)}")
  }

  lines + ["all {cover_numbers(visible, mark => mark.is_letter())}"]
}

fn tie_words(tie: Tie) -> Text {
  words = match tie.relation {
    :split_from => "split from"
    :split_off => "split off"
    :merged_into => "merged into"
    :took_in => "merged with"
    :gave_part => "passed a part to"
    :took_part => "joined a part of"
  }

  if tie.is_in_doubt { "may have {words}" } else { words }
}

fn entry_line(entry: Entry, names: [Text]) -> Text {
  t = entry.tally
  var clauses: List<Text> = match entry.status {
    :first_seen | :settled_unseen => ["first seen"]
    :settled => ["new"]
    :out_of_sight => ["out of sight"]
    :disappeared => ["disappeared"]
    :present if t.gained > t.lost => ["grew by {t.gained - t.lost}"]
    :present if t.gained < t.lost => ["shrank by {t.lost - t.gained}"]
    :present if t.lost > 0 => ["gained as much as it lost"]
    else => []
  }

  for (verb, squares) in [("gained", entry.silt.late_gain), ("lost", entry.silt.late_loss)] {
    if squares != 0 { clauses.push("{verb} {squares} while hidden") }
  }

  for words, ties in entry.ties.group_by(tie_words) {
    clauses.push("{words} {ties.map(tie => names[tie.other]).join(", ")}")
  }

  story = if clauses.is_empty() { "no change seen" } else { clauses.join("; ") }
  "{entry.survey + 1} {t.size} {t.gained} {t.lost} {t.hidden} {t.revealed} {story}"
}

fn overall_words(entries: [Entry], is_undercounted: Bool) -> Text {
  (first, last) = (entries[0], entries[entries.size - 1])
  (from, to) = (first.tally.size, last.tally.size)
  if entries.size == 1 or entries.flat_map(entry => entry.ties).size > 0 { return "not known" }
  if last.status is :disappeared { return "shrank by {from} (100%)" }
  if is_undercounted { return "not known" }
  if from == to { return "no change" }

  squares = (to - from).abs()
  nearest = (F64(100 * squares) / F64(from)).round()
  percent = if to < from and nearest == 100.0 { 99.0 } else { nearest }
  "{if to > from { "grew" } else { "shrank" }} by {squares} ({percent}%)"
}

// Returns the report's lines that aren't blank, for files that are named map0, map1 and so on.
pub fn report_lines(series: [Dive], shows_growth: Bool) -> List<Text> {
  origin = series[0].chart.keys()[0]
  var lines: List<Text> = ["Surveys"]
  lines.append(survey_lines(series))
  for line in legend.lines() { lines.push(line) }
  for index in 1..series.size { lines.append(comparison_lines(series, index, origin)) }

  charts = readings(series)
  record = history_model.record_of(series)
  colonies = record.colonies
  names: List<Text> = colonies.map(colony => "{Char(colony.kind)}{colony.number}")
  if colonies.is_empty() { lines.push("No coral was seen.") }
  indexes = List.filled_by(colonies.size, index => index)
  for index in indexes.sorted_by(index => colonies[index].kind) {
    colony = colonies[index]
    (row, column) = charts[0].keys()[colony.first]
    place = "row {row - origin.0 + 1}, column {column - origin.1 + 1}"
    lines.push("Colony {Char(colony.kind)}{colony.number}, found at {place}")
    lines.push("survey size gained lost hidden revealed")
    lines.append(colony.entries.map(entry => entry_line(entry, names)))
    if shows_growth {
      lines.push("overall: {overall_words(colony.entries, record.is_undercounted(charts, index))}")
    }
  }

  lines
}
