// Words the results for a reader.
import unicode
import ./cover { Balance, Change }
import ./grid { Frame, Square }
import ./growth { Growth }
import ./history { Colony, Entry, Relation }
import ./site { Layer, Site }

pub fn indented(text: Str) -> Text { text.lines().map(line => "  {line}\n").join("") }

pub fn survey_list(names: [Text], site: Site) -> Text {
  rows = List.filled_by(names.size, index => {
    turn = site.layers[index].placement.turn
    note = if turn is :unturned { "" } else { "turned {turn.degrees} degrees clockwise to fit" }
    ["{index + 1}", names[index], note].filter(cell => not cell.is_empty())
  })

  "Surveys\n{indented(unicode.format_table(rows, [:right]))}"
}

const legend = """
  In the maps, + is gained, - is lost, * changed from one type to another, and ? wasn't visible in
  both surveys. Letters and sand (.) are unchanged, and digits are pins.
  """

spec fn legend_mark(before: Square, after: Square) -> u8 {
  match (before, after) {
    (:sand, :sand) => '.'
    (:sand, :coral(_)) => '+'
    (:coral(_), :sand) => '-'
    (:coral(was), :coral(now)) => if was == now { now } else { '*' }
    else => '?'
  }
}

fn mark(change: Change) -> u8 {
  match change {
    :not_compared => '?'
    :bare => '.'
    :kept(kind) => kind
    :gained => '+'
    :lost => '-'
    :replaced => '*'
  }
}

// Returns the character for each square of a map of changes.
fn change_marks(frame: Frame, before: Layer, after: Layer) -> List<u8> {
  require before.squares.size == frame.area(), after.squares.size == frame.area()
  claim result.size == frame.area()

  // A square that either diver couldn't read is never drawn as a change.
  claim every at, drawn in result {
    if before.squares[at] is :unreadable or after.squares[at] is :unreadable {
      drawn is '?' | '0'..='9'
    }
  }

  // Any other is drawn as the legend says, unless a pin is drawn there.
  claim every at, drawn in result {
    drawn == legend_mark(before.squares[at], after.squares[at])
      or any pin, point in after.pins { frame.offset(point) == at and drawn == Int('0') + pin }
  }

  var marks = List.filled_by(frame.area(), at => {
    mark(cover.change(before.squares[at], after.squares[at]))
  })

  for pin, point in after.pins { marks[frame.index_of(point)] = '0' + u8(pin) }

  marks
}

// Rows are numbered as in the first survey's map.
fn change_map(frame: Frame, before: Layer, after: Layer) -> Text {
  marks = change_marks(frame, before, after)
  rows: List<List<Text>> = List.filled_by(frame.height, row => {
    line = marks[row * frame.width..(row + 1) * frame.width]
    ["{frame.top_left.row + row + 1}", line.utf8_lossy()]
  })

  unicode.format_table(rows, [:right])
}

fn cover_table(balances: [Balance]) -> Text {
  var rows: List<List<Text>> = [["type", "old", "gained", "lost", "new"]]
  for b in balances {
    rows.push(["{Char(b.kind)}", "{b.old_cover}", "{b.gained}", "{b.lost}", "{b.new_cover}"])
  }

  rows.push([
    "all",
    "{balances.sum(b => b.old_cover)}",
    "{balances.sum(b => b.gained)}",
    "{balances.sum(b => b.lost)}",
    "{balances.sum(b => b.new_cover)}",
  ])
  unicode.format_table(rows, [:left, :right, :right, :right, :right])
}

// Compares the survey at `index` with the one before it.
fn comparison(site: Site, index: Size) -> Text {
  before = site.layers[index - 1]
  after = site.layers[index]
  var compared = 0
  for at, square in before.squares {
    if cover.change(square, after.squares[at]) is not :not_compared { compared += 1 }
  }

  [
    "Cover from survey {index} to survey {index + 1}, "
      + "in the {compared.with_noun("square", "squares")} visible in both\n",
    indented(change_map(site.frame, before, after)),
    "\n",
    indented(cover_table(cover.balances(before.squares, after.squares))),
  ].join("")
}

table wording(relation: Relation) -> Str {
  :split_from  => "split from"
  :split_off   => "split off"
  :merged_into => "merged into"
  :took_in     => "merged with"
  :gave_part   => "passed a part to"
  :took_part   => "joined a part of"
}

// Returns none where the entry's other words say it all, or there's nothing to say.
fn headline(entry: Entry) -> Text? {
  net = entry.tally.gained - entry.tally.lost
  match entry.status {
    :first_seen | :settled_unseen => "first seen"
    :settled => "new"
    :out_of_sight => "out of sight"
    :disappeared => "disappeared"
    :broke_away | :absorbed => none
    :present if net > 0 => "grew by {net}"
    :present if net < 0 => "shrank by {-net}"
    :present if entry.tally.gained > 0 => "gained as much as it lost"
    :present => none
  }
}

fn describe(entry: Entry, colonies: [Colony]) -> Text {
  var clauses = List<Text>()
  if headline(entry) is some(text) { clauses.push(text) }
  if entry.silt.late_gain > 0 { clauses.push("gained {entry.silt.late_gain} while hidden") }
  if entry.silt.late_loss > 0 { clauses.push("lost {entry.silt.late_loss} while hidden") }
  for (relation, is_in_doubt), ties in entry.ties.group_by(tie => (tie.relation, tie.is_in_doubt)) {
    others = ties.map(tie => colonies[tie.other].name())
    hedge = if is_in_doubt { "may have " } else { "" }
    clauses.push("{hedge}{wording(relation)} {others.join(", ")}")
  }

  if clauses.is_empty() { "no change seen" } else { clauses.join("; ") }
}

fn colony_history(colony: Colony, colonies: [Colony], frame: Frame) -> Text {
  var rows: List<List<Text>> = [["survey", "size", "gained", "lost", "hidden", "revealed"]]
  for entry in colony.entries {
    counts = entry.tally
    numbers = [
      entry.survey + 1,
      counts.size,
      counts.gained,
      counts.lost,
      counts.hidden,
      counts.revealed,
    ]
    rows.push(numbers.map(number => "{number}") + [describe(entry, colonies)])
  }

  first = frame.point_at(colony.first)
  "Colony {colony.name()}, found at row {first.row + 1}, column {first.column + 1}\n"
    + indented(unicode.format_table(rows, [:right; 6]))
}

fn describe_growth(overall: Growth) -> Text {
  match overall {
    :grew(amount) => "grew by {amount.squares} ({amount.percent}%)"
    :shrank(amount) => "shrank by {amount.squares} ({amount.percent}%)"
    :no_change => "no change"
    :not_known => "not known"
  }
}

// `names` has a name for each of the site's surveys.
pub fn write(names: [Text], site: Site, colonies: [Colony], shows_growth: Bool = false) -> Text {
  require names.size == site.layers.size
  proved require every colony in colonies { history.is_unbroken(colony, site.layers.size) }

  var sections: List<Text> = [survey_list(names, site)]
  if site.layers.size > 1 { sections.push("{legend}\n") }
  for index in 1..site.layers.size { sections.push(comparison(site, index)) }

  if colonies.is_empty() { sections.push("No coral was seen.\n") }
  for colony in colonies.sorted_by(colony => (colony.kind, colony.number)) {
    story = colony_history(colony, colonies, site.frame)
    sections.push(
      if shows_growth {
        "{story}  overall: {describe_growth(growth.overall(colony.entries))}\n"
      } else {
        story
      }
    )
  }

  sections.join("\n")
}
