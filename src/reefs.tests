// Tries the whole program on random reefs, against a plain model and against its rules.
import random
import ./cover
import ./history
import ./model { Chart }
import ./report
import ./site { Site }
import ./survey

type Rows = List<List<u8>>

const height = 5
const width = 6

// Returns five maps of one reef. Each time, about `churn` squares in 10 are drawn afresh, and some
// others can't be read.
fn random_maps(seed: u64, churn: Int) -> List<Rows> {
  var rng = random.new(seed), maps = List<Rows>()
  marks = "AAAAAB...".bytes
  var reef = List.filled_by(height * width, _ => marks[rng.below(marks.size)])
  for _ in 0..5 {
    murk = rng.below(6)
    var map = reef.map(mark => if rng.below(10) < murk { u8('?') } else { mark })
    map[0] = '1'
    map[width + 2] = '2'
    maps.push(map.chunks(width).map(row => copy row))
    reef = reef.map(mark => if rng.below(10) < churn { marks[rng.below(marks.size)] } else { mark })
  }

  maps
}

fn assemble(maps: [Rows]) -> Site {
  site.assemble(maps.map(rows => survey.parse(rows.join("\n".bytes).utf8_lossy())))
}

fn chart(rows: Rows) -> Chart {
  var marks = Map<(Int, Int), u8>()
  for row, line in rows {
    for column, mark in line {
      marks[(row, column)] = if mark.is_digit() { '?' } else { mark }
    }
  }

  marks
}

fn turned(rows: Rows) -> Rows {
  List.filled_by(rows[0].size, column => rows.reversed().map(line => line[column]))
}

test "the histories match a plain model" (seed: u64) {
  maps = random_maps(seed, 3)
  expect history.follow(assemble(maps)) == model.histories(maps.map(chart), width)
}

test "on a reef that doesn't change, murky water shows no growth, loss or sure split" (seed: u64) {
  for colony in history.follow(assemble(random_maps(seed, 0))) {
    for entry in colony.entries {
      expect entry.tally.gained == 0 and entry.tally.lost == 0
      expect entry.status is not :settled | :disappeared
      expect entry.ties.all(tie => tie.is_in_doubt)
    }
  }
}

test "the colonies' numbers add up, and agree with the cover" (seed: u64) {
  reef = assemble(random_maps(seed, 3))
  colonies = history.follow(reef)
  for colony in colonies {
    var size = 0
    for entry in colony.entries {
      t = entry.tally
      if entry.ties.is_empty() {
        expect t.size == size + t.gained - t.lost - t.hidden + t.revealed
      }

      size = t.size
    }
  }

  for index in 1..reef.layers.size {
    for balance in cover.balances(reef.layers[index - 1].squares, reef.layers[index].squares) {
      tallies = colonies
        .filter(colony => colony.kind == balance.kind)
        .flat_map(colony => colony.entries.filter(entry => entry.survey == index))
        .map(entry => entry.tally)
      expect tallies.sum(t => t.gained) == balance.gained
      expect tallies.sum(t => t.lost) == balance.lost
      expect tallies.sum(t => t.size - t.revealed) == balance.new_cover
    }
  }
}

// The report, after its list of surveys.
fn findings(maps: [Rows]) -> Text {
  reef = assemble(maps)
  text = report.write(maps.map(_ => "map"), reef, history.follow(reef))
  text.cut_text("\n\n").1 else panic("a report has several sections")
}

test "later divers can face any way, and leave out an unreadable edge" (seed: u64, turns: [u8; 4]) {
  var maps = random_maps(seed, 3)
  for edit line in maps[2] { line[width - 1] = '?' }
  expected = findings(maps)

  for edit line in maps[2] { line.truncate(width - 1) }
  for index, count in turns {
    for _ in 0..count % 4 { maps[index + 1] = turned(maps[index + 1]) }
  }

  expect findings(maps) == expected
}

test "a damaged map is refused or reported on, and never crashes" (seed: u64, at: u8, byte: u8?) {
  var texts = random_maps(seed, 3).map(rows => rows.join("\n".bytes))
  edit text = texts[at % 5]
  position = Int(at) / 5 % text.size
  if byte is some(value) { text[position] = value } else { text.truncate(position) }

  surveys = texts.map(bytes => survey.parse(bytes.utf8_lossy())) catch _ { return }
  reef = site.assemble(surveys) catch _ { return }
  expect report.write(texts.map(_ => "map"), reef, history.follow(reef)).starts_with("Surveys")
}
