// Tries the whole program on random reefs, against a plain model and against its rules.
import ./cover
import ./dives { Dive, random_dives, readings, restless_dives }
import ./growth
import ./history { Relation, Status }
import ./history_model
import ./printed { number_in, while_hidden }
import ./report
import ./site { Site }
import ./summary
import ./summary_model
import ./survey

fn assemble(series: [Dive]) -> Site {
  site.assemble(series.map(dive => survey.parse(dive.file().utf8_lossy())))
}

// The report, after its list of surveys.
fn report_of(series: [Dive], has_doubts: Bool = true) -> Text {
  reef = assemble(series)
  var colonies = history.follow(reef)
  for edit colony in colonies {
    for edit entry in colony.entries {
      for edit tie in entry.ties { tie.is_in_doubt = tie.is_in_doubt and has_doubts }
    }
  }

  printed.after_surveys(report.write(series.map(_ => "map"), reef, colonies))
}

// The summary, after its list of surveys.
fn summary_of(series: [Dive]) -> Text {
  reef = assemble(series)
  printed.after_surveys(summary.write(series.map(_ => "map"), reef, history.follow(reef)))
}

// Redraws each later map unturned, with ? out to the rectangle around the first `reach(index)`
// maps.
fn padded(series: [Dive], reach: fn(Int) -> Int) -> List<Dive> {
  List.filled_by(series.size, index => {
    if index == 0 { return series[0] }
    spots = readings(series[..reach(index)])[0].keys()
    Dive {
      chart: Map.of(spots, spot => (spot, series[index].chart.get(spot) else u8('?'))),
      turns: 0,
    }
  })
}

test "the random reefs reach past the first map, and have every kind of event" {
  reefs = List.filled_by(100, seed => assemble(random_dives(u64(seed), 3)))
  expect reefs.any(reef => reef.frame.top_left.row < 0 and reef.frame.top_left.column < 0)
  expect reefs.any(reef => reef.frame.height == 1) and reefs.any(reef => reef.frame.width == 1)

  entries = reefs.flat_map(history.follow).flat_map(colony => colony.entries)
  for status in Status.all { expect entries.any(entry => entry.status == status) }

  ties = entries.flat_map(entry => entry.ties).map(tie => (tie.relation, tie.is_in_doubt))
  for relation in Relation.all {
    expect ties.has((relation, false)) and ties.has((relation, true))
  }
}

test "the histories match a plain model" (seed: u64) {
  series = random_dives(seed, 3)
  expect history.follow(assemble(series)) == history_model.histories(series)
}

test "the histories match it on a reef that keeps splitting and merging" (seed: u64) {
  series = restless_dives(seed)[..4]
  expect history.follow(assemble(series)) == history_model.histories(series)
}

test "silt alone shows no growth, loss, split or sure merge" (seed: u64) {
  for colony in history.follow(assemble(random_dives(seed, 0))) {
    for entry in colony.entries {
      expect entry.tally.gained == 0 and entry.tally.lost == 0
      expect entry.status is not :settled | :settled_unseen | :disappeared
      expect entry.ties.all(tie => tie.is_in_doubt and tie.relation is :merged_into | :took_in)
    }
  }
}

test "on a reef that doesn't change, a colony that was seen whole stays as it is" (seed: u64) {
  series = random_dives(seed, 0)
  charts = readings(series)
  spots = charts[0].keys()
  reef = Map.of(spots, spot => {
    (spot, charts.map(chart => chart[spot]).first_where(mark => mark != '?') else u8('.'))
  })

  colonies = history.follow(assemble(series))
  for body in history_model.bodies_in(reef) {
    sizes = charts.map(chart => body.ground.count(spot => chart[spot] != '?'))
    seen_whole = sizes.find(body.ground.size) else continue

    // From then on, one history has all that's seen of it, and no other goes on beside that.
    histories = colonies
      .filter(colony => body.ground.has(spots[colony.first]))
      .map(colony => colony.entries.filter(entry => entry.survey >= seen_whole))
      .filter(entries => entries.any(entry => entry.status is not :absorbed))
    expect histories.size == 1
    expect histories[0].map(entry => entry.tally.size) == sizes[seen_whole..]
    expect histories[0][1..].all(entry => entry.ties.is_empty())
  }
}

test "the colonies' numbers add up, and agree with the cover" (seed: u64) {
  reef = assemble(random_dives(seed, 3))
  colonies = history.follow(reef)
  for colony in colonies {
    var size = 0
    for entry in colony.entries {
      t = entry.tally
      if entry.ties.is_empty() {
        expect t.size == size + t.gained - t.lost - t.hidden + t.revealed
      }

      size = t.size
    }
  }

  for index in 1..reef.layers.size {
    for balance in cover.balances(reef.layers[index - 1].squares, reef.layers[index].squares) {
      tallies = colonies
        .filter(colony => colony.kind == balance.kind)
        .flat_map(colony => colony.entries.filter(entry => entry.survey == index))
        .map(entry => entry.tally)
      expect tallies.sum(t => t.gained) == balance.gained
      expect tallies.sum(t => t.lost) == balance.lost
      expect tallies.sum(t => t.size - t.revealed) == balance.new_cover
    }
  }
}

test "later divers can face any way, and leave out an unreadable edge" (seed: u64) {
  series = random_dives(seed, 3)
  expect report_of(series) == report_of(padded(series, index => index + 1))
}

test "an unreadable edge that no earlier map reached changes nothing but a may have" (seed: u64) {
  series = random_dives(seed, 3)
  whole = padded(series, _ => series.size)
  expect report_of(series, has_doubts: false) == report_of(whole, has_doubts: false)
}

test "--growth only adds a line to the end of each history" (seed: u64) {
  reef = assemble(random_dives(seed, 3))
  names: List<Text> = reef.layers.map(_ => "map")
  colonies = history.follow(reef)
  plain = report.write(names, reef, colonies)
  longer = report.write(names, reef, colonies, shows_growth: true)
  sections = longer.trim_suffix("\n").split_text("\n\n").map(section => {
    if not section.starts_with("Colony") { return section }
    (rest, last_line) = section.cut_last('\n')
    expect last_line is some(line) and line.starts_with("  overall: ")
    rest
  })

  expect "{sections.join("\n\n")}\n" == plain
}

test "silt alone shows no overall growth or loss" (seed: u64) {
  for colony in history.follow(assemble(random_dives(seed, 0))) {
    expect growth.overall(colony.entries) is :no_change | :not_known
  }
}

test "overall growth is known if nothing split, merged, was hidden or was revealed" (seed: u64) {
  for colony in history.follow(assemble(random_dives(seed, 3))) {
    if colony.entries.size > 1
        and colony.entries.all(entry => entry.ties.is_empty())
        and colony.entries[1..].all(entry => entry.tally.hidden + entry.tally.revealed == 0) {
      expect growth.overall(colony.entries) is not :not_known
    }
  }
}

test "a living colony has an overall growth just if both of its sizes are whole" (seed: u64) {
  series = random_dives(seed, each(0, 1, 3))
  charts = readings(series)
  record = history_model.record_of(series)
  for index, colony in history.follow(assemble(series)) {
    entries = colony.entries
    if entries.size > 1
        and entries.all(entry => entry.ties.is_empty())
        and entries[entries.size - 1].status is :present {
      expect (growth.overall(entries) is :not_known) == record.is_undercounted(charts, index)
    }
  }
}

test "the summary matches a plain model" (seed: u64) {
  series = random_dives(seed, 3)
  expect printed.plain_lines(summary_of(series)) == summary_model.table_lines(series)
}

test "the summary matches it on a reef that keeps splitting and merging" (seed: u64) {
  series = restless_dives(seed)[..4]
  expect printed.plain_lines(summary_of(series)) == summary_model.table_lines(series)
}

test "each printed row of the summary follows from the one before" (seed: u64) {
  series = each(random_dives(seed, 3), restless_dives(seed))
  for rows in printed.tables(summary_of(series), "Cover of") {
    var held = 0
    for row in rows {
      held += row["found"] + row["gained"] + row["late-gain"] - row["lost"] - row["late-loss"]
      expect row["seen"] + row["unseen"] == held
    }
  }

  for rows in printed.tables(summary_of(series), "Colonies of") {
    var living = 0
    for row in rows {
      living += row["found"] + row["recruited"] + row["split"] - row["merged"] - row["died"]
      expect row["seen"] + row["unseen"] == living
    }
  }
}

test "the histories tell of every gain and loss that the summary counts" (seed: u64) {
  series = each(random_dives(seed, 3), restless_dives(seed))
  told = printed.history_rows(report_of(series))
  for letter in Set.of(told.keys().map(key => key.0)) {
    for counted in printed.tables(summary_of(series), "Cover of {Char(letter)}\n")[0] {
      rows = told.get((letter, counted["survey"])) else []
      expect rows.sum(row => number_in(row, 2)) == counted["gained"]
      expect rows.sum(row => number_in(row, 3)) == counted["lost"]
      expect rows.sum(row => while_hidden(row, "gained")) == counted["late-gain"]
      expect rows.sum(row => while_hidden(row, "lost")) == counted["late-loss"]
    }
  }
}

test "adding later maps never changes a row of a history" (seed: u64) {
  series = random_dives(seed, 3)
  whole = printed.history_rows(report_of(series))
  for count in 1..series.size {
    expect printed.history_rows(report_of(series[..count]))
      == Map.of_pairs(whole.map((key, rows) => (key, rows)).filter(((key, _)) => key.1 <= count))
  }
}

test "the summary of a reef that doesn't change has no gain, loss, recruit or death" (seed: u64) {
  series = random_dives(seed, 0)
  for rows in printed.tables(summary_of(series), "Cover of") {
    expect rows.all(row => ["gained", "lost", "late-gain", "late-loss"].all(name => row[name] == 0))
  }

  for rows in printed.tables(summary_of(series), "Colonies of") {
    expect rows.all(row => row["recruited"] == 0 and row["died"] == 0)
  }

  expect printed.tables(summary_of(series), "Fate of")[0].all(row => row["died"] == 0)
}

test "a damaged map is refused or reported on, and never crashes" (
  seed: u64,
  which: u8,
  at: u8,
  byte: u8?,
) {
  var texts = random_dives(seed, 3).map(dive => dive.file())
  edit text = texts[Int(which) % texts.size]
  position = Int(at) % text.size
  if byte is some(value) { text[position] = value } else { text.truncate(position) }

  surveys = texts.map(bytes => survey.parse(bytes.utf8_lossy())) catch _ { return }
  reef = site.assemble(surveys) catch _ { return }
  expect report.write(texts.map(_ => "map"), reef, history.follow(reef)).starts_with("Surveys")
}
