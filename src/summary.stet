// Words the summary of a whole series.
import unicode
import ./census
import ./fate { Fate }
import ./grid { Kind }
import ./history { Colony }
import ./ledger
import ./report { indented }
import ./site { Site }

fn percent(seen: Int, readable: Size) -> Text {
  if readable == 0 { return "-" }
  tenths = ledger.per_mille(seen, readable)
  "{tenths / 10}.{tenths % 10}"
}

fn cells(numbers: [Int]) -> List<Text> { numbers.map(number => "{number}") }

fn cover_table(pages: [ledger.Page], kinds: [Kind]) -> Text {
  var rows: List<List<Text>> = [
    [
      "survey", "readable", "seen", "percent", "unseen", "found", "gained", "lost", "late-gain",
      "late-loss",
    ],
  ]
  for index, page in pages {
    row = page.total(kinds)
    rows.push(
      cells([index + 1, page.readable, row.seen])
        + [percent(row.seen, page.readable)]
        + cells([row.unseen, row.found, row.gained, row.lost, row.late_gain, row.late_loss])
    )
  }

  indented(unicode.format_table(rows, [:right; 10]))
}

fn colony_table(pages: [census.Page], kinds: [Kind]) -> Text {
  var rows: List<List<Text>> = [
    ["survey", "seen", "unseen", "found", "recruited", "split", "merged", "died"],
  ]
  for index, page in pages {
    row = page.total(kinds)
    rows.push(cells([
      index + 1,
      row.seen,
      row.unseen,
      row.found,
      row.recruited,
      row.split,
      row.merged,
      row.died,
    ]))
  }

  indented(unicode.format_table(rows, [:right; 8]))
}

fn fate_row(title: Str, fates: Map<(Kind, Fate), Int>, kinds: [Kind]) -> List<Text> {
  numbers = Fate.all.map(outcome => kinds.sum(kind => fates.get((kind, outcome)) else 0))
  [title, "{numbers.sum()}"] + cells(numbers)
}

fn fate_table(fates: Map<(Kind, Fate), Int>, kinds: [Kind]) -> Text {
  var rows: List<List<Text>> = [["type", "colonies", "survived", "unknown", "died"]]
  for kind in kinds { rows.push(fate_row("{Char(kind)}", fates, [kind])) }
  rows.push(fate_row("all", fates, kinds))
  indented(unicode.format_table(rows, [:left, :right, :right, :right, :right]))
}

// `names` has a name for each of the site's surveys.
pub fn write(names: [Text], site: Site, colonies: [Colony]) -> Text {
  require names.size == site.layers.size
  proved require every colony in colonies { history.is_unbroken(colony, site.layers.size) }

  all_kinds = Set.of(colonies.map(colony => colony.kind)).keys().sorted()
  var groups: List<(Text, List<Kind>)> = all_kinds.map(kind => ("{Char(kind)}", [kind]))
  groups.push(("all types", all_kinds))

  cover = ledger.pages(site)
  counts = census.pages(colonies, site.layers.size)
  var sections: List<Text> = [report.survey_list(names, site)]
  for (title, kinds) in groups {
    sections.push("Cover of {title}\n{cover_table(cover, kinds)}")
    sections.push("Colonies of {title}\n{colony_table(counts, kinds)}")
  }

  fates = fate.count(colonies, site.layers.size - 1)
  sections.push("Fate of the colonies of survey 1\n{fate_table(fates, all_kinds)}")
  sections.join("\n")
}
