// Lets tests read back the text of a report or a summary.

// Returns all that follows the list of surveys.
pub fn after_surveys(output: Str) -> Text {
  output.cut_text("\n\n").1 else panic("the output has several sections")
}

// Returns the lines that aren't blank, with one space between their words.
pub fn plain_lines(output: Str) -> List<Text> {
  output.lines().filter(line => not line.is_empty()).map(line => line.words().list().join(" "))
}

// Returns the summary's tables whose titles start this way. Each row has its counts by heading.
pub fn tables(summary: Str, title: Str) -> List<List<Map<Text, Int>>> {
  sections = summary.split_text("\n\n").filter(section => section.starts_with(title))
  expect not sections.is_empty()
  sections.map(section => {
    lines = section.lines().map(line => line.words().list())
    lines[2..].map(cells => {
      var row = Map<Text, Int>()
      for column, cell in cells {
        if cell.to_int() is some(number) { row[lines[1][column]] = number }
      }

      row
    })
  })
}

// Returns the rows of the report's histories, by type and survey.
pub fn history_rows(report: Str) -> Map<(u8, Int), List<Text>> {
  var rows = Map<(u8, Int), List<Text>>()
  for section in report.split_text("\n\n") {
    story = section.strip_prefix("Colony ") else continue
    for line in plain_lines(story)[2..] {
      rows.get_or_insert((story[0], number_in(line, 0)), []).push(line)
    }
  }

  rows
}

pub fn number_in(row: Str, column: Int) -> Int {
  row.words().list()[column].to_int() else panic("that column has a number")
}

// Returns the N of a row's "gained N while hidden" or "lost N while hidden", or else 0.
pub fn while_hidden(row: Str, verb: Str) -> Int {
  words = row.replace(";", "")
  for at, word in words.words().list() {
    if word == verb and words.words().get(at + 2) == "while" { return number_in(words, at + 1) }
  }

  0
}
