// Words the results for a reader.
import unicode
import ./site { Site }

fn indented(text: Str) -> Text { text.lines().map(line => "  {line}\n").join("") }

fn survey_list(names: [Text], site: Site) -> Text {
  rows = List.filled_by(names.size, index => {
    turn = site.layers[index].turn
    note = if turn is :unturned { "" } else { "turned {turn.degrees} degrees clockwise to fit" }
    ["{index + 1}", names[index], note].filter(cell => not cell.is_empty())
  })

  "Surveys\n{indented(unicode.format_table(rows, [:right]))}"
}

// `names` has a name for each of the site's surveys.
pub fn write(names: [Text], site: Site) -> Text {
  require names.size == site.layers.size

  survey_list(names, site)
}
