// Lets tests write maps on one line, with / between the rows.
import ./grid { Square }
import ./groups { Grouping, Scene }
import ./site { Site }
import ./survey

pub fn squares_of(map: Str) -> List<Square> { survey.parse(map.replace("/", "\n")).grid.squares }

// Groups a survey of ground that no colony has held.
pub fn first_groups(squares: [Square], width: Size) -> Grouping {
  colony_at: List<Size?> = List.filled(squares.size, none)
  groups.find(Scene { squares, width, kinds: [], colony_at })
}

pub fn site_of(maps: [Str]) -> Site {
  site.assemble(maps.map(map => survey.parse(map.replace("/", "\n"))))
}

// For maps that need no aligning. It puts the pins 12 before each one's first row, and sand before
// any others.
pub fn pinned_site(maps: [Str]) -> Site {
  pinned: List<Text> = maps.map(map => "12{map.replace("/", "/..")}")
  site_of(pinned.map(map => map[..]))
}
