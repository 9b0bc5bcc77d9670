// Lets tests write maps on one line, with / between the rows.
import ./grid { Square }
import ./patches { Grouping, Scene }
import ./site { Site }
import ./survey

pub fn squares_of(map: Str) -> List<Square> { survey.parse(map.replace("/", "\n")).grid.squares }

// Groups a survey of ground that no colony has held.
pub fn first_patches(squares: [Square], width: Size) -> Grouping {
  colony_at: List<Size?> = List.filled(squares.size, none)
  patches.group(Scene { squares, width, kinds: [], colony_at })
}

pub fn site_of(maps: [Str]) -> Site {
  site.assemble(maps.map(map => survey.parse(map.replace("/", "\n"))))
}
