// Lets tests write maps on one line, with / between the rows.
import ./grid { Square }
import ./site { Site }
import ./survey

pub fn squares_of(map: Str) -> List<Square> { survey.parse(map.replace("/", "\n")).grid.squares }

pub fn site_of(maps: [Str]) -> Site {
  site.assemble(maps.map(map => survey.parse(map.replace("/", "\n"))))
}
