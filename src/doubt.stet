// Tells whether the parts in a split or a merge could be joined where the diver couldn't see.
import ./grid { Frame, Kind, Point, Square }
import ./groups { Scene }
import ./tally { View }

// The squares that the giver had, and that the taker is seen on in the next survey. What a colony
// keeps is the part that it gives to itself.
pub data Part { giver: Size, taker: Size }

// A region is a patch that there would be if every unreadable square that may join parts were of
// the part's type. What was seen of a part is all in one region. Its hidden squares count only if
// none of it was seen.
type Regions = seen(Size) | hidden(Set<Size>)

// Regions take a pass over the map for each type, so they're only found when asked for.
pub type HiddenJoins {
  squares: [Square],
  before: View,
  after: View,
  frame: Frame,
  mapped: Frame,
  kinds: [Kind],
  regions: Map<Part, Regions> = Map(),
}

// Looks for joins in `squares`, which are those of either view, and only in the part of the frame
// that's `mapped` so far. `kinds` has each colony's type.
pub fn HiddenJoins.new(
  squares: [Square],
  before: View,
  after: View,
  frame: Frame,
  mapped: Frame,
  kinds: [Kind],
) -> HiddenJoins {
  HiddenJoins { squares, before, after, frame, mapped, kinds }
}

fn HiddenJoins.find_regions(edit self, kind: Kind) {
  var filled = List.filled(@squares.size, Square.sand)
  corner = @mapped.top_left
  for row in corner.row..corner.row + @mapped.height {
    start = @frame.index_of(Point { row, column: corner.column })
    for at in start..start + @mapped.width {
      if @squares[at] is :unreadable or @squares[at] == :coral(kind) { filled[at] = :coral(kind) }
    }
  }

  // With nothing left unreadable, only letters that touch are joined.
  scene = Scene {
    squares: filled,
    width: @frame.width,
    kinds: @kinds,
    colony_at: @before.colony_at,
  }

  for at, group in groups.find(scene).group_at {
    if @after.squares[at] != :coral(kind) { continue }
    giver = @before.colony_at[at] else continue
    if @kinds[giver] != kind { continue }

    part = Part { giver, taker: @after.colony_at[at] else panic("all coral is in a colony") }
    region = group else panic("a colony's ground was filled")
    if @squares[at] is :coral(_) {
      @regions[part] = :seen(region)
    } else if edit @regions.get_or_insert(part, :hidden(Set())) is :hidden(regions) {
      regions.add(region)
    }
  }
}

// The two parts have to be of one type, and neither may be empty.
pub fn HiddenJoins.could_join(edit self, one: Part, other: Part) -> Bool {
  require @kinds[one.giver] == @kinds[other.giver]

  if not @regions.has(one) { @find_regions(@kinds[one.giver]) }
  match (@regions[one], @regions[other]) {
    (:seen(a), :seen(b)) => a == b
    (:seen(region), :hidden(regions)) | (:hidden(regions), :seen(region)) => regions.has(region)
    (:hidden(a), :hidden(b)) => a.has_any(b)
  }
}
