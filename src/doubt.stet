// Tells whether two colonies that look apart could be joined where the diver couldn't see.
import ./grid { Kind, Square }
import ./patches
import ./tally { View }

// A colony's regions are the patches that it would be in if every unreadable square were of its
// type. They take a pass over the map for each type, so they're only found when asked for.
pub type HiddenJoins {
  view: View,
  width: Size,
  kinds: [Kind],
  regions: Map<Size, Set<Size>> = Map(),
}

// `kinds` has each colony's type.
pub fn HiddenJoins.new(view: View, width: Size, kinds: [Kind]) -> HiddenJoins {
  HiddenJoins { view, width, kinds }
}

fn HiddenJoins.find_regions(edit self, kind: Kind) {
  filled = @view.squares.map(square => {
    if square is :unreadable or square == :coral(kind) { Square.coral(kind) } else { Square.sand }
  })

  for at, region in patches.group(filled, @width).patch_at {
    if @view.colony_at[at] is some(colony) and @kinds[colony] == kind {
      @regions.get_or_insert(colony, Set()).add(region else panic("a colony's ground was filled"))
    }
  }
}

// The two colonies have to be of one type, and both have ground in this view.
pub fn HiddenJoins.could_join(edit self, one: Size, other: Size) -> Bool {
  require @kinds[one] == @kinds[other]

  if not @regions.has(one) { @find_regions(@kinds[one]) }
  (fewer, more) = if @regions[one].size < @regions[other].size {
    (one, other)
  } else {
    (other, one)
  }

  @regions[fewer].any(region => @regions[more].has(region))
}
