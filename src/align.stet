// Works out from the pins how one map lies on another.
import ./grid { Point }
import ./survey { Pin }

// How far a map is turned, clockwise.
pub table Turn  | degrees: Int {
  unturned      | 0
  quarter       | 90
  half          | 180
  three_quarter | 270
}

// A turn about row 0, column 0, and then a shift.
pub data Placement { turn: Turn = :unturned, down: Int = 0, right: Int = 0 }

pub fn Placement.move(self, point: Point) -> Point {
  (row, column) = match @turn {
    :unturned => (point.row, point.column)
    :quarter => (point.column, -point.row)
    :half => (-point.row, -point.column)
    :three_quarter => (-point.column, point.row)
  }

  Point { row: row + @down, column: column + @right }
}

// The row and column that land on `to`. It's `Placement.move` backward, in exact numbers.
pub spec fn source_of(placement: Placement, to: Point) -> (Int, Int) {
  row = to.row - placement.down
  column = to.column - placement.right
  match placement.turn {
    :unturned => (row, column)
    :quarter => (-column, row)
    :half => (-row, -column)
    :three_quarter => (column, -row)
  }
}

pub spec fn lands(placement: Placement, from: Point, to: Point) -> Bool {
  (row, column) = source_of(placement, to)
  from.row == row and from.column == column
}

// A pin that both maps have: where it is on the map to be placed, and where it has to land.
pub data SharedPin { pin: Pin, from: Point, to: Point }

spec fn fits(placement: Placement, pins: [SharedPin]) -> Bool {
  every shared in pins { lands(placement, shared.from, shared.to) }
}

// Returns the placement that puts the first pin on its mark after this turn.
fn hang_from(first: SharedPin, turn: Turn) -> Placement {
  turned = Placement { turn }.move(first.from)
  Placement { turn, down: first.to.row - turned.row, right: first.to.column - turned.column }
}

fn find_placement(pins: [SharedPin]) -> Placement? {
  require pins.size > 0
  claim if result is some(placement) { fits(placement, pins) }
  claim if result is none {
    every placement: Placement { not fits(placement, pins) }
  }

  for turn in Turn.all {
    placement = hang_from(pins[0], turn)
    if pins.all(shared => placement.move(shared.from) == shared.to) { return placement }
  }

  none
}

// Two pins leave no choice of how a map lies.
pub proof fn only_one_placement_fits(pins: [SharedPin], one: Placement, other: Placement) {
  require pins.size >= 2, pins[0].from != pins[1].from
  require fits(one, pins), fits(other, pins)
  claim one == other
}

pub type Mismatch = too_few_pins(Int) | mirrored | stray_pin(Pin) | pins_disagree

pub fn Mismatch.message(self) -> Text {
  match self {
    :too_few_pins(count) => "they share {count.with_noun("pin", "pins")}, and need at least 2"
    :mirrored => "the pins would only fit if one map were a mirror image"
    :stray_pin(pin) => "pin {pin} doesn't agree with the others. "
      + "Check the maps for a skipped or repeated row or column. "
      + "If the pin has moved, write ? in its place"
    :pins_disagree => "no turn or shift puts the pins on each other"
  }
}

// Guesses why no placement fits, so that the diver knows what to look for.
fn diagnose(pins: [SharedPin]) -> Mismatch {
  flipped = pins.map(shared => SharedPin {
    ..shared,
    from: Point { row: shared.from.row, column: -shared.from.column },
  })

  if find_placement(flipped) is not none { return :mirrored }

  suspects = pins.filter(suspect => {
    find_placement(pins.filter(shared => shared.pin != suspect.pin)) is not none
  })

  if suspects is [stray] { :stray_pin(stray.pin) } else { :pins_disagree }
}

fn shared_pins(moving: Map<Pin, Point>, fixed: Map<Pin, Point>) -> List<SharedPin> {
  moving.filter_map((pin, from) => SharedPin { pin, from, to: try fixed.get(pin) })
}

pub spec fn count_shared(moving: Map<Pin, Point>, fixed: Map<Pin, Point>) -> Int {
  moving.entry_list().count(entry => fixed.has(entry.key))
}

pub spec fn hits_marks(
  placement: Placement,
  moving: Map<Pin, Point>,
  fixed: Map<Pin, Point>,
) -> Bool {
  every pin, from in moving {
    if fixed.get(pin) is some(to) { lands(placement, from, to) }
  }
}

// Returns how to lay the map with the `moving` pins on the map with the `fixed` ones.
pub fn align(moving: Map<Pin, Point>, fixed: Map<Pin, Point>) -> Placement {
  // A map is accepted only with two shared pins or more, each on its mark.
  claim if succeeds {
    count_shared(moving, fixed) >= 2 and hits_marks(result, moving, fixed)
  }

  // With that many, it's refused only if no turn and shift would do.
  claim if fails and count_shared(moving, fixed) >= 2 {
    every placement: Placement { not hits_marks(placement, moving, fixed) }
  }

  pins = shared_pins(moving, fixed)
  if pins.size < 2 { fail Mismatch.too_few_pins(pins.size) }
  find_placement(pins) else fail diagnose(pins)
}
