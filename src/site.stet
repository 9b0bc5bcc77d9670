// Lays a series of surveys on the same ground, facing the way that the first one does.
part site_proofs

import ./align { Mismatch, Placement, count_shared, hits_marks, lands, source_of }
import ./grid { Frame, Grid, Point, Square }
import ./survey { Pin, Survey }

// A survey in the site's frame. Ground that its map left out is unreadable. `mapped` is the
// smallest rectangle around its map and all the earlier ones.
pub data Layer { placement: Placement, squares: List<Square>, pins: Map<Pin, Point>, mapped: Frame }

pub data Site { frame: Frame, layers: List<Layer> }

// The survey at this index couldn't be aligned with those before it.
pub data Misaligned { index: Size, mismatch: Mismatch }

// Each square of the map is where the placement puts it, and all other ground is unreadable.
spec fn is_laid(map: Grid, placement: Placement, frame: Frame, squares: [Square]) -> Bool {
  squares.size == frame.height * frame.width and every to: Point {
    (row, column) = source_of(placement, to)
    if 0 <= row < map.height and 0 <= column < map.width {
      frame.holds(to) and map.squares.get(row * map.width + column) == squares[frame.offset(to)]
    } else {
      not frame.holds(to) or squares[frame.offset(to)] is :unreadable
    }
  }
}

// `moved` has the same pins, each where the placement puts it.
spec fn are_moved(pins: Map<Pin, Point>, placement: Placement, moved: Map<Pin, Point>) -> Bool {
  every pin: Pin {
    match pins.get(pin) {
      some(from) => moved.get(pin) is some(to) and lands(placement, from, to)
      none => not moved.has(pin)
    }
  }
}

// As two maps are placed, they agree on where each pin that they share is.
spec fn pins_meet(
  earlier: Survey,
  earlier_placement: Placement,
  later: Survey,
  placement: Placement,
) -> Bool {
  every pin, from in later.pins {
    every to: Point {
      if earlier.pins.get(pin) is some(mark) {
        lands(placement, from, to) == lands(earlier_placement, mark, to)
      }
    }
  }
}

// One of the first `count` maps has this pin.
spec fn was_shown(surveys: [Survey], count: Int, pin: Pin) -> Bool {
  any i in 0..min(count, surveys.size) { surveys[i].pins.has(pin) }
}

// The maps before the one at `index` lie as `placements` has them. They showed two or more of its
// pins, and `placement` puts each of those on its mark.
spec fn fits_earlier(
  surveys: [Survey],
  placements: [Placement],
  index: Int,
  placement: Placement,
) -> Bool {
  0 <= index < surveys.size
    and index <= placements.size
    and surveys[index].pins.entry_list().count(entry => was_shown(surveys, index, entry.key)) >= 2
    and every i in 0..index {
      pins_meet(surveys[i], placements[i], surveys[index], placement)
    }
}

// The first map stays as it was drawn, and each other one that's placed lies where its pins say.
spec fn are_aligned(surveys: [Survey], placements: [Placement]) -> Bool {
  placements.first() == Placement {} and every index in 1..placements.size {
    fits_earlier(surveys, placements, index, placements[index])
  }
}

// The maps before the one at `index` are aligned, and no turn and shift fits it to them.
spec fn is_first_misfit(surveys: [Survey], index: Int) -> Bool {
  index < surveys.size and any placements: [Placement] {
    placements.size == index
      and are_aligned(surveys, placements)
      and every placement: Placement { not fits_earlier(surveys, placements, index, placement) }
  }
}

fn add_marks(edit marks: Map<Pin, Point>, pins: Map<Pin, Point>, placement: Placement) {
  claim are_added(old marks, pins, placement, marks)

  for pin, point in pins { marks[pin] = placement.move(point) }
}

fn move_pins(pins: Map<Pin, Point>, placement: Placement) -> Map<Pin, Point> {
  claim are_moved(pins, placement, result)

  Map.of_pairs(pins.map((pin, point) => (pin, placement.move(point))))
}

// Each map is aligned with all the pins that were shown before it, so a digit means one spot for
// the whole series.
fn place_all(surveys: [Survey]) -> List<Placement> {
  require surveys.size > 0
  claim if succeeds { result.size == surveys.size and are_aligned(surveys, result) }
  claim if fails Misaligned(refusal) { is_first_misfit(surveys, refusal.index) }

  var placements: List<Placement> = [Placement {}]
  var marks = copy surveys[0].pins
  for index in 1..surveys.size {
    invariant placements.size == index and are_aligned(surveys, placements)

    // The marks are all the pins of the maps so far.
    invariant are_the_marks(marks, surveys, placements)

    proof marks_stand_for_maps(marks, surveys, placements)
    placement = align.align(surveys[index].pins, marks) catch mismatch {
      fail Misaligned { index, mismatch }
    }

    spec earlier = marks
    add_marks(edit marks, surveys[index].pins, placement)
    proof marks_carry_on(earlier, marks, surveys, placements, placement)
    placements.push(placement)
  }

  placements
}

// The same as `is_laid`, for the part of the map that comes before a row and a column.
spec fn is_laid_up_to(
  map: Grid,
  placement: Placement,
  frame: Frame,
  squares: [Square],
  end_row: Int,
  end_column: Int,
) -> Bool {
  squares.size == frame.height * frame.width and every to: Point {
    (row, column) = source_of(placement, to)
    if 0 <= row <= end_row and 0 <= column < (if row == end_row { end_column } else { map.width }) {
      frame.holds(to) and map.squares.get(row * map.width + column) == squares[frame.offset(to)]
    } else {
      not frame.holds(to) or squares[frame.offset(to)] is :unreadable
    }
  }
}

fn lay(map: Grid, placement: Placement, frame: Frame) -> List<Square> {
  claim is_laid(map, placement, frame, result)

  var squares = List.filled(frame.area(), Square.unreadable)
  for row in 0..map.height {
    for column in 0..map.width {
      invariant is_laid_up_to(map, placement, frame, squares, row, column)

      to = placement.move(Point { row, column })
      squares[frame.index_of(to)] = map.squares[row * map.width + column]
    }
  }

  squares
}

pub fn assemble(surveys: [Survey]) -> Site {
  require surveys.size > 0

  // A series is accepted just when each map fits the pins that the ones before it showed.
  claim if succeeds {
    result.layers.size == surveys.size
      and are_aligned(surveys, result.layers.map(layer => layer.placement))
  }

  claim if fails Misaligned(refusal) { is_first_misfit(surveys, refusal.index) }

  claim if succeeds {
    every i, layer in result.layers {
      is_laid(surveys[i].grid, layer.placement, result.frame, layer.squares)
        and are_moved(surveys[i].pins, layer.placement, layer.pins)
    }
  }

  placements = place_all(surveys)
  var mapped = List<Frame>()
  for index, each_survey in surveys {
    far_corner = Point { row: each_survey.grid.height - 1, column: each_survey.grid.width - 1 }
    var corners: List<Point> = [
      placements[index].move(Point { row: 0, column: 0 }),
      placements[index].move(far_corner),
    ]
    if mapped.last() is some(so_far) { corners.append([so_far.top_left, so_far.bottom_right()]) }
    mapped.push(Frame.around(corners))
  }

  frame = mapped[surveys.size - 1]
  layers = List.filled_by(surveys.size, index => Layer {
    placement: placements[index],
    squares: lay(surveys[index].grid, placements[index], frame),
    pins: move_pins(surveys[index].pins, placements[index]),
    mapped: mapped[index],
  })

  Site { frame, layers }
}
