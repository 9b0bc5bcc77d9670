// Lays a series of surveys on the same ground, facing the way that the first one does.
import ./align { Mismatch, Placement, Turn }
import ./grid { Frame, Grid, Point, Square }
import ./survey { Pin, Survey }

// A survey in the site's frame. Ground that its map left out is unreadable.
pub data Layer { turn: Turn, squares: List<Square>, pins: Map<Pin, Point> }

pub data Site { frame: Frame, layers: List<Layer> }

// The survey at this index couldn't be aligned with the one before it.
pub data Misaligned { index: Size, mismatch: Mismatch }

fn move_pins(pins: Map<Pin, Point>, placement: Placement) -> Map<Pin, Point> {
  Map.of_pairs(pins.map((pin, point) => (pin, placement.move(point))))
}

// Each map is aligned with the one before it, so pins can be lost and replaced over the years.
fn place_all(surveys: [Survey]) -> List<Placement> {
  var placements: List<Placement> = [Placement {}]
  for index in 1..surveys.size {
    fixed = move_pins(surveys[index - 1].pins, placements[index - 1])
    placement = align.align(surveys[index].pins, fixed) catch mismatch {
      fail Misaligned { index, mismatch }
    }

    placements.push(placement)
  }

  placements
}

fn lay(map: Grid, placement: Placement, frame: Frame) -> List<Square> {
  var squares = List.filled(frame.area(), Square.unreadable)
  for index, square in map.squares {
    point = Point { row: index / map.width, column: index % map.width }
    squares[frame.index_of(placement.move(point))] = square
  }

  squares
}

pub fn assemble(surveys: [Survey]) -> Site {
  require surveys.size > 0

  placements = place_all(surveys)
  var corners = List<Point>()
  for index, each_survey in surveys {
    far_corner = Point { row: each_survey.grid.height - 1, column: each_survey.grid.width - 1 }
    corners.push(placements[index].move(Point { row: 0, column: 0 }))
    corners.push(placements[index].move(far_corner))
  }

  frame = Frame.around(corners)
  layers = List.filled_by(surveys.size, index => Layer {
    turn: placements[index].turn,
    squares: lay(surveys[index].grid, placements[index], frame),
    pins: move_pins(surveys[index].pins, placements[index]),
  })

  Site { frame, layers }
}
