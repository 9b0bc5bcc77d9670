// The squares of a map, and where they are.

// A type of coral, which is the letter that the divers write for it.
pub type Kind = u8 where it is 'A'..='Z' | 'a'..='z'

pub type Square = coral(Kind) | sand | unreadable

// Rows count down and columns count to the right, both from 0.
pub data Point { row: Int, column: Int }

// A rectangle of squares, stored a row at a time.
pub data Grid { height: Size, width: Size, squares: List<Square> }
  where squares.size == height * width

// The ground that a set of aligned maps covers. Each of them is a list with an item for every
// square of it, a row at a time, so one index is the same spot of reef in all of them.
pub data Frame { top_left: Point, height: Size, width: Size }

pub spec fn Frame.holds(self, point: Point) -> Bool {
  0 <= point.row - @top_left.row < @height and 0 <= point.column - @top_left.column < @width
}

// How many of the frame's squares come before this point in reading order.
pub spec fn Frame.offset(self, point: Point) -> Int {
  claim if @holds(point) { 0 <= result < @height * @width }

  (point.row - @top_left.row) * @width + point.column - @top_left.column
}

pub fn Frame.around(points: [Point]) -> Frame {
  require points.size > 0
  claim every point in points { result.holds(point) }

  var low = points[0], high = points[0]
  for point in points {
    low = Point { row: min(low.row, point.row), column: min(low.column, point.column) }
    high = Point { row: max(high.row, point.row), column: max(high.column, point.column) }
  }

  Frame { top_left: low, height: high.row - low.row + 1, width: high.column - low.column + 1 }
}

pub fn Frame.area(self) -> Size { @height * @width }

pub fn Frame.bottom_right(self) -> Point {
  Point { row: @top_left.row + @height - 1, column: @top_left.column + @width - 1 }
}

pub fn Frame.index_of(self, point: Point) -> Size {
  require 0 <= point.row - @top_left.row < @height
  require 0 <= point.column - @top_left.column < @width

  (point.row - @top_left.row) * @width + point.column - @top_left.column
}

pub fn Frame.point_at(self, index: Size) -> Point {
  require index < @area()
  claim @holds(result) and @offset(result) == index

  Point { row: @top_left.row + index / @width, column: @top_left.column + index % @width }
}
