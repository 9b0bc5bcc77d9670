// A square's last reading is what it showed in the latest survey that could read it. One that has
// no last reading counts as unreadable.
import ./grid { Square }
import ./site { Layer }

// What a square showed in one survey. There's nothing to read before the first.
pub spec fn reading(layers: [Layer], survey: Int, at: Int) -> Square {
  if survey < 0 or survey >= layers.size { return :unreadable }
  layers[survey].squares.get(at) else Square.unreadable
}

// What a square showed when it was last readable, in the first `count` layers.
pub spec fn last_reading(layers: [Layer], count: Int, at: Int) -> Square {
  claim result is :unreadable or any survey in 0..count { result == reading(layers, survey, at) }
  claim if result is :unreadable and count <= layers.size {
    every survey in 0..count { reading(layers, survey, at) is :unreadable }
  }

  if count <= 0 or count > layers.size { return :unreadable }
  square = reading(layers, count - 1, at)
  if square is :unreadable { last_reading(layers, count - 1, at) } else { square }
}

pub spec fn are_last(last: [Square], layers: [Layer], count: Int) -> Bool {
  every at, square in last { square == last_reading(layers, count, at) }
}

// The surveys differ only in what they could read.
pub spec fn never_change(layers: [Layer]) -> Bool {
  every later, layer in layers {
    every at, square in layer.squares {
      every earlier in 0..later {
        was = reading(layers, earlier, at)
        was is :unreadable or square is :unreadable or was == square
      }
    }
  }
}

pub spec fn are_updated(last: [Square], squares: [Square], next: [Square]) -> Bool {
  last.size == squares.size and next.size == squares.size and every at, square in squares {
    next[at] == if square is :unreadable { last[at] } else { square }
  }
}

// Brings the last readings up to date with a survey.
pub fn update(edit last: List<Square>, squares: [Square]) {
  require last.size == squares.size
  claim are_updated(old last, squares, last)

  for at, square in squares {
    if square is not :unreadable { last[at] = square }
  }
}

pub spec fn has_reading_since(layers: [Layer], start: Int, at: Int) -> Bool {
  any survey in start..layers.size { reading(layers, survey, at) is not :unreadable }
}

// Whether any layer from `start` on could read the square. Looking from the latest back, this only
// passes over the square's last spell under silt.
pub fn is_read_since(layers: [Layer], start: Size, at: Size) -> Bool {
  claim result == has_reading_since(layers, start, at)

  for survey in reverse start..layers.size {
    if layers[survey].squares[at] is not :unreadable { return true }
  }

  false
}
