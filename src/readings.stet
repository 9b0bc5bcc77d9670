// A square's last reading is what it showed in the latest survey that could read it. One that has
// no last reading counts as unreadable.
import ./grid { Square }

// Brings the last readings up to date with a survey.
pub fn update(edit last: List<Square>, squares: [Square]) {
  require last.size == squares.size

  for at, square in squares {
    if square is not :unreadable { last[at] = square }
  }
}
