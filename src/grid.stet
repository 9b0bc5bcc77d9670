// The squares of a map, and where they are.

// A type of coral, which is the letter that the divers write for it.
pub type Kind = u8 where it is 'A'..='Z' | 'a'..='z'

pub type Square = coral(Kind) | sand | unreadable

// Rows count down and columns count to the right, both from 0.
pub data Point { row: Int, column: Int }

// A rectangle of squares, stored a row at a time.
pub data Grid { height: Size, width: Size, squares: List<Square> }
  where squares.size == height * width
