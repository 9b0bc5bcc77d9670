// Reads a diver's map from its text.
import ./grid { Grid, Kind, Point, Square }

// The digit that marks a pin on a map.
pub type Pin = Int where 0 <= it <= 9

pub data Survey { grid: Grid, pins: Map<Pin, Point> }

// Lines and columns count from 1, as in an editor.
pub type MapError =
  | no_rows
  | bad_character(line: Int, column: Int, character: Char)
  | uneven_row(line: Int, width: Int, first_width: Int)
  | repeated_pin(line: Int, column: Int, pin: Pin)
  | return_in_comment(line: Int)

pub fn MapError.message(self) -> Text {
  match self {
    :no_rows => "there is no map in this file"
    :bad_character(line, column, character) =>
      "line {line}, column {column}: {show(character)} isn't a letter, a pin's digit, '.' or '?'"
    :uneven_row(line, width, first_width) => "line {line}: this row has {width.with_noun("square", "squares")}, but the first has {first_width}"
    :repeated_pin(line, column, pin) => "line {line}, column {column}: pin {pin} is marked twice"
    :return_in_comment(line) =>
      "line {line}: this comment has a carriage return in it. Lines have to end with LF or CR LF"
  }
}

// Other characters may be invisible, or look just like a letter, so they're given by number.
fn show(character: Char) -> Text {
  if character is ' '..='~' { return "'{character}'" }
  "U+{Int(character).hex(4).upper_ascii()}"
}

// A comment needs the space, so that a stray # at the start of a row can't hide the row.
fn is_comment(line: Str) -> Bool { line == "#" or line.starts_with("# ") }

fn read_square(character: Char) -> Square? {
  match character {
    '.' => :sand
    '?' | '0'..='9' => :unreadable  // A pin hides what is under it.
    else => :coral(try Kind.of(Int(character)))
  }
}

pub fn parse(text: Str) -> Survey {
  var squares = List<Square>(), pins = Map<Pin, Point>(), height = 0, width = 0
  for index, whole_line in text.trim_prefix("\u{feff}").lines() {
    line = whole_line.trim_end()

    // An editor may show what follows a carriage return as a row of its own.
    if is_comment(line) and line.has('\r') { fail MapError.return_in_comment(index + 1) }
    if line.is_empty() or is_comment(line) { continue }

    var column = 0
    for character in line.chars {
      square =
        read_square(character) else fail MapError.bad_character(index + 1, column + 1, character)
      squares.push(square)
      if character.to_digit(10) is some(digit) {
        pin = Pin(digit)
        if pins.has(pin) { fail MapError.repeated_pin(index + 1, column + 1, pin) }
        pins[pin] = Point { row: height, column }
      }

      column += 1
    }

    if height == 0 { width = column }
    if column != width { fail MapError.uneven_row(index + 1, column, width) }
    height += 1
  }

  if height == 0 { fail MapError.no_rows }
  Survey { grid: Grid { height, width, squares }, pins }
}
