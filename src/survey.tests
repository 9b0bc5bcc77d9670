test "reads coral, sand, unreadable spots and pins" {
  survey = parse("1Aa\n.?0\n")
  expect survey.grid == Grid {
    height: 2,
    width: 3,
    squares: [:unreadable, :coral('A'), :coral('a'), :sand, :unreadable, :unreadable],
  }

  expect survey.pins.size == 2
  expect survey.pins.get(1) == Point { row: 0, column: 0 }
  expect survey.pins.get(0) == Point { row: 1, column: 2 }
}

test "ignores comments, blank lines and what editors add" {
  expect parse("\u{feff}# Zoë, at 9 m\r\n#\r\n\r\nA. \t\r\n\n.1") == parse("A.\n.1\n")
}

fn refusal(text: Str) -> Text {
  _ = parse(text) catch e { return e.message() }
  "accepted"
}

test "says where a map is wrong" {
  expect refusal(each("", "\n", "# only a comment\n")) == "there is no map in this file"
  expect refusal("# a\nAA\nA\n") == "line 3: this row has 1 square, but the first has 2"
  expect refusal("AA\nAAA\n") == "line 2: this row has 3 squares, but the first has 2"
  expect refusal("1.\n.1\n") == "line 2, column 2: pin 1 is marked twice"
  expect refusal("A A") == "line 1, column 2: ' ' isn't a letter, a pin's digit, '.' or '?'"
  expect refusal("AA\n#A") == "line 2, column 1: '#' isn't a letter, a pin's digit, '.' or '?'"
  expect refusal("A\u{141}") == "line 1, column 2: U+0141 isn't a letter, a pin's digit, '.' or '?'"
}

test "a comment that ends with a lone carriage return doesn't swallow the rows after it" {
  expect refusal(each("# May\rBBB\n1A2\n", "# May\rBBB\r1A2\r"))
    == "line 1: this comment has a carriage return in it. Lines have to end with LF or CR LF"
}

test "however its lines end, a map is read whole or refused" {
  lines: List<Str> = ["# May", "1A", "#", "B2", "# Silt", "?."]
  var text = "", has_lone_return = false
  for line in lines {
    ending = each("\n", "\r\n", "\r")
    text.add("{line}{ending}")
    if ending == "\r" { has_lone_return = true }
  }

  survey = parse(text) catch _ {
    expect has_lone_return
    return
  }

  expect survey == parse("1A\nB2\n?.")
}

test "each letter is its own coral, each digit a pin on an unreadable square, and no other is read" {
  for code in 0..600 {
    character = Char.of(u32(code)) else panic("these codes are all characters")
    row = ".{character}?"
    if character is 'A'..='Z' | 'a'..='z' {
      expect parse(row).grid.squares is [:sand, :coral(kind), :unreadable] and kind == code
      expect parse(row).pins.is_empty()
    } else if character is '0'..='9' {
      expect parse(row).grid == parse(".??").grid
      expect parse(row).pins == Map.of_pairs([(Pin(code - Int('0')), Point { row: 0, column: 1 })])
    } else if character is not '.' | '?' | '\n' {
      expect parse(row) fails MapError.bad_character(1, 2, character)
    }
  }
}
