import random
import ./align { Turn }
import ./dives { Dive, rectangle_around }
import ./sketch { site_of, squares_of }

test "a map is laid the same whichever way its diver faced" {
  site = site_of(["1AB/C.2", each("1AB/C.2", "C1/.A/2B", "2.C/BA1", "B2/A./1C")])
  expect site.frame == Frame { top_left: Point { row: 0, column: 0 }, height: 2, width: 3 }
  expect site.layers[1].squares == squares_of("?AB/C.?")
  expect site.layers[1].pins == site.layers[0].pins
}

test "ground that a map leaves out is unreadable" {
  site = site_of(["12A/BBB", "CCC/D12"])
  expect site.frame == Frame { top_left: Point { row: -1, column: -1 }, height: 3, width: 4 }
  expect site.layers[0].squares == squares_of("????/???A/?BBB")
  expect site.layers[1].squares == squares_of("CCC?/D???/????")
}

test "each layer has the rectangle around the maps so far" {
  site = site_of(["12A", "CCC/D12", "1/2/A/A", "12"])
  expect site.layers.map(layer => (layer.mapped.top_left, layer.mapped.height, layer.mapped.width))
    == [
      (Point { row: 0, column: 0 }, 1, 3),
      (Point { row: -1, column: -1 }, 2, 4),
      (Point { row: -1, column: -1 }, 2, 5),
      (Point { row: -1, column: -1 }, 2, 5),
    ]
}

test "alignment carries on through pins that are lost and replaced" {
  site = site_of(["1A2/.B.", "31/BA/42", "4B3/.A."])
  expect site.layers.map(layer => layer.placement.turn) == [Turn.unturned, :three_quarter, :half]
  expect site.layers[2].squares == squares_of(".A./?B?")
}

test "a map's two pins may come from different earlier maps" {
  expect site_of(["12.", "123", ".23", "3.1"]).layers[3].placement.turn == :half
}

test "a replaced pin needs a new digit, even after a gap" {
  expect site_of(["123.", "12..", "12.4"]).layers.size == 3
  expect site_of(["123.", "12..", "12.3"]) fails Misaligned { index: 2, mismatch: :stray_pin(3) }
}

test "names the survey that doesn't fit" {
  expect site_of(["12.", "123", ".23", "1.4"]) fails Misaligned {
    index: 3,
    mismatch: :too_few_pins(1),
  }
}

// Returns five maps of a reef with six pins. Each is turned, and silt hides some of its pins. Now
// and then one is a mirror image, or a pin has moved.
fn careless_surveys(seed: u64) -> List<Survey> {
  var rng = random.new(seed)
  spots = rectangle_around([(1, 1), (3, 4)])
  var planted = rng.sample(spots, 6)
  List.filled_by(5, _ => {
    if rng.chance(0.15) {
      planted[rng.below(planted.size)] = spots[rng.below(spots.size)]
    }

    is_mirrored = rng.chance(0.15)
    var chart = Map.of(spots, spot => (spot, u8('?')))
    for pin, (row, column) in planted {
      if rng.chance(0.65) {
        chart[(row, if is_mirrored { 5 - column } else { column })] = '0' + u8(pin)
      }
    }

    survey.parse(Dive { chart, turns: rng.below(4) }.file().utf8_lossy())
  })
}

// Tries every turn and shift that could matter for such maps, and returns where the pins land.
fn plain_fit(pins: Map<Pin, Point>, marks: Map<Pin, Point>) -> Map<Pin, Point>? {
  shared = pins.keys().filter(pin => marks.has(pin))
  if shared.size < 2 { return none }

  var turned = copy pins
  for _ in 0..4 {
    for (down, right) in rectangle_around([(-18, -18), (18, 18)]) {
      if shared.all(pin => {
        marks[pin] == Point { row: turned[pin].row + down, column: turned[pin].column + right }
      }) {
        for _, edit at in turned { at = Point { row: at.row + down, column: at.column + right } }
        return turned
      }
    }

    for _, edit at in turned { at = Point { row: at.column, column: -at.row } }
  }

  none
}

test "a map is accepted just when its pins fit all that earlier maps showed" (seed: u64) {
  surveys = careless_surveys(seed)
  var marks = copy surveys[0].pins
  for last in 1..surveys.size {
    landed = plain_fit(surveys[last].pins, marks) else {
      expect assemble(surveys) fails Misaligned { index, .. } and index == last
      return
    }

    expect assemble(surveys[..=last]).layers[last].pins == landed
    for pin, point in landed { marks[pin] = point }
  }
}

// Returns the map with one of its rows skipped, or repeated without its pins.
fn with_slip(rows: [List<u8>], at: Int, is_repeated: Bool) -> List<List<u8>> {
  var drawn = copy rows
  if is_repeated {
    drawn.insert(at, rows[at].map(mark => if mark.is_digit() { u8('.') } else { mark }))
  } else {
    _ = drawn.remove(at)
  }

  drawn
}

test "no refusal of a slip in drawing advises hiding a pin before looking for the slip" (
  seed: u64,
) {
  var rng = random.new(seed)
  spots = rectangle_around([(1, 1), (5, 5)])
  var chart = Map.of(spots, spot => (spot, u8('.')))
  for pin in rng.sample("0123456789".bytes, rng.between(3, 5)) {
    chart[spots[rng.below(spots.size)]] = pin
  }

  // The second diver may face any way, so that their rows can be the first one's columns.
  first = survey.parse(Dive { chart, turns: 0 }.file().utf8_lossy())
  rows = Dive { chart, turns: rng.below(4) }.file().split('\n').map(row => copy row)
  drawn = with_slip(rows, each(0..5), is_repeated: each(false, true))
  _ = assemble([
    first,
    survey.parse(drawn.join("\n".bytes).utf8_lossy()),
  ]) catch Misaligned(refusal) {
    reason = refusal.mismatch.message()
    if reason.cut_text("write ?") is (earlier_advice, some(_)) {
      expect earlier_advice.contains("skipped or repeated row or column")
    }
  }
}
