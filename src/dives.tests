// Makes up a reef, and the maps that divers would draw of it.
import random { Rng }

// A row and a column of the reef.
pub type Spot = (Int, Int)

// What a diver wrote on each spot of a rectangle, in reading order.
pub type Chart = Map<Spot, u8>

// The diver's map needs `turns` quarter turns clockwise to face as the chart does.
pub data Dive { chart: Chart, turns: Int }

// Returns the spots of the smallest rectangle that holds these, in reading order.
pub fn rectangle_around(spots: [Spot]) -> List<Spot> {
  rows = spots.map(spot => spot.0).sorted()
  columns = spots.map(spot => spot.1).sorted()
  var inside = List<Spot>()
  for row in rows[0]..=rows[rows.size - 1] {
    for column in columns[0]..=columns[columns.size - 1] { inside.push((row, column)) }
  }

  inside
}

// Shows two or more of the pins that earlier maps `planted`, and may add others. A new pin may take
// the place of one that isn't shown.
fn next_pins(edit rng: Rng, edit planted: Map<u8, Spot>, spots: [Spot]) -> Chart {
  standing = Map.of_pairs(planted.map((digit, spot) => (spot, digit)))
  shown = rng.sample(standing.keys(), rng.between(2, standing.size))
  var pins = Map.of(shown, spot => (spot, standing[spot]))
  for digit in "03479".bytes {
    spot = spots[rng.below(spots.size)]
    if rng.chance(0.3) and not planted.has(digit) and not pins.has(spot) {
      pins[spot] = digit
      planted[digit] = spot
    }
  }

  pins
}

// Returns two to six dives on a reef of 1 by 2 to 10 by 10 squares. Each maps its own part of the
// reef, and can't read some of that. Between dives, about `churn` squares in 10 are drawn afresh.
pub fn random_dives(seed: u64, churn: Int) -> List<Dive> {
  var rng = random.new(seed), dives = List<Dive>()
  height = rng.between(1, 10)
  width = rng.between(if height == 1 { 2 } else { 1 }, 10)
  spots = rectangle_around([(1, 1), (height, width)])
  marks = "AAAAAAAAABa.....".bytes
  var reef = Map.of(spots, spot => (spot, marks[rng.below(marks.size)]))
  first_pins = rng.sample(spots, 2)
  var planted = Map.of_pairs([(u8('1'), first_pins[0]), (u8('2'), first_pins[1])])
  for index in 0..rng.between(2, 6) {
    pins = next_pins(edit rng, edit planted, spots)
    silt = rng.below(5)
    mapped = rectangle_around(pins.keys() + rng.sample(spots, rng.below(min(spots.size, 10))))
    chart = Map.of(mapped, spot => {
      (spot, pins.get(spot) else if rng.below(10) < silt { u8('?') } else { reef[spot] })
    })

    dives.push(Dive { chart, turns: if index == 0 { 0 } else { rng.below(4) } })
    for _, edit mark in reef {
      if rng.below(10) < churn { mark = marks[rng.below(marks.size)] }
    }
  }

  dives
}

// Returns ten dives on a reef of one type that's drawn afresh each time, so that its colonies keep
// splitting and merging, and leave hidden scraps behind.
pub fn restless_dives(seed: u64) -> List<Dive> {
  var rng = random.new(seed)
  marks = "AAA...??".bytes
  List.filled_by(10, _ => {
    var chart =
      Map.of(rectangle_around([(1, 1), (6, 12)]), spot => { (spot, marks[rng.below(marks.size)]) })

    chart[(1, 1)] = '1'
    chart[(6, 12)] = '2'
    Dive { chart, turns: 0 }
  })
}

// Returns the file that the diver hands in.
pub fn Dive.file(self) -> List<u8> {
  var rows = @chart.keys().chunks_by(spot => spot.0).map(row => row.map(spot => @chart[spot]))
  for _ in 0..@turns {
    rows = List.filled_by(rows[0].size, column => rows.map(row => row[column])).reversed()
  }

  rows.join("\n".bytes)
}

// Returns what each dive could read of the ground that they cover together: a letter, '.' or '?'.
pub fn readings(dives: [Dive]) -> List<Chart> {
  ground = rectangle_around(dives.flat_map(dive => dive.chart.keys()))
  dives.map(dive => Map.of(ground, spot => {
    (spot, if dive.chart.get(spot) is some(mark) and not mark.is_digit() { mark } else { u8('?') })
  }))
}
