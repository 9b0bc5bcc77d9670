import ./align { Turn }
import ./sketch { site_of, squares_of }

test "a map is laid the same whichever way its diver faced" {
  site = site_of(["1AB/C.2", each("1AB/C.2", "C1/.A/2B", "2.C/BA1", "B2/A./1C")])
  expect site.frame == Frame { top_left: Point { row: 0, column: 0 }, height: 2, width: 3 }
  expect site.layers[1].squares == squares_of("?AB/C.?")
  expect site.layers[1].pins == site.layers[0].pins
}

test "ground that a map leaves out is unreadable" {
  site = site_of(["12A/BBB", "CCC/D12"])
  expect site.frame == Frame { top_left: Point { row: -1, column: -1 }, height: 3, width: 4 }
  expect site.layers[0].squares == squares_of("????/???A/?BBB")
  expect site.layers[1].squares == squares_of("CCC?/D???/????")
}

test "alignment carries on through pins that are lost and replaced" {
  site = site_of(["1A2/.B.", "31/BA/42", "4B3/.A."])
  expect site.layers.map(layer => layer.placement.turn) == [Turn.unturned, :three_quarter, :half]
  expect site.layers[2].squares == squares_of(".A./?B?")
}

test "names the survey that doesn't fit" {
  expect site_of(["12.", "123", ".23", "1.3"]) fails Misaligned {
    index: 3,
    mismatch: :too_few_pins(1),
  }
}
