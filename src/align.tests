import ./survey

fn align_maps(moving: Str, fixed: Str) -> Placement {
  align(survey.parse(moving).pins, survey.parse(fixed).pins)
}

const upright = "1.2\n...\n3.."

test "finds each way that a diver can face" {
  expect align_maps(upright, upright) == Placement {}
  expect align_maps("2..\n...\n1.3", upright) == Placement { turn: :quarter, right: 2 }
  expect align_maps("..3\n...\n2.1", upright) == Placement { turn: :half, down: 2, right: 2 }
  expect align_maps("3.1\n...\n..2", upright) == Placement { turn: :three_quarter, down: 2 }
}

test "finds a shift, and ignores a pin that only one map has" {
  expect align_maps("7...\n.1.2", upright) == Placement { down: -1, right: -1 }
}

test "refuses pins that don't settle how the map lies" {
  expect align_maps("...", upright) fails Mismatch.too_few_pins(0)
  expect align_maps("1.7", upright) fails Mismatch.too_few_pins(1)
  expect align_maps("12.", upright) fails Mismatch.pins_disagree
  expect align_maps("2.1\n...\n..3", upright) fails Mismatch.mirrored
  expect align_maps("1.2\n3..", upright) fails Mismatch.stray_pin(3)
  expect align_maps("12\n3.", upright) fails Mismatch.pins_disagree
}
