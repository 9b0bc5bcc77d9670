test "a percent has one decimal, with halves rounded up" {
  expect percent(1, 16) == "6.3" and percent(3, 16) == "18.8" and percent(1, 3) == "33.3"
  expect percent(1, 2000) == "0.1" and percent(1, 2001) == "0.0"
  expect percent(1999, 2000) == "100.0" and percent(0, 0) == "-"
}
