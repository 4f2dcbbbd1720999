test "the delay is the middle tap's, to the nearest ten, whatever one wild tap does" {
  expect measured_delay([160, 975, 1786, 2590, 3700, 4180, 4990]) == 190
  expect measured_delay([-40, 760, 1560, 2360, 3160]) == -40
}

test "too few taps, or scattered ones, give no delay" {
  expect measured_delay([]) is none
  expect measured_delay([100, 900, 1700, 2500]) is none
  expect measured_delay(List.filled_by(60, tap => tap * 130)) is none
}
