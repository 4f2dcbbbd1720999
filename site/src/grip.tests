test "a finger starts its own note if it lands 80 ms or more after another" {
  (gap, is_new) = each((0.0, false), (79.9, false), (80.0, true), (140.0, true))
  var grip = Grip()
  expect grip.land(:pointer(1), 1000.0)
  expect grip.land(:pointer(2), 1000.0 + gap) == is_new
}
