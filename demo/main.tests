import system { FakeLog, FakeStdout }

// While the fuel covers the keel and is under the lid, the reading is sqrt(fraction - tan(10°)² /
// 3).
test "the demo's readings match the trough's formula, and the drop of spray is flagged" {
  var stdout = FakeStdout.new()
  code = with Console = edit stdout, Log = FakeLog.new() { main() }
  expect code == 0
  expect stdout.out.utf8_lossy().trim() == """
    A tank of 1000 L on a slope of 10 degrees
      0% full: the dipstick is dry
      10% full: the dipstick reads 0.299 m
      25% full: the dipstick reads 0.490 m
      50% full: the dipstick reads 0.700 m
      75% full: the dipstick reads 0.863 m
      100% full: the dipstick is covered
      At 25% the fuel is 250 L, and its surface has 4 corners
    The table that hangs by it
      0.0 m: 0 L to 5 L
      0.2 m: 50 L
      0.4 m: 170 L
      0.6 m: 370 L
      0.8 m: 650 L
      1.0 m: 917 L to 1000 L
    A wave, with a drop of spray over it
      The facet in column 0, row 1 leans -16.7 degrees
      The facet in column 1, row 1 leans -16.7 degrees
      The facet in column 2, row 1 leans 0.0 degrees
      The facet in column 3, row 1 leans 16.7 degrees
      The facet in column 4, row 1 leans 16.7 degrees
      The facet in column 2, row 3 has no clear direction
    """
}
