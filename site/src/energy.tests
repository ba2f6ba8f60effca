// These were worked out with a calculator. A plain average would give 65.0, 72.5 and 80.0.
expect mean([60.0, 70.0]) == 67.4
expect mean([70.0, 70.0, 70.0, 80.0]) == 75.1
expect mean([0.0, 160.0]) == 157.0

expect share(80.0, [70.0, 80.0]).to_fixed(1) == "90.9"

test "the mean of equal levels is that level" (level: Level) {
  expect mean(List.filled(each(1, 3, 20), level)) == level
}

test "the mean is never under the plain average" (first: Level, rest: List<Level>) {
  levels = [first] + rest

  // Rounding can take off half of a tenth.
  expect (2 * mean(levels).units + 1) * levels.size >= 2 * levels.sum(level => level.units)
}

test "ten quiet passes hold the energy of one that's 10 dB louder" (quiet: Level) {
  loud = Level.of(quiet + 10.0) else return
  expect share(loud, List.filled(10, quiet) + [loud]).is_near(50.0, 1e-9)
}
