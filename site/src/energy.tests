import random

// These were worked out with a calculator. A plain average would give 65.0, 72.5 and 80.0.
expect mean([60.0, 70.0]) == 67.4
expect mean([70.0, 70.0, 70.0, 80.0]) == 75.1
expect mean([0.0, 160.0]) == 157.0

// These were worked out to 50 digits, as 73.795, 77.551, 79.338 and 70.414.
test "the mean of ten, twenty and a thousand unequal levels" {
  expect mean([78.9, 74.2, 73.8, 73.4, 73.3, 72.9, 72.7, 71.6, 70.4, 66.9]) == 73.8
  expect mean(List.filled_by(20, i => tenths(600 + 13 * i))) == 77.6
  expect mean(List.filled_by(1000, i => tenths(400 + i % 500))) == 79.3
  expect mean(List.filled_by(1000, i => tenths(if i == 999 { 1000 } else { 600 }))) == 70.4
}

expect share(80.0, [70.0, 80.0]).to_fixed(1) == "90.9"

test "the mean of equal levels is that level" (level: Level) {
  expect mean(List.filled(each(1, 3, 20), level)) == level
}

test "the mean is never under the plain average" (first: Level, rest: List<Level>) {
  levels = [first] + rest

  // Rounding can take off half of a tenth.
  expect (2 * mean(levels).units + 1) * levels.size >= 2 * levels.sum(level => level.units)
}

test "ten quiet passes hold the energy of one that's 10 dB louder" (quiet: Level) {
  loud = Level.of(quiet + 10.0) else return
  expect share(loud, List.filled(10, quiet) + [loud]).is_near(50.0, 1e-9)
}

fn tenths(units: Int) -> Level { Decibels.units(units) }

// The model uses no power or logarithm, and nothing of the code's. Each twentieth of a decibel
// multiplies the energy by the 200th root of ten. The ladder starts one such step below 0 dB.
const ladder: List<F64> = {
  root = 1.0115794542598985
  var energies: List<F64> = [1.0 / root]
  for step in 0..3202 { energies.push(energies[step] * root) }
  energies
}

fn model_energy(level: Level, twentieths_more: Int = 0) -> F64 {
  ladder[2 * level.units + 1 + twentieths_more]
}

expect model_energy(0.0).is_near(1.0, 1e-12) and (model_energy(160.0) / 1e16).is_near(1.0, 1e-12)

// The mean energy is within a twentieth of a decibel of the answer's. The slack is for the ladder's
// own rounding.
fn is_nearest_tenth(answer: Level, levels: [Level]) -> Bool {
  energy = levels.sum(level => model_energy(level)) / F64(levels.size)
  model_energy(answer, twentieths_more: -1) * (1.0 - 1e-11)
    <= energy
    <= model_energy(answer, twentieths_more: 1) * (1.0 + 1e-11)
}

expect not is_nearest_tenth(67.3, [60.0, 70.0]) and not is_nearest_tenth(67.5, [60.0, 70.0])

test "the mean of any levels is the model's" (first: Level, rest: List<Level>) {
  expect is_nearest_tenth(mean([first] + rest), [first] + rest)
}

// Trains are within a few decibels of each other, so here every level has a say.
test "the mean of up to a thousand passes is the model's, and so is each share" (seed: Int) {
  var rng = random.new(seed)
  count = 1 + rng.below(each(30, 1000))
  levels = List.filled_by(count, _ => tenths(600 + rng.below(250)))
  expect is_nearest_tenth(mean(levels), levels)

  one = levels[rng.below(count)]
  total = levels.sum(level => model_energy(level))
  expect share(one, levels).is_near(100.0 * model_energy(one) / total, 1e-9)
}

test "the mean of two levels is the model's, however far apart they are" {
  quiet = each(0, 455, 700)
  for loud in quiet..=1600 {
    pair = [tenths(quiet), tenths(loud)]
    expect is_nearest_tenth(mean(pair), pair)
  }
}

// The harm would be a site that passes its limit because a train got louder.
test "a louder pass never lowers the mean" (quiet: Level, loud: Level, others: List<Level>) {
  expect mean(others + [min(quiet, loud)]) <= mean(others + [max(quiet, loud)])
}

// The mean of these is 70.4503, which would be 71 if it were rounded to a tenth first.
expect mean([70.4, 70.5]) == 70.5 and whole_mean([70.4, 70.5]) == 70.0

test "equal levels round as that level does, with every half going up" {
  count = each(1, 2, 3, 10, 20, 1000)
  for units in 0..=1600 {
    expect whole_mean(List.filled(count, tenths(units))) == tenths((units + 5) / 10 * 10)
  }
}

// One level with ten times the energy makes up for ten that have a tenth of it.
test "unequal levels whose mean is exactly on a half round up" {
  sets = each(1, 7, 90)
  for whole in 10..150 {
    half = 10 * whole + 5
    levels = List.filled(sets, tenths(half + 100)) + List.filled(10 * sets, tenths(half - 100))
    expect whole_mean(levels) == tenths(half + 5)
  }
}

expect whole_mean(List.filled(999, 70.5) + [70.4]) == 70.0

test "the whole mean is the whole decibel that's nearest to the model's mean" (seed: Int) {
  var rng = random.new(seed)
  levels = List.filled_by(1 + rng.below(each(3, 1000)), _ => tenths(600 + rng.below(250)))
  answer = whole_mean(levels)
  energy = levels.sum(level => model_energy(level)) / F64(levels.size)
  expect answer.units % 10 == 0

  // The slack is for the ladder's own rounding, and puts a mean that's on a half above it.
  expect model_energy(answer, twentieths_more: -10)
    <= energy * (1.0 + 1e-11)
    < model_energy(answer, twentieths_more: 10)
}
