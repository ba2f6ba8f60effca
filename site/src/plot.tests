import ./fixtures { peak_from, recording_of }

test "the level axis has room under the background and over the loudest peak" {
  axis = level_axis(recording_of([peak_from(0, [60.0]), peak_from(9, [78.6])], []))
  expect axis == Axis { low: 40.0, high: 85.0 }
  expect (axis.y(85.0), axis.y(49.0), axis.y(10.0)) == (0.0, 80.0, 100.0)
  expect axis.multiples(10) == [40, 50, 60, 70, 80]
}

expect time_axis(3 * second, 21 * second).time_ticks(5) == [5000, 10_000, 15_000, 20_000]

test "a line is broken at a step that's longer than usual" {
  var readings = peak_from(0, [0.0, 50.0, 50.0, 100.0, 50.0]).readings
  _ = readings.remove(2)
  levels = Axis { low: 0.0, high: 100.0 }
  drawn = points(readings, time_axis(0, 4 * second), reading => levels.y(reading.level))
  expect line(drawn) == "M0,100 25,50 M75,0 100,50"
  expect area(drawn[..2]) == "M0,100 0,100 25,50 25,100Z"
}

test "a meter that loses three readings in every four is drawn unbroken" {
  readings = List.filled_by(3, i => Reading { at: 4 * i * second, level: 50.0, follows_loss: true })
  expect line(points(readings, time_axis(0, 8 * second), _ => 50.0)) == "M0,50 50,50 100,50"
}
