import ./fixtures { peak_from, trains_at }

test "trains overlap if they're timed close together" {
  peak = peak_from(99, [60.0, 70.0, 60.0])
  expect in_peak(trains_at([100, 110, 300]), peak, 0, 10) == [0, 1]
  expect in_peak(trains_at([100, 111, 300]), peak, 0, 10) == []
  expect in_peak(trains_at([100, 100]), peak, 1, 5) == [0, 1]
}

test "two trains during one peak overlap, whatever it's matched to" {
  peak = peak_from(100, List.filled(31, 70.0))
  trains = trains_at([100, 130, 500])
  expect in_peak(trains, peak, none, 5) == [0, 1]
  expect in_peak(trains, peak, 0, 5) == [0, 1]
  expect in_peak(trains, peak, 2, 5) == [0, 1, 2]
}

test "a train isn't close to itself" {
  trains = trains_at([100, 110, 121])
  expect close_to(trains, 1, 10) == [0]
  expect close_to(trains, 2, 10) == []
}

test "rematching neither hides an overlap nor makes one up" {
  peak = peak_from(99, [60.0, 70.0, 60.0])
  expect in_peak(trains_at([100, 104, 500]), peak, none, 10) == [0, 1]
  expect in_peak(trains_at([95, 104, 500]), peak, 2, 10) == [0, 1]
  expect in_peak(trains_at([130, 500]), peak, 1, 10) == []
}

fn to_the_minute(seconds: [Int]) -> List<Train> {
  trains_at(seconds).map(train => Train { ..train, is_to_the_minute: true })
}

test "trains in neighboring minutes overlap in a peak that's near the turn of the minute" {
  // The first may pass up to 119.999 s, and the second from 120 s.
  start = each(100..140)
  peak = peak_from(start, [60.0, 70.0, 60.0])
  expect in_peak(to_the_minute([60, 120]), peak, each(none, some(0), some(1)), 10)
    == if 108 <= start <= 129 { [0, 1] } else { [] }
}

test "a time with seconds is taken at its word, even on the minute" {
  peak = peak_from(115, List.filled(11, 70.0))
  expect in_peak(trains_at([60, 120]), peak, 1, 10) == []
  expect in_peak(trains_at([60]) + to_the_minute([120]), peak, 1, 10) == []
  expect in_peak(to_the_minute([60]) + trains_at([120]), peak, 1, 10) == [0, 1]
}

test "a rule of 60 seconds flags neighboring minutes wherever the peak is" {
  expect in_peak(to_the_minute([60, 120]), peak_from(each(30..150), [70.0]), none, 60) == [0, 1]
}
