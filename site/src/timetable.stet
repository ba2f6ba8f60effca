// Finds the trains that are timed nearest to a peak.
import ./recording { Train, may_pass_at }
import ./units { Time, minute }

// A train may run a little early or late.
pub const match_window = minute

// The position of the train that's timed nearest, unless they're all too far off.
pub fn likely_train(trains: [Train], at: Time) -> Size? {
  claim (result is none) == every train in trains { train.time_from(at) > match_window }
  claim if result is some(likely) {
    likely < trains.size
      and every train in trains { trains[likely].time_from(at) <= train.time_from(at) }
  }

  var nearest: Size? = none
  var distance = match_window + 1
  for i, train in trains {
    invariant match nearest {
      some(best) => best < i and trains[best].time_from(at) == distance <= match_window
      none => distance == match_window + 1
    }

    if train.time_from(at) < distance {
      nearest = i
      distance = train.time_from(at)
    }
  }

  nearest
}

// If any train may have passed within a minute of a peak, the peak has a likely train, and that
// one may have passed at least as near.
pub proof fn no_nearer_train_is_passed_over(trains: [Train], at: Time, other: Size, passed: Time) {
  require other < trains.size, may_pass_at(trains[other], passed), (passed - at).abs() <= minute
  claim likely_train(trains, at) is some(likely) and any moment: Time {
    may_pass_at(trains[likely], moment) and (moment - at).abs() <= (passed - at).abs()
  }
}

// Every train's position, with the one that's timed nearest first.
pub fn by_nearness(trains: [Train], at: Time) -> List<Size> {
  List<Size>.filled_by(trains.size, i => i).sorted_by(i => trains[i].time_from(at))
}
