// Relates the peaks to the trains' times.
import ./recording { Peak, Train }
import ./rule { OverlapSeconds }
import ./units { Time, minute, second, time_between }

// Train times are often given only to the minute.
pub const match_window = minute

// The position of the train that's timed nearest, unless they're all too far off.
pub fn likely_train(trains: [Train], at: Time) -> Size? {
  claim (result is none) == every train in trains { time_between(train.at, at) > match_window }
  claim if result is some(likely) {
    likely < trains.size and every train in trains {
      time_between(trains[likely].at, at) <= time_between(train.at, at)
    }
  }

  var nearest: Size? = none
  var distance = match_window + 1
  for i, train in trains {
    invariant match nearest {
      some(best) => best < i and time_between(trains[best].at, at) == distance <= match_window
      none => distance == match_window + 1
    }

    if time_between(train.at, at) < distance {
      nearest = i
      distance = time_between(train.at, at)
    }
  }

  nearest
}

// Every train's position, with the one that's timed nearest first.
pub fn by_nearness(trains: [Train], at: Time) -> List<Size> {
  List<Size>.filled_by(trains.size, i => i).sorted_by(i => time_between(trains[i].at, at))
}

// The positions of the trains that may overlap in a peak. They're looked for around both its
// matched train and its likely one, so that rematching can't hide them. A trim makes no difference
// either.
pub fn overlapping(
  trains: [Train],
  peak: Peak,
  matched: Size?,
  within: OverlapSeconds,
) -> List<Size> {
  claim every i: Size {
    result.has(i)
      == (heard_with(trains, peak, matched, within).has(i)
        or heard_with(trains, peak, likely_train(trains, peak.at), within).has(i))
  }

  by_match = heard_with(trains, peak, matched, within)
  by_time = heard_with(trains, peak, likely_train(trains, peak.at), within)
  var either = List<Size>()
  for i in 0..trains.size {
    invariant every seen: Size {
      either.has(seen) == (seen < i and (by_match.has(seen) or by_time.has(seen)))
    }

    if by_match.has(i) or by_time.has(i) { either.push(i) }
  }

  either
}

// A train that's timed within the rule's seconds of a peak's matched or likely train is flagged,
// and that's never less than five. So are any two trains that are timed during the peak.
pub proof fn overlaps_are_always_flagged(
  trains: [Train],
  peak: Peak,
  matched: Size?,
  within: OverlapSeconds,
  a: Size,
  b: Size,
) {
  require a < trains.size, b < trains.size, a != b

  spec flagged = overlapping(trains, peak, matched, within)
  spec is_its_train = matched == a or likely_train(trains, peak.at) == a
  spec is_close = (trains[a].at - trains[b].at).abs() <= max(5, within) * second
  spec are_during = peak.start() <= trains[a].at <= trains[b].at <= peak.end()
  claim if (is_its_train and is_close) or are_during { flagged.has(a) and flagged.has(b) }
}

// One train, any that's timed close to it, and any that's timed during the peak. The list is empty
// unless that makes two or more.
fn heard_with(trains: [Train], peak: Peak, matched: Size?, within: OverlapSeconds) -> List<Size> {
  claim result.size != 1
  claim every i in result { i < trains.size }
  claim every a in 0..trains.size {
    every b in 0..trains.size {
      if a != b
          and is_heard(trains, a, peak, matched, within)
          and is_heard(trains, b, peak, matched, within) {
        result.has(a) and result.has(b)
      }
    }
  }

  claim every i in result { is_heard(trains, i, peak, matched, within) }

  var heard = List<Size>()
  for i in 0..trains.size {
    invariant every seen in 0..i {
      heard.has(seen) == is_heard(trains, seen, peak, matched, within)
    }

    if is_heard(trains, i, peak, matched, within) { heard.push(i) }
  }

  if heard.size < 2 { [] } else { heard }
}

fn is_heard(trains: [Train], i: Size, peak: Peak, matched: Size?, within: OverlapSeconds) -> Bool {
  require i < trains.size

  if peak.start() <= trains[i].at <= peak.end() { return true }
  own = trains.get(matched else return false) else return false
  are_close(own, trains[i], within)
}

// The positions of the other trains that are timed close to this one, whether or not it has a peak.
pub fn close_to(trains: [Train], train: Size, within: OverlapSeconds) -> List<Size> {
  require train < trains.size
  claim every i in 0..trains.size {
    result.has(i) == (i != train and (trains[i].at - trains[train].at).abs() <= within * second)
  }

  var close = List<Size>()
  for i, other in trains {
    if i != train and are_close(trains[train], other, within) { close.push(i) }
  }

  close
}

fn are_close(a: Train, b: Train, within: OverlapSeconds) -> Bool {
  time_between(a.at, b.at) <= within * second
}
