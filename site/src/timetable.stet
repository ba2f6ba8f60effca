// Relates the peaks to the trains' times.
import ./recording { Peak, Train, may_pass_at }
import ./rule { OverlapSeconds }
import ./units { Time, minute, second, time_between }

// A train may run a little early or late.
pub const match_window = minute

// The position of the train that's timed nearest, unless they're all too far off.
pub fn likely_train(trains: [Train], at: Time) -> Size? {
  claim (result is none) == every train in trains { train.time_from(at) > match_window }
  claim if result is some(likely) {
    likely < trains.size
      and every train in trains { trains[likely].time_from(at) <= train.time_from(at) }
  }

  var nearest: Size? = none
  var distance = match_window + 1
  for i, train in trains {
    invariant match nearest {
      some(best) => best < i and trains[best].time_from(at) == distance <= match_window
      none => distance == match_window + 1
    }

    if train.time_from(at) < distance {
      nearest = i
      distance = train.time_from(at)
    }
  }

  nearest
}

// If any train may have passed within a minute of a peak, the peak has a likely train, and that
// one may have passed at least as near.
pub proof fn no_nearer_train_is_passed_over(trains: [Train], at: Time, other: Size, passed: Time) {
  require other < trains.size, may_pass_at(trains[other], passed), (passed - at).abs() <= minute
  claim likely_train(trains, at) is some(likely) and any moment: Time {
    may_pass_at(trains[likely], moment) and (moment - at).abs() <= (passed - at).abs()
  }
}

// Every train's position, with the one that's timed nearest first.
pub fn by_nearness(trains: [Train], at: Time) -> List<Size> {
  List<Size>.filled_by(trains.size, i => i).sorted_by(i => trains[i].time_from(at))
}

// The positions of the trains that may overlap in a peak. They're looked for around both its
// matched train and its likely one, so that rematching can't hide them. A trim makes no difference
// either.
pub fn overlapping(
  trains: [Train],
  peak: Peak,
  matched: Size?,
  within: OverlapSeconds,
) -> List<Size> {
  claim every i: Size {
    result.has(i)
      == (heard_with(trains, peak, matched, within).has(i)
        or heard_with(trains, peak, likely_train(trains, peak.at), within).has(i)
        or in_doubt(trains, peak, within).has(i))
  }

  by_match = heard_with(trains, peak, matched, within)
  by_time = heard_with(trains, peak, likely_train(trains, peak.at), within)
  by_minute = in_doubt(trains, peak, within)
  if by_match.is_empty() and by_time.is_empty() and by_minute.is_empty() { return [] }

  var either = List<Size>()
  for i in 0..trains.size {
    invariant every seen: Size {
      either.has(seen)
        == (seen < i and (by_match.has(seen) or by_time.has(seen) or by_minute.has(seen)))
    }

    if by_match.has(i) or by_time.has(i) or by_minute.has(i) { either.push(i) }
  }

  either
}

// A train that's timed within the rule's seconds of a peak's matched or likely train is flagged,
// and that's never less than five. So are any two trains that are timed during the peak.
pub proof fn overlaps_are_always_flagged(
  trains: [Train],
  peak: Peak,
  matched: Size?,
  within: OverlapSeconds,
  a: Size,
  b: Size,
) {
  require a < trains.size, b < trains.size, a != b

  spec flagged = overlapping(trains, peak, matched, within)
  spec is_its_train = matched == a or likely_train(trains, peak.at) == a
  spec is_close = (trains[a].at - trains[b].at).abs() <= max(5, within) * second
  spec are_during = peak.start() <= trains[a].at <= trains[b].at <= peak.end()
  claim if (is_its_train and is_close) or are_during { flagged.has(a) and flagged.has(b) }
}

// Leaving off the seconds never hides an overlap. If one train really passed during the peak, and
// another did too or passed within the rule's seconds of it, both are flagged.
pub proof fn minutes_hide_no_overlap(
  trains: [Train],
  peak: Peak,
  matched: Size?,
  within: OverlapSeconds,
  a: Size,
  b: Size,
  a_passed: Time,
  b_passed: Time,
) {
  require a < trains.size, b < trains.size, a != b
  require trains[a].is_to_the_minute or trains[b].is_to_the_minute
  require may_pass_at(trains[a], a_passed), may_pass_at(trains[b], b_passed)
  require peak.start() <= a_passed <= peak.end()

  spec flagged = overlapping(trains, peak, matched, within)
  spec is_close = (a_passed - b_passed).abs() <= max(5, within) * second
  claim if is_close or peak.start() <= b_passed <= peak.end() { flagged.has(a) and flagged.has(b) }
}

// A flag keeps a pass out of the count, so none is made up. A train is named only with another, and
// only if it's near the peak, or is timed close to the peak's matched or likely train.
pub proof fn flags_have_a_cause(
  trains: [Train],
  peak: Peak,
  matched: Size?,
  within: OverlapSeconds,
  a: Size,
) {
  spec flagged = overlapping(trains, peak, matched, within)
  spec reach = within * second

  require flagged.has(a)

  claim a < trains.size and any b in flagged { b != a }
  claim peak.start() <= trains[a].at <= peak.end()
    or (any own in 0..trains.size {
      (matched == own or likely_train(trains, peak.at) == own)
        and (trains[a].at - trains[own].at).abs() <= reach
    })
    or (peak.start() - reach - minute < trains[a].at <= peak.end() + reach
      and any b in flagged { trains[b].is_to_the_minute })
}

// The trains that may have passed in the peak or within the rule's seconds of it. The list is empty
// unless there are two or more, and the time of one is too rough to say whether they overlap.
fn in_doubt(trains: [Train], peak: Peak, within: OverlapSeconds) -> List<Size> {
  claim every i in result { i < trains.size and may_be_near(trains[i], peak, within) }
  claim every i in result {
    any other in result { other != i }
  }

  claim result.is_empty() or any i in result { trains[i].is_to_the_minute }
  claim every a in 0..trains.size {
    every b in 0..trains.size {
      if a != b
          and trains[a].is_to_the_minute
          and may_be_near(trains[a], peak, within)
          and may_be_near(trains[b], peak, within) {
        result.has(a) and result.has(b)
      }
    }
  }

  var near = List<Size>()
  for i, train in trains {
    invariant every seen in 0..i { near.has(seen) == may_be_near(trains[seen], peak, within) }

    if may_be_near(train, peak, within) { near.push(i) }
  }

  if near.size >= 2 and near.any(i => trains[i].is_to_the_minute) { near } else { [] }
}

fn may_be_near(train: Train, peak: Peak, within: OverlapSeconds) -> Bool {
  train.may_pass_between(peak.start() - within * second, peak.end() + within * second)
}

// One train, any that's timed close to it, and any that's timed during the peak. The list is empty
// unless that makes two or more.
fn heard_with(trains: [Train], peak: Peak, matched: Size?, within: OverlapSeconds) -> List<Size> {
  claim result.size != 1
  claim every i in result {
    any other in result { other != i }
  }

  claim every i in result { i < trains.size }
  claim every a in 0..trains.size {
    every b in 0..trains.size {
      if a != b
          and is_heard(trains, a, peak, matched, within)
          and is_heard(trains, b, peak, matched, within) {
        result.has(a) and result.has(b)
      }
    }
  }

  claim every i in result { is_heard(trains, i, peak, matched, within) }

  var heard = List<Size>()
  for i in 0..trains.size {
    invariant every seen in 0..i {
      heard.has(seen) == is_heard(trains, seen, peak, matched, within)
    }

    if is_heard(trains, i, peak, matched, within) { heard.push(i) }
  }

  if heard.size < 2 { [] } else { heard }
}

fn is_heard(trains: [Train], i: Size, peak: Peak, matched: Size?, within: OverlapSeconds) -> Bool {
  require i < trains.size

  if peak.start() <= trains[i].at <= peak.end() { return true }
  own = trains.get(matched else return false) else return false
  are_close(own, trains[i], within)
}

// The positions of the other trains that are timed close to this one, whether or not it has a peak.
pub fn close_to(trains: [Train], train: Size, within: OverlapSeconds) -> List<Size> {
  require train < trains.size
  claim every i in 0..trains.size {
    result.has(i) == (i != train and (trains[i].at - trains[train].at).abs() <= within * second)
  }

  var close = List<Size>()
  for i, other in trains {
    if i != train and are_close(trains[train], other, within) { close.push(i) }
  }

  close
}

fn are_close(a: Train, b: Train, within: OverlapSeconds) -> Bool {
  time_between(a.at, b.at) <= within * second
}
