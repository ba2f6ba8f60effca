// Finds the trains that may overlap in a peak. There are two rules, and each flags trains only if
// it finds two or more:
//
// - By their times as given: those that are timed during the peak, or close to the peak's train.
// - By a rough time: those that may have passed near the peak, if one is timed only to the minute.
import ./recording { Peak, Train, may_pass_at }
import ./rule { OverlapSeconds }
import ./timetable { likely_train }
import ./units { Time, minute, second, time_between }

// The positions of the trains that either rule flags. The first is tried with both the peak's
// matched train and its likely one, so that rematching can't hide an overlap. A trim makes no
// difference either.
pub fn in_peak(trains: [Train], peak: Peak, matched: Size?, within: OverlapSeconds) -> List<Size> {
  claim every i: Size {
    result.has(i)
      == (by_given_times(trains, peak, matched, within).has(i)
        or by_given_times(trains, peak, likely_train(trains, peak.at), within).has(i)
        or by_rough_times(trains, peak, within).has(i))
  }

  likely = likely_train(trains, peak.at)
  around_match = by_given_times(trains, peak, matched, within)

  // This runs for every peak after each change, and most are matched to their likely train.
  around_likely: List<Size> = if likely == matched {
    []
  } else {
    by_given_times(trains, peak, likely, within)
  }

  rough = by_rough_times(trains, peak, within)
  if around_match.is_empty() and around_likely.is_empty() and rough.is_empty() { return [] }
  positions_where(trains, i => around_match.has(i) or around_likely.has(i) or rough.has(i))
}

// `own` is the train that the peak is taken to be, if any.
fn by_given_times(trains: [Train], peak: Peak, own: Size?, within: OverlapSeconds) -> List<Size> {
  claim every i in result {
    any other in result { other != i }
  }

  claim every i in result { i < trains.size }
  claim every a in 0..trains.size {
    every b in 0..trains.size {
      if a != b
          and is_during_or_close(trains, a, peak, own, within)
          and is_during_or_close(trains, b, peak, own, within) {
        result.has(a) and result.has(b)
      }
    }
  }

  claim every i in result { is_during_or_close(trains, i, peak, own, within) }

  found = positions_where(trains, i => is_during_or_close(trains, i, peak, own, within))
  if found.size >= 2 { found } else { [] }
}

fn is_during_or_close(
  trains: [Train],
  i: Size,
  peak: Peak,
  own: Size?,
  within: OverlapSeconds,
) -> Bool {
  require i < trains.size

  if peak.start() <= trains[i].at <= peak.end() { return true }
  own_train = trains.get(own else return false) else return false
  are_close(own_train, trains[i], within)
}

fn are_close(a: Train, b: Train, within: OverlapSeconds) -> Bool {
  time_between(a.at, b.at) <= within * second
}

// A time to the minute is too rough to say whether its train overlapped the others near the peak.
fn by_rough_times(trains: [Train], peak: Peak, within: OverlapSeconds) -> List<Size> {
  claim every i in result { i < trains.size and may_be_near(trains[i], peak, within) }
  claim every i in result {
    any other in result { other != i }
  }

  claim result.is_empty() or any i in result { trains[i].is_to_the_minute }
  claim every a in 0..trains.size {
    every b in 0..trains.size {
      if a != b
          and trains[a].is_to_the_minute
          and may_be_near(trains[a], peak, within)
          and may_be_near(trains[b], peak, within) {
        result.has(a) and result.has(b)
      }
    }
  }

  found = positions_where(trains, i => may_be_near(trains[i], peak, within))
  if found.size >= 2 and found.any(i => trains[i].is_to_the_minute) { found } else { [] }
}

// Whether it may have passed in the peak, or within the rule's seconds of it.
fn may_be_near(train: Train, peak: Peak, within: OverlapSeconds) -> Bool {
  train.may_pass_between(peak.start() - within * second, peak.end() + within * second)
}

// The positions of the other trains that are timed close to this one, whether or not it has a peak.
pub fn close_to(trains: [Train], train: Size, within: OverlapSeconds) -> List<Size> {
  require train < trains.size
  claim every i in 0..trains.size {
    result.has(i) == (i != train and (trains[i].at - trains[train].at).abs() <= within * second)
  }

  positions_where(trains, i => i != train and are_close(trains[train], trains[i], within))
}

fn positions_where(trains: [Train], is_wanted: pure fn(Size) -> Bool) -> List<Size> {
  var found = List<Size>()
  for i in 0..trains.size {
    invariant every seen: Size { found.has(seen) == (seen < i and is_wanted(seen)) }

    if is_wanted(i) { found.push(i) }
  }

  found
}

// A train that's timed within the rule's seconds of a peak's matched or likely train is flagged,
// and that's never less than five. So are any two trains that are timed during the peak.
pub proof fn overlaps_are_always_flagged(
  trains: [Train],
  peak: Peak,
  matched: Size?,
  within: OverlapSeconds,
  a: Size,
  b: Size,
) {
  require a < trains.size, b < trains.size, a != b

  spec flagged = in_peak(trains, peak, matched, within)
  spec is_its_train = matched == a or likely_train(trains, peak.at) == a
  spec is_close = (trains[a].at - trains[b].at).abs() <= max(5, within) * second
  spec are_during = peak.start() <= trains[a].at <= trains[b].at <= peak.end()
  claim if (is_its_train and is_close) or are_during { flagged.has(a) and flagged.has(b) }
}

// Leaving off the seconds never hides an overlap. If one train really passed during the peak, and
// another did too or passed within the rule's seconds of it, both are flagged.
pub proof fn minutes_hide_no_overlap(
  trains: [Train],
  peak: Peak,
  matched: Size?,
  within: OverlapSeconds,
  a: Size,
  b: Size,
  a_passed: Time,
  b_passed: Time,
) {
  require a < trains.size, b < trains.size, a != b
  require trains[a].is_to_the_minute or trains[b].is_to_the_minute
  require may_pass_at(trains[a], a_passed), may_pass_at(trains[b], b_passed)
  require peak.start() <= a_passed <= peak.end()

  spec flagged = in_peak(trains, peak, matched, within)
  spec is_close = (a_passed - b_passed).abs() <= max(5, within) * second
  claim if is_close or peak.start() <= b_passed <= peak.end() { flagged.has(a) and flagged.has(b) }
}

// A flag keeps a pass out of the count, so none is made up. A train is named only with another, and
// only if it's near the peak, or is timed close to the peak's matched or likely train.
pub proof fn flags_have_a_cause(
  trains: [Train],
  peak: Peak,
  matched: Size?,
  within: OverlapSeconds,
  a: Size,
) {
  spec flagged = in_peak(trains, peak, matched, within)
  spec reach = within * second

  require flagged.has(a)

  claim a < trains.size and any b in flagged { b != a }
  claim peak.start() <= trains[a].at <= peak.end()
    or (any own in 0..trains.size {
      (matched == own or likely_train(trains, peak.at) == own)
        and (trains[a].at - trains[own].at).abs() <= reach
    })
    or (peak.start() - reach - minute < trains[a].at <= peak.end() + reach
      and any b in flagged { trains[b].is_to_the_minute })
}
