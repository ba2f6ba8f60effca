import ./fixtures { peak_from, trains_at }
import ./review { untrimmed }

fn accepted(
  peak: Peak,
  trim: Trim? = none,
  trains: List<Int> = [100],
  any_peak_has_wind: Bool = true,
  rule: Rule = Rule {},
) -> Pass {
  decision = Decision { train: 0, trim: trim else untrimmed(peak), verdict: :accepted }
  assess(0, peak, decision, trains_at(trains), any_peak_has_wind, rule)
}

test "trimming off a crow and a gust leaves the train's own level and wind" {
  var peak = peak_from(100, [60.0, 71.5, 60.0, 80.0])
  peak.readings[3].wind = 9.0
  whole = accepted(peak)
  expect (whole.level, whole.wind, whole.flags()) == (80.0, 9.0, [:windy])
  expect not whole.is_valid()

  trimmed = accepted(peak, trim: Trim { first: 0, last: 2 })
  expect (trimmed.level, trimmed.wind, trimmed.margin()) == (71.5, 2.0, 26.5)
  expect trimmed.is_valid()
}

test "a pass that's just on the rule's thresholds is valid" {
  expect accepted(peak_from(100, [55.0], wind: 5.0)).is_valid()
  expect accepted(peak_from(100, [54.9], wind: 5.0)).flags() == [:faint]
  expect accepted(peak_from(100, [55.0], wind: 5.1)).flags() == [:windy]
}

test "a pass with no wind readings is valid if no peak has any, or if the rule lets it count" {
  peak = peak_from(100, [70.0], wind: none)
  rule = Rule { counts_unmeasured_wind: each(false, true) }
  alone = accepted(peak, any_peak_has_wind: false, rule: rule)
  expect alone.is_valid() and alone.flags() == []

  among_others = accepted(peak, rule: rule)
  expect among_others.flags() == [:no_wind]
  expect among_others.is_valid() == rule.counts_unmeasured_wind
}

test "a pass with a gap isn't valid" {
  expect not accepted(Peak { ..peak_from(100, [70.0]), has_gap: true }).is_valid()
}

test "an overlap is flagged through any trim, even if the rule lets it count" {
  peak = peak_from(100, List.filled(21, 70.0))
  rule = Rule { counts_overlaps: each(false, true) }
  pass = accepted(peak, trim: Trim { first: 0, last: each(0, 20) }, trains: [100, 120], rule: rule)
  expect pass.flags() == [:overlap]
  expect pass.is_valid() == rule.counts_overlaps
}

test "a cut on a slope is noticed, and one between two sounds isn't" {
  peak = peak_from(100, [60.0, 72.0, 65.0, 80.0, 70.0])
  expect is_cut_on_slope(peak, Trim { first: 0, last: 0 })
  expect is_cut_on_slope(peak, Trim { first: 4, last: 4 })
  expect not is_cut_on_slope(peak, Trim { first: 0, last: 2 })
  expect not is_cut_on_slope(peak, untrimmed(peak))
}
