// Measures each peak as it has been trimmed and matched, and checks it against the rule.
import ./corrections { CorrectedRecording }
import ./overlaps
import ./recording { Peak, Reading, Train, loudest }
import ./review { Decision, Review, Trim, Verdict }
import ./rule { Rule }
import ./units { Decibels, Level, Time, WindSpeed }

pub table Flag | label: Str {
  overlap      | "Overlap"
  windy        | "Windy"
  no_wind      | "No wind reading"
  faint        | "Faint"
  gap          | "Gap"
}

// A peak as it now stands. It may turn out to be a truck and not a train's pass.
pub data Pass {
  key peak: Size,
  at: Time,
  train: Size?,
  verdict: Verdict,
  level: Level,
  background: Level,
  // The strongest in the kept readings, if any was recorded.
  wind: WindSpeed?,
  overlapping: List<Size>,
  is_windy: Bool,
  // Whether it has no wind, in a recording that has some.
  lacks_wind: Bool,
  is_faint: Bool,
  has_gap: Bool,
  meets_rule: Bool,
}

pub fn Pass.margin(self) -> Decibels { @level - @background }

pub fn Pass.is_valid(self) -> Bool { @verdict == :accepted and @meets_rule }

pub fn Pass.has_flag(self, flag: Flag) -> Bool {
  match flag {
    :overlap => not @overlapping.is_empty()
    :windy => @is_windy
    :no_wind => @lacks_wind
    :faint => @is_faint
    :gap => @has_gap
  }
}

pub fn Pass.flags(self) -> List<Flag> {
  claim every flag: Flag { result.has(flag) == @has_flag(flag) }

  Flag.all.filter(flag => @has_flag(flag))
}

pub fn kept(peak: Peak, trim: Trim) -> [Reading] {
  require trim.last < peak.readings.size

  peak.readings[trim.first..trim.last + 1]
}

// Whether a trim has left its loudest reading at a cut, with a louder one just outside. The level
// is then that of the cut, and not of any sound's peak.
pub fn is_cut_on_slope(peak: Peak, trim: Trim) -> Bool {
  require trim.last < peak.readings.size
  spec all = peak.readings
  spec top = loudest(all[trim.first..trim.last + 1]).level
  claim result
    == ((trim.first > 0 and top == all[trim.first].level < all[trim.first - 1].level)
      or (trim.last + 1 < all.size and top == all[trim.last].level < all[trim.last + 1].level))

  level = loudest(kept(peak, trim)).level
  [(trim.first, trim.first - 1), (trim.last, trim.last + 1)].any(((edge, outside)) => {
    peak.readings[edge].level == level
      and peak.readings.get(outside) is some(next)
      and next.level > level
  })
}

fn strongest_wind(readings: [Reading]) -> WindSpeed? {
  claim every reading in readings {
    if reading.wind is some(wind) { result is some(strongest) and wind <= strongest }
  }

  claim result is none or any reading in readings { reading.wind == result }

  var strongest: WindSpeed? = none
  for reading in readings {
    wind = reading.wind else continue
    if strongest is some(most) and most >= wind { continue }
    strongest = wind
  }

  strongest
}

pub fn assess(
  position: Size,
  peak: Peak,
  decision: Decision,
  trains: [Train],
  any_peak_has_wind: Bool,
  rule: Rule,
) -> Pass {
  require decision.trim.last < peak.readings.size
  spec readings = peak.readings[decision.trim.first..decision.trim.last + 1]

  claim result.peak == position and result.at == peak.at and result.background == peak.background
  claim result.train == decision.train and result.verdict == decision.verdict

  // The level is that of the loudest reading that's kept.
  claim any reading in readings { reading.level == result.level }
  claim every reading in readings { reading.level <= result.level }

  // The wind is the strongest that's kept, and is missing only if none of those readings has any.
  claim result.wind is none or any reading in readings { reading.wind == result.wind }
  claim every reading in readings {
    if reading.wind is some(wind) { result.wind is some(strongest) and wind <= strongest }
  }

  // Neither the verdict nor the trim has a say in which trains are flagged.
  claim result.overlapping == overlaps.in_peak(trains, peak, decision.train, rule.overlap_seconds)

  spec is_calm = every reading in readings {
    if reading.wind is some(wind) { wind <= rule.most_wind }
  }

  spec is_unmeasured = any_peak_has_wind and every reading in readings { reading.wind is none }
  spec is_wind_allowed = is_calm and (not is_unmeasured or rule.counts_unmeasured_wind)
  spec stands_out = result.level - peak.background >= rule.least_margin
  spec is_alone = result.overlapping.is_empty()
  claim result.flags().has(:overlap) == not is_alone
  claim result.flags().has(:windy) == not is_calm and result.is_windy == not is_calm
  claim result.flags().has(:no_wind) == is_unmeasured and result.lacks_wind == is_unmeasured
  claim result.flags().has(:faint) == not stands_out and result.is_faint == not stands_out
  claim result.flags().has(:gap) == peak.has_gap
  claim result.margin() == result.level - peak.background
  claim result.meets_rule
    == (is_wind_allowed and stands_out and not peak.has_gap and (is_alone or rule.counts_overlaps))
  claim result.is_valid()
    == (decision.verdict == :accepted
      and is_wind_allowed
      and stands_out
      and not peak.has_gap
      and (is_alone or rule.counts_overlaps))

  // No pass is kept out of the count without a flag to say why.
  claim result.meets_rule or not result.flags().is_empty()

  level = loudest(kept(peak, decision.trim)).level
  wind = strongest_wind(kept(peak, decision.trim))
  overlapping = overlaps.in_peak(trains, peak, decision.train, rule.overlap_seconds)
  is_windy = wind is some(speed) and speed > rule.most_wind
  lacks_wind = any_peak_has_wind and wind is none
  may_be_windy = lacks_wind and not rule.counts_unmeasured_wind
  is_faint = level - peak.background < rule.least_margin
  is_mixed = not overlapping.is_empty() and not rule.counts_overlaps

  Pass {
    peak: position,
    at: peak.at,
    train: decision.train,
    verdict: decision.verdict,
    level,
    background: peak.background,
    wind,
    overlapping,
    is_windy,
    lacks_wind,
    is_faint,
    has_gap: peak.has_gap,
    meets_rule: not (is_windy or may_be_windy or is_faint or is_mixed or peak.has_gap),
  }
}

pub fn assess_all(recording: CorrectedRecording, review: Review) -> List<Pass> {
  require review.fits(recording)
  claim result.size == recording.peaks.size
  claim every i in 0..result.size {
    result[i] == assess(
      i,
      recording.peaks[i],
      review.decisions[i],
      recording.trains,
      recording.has_wind(),
      review.rule,
    )
  }

  has_wind = recording.has_wind()
  List.filled_by(recording.peaks.size, i => {
    assess(i, recording.peaks[i], review.decisions[i], recording.trains, has_wind, review.rule)
  })
}
