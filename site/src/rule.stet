// The engineers' own rule for which passes count, and how many.
import json { Json }
import ./units { Decibels, Level, WindSpeed }

pub type PassCount = Int where 1 <= it <= 1000, "Give a whole number from 1 to 1,000."
pub type Margin = Decibels where 0 <= it <= 60, "Give a margin from 0 to 60 dB."

// A 400 m train takes five seconds to go by at full speed, so trains that are timed that close
// always overlap, and no rule can say otherwise.
pub const least_overlap_seconds = 5

pub type OverlapSeconds = Int
  where least_overlap_seconds <= it <= 300, "Give a whole number of seconds from 5 to 300."

// The defaults follow Japan's practice for the Shinkansen, which is to average the louder half of
// 20 passes in a row, and to allow 70 dB where people live.
pub data Rule {
  passes_needed: PassCount = 20,
  loudest_averaged: PassCount = 10,
  least_margin: Margin = 10.0,
  most_wind: WindSpeed = 5.0,
  overlap_seconds: OverlapSeconds = 10,
  // Overlapping trains are flagged either way.
  counts_overlaps: Bool = false,
  // A pass with no wind reading is flagged either way too.
  counts_unmeasured_wind: Bool = false,
  limit: Level = 70.0,
  // Whether the site's level is rounded to a whole decibel, and not to a tenth.
  rounds_to_whole: Bool = false,
} where loudest_averaged <= passes_needed

pub Rule is Json {
  version = 2

  fn upgrade(take old: RuleV1) -> Rule {
    Rule {
      passes_needed: old.passes_needed,
      loudest_averaged: old.loudest_averaged,
      least_margin: old.least_margin,
      most_wind: old.most_wind,
      overlap_seconds: old.overlap_seconds,
      counts_overlaps: old.counts_overlaps,
      counts_unmeasured_wind: true,
      limit: old.limit,
      rounds_to_whole: false,
    }
  }
}

// A rule that was saved in this form always let a pass with no wind reading count.
data RuleV1 {
  passes_needed: PassCount = 20,
  loudest_averaged: PassCount = 10,
  least_margin: Margin = 10.0,
  most_wind: WindSpeed = 5.0,
  overlap_seconds: OverlapSeconds = 10,
  counts_overlaps: Bool = false,
  limit: Level = 70.0,
} where loudest_averaged <= passes_needed

pub RuleV1 is Json
