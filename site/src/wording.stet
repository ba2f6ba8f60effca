// Puts the rule, the corrections and the result into words.
import ./corrections { Change, CorrectedRecording, Correction, TrainId, additions }
import ./outcome { Outcome }
import ./passes { Pass }
import ./recording { Train }
import ./review { Effect }
import ./rule { Rule }
import ./units { Level, Time, clock, length_text, second }

pub fn train_name(trains: [Train], train: Size?) -> Text {
  trains[train else return "No train"].name
}

pub fn train_names(trains: [Train], positions: [Size]) -> Text {
  positions.map(train => trains[train].name).join(", ")
}

// When a train is timed, as seen from a peak.
pub fn timing(train: Train, peak_at: Time) -> Text {
  apart = train.time_from(peak_at)
  if apart < second / 2 { return "on time" }
  "{length_text(apart)} {if train.at < peak_at { "before" } else { "after" }}"
}

pub fn overlap(trains: [Train], pass: Pass) -> Text {
  names = pass.overlapping.map(train => trains[train].name).join(" and ")
  if pass.overlapping.any(train => trains[train].is_to_the_minute) {
    return "{names} may overlap, as a time is given only to the minute"
  }

  "{names} overlap"
}

// It's empty for a train that's timed as it was listed.
pub fn origin(train: Train) -> Text {
  match train.origin {
    :as_listed => ""
    :moved(listed_at) => "Listed at {clock(listed_at)}, corrected to {clock(train.at)}"
    :added => "{train.name} was added, at {clock(train.at)}"
  }
}

// `listed` has the trains as they were loaded.
pub fn correction(change: Change, listed: [Train], all: [Correction]) -> Text {
  match change {
    :shift(shift) => {
      way = if shift.seconds < 0 { "earlier" } else { "later" }
      which = if shift.from is some(from) { ", if listed at or after {clock(from)}" } else { "" }
      "Shifted {shift.direction?.name else "all"} trains {shift.seconds.abs()} s {way}{which}"
    }
    :real_time(train, at) => "Gave {identify(train, listed, all)} the real time {clock(at)}"
    :add(addition) => {
      direction = if addition.direction is some(known) { " ({known.name})" } else { "" }
      "Added {addition.name}{direction} at {clock(addition.at)}"
    }
    :cancel(train) => "Cancelled {identify(train, listed, all)}"
  }
}

// Two trains may share a name, so its first time is given too.
fn identify(train: TrainId, listed: [Train], all: [Correction]) -> Text {
  match train {
    :listed(position) => "{listed[position].name} (listed at {clock(listed[position].at)})"
    :added(number) => {
      addition = additions(all).first_where(it => it.number == number)
        else panic("a train's corrections are removed with it")
      "{addition.name} (added at {clock(addition.at)})"
    }
  }
}

pub fn effect(effect: Effect) -> Text {
  "{effect.rematched.with_noun("peak", "peaks")} will change train, and {effect.reopened} will reopen."
}

pub fn method(rule: Rule) -> Text { "{averaging(rule)}{rounding(rule)}" }

pub fn rounding(rule: Rule) -> Str {
  if rule.rounds_to_whole { ", rounded to a whole decibel" } else { "" }
}

fn averaging(rule: Rule) -> Text {
  if rule.passes_needed == 1 { return "The level of the first valid pass" }
  passes = "the first {rule.passes_needed} valid passes"
  if rule.loudest_averaged == rule.passes_needed { return "The energy mean of {passes}" }
  if rule.loudest_averaged == 1 { return "The loudest of {passes}" }
  "The energy mean of the loudest {rule.loudest_averaged} of {passes}"
}

pub fn conditions(rule: Rule, recording: CorrectedRecording) -> List<Text> {
  var all: List<Text> = ["At least {rule.least_margin} dB above the background"]
  if recording.has_wind() {
    all.push("Wind of at most {rule.most_wind} m/s")
    all.push("Passes with no wind reading {treatment(rule.counts_unmeasured_wind)}")
  } else {
    all.push("Wind wasn't recorded at any peak")
  }

  all.push("Trains within {rule.overlap_seconds} s overlap, and {treatment(rule.counts_overlaps)}")
  all
}

fn treatment(do_count: Bool) -> Str {
  if do_count { "are flagged, but count" } else { "don't count" }
}

// The figure for a level that was worked out under this rule, which has no tenths if it was
// rounded.
pub fn site_level(level: Level, rule: Rule) -> Text {
  claim rule.rounds_to_whole or result == "{level}"
  claim if rule.rounds_to_whole {
    result.to_int() is some(whole) and 10 * whole <= level.units < 10 * whole + 10
  }

  if rule.rounds_to_whole { "{level.units / 10}" } else { "{level}" }
}

pub fn against_limit(level: Level, limit: Level) -> Text {
  if level > limit { return "{level - limit} dB over the {limit} dB limit" }
  if level < limit { return "{limit - level} dB under the {limit} dB limit" }
  "At the {limit} dB limit"
}

// Says which passes a change took out of the count and brought in, and what became of the level.
pub fn changes(
  before: Outcome,
  rule_before: Rule,
  trains_before: [Train],
  after: Outcome,
  trains: [Train],
) -> Text {
  var sentences = List<Text>()
  if subject(missing_from(after, before.counted), trains_before) is some((who, is_one)) {
    sentences.push("{who} no longer {if is_one { "counts" } else { "count" }}.")
  }

  if subject(missing_from(before, after.counted), trains) is some((who, is_one)) {
    sentences.push("{who} now {if is_one { "counts" } else { "count" }}.")
  }

  match (before.finding.level(), after.finding.level()) {
    (some(_), none) => sentences.push("The level is withdrawn.")
    (some(was), some(now)) if was != now =>
      sentences.push("The level was {site_level(was, rule_before)} dB.")
    else => {}
  }

  sentences.join(" ")
}

fn missing_from(outcome: Outcome, passes: [Pass]) -> List<Pass> {
  passes.filter(pass => not outcome.counted.any(other => other.peak == pass.peak))
}

fn subject(passes: [Pass], trains: [Train]) -> (Text, Bool)? {
  first = try passes.first()
  if passes.size > 1 { return ("{passes.size} passes", false) }
  ("{train_name(trains, first.train)} at {clock(first.at)}", true)
}

expect method(Rule {}) == "The energy mean of the loudest 10 of the first 20 valid passes"
expect method(Rule { loudest_averaged: 20 }) == "The energy mean of the first 20 valid passes"
expect method(Rule { loudest_averaged: 1 }) == "The loudest of the first 20 valid passes"
expect against_limit(70.1, 70.0) == "0.1 dB over the 70.0 dB limit"
expect against_limit(70.0, 70.0) == "At the 70.0 dB limit"
expect against_limit(68.5, 75.0) == "6.5 dB under the 75.0 dB limit"
