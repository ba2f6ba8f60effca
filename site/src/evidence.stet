// The record of what a result rests on and what was left out, as rows for a table or a file.
import csv
import fields
import ./energy
import ./outcome { Outcome, Standing }
import ./passes { Pass, is_cut_on_slope, kept }
import ./recording { Recording, loudest }
import ./review { Review, untrimmed }
import ./rule { Rule }
import ./timetable
import ./units { Level, WindSpeed, clock, clock_with_tenths }
import ./wording

pub data Row {
  peak: Int,
  time: Text,
  train: Text,
  direction: Text,
  level: Level,
  background: Level,
  wind: WindSpeed?,
  standing: Standing,
  // Its percentage of the energy, if it's one of those that are averaged.
  share: F64?,
  notes: Text,
}

pub Row is fields.Fields

pub fn rows(recording: Recording, review: Review, passes: [Pass], outcome: Outcome) -> List<Row> {
  averaged = outcome.averaged.map(pass => pass.level)
  passes.map(pass => Row {
    peak: pass.peak,
    time: clock(pass.at),
    train: wording.train_name(recording.trains, pass.train),
    direction: direction_of(recording, pass) else "",
    level: pass.level,
    background: pass.background,
    wind: pass.wind,
    standing: outcome.standing(pass),
    share: if outcome.is_averaged(pass) { energy.share(pass.level, averaged) } else { none },
    notes: notes_on(recording, review, pass).join(". "),
  })
}

fn direction_of(recording: Recording, pass: Pass) -> Text? {
  recording.trains[try pass.train].direction?.label
}

// Everything that was flagged or changed by hand, so that someone else could check it.
fn notes_on(recording: Recording, review: Review, pass: Pass) -> List<Text> {
  var notes = List<Text>()
  if pass.verdict is :rejected(rejection) {
    notes.push(if rejection.reason == :other { rejection.note } else { rejection.reason.label })
  }

  for flag in pass.flags() {
    notes.push(if flag == :overlap { wording.overlap(recording.trains, pass) } else { flag.label })
  }

  likely = timetable.likely_train(recording.trains, pass.at)
  if pass.train != likely {
    notes.push(
      if likely is none {
        "Matched by hand"
      } else {
        "Rematched from {wording.train_name(recording.trains, likely)}"
      }
    )
  }

  peak = recording.peaks[pass.peak]
  trim = review.decisions[pass.peak].trim
  if trim != untrimmed(peak) {
    inside = kept(peak, trim)
    span = "{clock_with_tenths(inside[0].at)}–{clock_with_tenths(inside[inside.size - 1].at)}"
    notes.push("Trimmed to {span}, from {loudest(peak.readings).level} dB")
    if is_cut_on_slope(peak, trim) { notes.push("Still rising at the cut") }
  }

  notes
}

pub fn summary(outcome: Outcome, rule: Rule) -> Text {
  match outcome.finding {
    :too_few => "No result, with {outcome.counted.size} of {rule.passes_needed} valid passes"
    :provisional(level) => "Provisional, {level} dB, with earlier peaks still to review"
    :final(level) =>
      "Final, {level} dB, {wording.against_limit(level, rule.limit).replace("At", "at")}"
  }
}

const headings: List<Text> = [
  "Time",
  "Train",
  "Direction",
  "Level (dB)",
  "Background (dB)",
  "Wind (m/s)",
  "Standing",
  "Share of energy (%)",
  "Notes",
]

pub fn to_csv(title: Str, outcome: Outcome, rule: Rule, all_rows: [Row]) -> Text {
  var out = csv.Writer.for_people(',')
  out.write_row(["Site", title])
  out.write_row(["Result", summary(outcome, rule)])
  out.write_row(["Rule", "{wording.method(rule)}. {wording.conditions(rule).join(". ")}."])
  out.write_row(headings)
  for row in all_rows {
    out.write_row([
      row.time,
      row.train,
      row.direction,
      "{row.level}",
      "{row.background}",
      row.wind?.text() else "",
      row.standing.label,
      row.share?.to_fixed(1) else "",
      row.notes,
    ])
  }

  // Without the byte-order mark, Excel would garble Japanese names.
  "\u{feff}{out.take_text()}"
}
