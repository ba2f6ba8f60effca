// The record of what a result rests on and what was left out, as rows for a table or a file.
import csv
import fields
import ./energy
import ./notes
import ./outcome { Outcome, Standing }
import ./passes { Pass }
import ./recording { Recording }
import ./review { Review }
import ./rule { Rule }
import ./units { Level, WindSpeed, clock }
import ./wording

pub data Row {
  peak: Int,
  time: Text,
  train: Text,
  direction: Text,
  level: Level,
  background: Level,
  wind: WindSpeed?,
  standing: Standing,
  // Its percentage of the energy, if it's one of those that are averaged.
  share: F64?,
  notes: Text,
}

pub Row is fields.Fields

// There's a row for each peak. guarantees.stet ties their standings and shares to the result.
pub fn rows(recording: Recording, review: Review, passes: [Pass], outcome: Outcome) -> List<Row> {
  claim result.size == passes.size
  claim every i, pass in passes { describes(result[i], pass, recording, review, outcome) }

  averaged = outcome.averaged.map(pass => pass.level)
  passes.map(pass => Row {
    peak: pass.peak,
    time: clock(pass.at),
    train: wording.train_name(recording.trains, pass.train),
    direction: direction_of(recording, pass) else "",
    level: pass.level,
    background: pass.background,
    wind: pass.wind,
    standing: outcome.standing(pass),
    share: if outcome.is_averaged(pass) { energy.share(pass.level, averaged) } else { none },
    notes: notes_on(recording, review, pass),
  })
}

spec fn describes(
  row: Row,
  pass: Pass,
  recording: Recording,
  review: Review,
  outcome: Outcome,
) -> Bool {
  peak = recording.peaks.get(pass.peak) else return false
  decision = review.decisions.get(pass.peak) else return false
  names_its_train = match pass.train {
    some(i) => recording.trains.get(i) is some(train)
      and row.train == train.name
      and row.direction == (train.direction?.label else "")
    none => row.train == "No train" and row.direction == ""
  }

  row.peak == pass.peak
    and row.time == clock(pass.at)
    and names_its_train
    and (row.level, row.background, row.wind) == (pass.level, pass.background, pass.wind)
    and row.standing == outcome.standing(pass)
    and (row.share is not none) == outcome.is_averaged(pass)
    and (if row.share is some(share) {
      identical(share, energy.share(pass.level, outcome.averaged.map(each => each.level)))
    })
    and decision.trim.last < peak.readings.size
    and row.notes == notes.in_words(
      notes.on(pass, peak, decision.trim, recording.trains),
      pass,
      recording.trains,
    )
}

fn direction_of(recording: Recording, pass: Pass) -> Text? {
  recording.trains[try pass.train].direction?.label
}

fn notes_on(recording: Recording, review: Review, pass: Pass) -> Text {
  trim = review.decisions[pass.peak].trim
  found = notes.on(pass, recording.peaks[pass.peak], trim, recording.trains)
  notes.in_words(found, pass, recording.trains)
}

pub fn summary(outcome: Outcome, rule: Rule) -> Text {
  claim match outcome.finding {
    :too_few => result.starts_with("No result")
    :provisional(level) => result.starts_with("Provisional, {level} dB")
    :final(level) => result.starts_with("Final, {level} dB")
  }

  match outcome.finding {
    :too_few => "No result, with {outcome.counted.size} of {rule.passes_needed} valid passes"
    :provisional(level) => "Provisional, {level} dB, with earlier peaks still to review"
    :final(level) =>
      "Final, {level} dB, {wording.against_limit(level, rule.limit).replace("At", "at")}"
  }
}

const headings: List<Text> = [
  "Time",
  "Train",
  "Direction",
  "Level (dB)",
  "Background (dB)",
  "Wind (m/s)",
  "Standing",
  "Share of energy (%)",
  "Notes",
]

pub fn to_csv(
  title: Str,
  recording: Recording,
  outcome: Outcome,
  rule: Rule,
  all_rows: [Row],
) -> Text {
  var out = csv.Writer.for_people(',')
  out.write_row(["Site", title])
  out.write_row(["Result", summary(outcome, rule)])
  out.write_row([
    "Rule",
    "{wording.method(rule)}. {wording.conditions(rule, recording).join(". ")}.",
  ])
  out.write_row(headings)
  for row in all_rows {
    out.write_row([
      row.time,
      row.train,
      row.direction,
      "{row.level}",
      "{row.background}",
      row.wind?.text() else "",
      row.standing.label,
      row.share?.to_fixed(1) else "",
      row.notes,
    ])
  }

  // Without the byte-order mark, Excel would garble Japanese names.
  "\u{feff}{out.take_text()}"
}
