// The record of what a result rests on and what was left out, as rows for a table or a file.
import csv
import fields
import ./corrections { CorrectedRecording, Correction }
import ./energy
import ./notes
import ./outcome { Outcome, Standing }
import ./passes { Pass }
import ./recording { Train }
import ./review { Review }
import ./rule { Rule }
import ./train_report { Status, has_no_peak }
import ./units { Level, WindSpeed, clock }
import ./wording

pub data Row {
  peak: Int,
  time: Text,
  train: Text,
  direction: Text,
  level: Level,
  background: Level,
  wind: WindSpeed?,
  standing: Standing,
  // Its percentage of the energy, if it's one of those that are averaged.
  share: F64?,
  notes: Text,
}

pub Row is fields.Fields

// There's a row for each peak. guarantees.stet ties their standings and shares to the result.
pub fn rows(
  recording: CorrectedRecording,
  review: Review,
  passes: [Pass],
  outcome: Outcome,
) -> List<Row> {
  claim result.size == passes.size
  claim every i, pass in passes { describes(result[i], pass, recording, review, outcome) }

  averaged = outcome.averaged.map(pass => pass.level)
  passes.map(pass => Row {
    peak: pass.peak,
    time: clock(pass.at),
    train: wording.train_name(recording.trains, pass.train),
    direction: direction_of(recording, pass) else "",
    level: pass.level,
    background: pass.background,
    wind: pass.wind,
    standing: outcome.standing(pass),
    share: if outcome.is_averaged(pass) { energy.share(pass.level, averaged) } else { none },
    notes: notes_on(recording, review, pass),
  })
}

spec fn describes(
  row: Row,
  pass: Pass,
  recording: CorrectedRecording,
  review: Review,
  outcome: Outcome,
) -> Bool {
  peak = recording.peaks.get(pass.peak) else return false
  decision = review.decisions.get(pass.peak) else return false
  names_its_train = match pass.train {
    some(i) => recording.trains.get(i) is some(train)
      and row.train == train.name
      and row.direction == (train.direction?.label else "")
    none => row.train == "No train" and row.direction == ""
  }

  row.peak == pass.peak
    and row.time == clock(pass.at)
    and names_its_train
    and (row.level, row.background, row.wind) == (pass.level, pass.background, pass.wind)
    and row.standing == outcome.standing(pass)
    and (row.share is not none) == outcome.is_averaged(pass)
    and (if row.share is some(share) {
      identical(share, energy.share(pass.level, outcome.averaged.map(each => each.level)))
    })
    and decision.trim.last < peak.readings.size
    and row.notes == notes.in_words(
      notes.on(pass, peak, decision.trim, recording.trains),
      pass,
      recording.trains,
    )
}

fn direction_of(recording: CorrectedRecording, pass: Pass) -> Text? {
  recording.trains[try pass.train].direction?.label
}

fn notes_on(recording: CorrectedRecording, review: Review, pass: Pass) -> Text {
  trim = review.decisions[pass.peak].trim
  found = notes.on(pass, recording.peaks[pass.peak], trim, recording.trains)
  notes.in_words(found, pass, recording.trains)
}

// A train that may have passed during the readings, but that no peak is matched to.
pub data TrainRow { position: Size, time: Text, train: Text, direction: Text, notes: Text }

pub TrainRow is fields.Fields

// guarantees.stet ties these to the Trains screen.
pub fn trains_with_no_peak(recording: CorrectedRecording, passes: [Pass]) -> List<TrainRow> {
  spec trains = recording.trains
  claim every row in result {
    trains.get(row.position) is some(train)
      and row.time == clock(train.at)
      and row.train == train.name
      and row.direction == (train.direction?.label else "")
      and row.notes == wording.origin(train)
  }

  claim every i in 0..trains.size {
    (any row in result { row.position == i }) == has_no_peak(i, recording, passes)
  }

  claim every i in 1..result.size {
    trains[result[i - 1].position].at <= trains[result[i].position].at
  }

  List<Size>
    .filled_by(recording.trains.size, i => i)
    .filter(i => has_no_peak(i, recording, passes))
    .sorted_by(i => recording.trains[i].at)
    .map(i => {
      train = recording.trains[i]
      TrainRow {
        position: i,
        time: clock(train.at),
        train: train.name,
        direction: train.direction?.label else "",
        notes: wording.origin(train),
      }
    })
}

pub data CorrectionRow { position: Size, change: Text, reason: Text }

pub CorrectionRow is fields.Fields

// `listed` has the trains as they were loaded.
pub fn correction_rows(listed: [Train], all: [Correction]) -> List<CorrectionRow> {
  claim result.size == all.size
  claim every i, row in result {
    row.position == i
      and row.change == wording.correction(all[i].change, listed, all)
      and row.reason == all[i].reason
  }

  List.filled_by(all.size, i => CorrectionRow {
    position: i,
    change: wording.correction(all[i].change, listed, all),
    reason: all[i].reason,
  })
}

pub fn summary(outcome: Outcome, rule: Rule) -> Text {
  claim match outcome.finding {
    :too_few => result.starts_with("No result")
    :provisional(level) => result.starts_with("Provisional, {wording.site_level(level, rule)} dB")
    :final(level) => result.starts_with("Final, {wording.site_level(level, rule)} dB")
  }

  match outcome.finding {
    :too_few => "No result, with {outcome.counted.size} of {rule.passes_needed} valid passes"
    :provisional(level) =>
      "Provisional, {wording.site_level(level, rule)} dB, with earlier peaks still to review"
    :final(level) => "Final, {wording.site_level(level, rule)} dB, {wording.against_limit(level, rule.limit).replace("At", "at")}"
  }
}

const headings: List<Text> = [
  "Time",
  "Train",
  "Direction",
  "Level (dB)",
  "Background (dB)",
  "Wind (m/s)",
  "Standing",
  "Share of energy (%)",
  "Notes",
]

pub fn to_csv(
  title: Str,
  recording: CorrectedRecording,
  outcome: Outcome,
  rule: Rule,
  corrections: [CorrectionRow],
  all_rows: [Row],
  unheard: [TrainRow],
) -> Text {
  var out = csv.Writer.for_people(',')
  out.write_row(["Site", title])
  out.write_row(["Result", summary(outcome, rule)])
  out.write_row([
    "Rule",
    "{wording.method(rule)}. {wording.conditions(rule, recording).join(". ")}.",
  ])
  for row in corrections { out.write_row(["Correction", row.change, row.reason]) }
  out.write_row(headings)
  for row in all_rows {
    out.write_row([
      row.time,
      row.train,
      row.direction,
      "{row.level}",
      "{row.background}",
      row.wind?.text() else "",
      row.standing.label,
      row.share?.to_fixed(1) else "",
      row.notes,
    ])
  }

  for row in unheard {
    out.write_row([
      row.time,
      row.train,
      row.direction,
      "",
      "",
      "",
      Status.no_peak.label(),
      "",
      row.notes,
    ])
  }

  // Without the byte-order mark, Excel would garble Japanese names.
  "\u{feff}{out.take_text()}"
}
