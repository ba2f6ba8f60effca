// What has become of each train, and which others it overlaps.
import fields
import ./corrections { CorrectedRecording }
import ./outcome { Outcome }
import ./overlaps
import ./passes { Pass }
import ./recording { Train, may_pass_at }
import ./rule { OverlapSeconds }
import ./units { Level, Time, clock, second }
import ./wording

pub const no_peak = "No peak"

pub data Row {
  position: Int,
  at: Time,
  time: Text,
  // It's empty unless the train was moved or added.
  listed: Text,
  name: Text,
  direction: Text,
  status: Text,
  peak: Size?,
  level: Level?,
  overlaps: Text,
}

pub Row is fields.Fields

pub fn rows(
  recording: CorrectedRecording,
  passes: [Pass],
  outcome: Outcome,
  within: OverlapSeconds,
) -> List<Row> {
  spec trains = recording.trains
  claim result.size == trains.size
  claim every i, row in result {
    row.position == i and row.name == trains[i].name and row.time == clock(trains[i].at)
  }

  claim every i in 0..trains.size {
    match best_pass(passes, i) {
      some(pass) => result[i].peak == pass.peak
        and result[i].level == pass.level
        and result[i].status == outcome.standing(pass).label
      none => result[i].peak is none and result[i].level is none
    }
  }

  // A train that may have passed while the meter ran is never called "Not recorded".
  claim every i in 0..trains.size {
    every moment: Time {
      if may_pass_at(trains[i], moment) and recording.start <= moment <= recording.end {
        result[i].peak is not none or result[i].status == "No peak"
      }
    }
  }

  claim every i in 0..trains.size {
    result[i].overlaps == wording.train_names(trains, overlapping_with(trains, passes, i, within))
  }

  List.filled_by(recording.trains.size, i => row_for(i, recording, passes, outcome, within))
}

fn row_for(
  position: Size,
  recording: CorrectedRecording,
  passes: [Pass],
  outcome: Outcome,
  within: OverlapSeconds,
) -> Row {
  train = recording.trains[position]
  best = best_pass(passes, position)
  was_recorded = train.may_pass_between(recording.start, recording.end)
  unheard = if was_recorded { no_peak } else { "Not recorded" }
  others = overlapping_with(recording.trains, passes, position, within)

  Row {
    position,
    at: train.at,
    time: clock(train.at),
    listed: listing(train),
    name: train.name,
    direction: train.direction?.label else "",
    status: if best is some(pass) { outcome.standing(pass).label } else { unheard },
    peak: best?.peak,
    level: best?.level,
    overlaps: wording.train_names(recording.trains, others),
  }
}

// Puts the cancelled trains among those that run. Their positions follow those of the others.
pub fn with_cancelled(running: [Row], cancelled: [Train]) -> List<Row> {
  claim result.size == running.size + cancelled.size and every row in running { result.has(row) }
  claim every train in cancelled {
    any row in result {
      row.name == train.name and row.at == train.at and row.status == "Cancelled"
    }
  }

  claim every i in 1..result.size { result[i - 1].at <= result[i].at }

  others = List.filled_by(cancelled.size, i => Row {
    position: running.size + i,
    at: cancelled[i].at,
    time: clock(cancelled[i].at),
    listed: listing(cancelled[i]),
    name: cancelled[i].name,
    direction: cancelled[i].direction?.label else "",
    status: "Cancelled",
    peak: none,
    level: none,
    overlaps: "",
  })

  (running + others).sorted_by(row => row.at)
}

fn listing(train: Train) -> Text {
  match train.origin {
    :as_listed => ""
    :moved(listed_at) => clock(listed_at)
    :added => "Added"
  }
}

// A train's accepted pass says most about it, and a rejected peak least.
fn best_pass(passes: [Pass], train: Size) -> Pass? {
  claim (result is none) == every pass in passes { pass.train != train }
  claim if result is some(best) {
    passes.has(best) and best.train == train and every pass in passes {
      if pass.train == train {
        (pass.verdict != :accepted or best.verdict == :accepted)
          and (pass.verdict != :waiting or best.verdict is not :rejected(_))
      }
    }
  }

  own = passes.filter(pass => pass.train == train)
  own.min_by(pass => (pass.verdict != :accepted, pass.verdict != :waiting))
}

// Those that are timed close to it, and those that are flagged with it in a peak.
fn overlapping_with(
  trains: [Train],
  passes: [Pass],
  train: Size,
  within: OverlapSeconds,
) -> List<Size> {
  require train < trains.size
  claim every other in result { other < trains.size and other != train }
  claim every other in 0..trains.size {
    if other != train {
      result.has(other)
        == ((trains[other].at - trains[train].at).abs() <= within * second
          or any pass in passes { pass.overlapping.has(train) and pass.overlapping.has(other) })
    }
  }

  close = overlaps.close_to(trains, train, within)
  shared = passes.filter(pass => pass.overlapping.has(train))
  var others = List<Size>()
  for other in 0..trains.size {
    is_flagged = shared.any(pass => pass.overlapping.has(other))
    if other != train and (close.has(other) or is_flagged) { others.push(other) }
  }

  others
}
