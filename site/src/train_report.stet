// What has become of each train, and which others it overlaps.
import fields
import ./corrections { CorrectedRecording }
import ./outcome { Outcome, Standing }
import ./overlaps
import ./passes { Pass }
import ./recording { Train, may_pass_at }
import ./rule { OverlapSeconds }
import ./units { Level, Time, clock, minute, second }
import ./wording

// A train that has a peak takes the standing of its best one.
pub type Status = has_peak(Standing) | no_peak | not_recorded | cancelled

pub fn Status.label(self) -> Str {
  match self {
    :has_peak(standing) => standing.label
    :no_peak => "No peak"
    :not_recorded => "Not recorded"
    :cancelled => "Cancelled"
  }
}

// A train's position among those that run, or among those that are cancelled.
pub type Place = running(Size) | cancelled(Size)

pub data Row {
  place: Place,
  at: Time,
  status: Status,
  peak: Size?,
  // The rest are the table's cells, by which it sorts, searches and filters.
  time: Text,
  // It's empty unless the train was moved or added.
  listed: Text,
  name: Text,
  direction: Text,
  status_label: Text,
  level: Level?,
  overlaps: Text,
}

pub Row is fields.Fields

// The table tells its rows apart by text.
pub fn Row.key(self) -> Text {
  match @place {
    :running(position) => "running {position}"
    :cancelled(position) => "cancelled {position}"
  }
}

// Every train has a row, in time order. One that's cancelled follows any that runs at its time.
pub fn rows(
  recording: CorrectedRecording,
  passes: [Pass],
  outcome: Outcome,
  within: OverlapSeconds,
) -> List<Row> {
  claim result.size == recording.trains.size + recording.cancelled.size
  claim every row in running_rows(recording, passes, outcome, within) { result.has(row) }
  claim every i, train in recording.cancelled {
    any row in result {
      row.place == :cancelled(i)
        and row.name == train.name
        and row.at == train.at
        and row.status_label == "Cancelled"
    }
  }

  claim every i in 1..result.size { result[i - 1].at <= result[i].at }

  cancelled = List.filled_by(recording.cancelled.size, i => {
    row_for(:cancelled(i), recording.cancelled[i], :cancelled, none, "")
  })

  (running_rows(recording, passes, outcome, within) + cancelled).sorted_by(row => row.at)
}

// The rows of the trains that run, by their positions.
pub fn running_rows(
  recording: CorrectedRecording,
  passes: [Pass],
  outcome: Outcome,
  within: OverlapSeconds,
) -> List<Row> {
  spec trains = recording.trains
  claim result.size == trains.size
  claim every i, row in result {
    row.place == :running(i)
      and row.at == trains[i].at
      and row.name == trains[i].name
      and row.time == clock(trains[i].at)
  }

  claim every i in 0..trains.size {
    match best_pass(passes, i) {
      some(pass) => result[i].peak == pass.peak
        and result[i].level == pass.level
        and result[i].status_label == outcome.standing(pass).label
      none => result[i].peak is none and result[i].level is none
    }
  }

  // A train that may have passed while the meter ran is never called "Not recorded".
  claim every i in 0..trains.size {
    every moment: Time {
      if may_pass_at(trains[i], moment) and recording.start <= moment <= recording.end {
        result[i].peak is not none or result[i].status_label == "No peak"
      }
    }
  }

  claim every i in 0..trains.size {
    result[i].overlaps == wording.train_names(trains, overlapping_with(trains, passes, i, within))
  }

  List.filled_by(recording.trains.size, i => {
    best = best_pass(passes, i)
    status: Status = match best {
      some(pass) => :has_peak(outcome.standing(pass))
      none if has_no_peak(i, recording, passes) => :no_peak
      none => :not_recorded
    }

    others = overlapping_with(recording.trains, passes, i, within)
    row_for(
      :running(i),
      recording.trains[i],
      status,
      best,
      wording.train_names(recording.trains, others),
    )
  })
}

fn row_for(place: Place, train: Train, status: Status, best: Pass?, others: Str) -> Row {
  Row {
    place,
    at: train.at,
    status,
    peak: best?.peak,
    time: clock(train.at),
    listed: listing(train),
    name: train.name,
    direction: train.direction?.label else "",
    status_label: status.label(),
    level: best?.level,
    overlaps: others,
  }
}

// Whether a train may have passed during the readings, though no peak is matched to it. The
// evidence goes by this too.
pub fn has_no_peak(train: Size, recording: CorrectedRecording, passes: [Pass]) -> Bool {
  require train < recording.trains.size
  spec it = recording.trains[train]
  claim result
    == (it.at <= recording.end
      and (recording.start <= it.at or (it.is_to_the_minute and recording.start < it.at + minute))
      and every pass in passes { pass.train != train })

  recording.trains[train].may_pass_between(recording.start, recording.end)
    and not passes.any(pass => pass.train == train)
}

fn listing(train: Train) -> Text {
  match train.origin {
    :as_listed => ""
    :moved(listed_at) => clock(listed_at)
    :added => "Added"
  }
}

// A train's accepted pass says most about it, and a rejected peak least.
fn best_pass(passes: [Pass], train: Size) -> Pass? {
  claim (result is none) == every pass in passes { pass.train != train }
  claim if result is some(best) {
    passes.has(best) and best.train == train and every pass in passes {
      if pass.train == train {
        (pass.verdict != :accepted or best.verdict == :accepted)
          and (pass.verdict != :waiting or best.verdict is not :rejected(_))
      }
    }
  }

  own = passes.filter(pass => pass.train == train)
  own.min_by(pass => (pass.verdict != :accepted, pass.verdict != :waiting))
}

// Those that are timed close to it, and those that are flagged with it in a peak.
fn overlapping_with(
  trains: [Train],
  passes: [Pass],
  train: Size,
  within: OverlapSeconds,
) -> List<Size> {
  require train < trains.size
  claim every other in result { other < trains.size and other != train }
  claim every other in 0..trains.size {
    if other != train {
      result.has(other)
        == ((trains[other].at - trains[train].at).abs() <= within * second
          or any pass in passes { pass.overlapping.has(train) and pass.overlapping.has(other) })
    }
  }

  close = overlaps.close_to(trains, train, within)
  shared = passes.filter(pass => pass.overlapping.has(train))
  var others = List<Size>()
  for other in 0..trains.size {
    is_flagged = shared.any(pass => pass.overlapping.has(other))
    if other != train and (close.has(other) or is_flagged) { others.push(other) }
  }

  others
}
