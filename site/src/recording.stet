// What was measured at a site. A review never changes any of it.
import json { Json }
import ./units { Level, Time, WindSpeed, minute }

pub data Reading {
  at: Time,
  level: Level,
  wind: WindSpeed? = none,
  // Whether the meter marked a reading as lost since the one before this.
  follows_loss: Bool = false,
}

// Losses only serve to find each peak's gap, which is saved with the peak.
pub Reading is Json { skip follows_loss }

// Up trains run toward Tokyo.
pub table Direction | label: Str {
  up                | "Up"
  down              | "Down"
}

// How a train came by its time.
pub type Origin = as_listed | moved(listed_at: Time) | added

// `at` is when the train is timed to pass the site. A train is known by its position in the
// recording's list, since two may share a name or a time.
pub data Train {
  name: Text,
  at: Time,
  direction: Direction? = none,
  // Whether its time had no seconds, so that it may pass at any moment of that minute.
  is_to_the_minute: Bool = false,
  origin: Origin = :as_listed,
}

// A recording is saved with its trains as they were listed. Corrections are saved with its review.
pub Train is Json { skip origin }

// Whether a train that's listed so may really have passed at that moment.
pub spec fn may_pass_at(train: Train, moment: Time) -> Bool {
  if train.is_to_the_minute { train.at <= moment < train.at + minute } else { moment == train.at }
}

fn Train.latest(self) -> Int {
  if @is_to_the_minute { @at + minute - 1 } else { @at }
}

pub fn Train.may_pass_between(self, from: Int, to: Int) -> Bool { from <= @latest() and @at <= to }

// How long it is between a moment and the nearest at which the train may have passed.
pub fn Train.time_from(self, moment: Time) -> Int { max(max(@at - moment, moment - @latest()), 0) }

// A stretch of readings that stands out from the background.
pub data Peak {
  // When it was loudest.
  at: Time,
  readings: List<Reading>,
  background: Level,
  // Whether readings are missing in it or at its edge, so that its loudest moment may be lost.
  has_gap: Bool = false,
  // The few seconds on either side, which are only drawn.
  before: List<Reading> = [],
  after: List<Reading> = [],
} where readings.size > 0

pub fn Peak.start(self) -> Time { @readings[0].at }
pub fn Peak.end(self) -> Time { @readings[@readings.size - 1].at }

// A recording as it was loaded and saved, with its trains as they were listed. For the trains as
// they stand now, see `CorrectedRecording` in corrections.stet.
pub data Recording {
  start: Time,
  end: Time,
  // The usual level in each of a number of equal stretches, or none where there are no readings.
  outline: List<Level?> = [],
  peaks: List<Peak>,
  trains: List<Train>,
} where is_in_time_order(peaks)

pub Recording is Json { is_saved = true }

pub fn is_in_time_order(peaks: [Peak]) -> Bool {
  claim result == every i in 1..peaks.size { peaks[i - 1].at < peaks[i].at }

  for i in 1..peaks.size {
    if peaks[i - 1].at >= peaks[i].at { return false }
  }

  true
}

// Whether no two of the trains have the same name and time.
pub spec fn has_each_once(trains: [Train]) -> Bool {
  every later in 0..trains.size {
    every earlier in 0..later {
      trains[earlier].name != trains[later].name or trains[earlier].at != trains[later].at
    }
  }
}

// The first train that has the name and time of an earlier one.
pub fn first_repeat(trains: [Train]) -> Train? {
  claim (result is none) == has_each_once(trains)

  var seen = Set<(Text, Time)>()
  for i, train in trains {
    invariant has_each_once(trains[..i])
    invariant every earlier in 0..i { seen.has((trains[earlier].name, trains[earlier].at)) }
    invariant every pair in seen {
      any earlier in 0..i { (trains[earlier].name, trains[earlier].at) == pair }
    }

    if seen.has((train.name, train.at)) { return train }
    seen.add((train.name, train.at))
  }

  none
}

// The earliest of the loudest readings.
pub fn loudest(readings: [Reading]) -> Reading {
  require not readings.is_empty()
  claim readings.has(result)
  claim every reading in readings { reading.level <= result.level }

  var best = readings[0]
  for reading in readings {
    if reading.level > best.level { best = reading }
  }

  best
}
