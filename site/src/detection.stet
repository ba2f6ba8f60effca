// Finds the peaks in a meter's readings, which have to be in time order.
import ./recording { Peak, Reading, Recording, Train, has_each_once, loudest }
import ./units { Decibels, Level, minute, second }

// How far a sound has to rise above the background to be a peak.
pub type Rise = Decibels where 3 <= it <= 30, "Give a rise from 3 to 30 dB."

pub const usual_rise: Rise = 6.0

// A shorter dip doesn't end a peak, so that a crow's calls make one peak and not five.
const longest_dip = 2 * second

// Nor does a shorter loss of readings, if the sound is loud on both sides of it.
const longest_dropout = 10 * second

// A fast meter's clock gets some grace, so a step this short is never a gap.
const harmless_step = second / 2

const context = 6 * second

// Each point of the outline stands for a stretch of the recording, and is blank if that has no
// reading. With shorter stretches, a slow meter's outline would be full of holes.
const shortest_outline_stretch = 10 * second
const most_outline_points = 300

// The positions of a peak's first and last readings.
data Run { first: Size, last: Size }

pub fn make_recording(readings: [Reading], trains: [Train], rise: Rise = usual_rise) -> Recording {
  require readings.size >= 2

  // A train with two positions could supply two passes.
  proved require has_each_once(trains)
  claim is_permutation(result.trains, trains) and has_each_once(result.trains)

  Recording {
    start: readings[0].at,
    end: readings[readings.size - 1].at,
    outline: outline(readings),
    peaks: find_peaks(readings, rise),
    trains: trains.sorted_by(train => train.at),
  }
}

fn find_peaks(readings: [Reading], rise: Rise) -> List<Peak> {
  backgrounds = backgrounds_by_minute(readings)
  var longest_steps = Map<Int, Int>()

  find_runs(readings, backgrounds, rise).map(run => {
    inside = readings[run.first..run.last + 1]
    at = loudest(inside).at
    (start, end) = (readings[run.first].at, readings[run.last].at)

    // A meter may change its rate, so its usual spacing is taken where the background is.
    number = at / minute
    if not longest_steps.has(number) {
      longest_steps[number] = longest_normal_step(around_minute(readings, number))
    }

    Peak {
      at,
      readings: inside,
      background: backgrounds[number],
      has_gap: has_gap(readings, run, longest_steps[number]),
      before: between(readings, start - context, start),
      after: between(readings, end + 1, end + 1 + context),
    }
  })
}

fn find_runs(readings: [Reading], backgrounds: Map<Int, Level>, rise: Rise) -> List<Run> {
  var runs = List<Run>()
  for i, reading in readings {
    if reading.level - backgrounds[reading.at / minute] < rise { continue }
    if runs.last() is some(run) and continues(readings, run, i) {
      runs[runs.size - 1].last = i
    } else {
      runs.push(Run { first: i, last: i })
    }
  }

  runs
}

fn continues(readings: [Reading], run: Run, next: Size) -> Bool {
  pause = readings[next].at - readings[run.last].at
  pause <= if next == run.last + 1 { longest_dropout } else { longest_dip }
}

// The readings of one minute and the one on each side.
fn around_minute(readings: [Reading], number: Int) -> [Reading] {
  between(readings, (number - 1) * minute, (number + 2) * minute)
}

// The background is L90, the level that's exceeded nine tenths of the time. It's taken around each
// minute that has readings.
fn backgrounds_by_minute(readings: [Reading]) -> Map<Int, Level> {
  var backgrounds = Map<Int, Level>()
  for reading in readings {
    number = reading.at / minute
    if backgrounds.has(number) { continue }
    around = around_minute(readings, number)
    backgrounds[number] = percentile(around, 10) else panic("this minute has a reading")
  }

  backgrounds
}

// Any longer step between two readings is a gap.
pub fn longest_normal_step(readings: [Reading]) -> Int {
  steps = List.filled_by(readings.size - 1, i => readings[i + 1].at - readings[i].at).sorted()
  max(steps[(steps.size - 1) / 2] * 3 / 2, harmless_step)
}

fn has_gap(readings: [Reading], run: Run, longest_step: Int) -> Bool {
  // The last reading can't show that a sound has ended, since a file that's cut short may have 6
  // there for 68.0.
  if run.first == 0 or run.last >= readings.size - 2 { return true }
  for i in run.first..=run.last + 1 {
    allowed = if readings[i].follows_loss { harmless_step } else { longest_step }
    if readings[i].at - readings[i - 1].at > allowed { return true }
  }

  false
}

fn outline(readings: [Reading]) -> List<Level?> {
  start = readings[0].at
  length = readings[readings.size - 1].at + 1 - start
  points = (length / shortest_outline_stretch).clamp(1, most_outline_points)

  List.filled_by(points, i => {
    stretch = between(readings, start + length * i / points, start + length * (i + 1) / points)
    percentile(stretch, 50)
  })
}

// The readings from one time up to, but not at, another.
fn between(readings: [Reading], from: Int, to: Int) -> [Reading] {
  readings[readings.partition_point(it => it.at < from)..readings.partition_point(it => it.at < to)]
}

fn percentile(readings: [Reading], percent: Int) -> Level? {
  readings.map(reading => reading.level).sorted().get(readings.size * percent / 100)
}
