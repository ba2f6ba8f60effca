import random
import ./meter_log
import ./units { clock, hour }

// Readings a second apart from 09:00, with 45 dB wherever `sounds` doesn't say otherwise.
fn meter(seconds: Size, sounds: [(Int, Level)]) -> List<Reading> {
  List.filled_by(seconds, i => Reading {
    at: 9 * hour + i * second,
    level: sounds.first_where(sound => sound.0 == i)?.1 else 45.0,
  })
}

fn peaks_in(readings: [Reading]) -> List<Peak> { find_peaks(readings, usual_rise) }

test "a peak has its readings, its loudest moment and the seconds around it" {
  [peak] = peaks_in(meter(120, [(30, 55.0), (31, 72.5), (32, 72.5), (33, 51.0), (34, 50.9)]))
    else panic("there should be one peak")
  expect clock(peak.at) == "09:00:31"
  expect peak.readings.map(it => it.level) == [55.0, 72.5, 72.5, 51.0]
  expect peak.background == 45.0 and not peak.has_gap
  expect (peak.before.size, peak.after.size) == (6, 6)
}

test "a short dip doesn't split a peak, and a longer one does" {
  expect peaks_in(meter(120, [(30, 60.0), (32, 60.0)])).size == 1
  expect peaks_in(meter(120, [(30, 60.0), (33, 60.0)])).size == 2
}

test "a steady sound has no peaks" { expect peaks_in(meter(120, [])).is_empty() }

test "the background is the level that's exceeded nine tenths of the time" {
  var readings = meter(100, [(50, 80.0)])
  for i in 0..20 { readings[i].level = Decibels.units(430 + i) }
  expect peaks_in(readings).map(peak => peak.background) == [44.0]
}

test "the background follows the day" {
  var readings = meter(900, [(30, 70.0), (800, 70.0)])
  for i in 300..900 { readings[i].level = max(readings[i].level, 50.0) }
  expect peaks_in(readings).map(peak => peak.background) == [45.0, 50.0]
}

test "a peak has a gap if a reading is lost in it or beside it" {
  lost = each(28..=34)
  var readings = meter(120, [(30, 60.0), (31, 70.0), (32, 60.0)])
  _ = readings.remove(lost)
  expect peaks_in(readings).map(peak => peak.has_gap) == [29 <= lost <= 33]
}

test "a peak that the recording cuts off has a gap" {
  expect peaks_in(meter(120, [(0, 70.0), (119, 70.0)])).map(peak => peak.has_gap) == [true, true]
}

fn file_of(readings: [Reading]) -> Text {
  "time,level\n{readings.map(it => "{clock(it.at)},{it.level}\n").join("")}"
}

test "a peak has a gap if the file ends partway through its next level" {
  whole = file_of(meter(120, [(30, 62.0), (31, 65.0), (32, 68.0), (33, 74.0)]))
  log = meter_log.read(whole.cut_text("8.0").0)
  expect peaks_in(log.readings).map(peak => peak.has_gap) == [true]
}

test "wherever a file is cut short, a train's peak is whole or has a gap" (
  first: Level,
  rest: List<Level>,
) {
  levels = ([first] + rest)[..min(1 + rest.size, 8)].map(level => max(level, 51.0))
  readings = meter(32, List.filled_by(levels.size, i => (20 + i, levels[i])))
  text = file_of(readings)
  for size in file_of(readings[..20]).size..=text.size {
    log = meter_log.read(text.first_bytes(size)) catch _ { continue }
    for peak in peaks_in(log.readings) {
      expect peak.has_gap or peak.readings.map(it => it.level) == levels
    }
  }

  expect peaks_in(meter_log.read(text).readings).map(peak => peak.has_gap) == [false]
}

test "the outline is blank where the meter was off" {
  var readings = meter(41, [(5, 90.0)])
  readings.remove_range(10, 20)
  expect outline(readings) == [45.0, none, 45.0, 45.0]
}

test "every loud reading is in just one peak" (sounds: List<(u8, Level)>) {
  // The sounds are far enough apart to leave the background as it is.
  readings = meter(1600, sounds.map(((at, level)) => (Int(at) * 6, max(level, 45.0))))
  found = make_recording(readings, []).peaks.flat_map(peak => peak.readings)
  expect found == readings.filter(reading => reading.level >= 51.0)
}

// A meter that's fast or slow, may change its rate, and now and then loses readings, in a
// background that drifts.
fn restless_meter(seed: Int) -> List<Reading> {
  var rng = random.new(seed)
  rates = [200, 1000, 2000]
  var step = rates[rng.below(3)]
  pauses = [500, 501, 1500, 1501, 2000, 2001, 3000, 3001, 10_000, 10_001, 45_000, 130_000]
  var readings = List<Reading>()
  var at = 9 * hour + rng.below(minute), floor = 600, rise = 0
  for _ in 0..2 + rng.below(120) {
    if rng.below(50) == 0 { step = rates[rng.below(3)] }
    at += if rng.below(6) == 0 { pauses[rng.below(pauses.size)] } else { step }
    floor += rng.below(5) - 2
    if rng.below(3) == 0 { rise = [0, 0, 0, 60, 61, 250][rng.below(6)] }
    readings.push(Reading { at, level: Decibels.units(floor + rise) })
  }

  readings
}

// The model is slow and plain, and shares nothing with the code.
fn model_around(readings: [Reading], at: Int) -> List<Reading> {
  readings.filter(reading => (reading.at / 60_000 - at / 60_000).abs() <= 1)
}

fn model_background(readings: [Reading], at: Int) -> Level {
  around = model_around(readings, at)
  around.map(reading => reading.level).sorted()[around.size / 10]
}

fn model_usual_step(readings: [Reading], at: Int) -> Int {
  around = model_around(readings, at)
  steps = List.filled_by(around.size - 1, i => around[i + 1].at - around[i].at)
  steps.sorted()[(steps.size - 1) / 2]
}

// The positions of each peak's loud readings.
fn model_groups(readings: [Reading]) -> List<List<Int>> {
  var groups = List<List<Int>>()
  var previous: Int? = none
  for i, reading in readings {
    if reading.level < model_background(readings, reading.at) + 6.0 { continue }
    is_joined = previous is some(before)
      and reading.at - readings[before].at <= if before == i - 1 { 10_000 } else { 2000 }
    if not is_joined { groups.push([]) }
    groups[groups.size - 1].push(i)
    previous = i
  }

  groups
}

// `lost` has the times of the rows whose levels are dashes or dots.
fn model_peaks(readings: [Reading], lost: [Int] = []) -> List<Peak> {
  neighbors = List.filled_by(readings.size - 1, i => (readings[i].at, readings[i + 1].at))
  model_groups(readings).map(group => {
    (first, last) = (group[0], group[group.size - 1])
    (start, end) = (readings[first].at, readings[last].at)
    own = readings.filter(reading => start <= reading.at <= end)
    top = own.sorted_by(reading => -reading.level.units)[0]
    is_cut_off = first == 0 or readings[last + 1..].size < 2
    usual = model_usual_step(readings, top.at)

    Peak {
      at: top.at,
      readings: own,
      background: model_background(readings, top.at),
      has_gap: is_cut_off or neighbors[first - 1..last + 1].any(((from, to)) => {
        to - from > 500 and (2 * (to - from) > 3 * usual or lost.any(at => from < at < to))
      }),
      before: readings.filter(reading => start - 6000 <= reading.at < start),
      after: readings.filter(reading => end < reading.at <= end + 6000),
    }
  })
}

test "each peak has the readings, the background and the gap that a plain model gives it" (
  seed: Int,
) {
  readings = restless_meter(seed)
  expect make_recording(readings, []).peaks == model_peaks(readings)
}

fn row(at: Int, level: Str) -> Text { "{clock(at)}.{(at % second).zero_pad(3)},{level}\n" }

fn gaps_in(rows: Str) -> List<Bool> {
  peaks_in(meter_log.read("time,level\n{rows}").readings).map(peak => peak.has_gap)
}

test "among rows of dashes and empty levels, each peak has the gap that the model gives it" (
  seed: Int,
) {
  readings = restless_meter(seed)
  var rng = random.new(seed ^ 1)
  var rows = "", lost = List<Int>()
  for reading in readings {
    rows.add(row(reading.at, "{reading.level}"))
    for later in [reading.at + 50, reading.at + 100] {
      level = ["", " ", "--.-", "-", "..."].get(rng.below(30)) else continue
      rows.add(row(later, level))
      if not level.is_blank() { lost.push(later) }
    }
  }

  expect gaps_in(rows) == model_peaks(readings, lost: lost).map(peak => peak.has_gap)
}

// The sound is loud from 09:01:18 to 09:01:42, and loudest at 09:01:30.
test "whatever else a meter loses, a pass that's lost its top has a gap" (seed: Int) {
  var rng = random.new(seed)
  (step, kept_in_four) = (each(300, 1000, 2000), each(1..=4))
  rows = List.filled_by(3 * minute / step, i => {
    from_top = (i * step - 90 * second).abs()
    is_kept = from_top > 0 and (i + rng.below(2)) % 4 < kept_in_four
    level = if from_top > 12 * second { 45 } else { 78 - from_top / second }
    row(9 * hour + i * step, if is_kept { "{level}" } else { "--.-" })
  })

  expect gaps_in(rows.join("")).all(has_gap => has_gap)
}

test "what the meter does in the rest of the day has no say in a pass's gap" {
  (is_whole, later_step) = (each(true, false), each(100, 1000, 10_000))
  var readings = meter(300, [(64, 70.0), (65, 78.0), (66, 70.0)])
  if not is_whole { _ = readings.remove(65) }
  for i in 0..1000 {
    readings.push(Reading { at: 10 * hour + i * later_step, level: 45.0 })
  }

  expect peaks_in(readings).map(peak => peak.has_gap) == [not is_whole]
}

test "a loss is no gap if the readings on each side are within half a second" {
  (next, has_gap) = each((500, false), (501, true))
  rows = List.filled_by(100, i => {
    at = 9 * hour + i * 500 + if i > 50 { next - 500 } else { 0 }
    if i == 50 { row(at, "78") + row(at + 250, "--.-") } else { row(at, "45") }
  })

  expect gaps_in(rows.join("")) == [has_gap]
}
