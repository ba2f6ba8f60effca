import ./units { clock, hour }

// Readings a second apart from 09:00, with 45 dB wherever `sounds` doesn't say otherwise.
fn meter(seconds: Size, sounds: [(Int, Level)]) -> List<Reading> {
  List.filled_by(seconds, i => Reading {
    at: 9 * hour + i * second,
    level: sounds.first_where(sound => sound.0 == i)?.1 else 45.0,
  })
}

fn peaks_in(readings: [Reading]) -> List<Peak> { find_peaks(readings, usual_rise) }

test "a peak has its readings, its loudest moment and the seconds around it" {
  [peak] = peaks_in(meter(120, [(30, 55.0), (31, 72.5), (32, 72.5), (33, 51.0), (34, 50.9)]))
    else panic("there should be one peak")
  expect clock(peak.at) == "09:00:31"
  expect peak.readings.map(it => it.level) == [55.0, 72.5, 72.5, 51.0]
  expect peak.background == 45.0 and not peak.has_gap
  expect (peak.before.size, peak.after.size) == (6, 6)
}

test "a short dip doesn't split a peak, and a longer one does" {
  expect peaks_in(meter(120, [(30, 60.0), (32, 60.0)])).size == 1
  expect peaks_in(meter(120, [(30, 60.0), (33, 60.0)])).size == 2
}

test "a steady sound has no peaks" { expect peaks_in(meter(120, [])).is_empty() }

test "the background is the level that's exceeded nine tenths of the time" {
  var readings = meter(100, [(50, 80.0)])
  for i in 0..20 { readings[i].level = Decibels.units(430 + i) }
  expect peaks_in(readings).map(peak => peak.background) == [44.0]
}

test "the background follows the day" {
  var readings = meter(900, [(30, 70.0), (800, 70.0)])
  for i in 300..900 { readings[i].level = max(readings[i].level, 50.0) }
  expect peaks_in(readings).map(peak => peak.background) == [45.0, 50.0]
}

test "a peak has a gap if a reading is lost in it or beside it" {
  lost = each(28..=34)
  var readings = meter(120, [(30, 60.0), (31, 70.0), (32, 60.0)])
  _ = readings.remove(lost)
  expect peaks_in(readings).map(peak => peak.has_gap) == [29 <= lost <= 33]
}

test "a peak that the recording cuts off has a gap" {
  expect peaks_in(meter(120, [(0, 70.0), (119, 70.0)])).map(peak => peak.has_gap) == [true, true]
}

test "the outline is blank where the meter was off" {
  var readings = meter(41, [(5, 90.0)])
  readings.remove_range(10, 20)
  expect outline(readings) == [45.0, none, 45.0, 45.0]
}

test "every loud reading is in just one peak" (sounds: List<(u8, Level)>) {
  // The sounds are far enough apart to leave the background as it is.
  readings = meter(1600, sounds.map(((at, level)) => (Int(at) * 6, max(level, 45.0))))
  found = make_recording(readings, []).peaks.flat_map(peak => peak.readings)
  expect found == readings.filter(reading => reading.level >= 51.0)
}
