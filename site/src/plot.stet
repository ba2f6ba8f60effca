// The geometry of the charts. Each is drawn in a box that's 100 wide and 100 high, and stretched.
import ./detection
import ./recording { Peak, Reading, Recording, loudest }
import ./units { Decibels, Level, Time, hour, minute, second, to_float }

pub data Axis { low: F64, high: F64 } where low < high

// How far along the axis a value is, as a percentage.
pub fn Axis.at(self, value: F64) -> F64 {
  (100.0 * (value - @low) / (@high - @low)).clamp(0.0, 100.0).round_to(2)
}

pub fn Axis.x(self, time: Int) -> F64 { @at(F64(time)) }

// The distance from the top, as SVG has it.
pub fn Axis.y(self, level: Decibels) -> F64 { @down(to_float(level)) }

pub fn Axis.down(self, value: F64) -> F64 { (100.0 - @at(value)).round_to(2) }

pub fn Axis.covers(self, time: Time) -> Bool { @low <= F64(time) <= @high }

// The multiples of `step` that are on the axis.
pub fn Axis.multiples(self, step: Int) -> List<Int> {
  first = (@low / F64(step)).ceil().to_int_clamped()
  last = (@high / F64(step)).floor().to_int_clamped()
  List.filled_by(max(last + 1 - first, 0), i => (first + i) * step)
}

const time_steps = [
  2 * second, 5 * second, 10 * second, 30 * second, minute, 2 * minute, 5 * minute, 15 * minute,
  30 * minute, hour, 2 * hour, 4 * hour,
]

// Round times to label, of which there are few enough to fit a phone.
pub fn Axis.time_ticks(self, most: Int) -> List<Time> {
  step = time_steps.first_where(step => (@high - @low) / F64(step) <= F64(most)) else (6 * hour)
  @multiples(step).filter_map(tick => Time.of(tick))
}

pub fn time_axis(from: Time, to: Time) -> Axis {
  Axis { low: F64(from), high: F64(max(to, from + 1)) }
}

// One axis serves every peak of a recording, so that a louder one always looks louder.
pub fn level_axis(loaded: Recording) -> Axis {
  quietest = loaded.peaks.map(peak => peak.background).min() else 40.0
  highest = loaded.peaks.map(peak => loudest(peak.readings).level).max() else 70.0
  low = ((to_float(quietest) - 3.0) / 5.0).floor() * 5.0
  Axis { low, high: max(((to_float(highest) + 5.0) / 5.0).ceil() * 5.0, low + 20.0) }
}

// An axis that's close around some levels, to show small differences between them.
pub fn axis_around(levels: [Level]) -> Axis {
  low = to_float(levels.min() else 70.0)
  high = to_float(levels.max() else 70.0)
  Axis { low: low - 8.0, high: max(high + 1.0, low + 6.0) }
}

pub data Point { x: F64, y: F64 }

// A line through the points, which is broken at each none.
pub fn line(points: [Point?]) -> Text {
  strokes(points).map(stroke => "M{through(stroke)}").join(" ")
}

// The area under that line.
pub fn area(points: [Point?]) -> Text {
  strokes(points)
    .map(stroke => "M{stroke[0].x},100 {through(stroke)} {stroke[stroke.size - 1].x},100Z")
    .join(" ")
}

fn through(stroke: [Point]) -> Text { stroke.map(point => "{point.x},{point.y}").join(" ") }

fn strokes(points: [Point?]) -> List<List<Point>> {
  var found: List<List<Point>> = [[]]
  for point in points {
    if point is some(next) { found[found.size - 1].push(next) } else { found.push([]) }
  }

  found.filter(stroke => not stroke.is_empty())
}

// A stem from the floor up to each point.
pub fn stems(points: [Point]) -> Text { points.map(point => "M{point.x},100V{point.y}").join(" ") }

// With round caps, each of these lines of no length is a dot that doesn't stretch.
pub fn dots(points: [Point]) -> Text { points.map(point => "M{point.x},{point.y}h0").join(" ") }

pub fn outline_of(loaded: Recording, levels: Axis) -> List<Point?> {
  across = Axis { low: 0.0, high: F64(max(loaded.outline.size - 1, 1)) }
  List.filled_by(loaded.outline.size, i => {
    loaded.outline[i].map(level => Point { x: across.at(F64(i)), y: levels.y(level) })
  })
}

pub fn trace_of(peak: Peak) -> List<Reading> { peak.before + peak.readings + peak.after }

// A point for each reading that `height` places, with a break at each step that's too long for the
// usual spacing of these readings. So a meter that steadily loses most of its readings is drawn
// unbroken, though its peaks have a Gap.
pub fn points(readings: [Reading], times: Axis, height: fn(Reading) -> F64?) -> List<Point?> {
  longest_step = if readings.size < 2 { 0 } else { detection.longest_normal_step(readings) }
  var found = List<Point?>()
  for i, reading in readings {
    if i > 0 and reading.at - readings[i - 1].at > longest_step { found.push(none) }
    found.push(height(reading).map(y => Point { x: times.x(reading.at), y }))
  }

  found
}
