// Reads a sound level meter's file.
import time
import ./problem { Problem }
import ./recording { Reading }
import ./sheet { Column, Sheet }
import ./stamps { Stamp }
import ./units { Decibels, Level, MetersPerSecond, Time, WindSpeed, day, hour, minute }

// The readings are in time order. `date` is that of the first, and `blanks` counts the rows that
// had no level.
pub data MeterLog { date: time.Date?, readings: List<Reading>, blanks: Int }
  where readings.size >= 2

pub fn MeterLog.start(self) -> Time { @readings[0].at }
pub fn MeterLog.end(self) -> Time { @readings[@readings.size - 1].at }

pub fn read(text: Str) -> MeterLog {
  var rows = Sheet(text, required: [:time, :level], optional: [:date, :wind])
  refuse_unread_wind(rows)

  var timeline = Timeline {}, anemometer = Anemometer {}, meter = Meter {}
  while rows.next() {
    at = timeline.place(rows)
    if wind_in(rows) is some(speed) { anemometer.record(Wind { at, speed }) }
    match level_in(rows) {
      some(level) => meter.record(at, level, anemometer.take_for_reading(at))
      none => meter.record_blank(rows.cell(:level))
    }
  }

  if meter.readings.size < 2 {
    fail Problem { message: "The file needs at least two readings." }
  }

  MeterLog { date: timeline.first?.date, readings: take meter.readings, blanks: meter.blanks }
}

// To pass over a wind column would let passes count in any wind.
fn refuse_unread_wind(rows: Sheet) {
  if rows.has(:wind) { return }
  quoted = rows.headings_with(["wind", "風速"]).map(heading => "“{heading}”")
  if quoted.is_empty() { return }
  fail Problem {
    message: "The wind can't be read from {quoted.join(" or ")}. Give it in m/s, in a column headed “wind” or “風速”.",
  }
}

// The first row's stamp, and the time of the latest row.
type Timeline { first: Stamp? = none, latest: Time? = none }

// Finds the next row's time, counted from the midnight before the first row.
fn Timeline.place(edit self, rows: Sheet) -> Time {
  stamp = rows.stamp()
  if @first is none { @first = stamp }
  first = @first else stamp
  if first.date is none and stamp.date is not none {
    fail rows.problem("the reading has a date, though the first has none. Give every row its date.")
  }

  var at = stamp.after_midnight
  if first.date is some(first_date) and stamp.date is some(date) {
    at += time.days_between(first_date, date) * day
  } else if @latest is some(before) and before - at > 12 * hour {
    at += day
  }

  if @latest is some(before) and at <= before {
    fail rows.problem("the time isn't later than the one before it.")
  }

  if at - first.after_midnight > day or at >= 2 * day {
    fail rows.problem("a survey can cover up to 24 hours. Load each day by itself.")
  }

  @latest = at
  at
}

// An anemometer is often logged less often than the meter, so each speed stands for this long.
const wind_lasts = minute

data Wind { at: Time, speed: WindSpeed }

fn Wind.speed_at(self, time: Time) -> WindSpeed? {
  if time - @at <= wind_lasts { @speed } else { none }
}

// The winds that no reading has carried yet, and the latest of all.
type Anemometer { pending: List<Wind> = [], latest: Wind? = none }

fn Anemometer.record(edit self, wind: Wind) {
  @pending.push(wind)
  @latest = wind
}

// A reading carries the strongest wind since the reading before it, so that a gust on a row with no
// level isn't lost.
fn Anemometer.take_for_reading(edit self, at: Time) -> WindSpeed? {
  strongest = @pending.filter_map(wind => wind.speed_at(at)).max()
  @pending.clear()
  if strongest is none { (try @latest).speed_at(at) } else { strongest }
}

// The readings so far, the number of rows with no level, and whether a reading has been lost since
// the last one.
type Meter { readings: List<Reading> = [], blanks: Int = 0, has_lost_one: Bool = false }

fn Meter.record(edit self, at: Time, level: Level, wind: WindSpeed?) {
  @readings.push(Reading { at, level, wind, follows_loss: @has_lost_one })
  @has_lost_one = false
}

// A row with an empty level may be another instrument's, but dashes are the meter's own.
fn Meter.record_blank(edit self, cell: Str) {
  @blanks += 1
  if not cell.is_empty() { @has_lost_one = true }
}

fn level_in(rows: Sheet) -> Level? {
  cell = rows.cell(:level)
  if is_missing(cell) { return none }
  to_level(cell) else fail rows.unreadable(cell, "a level from 0 to 160 dB")
}

fn wind_in(rows: Sheet) -> WindSpeed? {
  cell = rows.cell(:wind)
  if is_missing(cell) { return none }
  to_speed(cell) else fail rows.unreadable(cell, "a speed from 0 to 100 m/s")
}

// Meters write "--.-" when they have no value.
fn is_missing(cell: Str) -> Bool { cell.bytes.all(byte => byte is '-' | '.') }

fn to_number(cell: Str) -> F64? { cell.replace(",", ".").to_float() }

fn to_level(cell: Str) -> Level? {
  Level.of(try Decibels.from_float(try to_number(cell), :half_up))
}

fn to_speed(cell: Str) -> WindSpeed? {
  WindSpeed.of(try MetersPerSecond.from_float(try to_number(cell), :half_up))
}
