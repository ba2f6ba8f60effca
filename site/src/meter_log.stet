// Reads a sound level meter's file.
import time
import ./problem { Problem }
import ./recording { Reading }
import ./sheet { Column, Sheet }
import ./stamps { Stamp }
import ./units { Decibels, Level, MetersPerSecond, Time, WindSpeed, day, hour, minute }

// The readings are in time order. `date` is that of the first, and `blanks` counts the rows that
// had no level.
pub data MeterLog { date: time.Date?, readings: List<Reading>, blanks: Int }
  where readings.size >= 2

pub fn MeterLog.start(self) -> Time { @readings[0].at }
pub fn MeterLog.end(self) -> Time { @readings[@readings.size - 1].at }

// An anemometer is often logged less often than the meter, so each speed stands for this long.
const wind_lasts = minute

data Wind { at: Time, speed: WindSpeed }

fn Wind.speed_at(self, time: Time) -> WindSpeed? {
  if time - @at <= wind_lasts { @speed } else { none }
}

// The winds that no reading has carried yet, and the latest of all.
type Anemometer { pending: List<Wind> = [], latest: Wind? = none }

fn Anemometer.record(edit self, wind: Wind) {
  @pending.push(wind)
  @latest = wind
}

// A reading carries the strongest wind since the reading before it, so that a gust on a row with no
// level isn't lost.
fn Anemometer.take_for_reading(edit self, at: Time) -> WindSpeed? {
  strongest = @pending.filter_map(wind => wind.speed_at(at)).max()
  @pending.clear()
  if strongest is none { (try @latest).speed_at(at) } else { strongest }
}

pub fn read(text: Str) -> MeterLog {
  var rows = Sheet(text, required: [:time, :level], optional: [:date, :wind])
  refuse_unread_wind(rows)

  var readings = List<Reading>(), blanks = 0, follows_loss = false
  var first: Stamp? = none
  var previous: Time? = none
  var anemometer = Anemometer {}
  while rows.next() {
    stamp = rows.stamp()
    if first is none { first = stamp }
    at = place(rows, stamp, first else stamp, previous)
    previous = at
    if wind_in(rows) is some(speed) { anemometer.record(Wind { at, speed }) }
    if level_in(rows) is some(level) {
      readings.push(Reading { at, level, wind: anemometer.take_for_reading(at), follows_loss })
      follows_loss = false
    } else {
      blanks += 1

      // A row with an empty level may be another instrument's, but dashes are the meter's own.
      if not rows.cell(:level).is_empty() { follows_loss = true }
    }
  }

  if readings.size < 2 {
    fail Problem { message: "The file needs at least two readings." }
  }

  MeterLog { date: first?.date, readings, blanks }
}

// To pass over a wind column would let passes count in any wind.
fn refuse_unread_wind(rows: Sheet) {
  if rows.has(:wind) { return }
  quoted = rows.headings_with(["wind", "風速"]).map(heading => "“{heading}”")
  if quoted.is_empty() { return }
  fail Problem {
    message: "The wind can't be read from {quoted.join(" or ")}. Give it in m/s, in a column headed “wind” or “風速”.",
  }
}

// Finds a row's time, counted from the midnight before the first row.
fn place(rows: Sheet, stamp: Stamp, first: Stamp, previous: Time?) -> Time {
  if first.date is none and stamp.date is not none {
    fail rows.problem("the reading has a date, though the first has none. Give every row its date.")
  }

  var at = stamp.after_midnight
  if first.date is some(first_date) and stamp.date is some(date) {
    at += time.days_between(first_date, date) * day
  } else if previous is some(before) and before - at > 12 * hour {
    at += day
  }

  if previous is some(before) and at <= before {
    fail rows.problem("the time isn't later than the one before it.")
  }

  if at - first.after_midnight > day or at >= 2 * day {
    fail rows.problem("a survey can cover up to 24 hours. Load each day by itself.")
  }

  at
}

fn level_in(rows: Sheet) -> Level? {
  if is_missing(rows.cell(:level)) { return none }
  to_level(rows.cell(:level))
    else fail rows.unreadable(rows.cell(:level), "a level from 0 to 160 dB")
}

fn wind_in(rows: Sheet) -> WindSpeed? {
  if is_missing(rows.cell(:wind)) { return none }
  to_speed(rows.cell(:wind))
    else fail rows.unreadable(rows.cell(:wind), "a speed from 0 to 100 m/s")
}

// Meters write "--.-" when they have no value.
fn is_missing(cell: Str) -> Bool { cell.bytes.all(byte => byte is '-' | '.') }

fn to_number(cell: Str) -> F64? { cell.replace(",", ".").to_float() }

fn to_level(cell: Str) -> Level? {
  Level.of(try Decibels.from_float(try to_number(cell), :half_up))
}

fn to_speed(cell: Str) -> WindSpeed? {
  WindSpeed.of(try MetersPerSecond.from_float(try to_number(cell), :half_up))
}
