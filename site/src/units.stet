// The quantities that a survey measures. They're exact, so a value that's just on one of the rule's
// thresholds is judged as it's shown.

// A difference between two levels, which may be negative.
pub type Decibels = Decimal(1)

pub type Level = Decibels where 0 <= it <= 160, "Give a level from 0 to 160 dB."

pub type MetersPerSecond = Decimal(1)
pub type WindSpeed = MetersPerSecond where 0 <= it <= 100, "Give a speed from 0 to 100 m/s."

pub fn to_float<T: Decimal>(value: T) -> F64 { F64(value.units) / 10.0.powi(T.places) }

pub const second = 1000
pub const minute = 60 * second
pub const hour = 60 * minute
pub const day = 24 * hour

// Milliseconds on the site's clock, from the midnight that began the recording's first day. A
// recording may run on into the next.
pub type Time = Int where 0 <= it < 2 * day

pub fn time_between(a: Time, b: Time) -> Int {
  claim result == max(a - b, b - a)

  (a - b).abs()
}

// How long before `start` or after `end` a moment is, or 0 if it's between them.
pub fn time_outside(at: Int, start: Time, end: Time) -> Int { max(max(start - at, at - end), 0) }

// Puts a time that has no date on whichever of the clock's two days brings it nearer to a stretch.
pub fn on_nearer_day(at: Int, start: Time, end: Time) -> Int {
  other = if at < day { at + day } else { at - day }
  if time_outside(other, start, end) < time_outside(at, start, end) { other } else { at }
}

pub fn hours_and_minutes(time: Time) -> Text {
  "{(time / hour % 24).zero_pad(2)}:{(time / minute % 60).zero_pad(2)}"
}

pub fn clock(time: Time) -> Text {
  "{hours_and_minutes(time)}:{(time / second % 60).zero_pad(2)}"
}

pub fn clock_with_tenths(time: Time) -> Text { "{clock(time)}.{time % second / 100}" }

// Says roughly how long a number of milliseconds is, as in "2 min 5 s".
pub fn length_text(length: Int) -> Text {
  seconds = (length + second / 2) / second
  if seconds < 60 { return "{seconds} s" }
  if seconds < 3600 { return "{seconds / 60} min {seconds % 60} s" }
  "{seconds / 3600} h {seconds / 60 % 60} min"
}

expect clock(9 * hour + 5 * minute + 7_999) == "09:05:07"
expect clock_with_tenths(day + 30 * minute + 1_250) == "00:30:01.2"
expect length_text(59_499) == "59 s"
expect length_text(59_500) == "1 min 0 s"
expect length_text(90 * minute) == "1 h 30 min"
