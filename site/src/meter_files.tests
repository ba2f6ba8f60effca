// Makes the files of readings that the page's tests load. Start with `quiet`, and add to it:
//
//     quiet().with_peak(78.0, "09:03:05").with_wind("7.5", "09:03:04 to 09:03:07")
//
// A `when` is one time, or a span that includes both ends. Write 24:01:00 for a minute past the
// next midnight. Cells are given as text, so that a test can write what a meter would.
import ./stamps
import ./units { Decibels, Level, Time, clock_with_tenths, second }

// `others` has the cells that follow the level, which is just the wind unless that's replaced.
pub data Row { at: Time, level: Text = "45.0", others: List<Text> = ["2.0"] }

pub data MeterFile { rows: List<Row>, other_headings: List<Text> = ["wind"] }

// A reading each second, at 45 dB in a wind of 2 m/s.
pub fn quiet(when: Str = "09:00:00 to 09:09:59") -> MeterFile {
  MeterFile { rows: quiet_rows(when, second) }
}

// `step` is in milliseconds.
pub fn quiet_rows(when: Str, step: Int) -> List<Row> {
  (from, to) = span(when)
  List.filled_by((to - from) / step + 1, i => Row { at: from + i * step })
}

// The peak is five readings long, and falls by 4 dB a second on each side of its top.
pub fn MeterFile.with_peak(take self, level: Level, top: Str) -> MeterFile {
  top_at = time_of(top)
  for edit row in @rows {
    seconds_away = (row.at - top_at).abs() / second
    if seconds_away <= 2 { row.level = "{level - Decibels(4) * seconds_away}" }
  }

  self
}

pub fn MeterFile.with_level(take self, level: Str, when: Str) -> MeterFile {
  (from, to) = span(when)
  for edit row in @rows {
    if from <= row.at <= to { row.level = level }
  }

  self
}

pub fn MeterFile.with_wind(take self, wind: Str, when: Str) -> MeterFile {
  (from, to) = span(when)
  for edit row in @rows {
    if from <= row.at <= to { row.others = [wind] }
  }

  self
}

// Puts other columns in place of the wind's. Each is a heading, and the cell that every row has.
pub fn MeterFile.with_columns(take self, columns: [(Text, Text)]) -> MeterFile {
  @other_headings = columns.map(((heading, _)) => heading)
  for edit row in @rows { row.others = columns.map(((_, cell)) => cell) }
  self
}

pub fn MeterFile.without_wind(take self) -> MeterFile { @with_columns([]) }

pub fn MeterFile.with_rows(take self, rows: [Row]) -> MeterFile {
  @rows.extend(rows)
  @rows.sort_by(row => row.at)
  self
}

pub fn MeterFile.without_rows(take self, when: Str) -> MeterFile {
  (from, to) = span(when)
  @rows.retain(row => not (from <= row.at <= to))
  self
}

// A date, if there is one, goes before each row's time.
pub fn MeterFile.text(self, date: Str? = none) -> Text {
  prefix = if date is some(day) { "{day} " } else { "" }
  lines = @rows.map(row => line("{prefix}{clock_with_tenths(row.at)}", row.level, row.others))
  "{line("time", "level", @other_headings)}\n{lines.join("\n")}"
}

fn line(time: Str, level: Str, others: [Text]) -> Text {
  "{time},{level}{others.map(cell => ",{cell}").join("")}"
}

fn span(when: Str) -> (Time, Time) {
  (from, to) = when.cut_text(" to ")
  (time_of(from), time_of(to else from))
}

pub fn time_of(text: Str) -> Time {
  (stamps.parse(text) else panic("that isn't a time")).after_midnight
}

test "a file has the rows that were asked for" {
  file = quiet(when: "23:59:58 to 24:00:03")
    .with_peak(70.0, "24:00:01")
    .with_level("--.-", "24:00:02")
    .with_wind("", "23:59:58 to 23:59:59")
    .without_rows("24:00:03")
    .with_rows([Row { at: time_of("24:00:00.5"), level: "", others: ["9.0"] }])

  expect file.text().lines() == [
    "time,level,wind",
    "23:59:58.0,45.0,",
    "23:59:59.0,62.0,",
    "00:00:00.0,66.0,2.0",
    "00:00:00.5,,9.0",
    "00:00:01.0,70.0,2.0",
    "00:00:02.0,--.-,2.0",
  ]
}
