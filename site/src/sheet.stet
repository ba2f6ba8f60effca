// Reads the rows of a CSV file, and finds its columns by their names in English or Japanese.
import csv
import ./problem { Problem }
import ./stamps { Stamp }
import ./widths { at_usual_width }

// The names are as `simplify` leaves them.
pub table Column | title: Str  | names: Str {
  date           | "date"      | "date 日付"
  time           | "time"      | "time timestamp datetime starttime 時刻 日時 通過時刻"
  level          | "level"     | "level soundlevel las lasmax lamax la lp spl db dba 騒音レベル 騒音"
  wind           | "wind"      | "wind windspeed 風速"
  train          | "train"     | "train trainname name service 列車 列車名"
  direction      | "direction" | "direction 方向 上下"
}

const first_row_under_headings = 2

pub type Sheet {
  reader: csv.Reader,
  headings: List<Text>,
  // Where each of `Column.all` is, if the file has it.
  positions: List<Size?>,
  // The columns that this kind of file is read by. Any other is ignored.
  wanted: List<Column>,
  // The headings are row 1, and blank rows aren't counted.
  row_number: Int = 0,
}

pub fn Sheet.new(text: Str, required: [Column], optional: [Column]) -> Sheet {
  var sheet = Sheet {
    reader: csv.reader(text, csv.guess_separator(text)),
    headings: [],
    positions: List.filled(Column.all.size, none),
    wanted: required + optional,
  }

  if not sheet.next() { fail Problem { message: "The file is empty." } }

  sheet.headings = sheet.reader.row.map(heading => heading.trim())
  for position, heading in sheet.headings {
    column = column_headed(heading) else continue

    // To read just one of them could drop a list of trains, or the real wind.
    if sheet.positions[Int(column)] is some(earlier) {
      fail two_columns_for(column, sheet.headings[earlier], heading)
    }

    sheet.positions[Int(column)] = position
  }

  for column in required {
    if not sheet.has(column) {
      fail Problem { message: "The first row has no column named “{column.title}”." }
    }
  }

  sheet
}

fn two_columns_for(column: Column, first: Str, second: Str) -> Problem {
  if first == second {
    return Problem { message: "Two columns are headed “{first}”. Keep one." }
  }

  Problem {
    message: "Two columns, “{first}” and “{second}”, both give the {column.title}. Keep one.",
  }
}

pub fn Sheet.has(self, column: Column) -> Bool { @positions[Int(column)] is not none }

// The headings, as they're written, that have one of these lowercase words in any case or width.
pub fn Sheet.headings_with(self, words: [Str]) -> List<Text> {
  @headings.filter(
    heading => words.any(word => at_usual_width(heading).lower_ascii().contains(word))
  )
}

// Only the units that the page works in are dropped, so that "Wind (km/h)" isn't taken for m/s.
fn simplify(heading: Str) -> Text {
  var simple = at_usual_width(heading).lower_ascii()

  // U+2215 is the slash in ㎧.
  for mark in [" ", "_", "-", "/", "\u{2215}", ",", "(", ")", "[", "]"] {
    simple = simple.replace(mark, "")
  }

  for unit in ["dba", "db", "ms"] {
    if simple.strip_suffix(unit) is some(name) and not name.is_empty() { return name }
  }

  simple
}

fn column_headed(heading: Str) -> Column? {
  simple = simplify(heading)
  Column.all.first_where(column => column.names.split(' ').list().has(simple))
}

// Moves to the next row that has anything in it, and returns false if there's none.
pub fn Sheet.next(edit self) -> Bool {
  loop {
    has_row = @reader.next() catch error {
      fail Problem { message: "Line {error.line} isn't valid CSV." }
    }

    if not has_row { return false }
    if @reader.row.all(cell => cell.is_blank()) { continue }
    @row_number += 1
    return true
  }
}

// It's empty if the file or the row has no such column.
pub fn Sheet.cell(self, column: Column) -> Str {
  (@reader.row.get(@positions[Int(column)] else return "") else "").trim()
}

// A cell that's compared with other text.
pub fn Sheet.words(self, column: Column) -> Text { at_usual_width(@cell(column)) }

pub fn Sheet.problem(self, message: Str) -> Problem {
  Problem { message: "Line {@reader.line}: {message}" }
}

pub fn Sheet.unreadable(self, text: Str, wanted: Str) -> Problem {
  @problem("“{text.first_bytes(40)}” isn't {wanted}.")
}

// The row's date and time.
pub fn Sheet.stamp(self) -> Stamp {
  text = if @cell(:date).is_empty() { "{@cell(:time)}" } else { "{@cell(:date)} {@cell(:time)}" }
  stamp =
    stamps.parse(text) else fail @unreadable(text, "a time such as 09:14:02 or 2026-11-12 09:14:02")
  if @row_number == first_row_under_headings and stamp.date is none { @refuse_unread_date() }
  stamp
}

// Fails if this row has a date in a column that isn't read. To take such a file for undated would
// let another day's train supply a pass.
fn Sheet.refuse_unread_date(self) {
  for position, cell in @reader.row {
    if @wanted.any(column => @positions[Int(column)] == position) { continue }
    if not stamps.has_date(cell.trim()) { continue }
    heading = @headings.get(position) else ""
    place = if heading.is_empty() { "column {position + 1}" } else { "the column “{heading}”" }
    fail Problem { message: "The date in {place} wouldn't be read. Head it “date” or “日付”." }
  }
}
