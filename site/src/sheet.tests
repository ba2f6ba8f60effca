import ./meter_log
import ./train_times

type FileKind = readings | trains

fn problem_in(kind: FileKind, text: Str) -> Text? {
  {
    if kind == :readings { _ = meter_log.read(text) } else { _ = train_times.read(text) }
  } catch problem {
    return problem.message
  }

  none
}

// Some of the headings that the page knows for each thing, and a cell that suits it. The last are
// headings that it doesn't know.
const known: List<(List<Text>, Text)> = [
  (["date", "Date", "日付"], "2026-11-12"),
  (["time", "Timestamp", "Start time", "時刻", "通過時刻"], "9:0#"),
  (["level", "LAmax", "Lp (dB)", "ＬＡＳ", "騒音レベル"], "4#"),
  (["wind", "Wind speed (m/s)", "風速", "風速（ｍ\u{ff0f}ｓ）"], "#"),
  (["train", "Name", "service", "列車名"], "Nozomi #"),
  (["direction", "上下"], "up"),
  (["Note", "風向", ""], "x"),
]

type Picks = List<(u8, u8, u8)> where it.size <= 4

test "a file loads just if no two columns are for the same thing, or else the refusal names both" (
  picks: Picks,
) {
  kind = each(FileKind.all)

  // Each column is a position in `known`, and a heading.
  var columns: List<(Int, Text)> = [
    (1, "time"),
    if kind == :readings { (2, "level") } else { (4, "train") },
  ]
  for (thing, spelling, place) in picks {
    headings = known[thing % known.size].0
    columns.insert(
      place % (columns.size + 1),
      (thing % known.size, headings[spelling % headings.size]),
    )
  }

  row = columns.map(((thing, _)) => known[thing].1).join(",")
  text = "{columns.map(it => it.1).join(",")}\n{row.replace("#", "1")}\n{row.replace("#", "2")}"
  rivals = List
    .filled_by(known.size - 1, thing => columns.filter(it => it.0 == thing).map(it => it.1))
    .filter(headings => headings.size > 1)

  problem = problem_in(kind, text)
  expect (problem is none) == rivals.is_empty()
  if problem is some(message) {
    expect message.ends_with("Keep one.")
    expect rivals.any(headings => headings[..2].all(heading => message.contains("“{heading}”")))
  }
}

type Dating = undated | with_the_time | in_its_column

// Each file's unread columns include those that the page knows only for the other.
test "a file is never taken for undated while an unread column has its first row's date" {
  (kind, dating) = (each(FileKind.all), each(Dating.all))
  heading =
    each("運転日", "Date (yyyy-mm-dd)", "", if kind == :readings { "Name" } else { "Level" })
  (cell, is_date) = each(
    ("2026-11-13", true),
    (" 2026/1/2 ", true),
    ("2026/11/13 0:00", true),
    ("2026-11-13T09:01:05+09:00", true),
    ("", false),
    ("09:01:05", false),
    ("13/11/2026", false),
    ("2026-02-30", false),
    ("Checked 2026-11-13", false),
  )

  date = if dating == :in_its_column { "2026-11-12" } else { "" }
  time = if dating == :with_the_time { "2026-11-12 9:0#" } else { "9:0#" }
  (needed, value) = if kind == :readings { ("level", "45") } else { ("train", "A") }
  (headings, row, number) = each(
    ("{heading},date,time,{needed}", "{cell},{date},{time},{value}", 1),
    (
      "date,time,{needed}{if heading == "" { "" } else { "," }}{heading}",
      "{date},{time},{value},{cell}",
      4,
    ),
  )

  problem = problem_in(kind, "{headings}\n,,\n{row.replace("#", "1")}\n{row.replace("#", "2")}")
  if is_date and dating == :undated {
    column = if heading == "" { "column {number}" } else { "the column “{heading}”" }
    expect problem == "The date in {column} wouldn't be read. Head it “date” or “日付”."
  } else {
    expect problem is none
  }
}

test "a date in a column that's read for something else, or in a later row alone, is no fault" {
  expect problem_in(:trains, "train,time\n2026-11-12,9:01") is none
  expect problem_in(:trains, "train,time,Note\nA,9:01,\nB,9:02,2026-11-12") is none
  expect problem_in(:readings, "time,level,Note\n9:01,45,\n9:02,45,2026-11-12") is none
}
