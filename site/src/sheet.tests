import ./meter_log
import ./train_times

type FileKind = readings | trains

fn problem_in(kind: FileKind, text: Str) -> Text? {
  {
    if kind == :readings { _ = meter_log.read(text) } else { _ = train_times.read(text) }
  } catch problem {
    return problem.message
  }

  none
}

// Some of the headings that the page knows for each thing, and a cell that suits it. The last are
// headings that it doesn't know.
const known: List<(List<Text>, Text)> = [
  (["date", "Date", "日付"], "2026-11-12"),
  (["time", "Timestamp", "Start time", "時刻", "通過時刻"], "9:0#"),
  (["level", "LAmax", "Lp (dB)", "ＬＡＳ", "騒音レベル"], "4#"),
  (["wind", "Wind speed (m/s)", "風速", "風速（ｍ\u{ff0f}ｓ）"], "#"),
  (["train", "Name", "service", "列車名"], "Nozomi #"),
  (["direction", "上下"], "up"),
  (["Note", "風向", ""], "x"),
]

type Picks = List<(u8, u8, u8)> where it.size <= 4

test "a file loads just if no two columns are for the same thing, or else the refusal names both" (
  picks: Picks,
) {
  kind = each(FileKind.all)

  // Each column is a position in `known`, and a heading.
  var columns: List<(Int, Text)> = [
    (1, "time"),
    if kind == :readings { (2, "level") } else { (4, "train") },
  ]
  for (thing, spelling, place) in picks {
    headings = known[thing % known.size].0
    columns.insert(
      place % (columns.size + 1),
      (thing % known.size, headings[spelling % headings.size]),
    )
  }

  row = columns.map(((thing, _)) => known[thing].1).join(",")
  text = "{columns.map(it => it.1).join(",")}\n{row.replace("#", "1")}\n{row.replace("#", "2")}"
  rivals = List
    .filled_by(known.size - 1, thing => columns.filter(it => it.0 == thing).map(it => it.1))
    .filter(headings => headings.size > 1)

  problem = problem_in(kind, text)
  expect (problem is none) == rivals.is_empty()
  if problem is some(message) {
    expect message.ends_with("Keep one.")
    expect rivals.any(headings => headings[..2].all(heading => message.contains("“{heading}”")))
  }
}
