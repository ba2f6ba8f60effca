import random
import ./detection
import ./passes
import ./review { Decision, Trim }
import ./rule { Rule }
import ./units { clock, second }

fn problem_in(text: Str) -> Text {
  _ = read(text) catch problem { return problem.message }
  "none"
}

test "columns are found by name, whatever their order, language and separator" {
  text = each(
    "time,level,wind\n9:00:00,45.04,2\n9:00:01,72.35,2.5\n",
    "\u{feff}Wind speed (m/s);Note;LAS [dB];Time\r\n2;a;45,0;9:00:00\r\n;;;\r\n2,5;;72,4;9:00:01",
    "時刻\t騒音レベル（dB）\t風速\n9:00:00\t 45 \t2\n9:00:01\t72.4\t2.5\n",
  )

  expect read(text).readings == [
    Reading { at: 9 * hour, level: 45.0, wind: 2.0 },
    Reading { at: 9 * hour + second, level: 72.4, wind: 2.5 },
  ]
}

test "a heading that's typed in full-width characters is the same heading" {
  level = each("騒音レベル", "ＬＡＳ（ｄＢ）", "騒音ﾚﾍﾞﾙ\u{3000}㏈")
  wind = each("風速（ｍ\u{ff0f}ｓ）", "風速\u{3000}(m/s)", "風速(㎧)", "Ｗｉｎｄ")
  expect read("時刻,{level},{wind}\n9:00,45,2\n9:01,78,9").readings.map(it => it.wind) == [2.0, 9.0]
}

test "wind in other units is refused, with each heading that might be the wind's" {
  expect problem_in("time,level,Wind direction,Wind (km/h)\n9:00,45,N,20\n9:01,45,N,20")
    .starts_with("The wind can't be read from “Wind direction” or “Wind (km/h)”.")
}

test "a heading isn't taken for the wind's if its words only run together to spell it" {
  expect problem_in("time,level,Twin data,風向\n9:00,45,1,N\n9:01,45,1,N") == "none"
}

test "a wind speed stands for a minute" {
  log = read("time,level,wind\n9:00,45,\n9:01,45,6\n9:02,45,\n9:02:01,45,")
  expect log.readings.map(it => it.wind) == [none, 6.0, 6.0, none]
}

test "a row with no level is counted and left out" {
  log = read("time,level\n9:00,45\n9:01,--.-\n9:02,\n9:03,46")
  expect (log.readings.size, log.blanks) == (2, 2)
}

test "a recording can run past midnight" {
  text = each(
    "time,level\n23:59,45\n0:00,45\n0:01,45",
    "time,level\n23:59,45\n24:00,45\n24:01,45",
    "date,time,level\n2026/12/31,23:59,45\n2027/1/1,0:00,45\n2027/1/1,0:01,45",
  )

  expect read(text).readings.map(it => it.at) == [day - minute, day, day + minute]
}

test "a date is refused at its line if the first row has none" {
  refusal = "the reading has a date, though the first has none. Give every row its date."
  expect problem_in("time,level\n09:00:00,45\n2027-01-08 09:00:01,45") == "Line 3: {refusal}"
  expect problem_in("date,time,level\n,9:00,\n,9:01,45\n2027/1/8,9:02,45\n2027/1/8,9:03,45")
    == "Line 4: {refusal}"
  expect problem_in("time,level\n2027-01-08 09:00:00,45\n09:00:01,45") == "none"
}

test "a bad file is refused with its line and its reason" {
  expect problem_in("") == "The file is empty."
  expect problem_in("train,time\nNozomi 1,9:00") == "The first row has no column named “level”."
  expect problem_in("time,level\n9:00,45") == "The file needs at least two readings."
  expect problem_in("time,level\n9:00,\"45") == "Line 2 isn't valid CSV."
  expect problem_in("time,level\n9:00,45\n\n9:01,loud")
    == "Line 4: “loud” isn't a level from 0 to 160 dB."
  expect problem_in("time,level\n9:00,999.9").starts_with("Line 2: “999.9” isn't a level")
  expect problem_in("time,level\n9:00,NaN").starts_with("Line 2: “NaN” isn't a level")
  expect problem_in("time,level,wind\n9:00,45,-1").starts_with("Line 2: “-1” isn't a speed")
  expect problem_in("time,level\nnoon,45").starts_with("Line 2: “noon” isn't a time")
  expect problem_in("time,level\n9:00,45\n9:00,46").starts_with("Line 3: the time isn't later")
  expect problem_in("time,level\n9:00,45\n8:59,46").starts_with("Line 3: the time isn't later")
  expect problem_in("time,level\n2026-11-12 9:00,45\n2026-11-13 9:01,46").contains("24 hours")
}

test "no file makes the reader panic" (cells: List<(u8, u8, Text)>) {
  rows = cells.map(((hours, minutes, level)) => "{hours % 50}:{minutes % 61},{hours}{level}")
  log = read("time,level\n{rows.join("\n")}") catch _ { return }
  for i in 1..log.readings.size { expect log.readings[i - 1].at < log.readings[i].at }
}

// "wind" with each letter in either case and either width, as two bits of `style` say.
fn spelled_wind(style: u8) -> Text {
  forms = [
    ["w", "W", "ｗ", "Ｗ"],
    ["i", "I", "ｉ", "Ｉ"],
    ["n", "N", "ｎ", "Ｎ"],
    ["d", "D", "ｄ", "Ｄ"],
  ]
  List.filled_by(4, i => forms[i][(style >> (2 * i)) & 3]).join("")
}

test "a file that names the wind is never read as if it had none" (style: u8) {
  word = each(spelled_wind(style), "風速")
  heading = each("", "Max ", "平均", "head")
    + word
    + each("", " speed", " (m/s)", "（ｋｍ\u{ff0f}ｈ）", "_kt", "2")
  text = each(
    "time,level,{heading}\n9:00,45,9\n9:01,78,9",
    "{heading},Note,time,level\n9,,9:00,45\n9,,9:01,78",
  )

  log = read(text) catch problem {
    expect problem.message.contains("“{heading}”") and problem.message.contains("in m/s")
    return
  }

  expect log.readings.map(it => it.wind) == [9.0, 9.0]
}

data Row { at: Time, level: Level?, wind: WindSpeed? }

// A meter's log merged with an anemometer's, either of which may pause for about a minute.
fn merged_rows(seed: Int) -> List<Row> {
  var rng = random.new(seed)
  pauses = [9000, 30_000, 59_500, 60_000, 60_001]
  var rows = List<Row>()
  var at = 9 * hour
  for i in 0..4 + rng.below(60) {
    at += if rng.below(8) == 0 { pauses[rng.below(pauses.size)] } else { 500 }
    level: Level = if rng.below(2) == 0 { 70.0 } else { 45.0 }
    rows.push(Row {
      at,
      level: if i is 2 | 3 or rng.below(2) == 0 { level } else { none },
      wind: if rng.below(2) == 0 { MetersPerSecond.units(rng.below(100)) } else { none },
    })
  }

  rows
}

fn file_of(rows: [Row]) -> Text {
  lines = rows.map(row => {
    level = row.level?.text() else if row.at % 3 == 0 { "--.-" } else { "" }
    "{clock(row.at)}.{(row.at % second).zero_pad(3)},{level},{row.wind?.text() else ""}"
  })

  "time,level,wind\n{lines.join("\n")}"
}

test "however it's trimmed, a pass's wind is at least the strongest in the file during it" (
  seed: Int,
) {
  rows = merged_rows(seed)
  for peak in detection.make_recording(read(file_of(rows)).readings, []).peaks {
    for last in 0..peak.readings.size {
      for first in 0..=last {
        during = rows.filter(row => peak.readings[first].at <= row.at <= peak.readings[last].at)
        strongest = during.filter_map(row => row.wind).max() else continue
        decision = Decision { train: none, trim: Trim { first, last } }
        pass = passes.assess(0, peak, decision, [], true, Rule {})
        expect pass.wind is some(wind) and wind >= strongest
      }
    }
  }
}

test "each reading carries the wind that a plain model gives it" (seed: Int) {
  rows = merged_rows(seed)
  times = rows.filter(row => row.level is not none).map(row => row.at)
  expected = times.map(at => {
    recent = rows.filter(row => row.wind is not none and at - 60_000 <= row.at <= at)
    unseen = recent.filter(row => not times.any(other => row.at <= other < at))
    if unseen.is_empty() { recent.last()?.wind } else { unseen.filter_map(row => row.wind).max() }
  })

  expect read(file_of(rows)).readings.map(reading => reading.wind) == expected
}
