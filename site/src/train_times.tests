import ./meter_log
import ./units { minute }

const morning = "time,level\n2026-11-12 9:00,45\n2026-11-12 10:00,45"

fn trains_in(text: Str, readings: Str = morning) -> List<Train> {
  place(read(text), meter_log.read(readings))
}

fn problem_in(text: Str, readings: Str = morning) -> Text {
  _ = trains_in(text, readings: readings) catch problem { return problem.message }
  "none"
}

test "a train has a name, a time and perhaps a direction" {
  expect trains_in("列車,時刻,上下\nのぞみ1号,9:05,下り\nHikari 2,9:10,UP\nKodama 3,9:15") == [
    Train { name: "のぞみ1号", at: 545 * minute, direction: :down, is_to_the_minute: true },
    Train { name: "Hikari 2", at: 550 * minute, direction: :up, is_to_the_minute: true },
    Train { name: "Kodama 3", at: 555 * minute, is_to_the_minute: true },
  ]
}

test "trains on other days and far-off trains are left out" {
  text = "train,time\nA,2026-11-11 9:30\nB,2026-11-12 9:30\nC,2026-11-12 7:59\nD,2026-11-12 8:00\nE,2026-11-13 9:30"
  expect trains_in(text).map(train => train.name) == ["B", "D"]
}

test "a train that's repeated in characters of another width is still a repeat" {
  again = each(
    "のぞみ１号,9:05:30,下り",
    "のぞみ1号\u{3000},9:05:30,下り\u{3000}",
    "のぞみ1号,9:05:30,ｄｏｗｎ",
  )
  expect problem_in("列車,時刻,上下\nのぞみ1号,9:05:30,下り\n{again}")
    .starts_with("のぞみ1号 is listed more than once at 09:05:30.")
}

test "a train after midnight is on the recording's second day" {
  trains = trains_in("train,time\nA,0:10\nB,23:50", readings: "time,level\n23:30,45\n0:30,45")
  expect trains.map(train => train.at) == [day + 10 * minute, day - 10 * minute]
}

test "a train that's written as 24:10 is kept in a recording that began after midnight" {
  trains = trains_in("train,time\nA,24:10\nB,6:00", readings: "time,level\n0:05,45\n8:00,45")
  expect trains.map(train => train.at) == [10 * minute, 6 * hour]
}

test "a train that's listed for the minute in which the readings begin is during them" {
  expect problem_in("train,time\nA,9:00", readings: "time,level\n9:00:10,45\n9:03,45") == "none"
}

test "a name and time can't be repeated, whatever the directions and however the time is written" {
  again = each("9:30", "09:30:00", "33:30") + each(",", ",up", ",down")
  expect problem_in("train,time,direction\nNozomi,9:30,up\nB,9:40:10,\nNozomi,{again}")
    == "Nozomi is listed more than once at 09:30:00. Delete one row, or give each its own name."
}

test "a repeat is no fault unless both rows are the survey's, with one name and one time" {
  expect trains_in("train,time\nA,9:30\nB,9:30\nA,9:40\nC,18:00\nC,18:00").size == 3
  expect trains_in("train,time\nA,2026-11-12 9:30\nA,2026-11-13 9:30\nA,2026-11-13 9:30").size == 1
}

// Ways to write a time that's known only to the minute, as it may come back from a spreadsheet.
fn written(minutes: u8, style: u8, is_dated: Bool) -> Text {
  plain = "9:{(minutes % 60).zero_pad(2)}"
  bare = ["{plain}", "0{plain}:00", "{plain}:00.000"][style % 3]
  if not is_dated { return bare }
  ["2026/11/12 {bare}", "2026-11-12T{bare}+09:00"][style / 3 % 2]
}

test "times that are all on the minute are never taken as exact, however they're written" (
  first: (u8, u8),
  rest: List<(u8, u8)>,
  is_dated: Bool,
) {
  times = ([first] + rest).map(((minutes, style)) => written(minutes, style, is_dated))
  rows = List.filled_by(times.size, i => "Train {i},{times[i]}")
  expect trains_in("train,time\n{rows.join("\n")}").all(train => train.is_to_the_minute)
}

test "in a file that does have seconds, only a time without them stands for its minute" {
  trains = trains_in("train,time\nA,9:01:00\nB,9:02\nC,{each("9:03:01", "9:03:00.5")}")
  expect trains.map(train => train.is_to_the_minute) == [false, true, false]
}

test "a bad file is refused with its reason" {
  expect problem_in("train,time") == "The file lists no trains."
  expect problem_in("train,time\n,9:30") == "Line 2: the train has no name."
  expect problem_in("train,time,direction\nA,9:30,west") == "Line 2: “west” isn't “up” or “down”."
  expect problem_in("train,time\nA,2026-11-13 9:30")
    == "No train is timed during the readings, which run from 09:00:00 on 2026-11-12 to 10:00:00."
  expect problem_in(
    "train,time\nA,2026-11-12 9:30\nA,2026-11-13 9:30",
    readings: "time,level\n9:00,45\n10:00,45",
  ).contains("several dates")
}

type Service = nozomi | hikari | kodama

test "a name is shared just if two trains have it" (services: List<Service>) {
  shared = shared_names(services.map(service => Train { name: service.name, at: 0 }))
  for service in Service.all {
    is_shared = services.count(other => other == service) >= 2
    expect shared.count(name => name == service.name) == if is_shared { 1 } else { 0 }
  }
}

type Dating = undated | in_its_column | with_the_time | blank_row

test "a file is read just if all of its rows are dated or none is" (
  first: Bool,
  rest: List<Dating>,
) {
  datings = [if first { Dating.in_its_column } else { :undated }] + rest
  rows = datings.map(dating => match dating {
    :undated => ",A,9:30"
    :in_its_column => "2026-11-12,A,9:30"
    :with_the_time => ",A,2026-11-13 9:30"
    :blank_row => ",,"
  })

  text = "date,train,time\n{rows.join("\n")}"
  is_any_dated = datings.has(:in_its_column) or datings.has(:with_the_time)
  if is_any_dated and datings.find(:undated) is some(row) {
    expect read(text) fails Problem { .. }
    expect problem_in(text).starts_with("Line {row + 2}: the train has no date")
  } else {
    expect read(text).size == datings.count(dating => dating != :blank_row)
  }
}
