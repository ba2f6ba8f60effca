// Each peak's likely train and overlaps, from the files to the queue. timetable.tests and
// overlaps.tests try the rules by themselves.
import test_tabs { css }
import ./meter_files { quiet }
import ./page_steps { level, load, open_page, queue, rows_of, wait_for }
import ./three_trains { with_b }

with test_tabs

test "a train that's listed to the minute gets the peak in its own minute" {
  readings = quiet(when: "09:00:01 to 09:10:00")
    .with_level("78", "09:01:40 to 09:01:46")
    .with_level("66", "09:02:30 to 09:02:36")
    .with_level("70", "09:06:01 to 09:06:07")

  tab = open_page()
  load(tab, "Fuji", readings, "train,time\nEarly,09:00\nA,09:01\nB,09:02\nC,09:05")
  expect tab.texts(css(".peak-row")) == ["A 78.0 09:01:40", "B 66.0 09:02:30", "C 70.0 09:06:01"]
  expect tab.texts(css(".choice")) == ["A on time", "B 20 s after", "None"]
  tab.click("Trains")
  expect rows_of(tab, "Trains")[0] == "09:00:00 Early No peak"
}

test "trains that pass at 09:01:58 and 09:02:02, listed as 09:01 and 09:02, are flagged" {
  readings = quiet(when: "09:00:00 to 09:06:39")
    .without_wind()
    .with_level("75", "09:01:55 to 09:02:05")
    .with_level("75", "09:05:27 to 09:05:33")

  tab = open_page()
  load(tab, "Fuji", readings, "train,time\nA,09:01\nB,09:02\nC,09:05\nD,09:06")
  tab.reload()
  wait_for(tab, css("#surveys", text: "Fuji"))
  expect tab.texts(css(".peak-row")) == ["A 75.0 09:01:55 Overlap", "C 75.0 09:05:27"]
  expect tab.texts(css(".remarks li")) == [
    "A and B may overlap, as a time is given only to the minute. It won't count under your rule.",
  ]
  tab.click("Accept, though it won't count")
  expect tab.texts(css(".figure")) == ["0 of 20 valid passes"]

  tab.click("Trains")
  expect rows_of(tab, "Trains")[..2]
    == ["09:01:00 A Outside the rule 75.0 Overlap B", "09:02:00 B No peak Overlap A"]
}

test "an overlap is flagged when a spreadsheet has added :00 to times that had no seconds" {
  readings = quiet(when: "09:00:01 to 09:10:00")
    .with_level("78", "09:01:57 to 09:02:03")
    .with_level("70", "09:05:40 to 09:05:46")

  tab = open_page()
  load(tab, "Fuji", readings, "train,time\nA,09:01:00\nB,09:02:00\nC,09:05:00\nD,09:06:00")
  expect tab.texts(css(".peak-row")) == ["A 78.0 09:01:57 Overlap", "C 70.0 09:05:40"]
}

// D is listed 58 seconds before C, and 62 seconds after B.
test "more seconds in the rule flag passes that are already accepted" {
  set_time_limit(120s)
  tab = three_trains.with_unflagged_accepted(3, trains: "{three_trains.train_file}\nD,09:04:07")
  for (seconds, b, c, result) in [
    (57, "Counted", "In reserve", with_b),
    (58, "Counted", "Outside the rule Overlap", with_b),
    (
      62,
      "Outside the rule Overlap",
      "Outside the rule Overlap",
      "No result yet: 1 of 2 valid passes",
    ),
  ] {
    tab.click("Edit the rule")
    tab.type("Trains overlap within (s)", "{seconds}")
    tab.click("Apply")
    expect queue(tab) == ["A 70.0 09:01:05 Counted", "B 78.0 09:03:05 {b}", "C 72.0 09:05:05 {c}"]
    expect level(tab) == result
  }
}
