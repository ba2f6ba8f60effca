// The flags for wind, from a meter's file to the queue and the evidence. meter_log.tests tries
// which wind each reading carries.
import test_tabs { css }
import ./meter_files { Row, quiet_rows, time_of }
import ./page_steps {
  accept_every_peak, download, facts, level, load, pick, queue, rows_of, toggle_in_rule, wait_for,
}
import ./three_trains { awaiting_b, with_b }
import ./units { second }

with test_tabs

test "a gust on a row with no level makes its pass Windy, until it's trimmed off" {
  gust = Row { at: time_of("09:03:05.5"), level: "", others: ["9.0"] }
  readings = three_trains.meter_file().with_rows([gust])
  tab = three_trains.with_unflagged_accepted(2, readings: readings)
  expect queue(tab)[1] == "B 78.0 09:03:05 Windy" and level(tab) == awaiting_b
  expect facts(tab)[3] == "9.0 m/s"
  for _ in 0..2 { tab.press_in("Trim the end", "left") }
  expect tab.has_text(css("figcaption"), "Keeping 09:03:03.0 to 09:03:05.0.")
  expect queue(tab)[1] == "B 78.0 09:03:05"
}

test "an anemometer's calm rows between the meter's flag nothing" {
  calm = quiet_rows("09:00:00.5 to 09:09:59.5", second).map(row => Row { ..row, level: "" })
  tab = three_trains.with_unflagged_accepted(3, readings: three_trains.meter_file().with_rows(calm))
  expect tab.texts(css(".segmented button"))[2] == "Flagged 0" and level(tab) == with_b
}

test "a pass with no wind reading is flagged and kept out, where other peaks have wind" {
  tab = three_trains.accepted_by_hand(readings: three_trains.meter_file_with_lost_wind())
  expect download(tab)[4..] == [
    "09:01:05,A,,70.0,45.0,2.0,Counted,38.7,",
    "09:03:05,B,,78.0,45.0,,Outside the rule,,No wind reading",
    "09:05:05,C,,72.0,45.0,2.0,Counted,61.3,",
  ]

  expect tab.texts(css(".site-level > *"))[..2] == ["Final site level", "71.1 dB"]
  expect rows_of(tab, "Peaks that don't count")
    == ["09:03:05 B 78.0 45.0 Outside the rule No wind reading"]
}

test "with no wind at all, passes count unflagged, and the evidence says that it wasn't recorded" {
  tab = three_trains.accepted_by_hand(readings: three_trains.meter_file().without_wind())
  expect tab.texts(css(".site-level > *"))[..2] == ["Final site level", "75.6 dB"]
  expect tab.texts(css(".peak-row"))
    == ["A 70.0 09:01:05 Counted", "B 78.0 09:03:05 Counted", "C 72.0 09:05:05 In reserve"]

  rule = "The energy mean of the first 2 valid passes. At least 10.0 dB above the background. Wind wasn't recorded at any peak. Trains within 10 s overlap, and don't count."
  expect download(tab)[2] == "Rule,\"{rule}\""
  expect tab.texts(css(".working p"))[0] == rule
}

test "the rule can let a pass with no wind reading count, but the next survey's doesn't" {
  tab = three_trains.accepted_by_hand(readings: three_trains.meter_file_with_lost_wind())
  pick(tab, "09:03:05")
  expect tab.texts(css(".facts .is-off dd")) == ["Not recorded"]
  expect tab.texts(css(".remarks li"))
    == ["There's no wind reading, so it may have been windy. It won't count under your rule."]

  toggle_in_rule(tab, "Let passes with no wind reading count. They stay flagged.")
  expect tab.texts(css(".figure")) == ["75.6 dB"]
  expect tab.texts(css(".peak-row"))[1] == "B 78.0 09:03:05 Counted No wind reading"
  expect tab.has_text(css(".remarks"), "Your rule lets it count.")
  tab.click("Evidence")
  expect tab.has_text(css(".working"), "Passes with no wind reading are flagged, but count.")

  load(tab, "Atami", three_trains.meter_file_with_lost_wind(), three_trains.train_file)
  accept_every_peak(tab)
  tab.reload()
  wait_for(tab, css("#surveys", text: "Atami"))
  expect tab.texts(css(".figure")) == ["71.1 dB"]
}

test "a wind is rounded to a tenth before it's judged" {
  (wind, accepted, row, result) = each(
    ("5.04", 3, "B 78.0 09:03:05 Counted", with_b),
    ("5.05", 2, "B 78.0 09:03:05 Windy", awaiting_b),
  )

  readings = three_trains.meter_file().with_wind(wind, "09:03:05")
  tab = three_trains.with_unflagged_accepted(accepted, readings: readings)
  expect queue(tab)[1] == row and level(tab) == result
}
