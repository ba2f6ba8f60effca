// The Gap flag, from a meter's file to the queue. detection.tests tries the rule by itself.
import test_tabs
import ./meter_files { quiet_rows }
import ./page_steps { level, queue }
import ./three_trains { awaiting_b, with_b }
import ./units { second }

with test_tabs

type Top = in_place | dashes | absent

test "a pass whose top is missing has a Gap, though most of the file's readings are further apart" {
  set_time_limit(120s)
  top = each(Top.all)
  readings = match top {
    :in_place => three_trains.meter_file()
    :dashes => three_trains.meter_file().with_level("--.-", "09:03:04 to 09:03:06")
    :absent => three_trains.meter_file().without_rows("09:03:04 to 09:03:06")
  }

  slower = quiet_rows("09:10:09 to 11:59:59", 10 * second)
  tab = three_trains.with_unflagged_accepted(
    if top == :in_place { 3 } else { 2 },
    readings: readings.with_rows(slower),
  )
  expect (queue(tab)[1], level(tab))
    == if top == :in_place {
      ("B 78.0 09:03:05 Counted", with_b)
    } else {
      ("B 70.0 09:03:03 Gap", awaiting_b)
    }
}

test "passes have a Gap while the meter loses three readings of every four" {
  var readings = three_trains.meter_file()
  for i in 120..600 {
    if i % 4 != 3 { readings.rows[i].level = "--.-" }
  }

  tab = three_trains.with_unflagged_accepted(1, readings: readings)
  expect queue(tab) == ["A 70.0 09:01:05 Counted", "B 70.0 09:03:03 Gap", "C 64.0 09:05:03 Gap"]
  expect level(tab) == "No result yet: 1 of 2 valid passes"
}

test "a level of 0 at a pass's top is a reading, and not a Gap" {
  readings = three_trains.meter_file().with_level("0", "09:03:05")
  tab = three_trains.with_unflagged_accepted(3, readings: readings)
  expect queue(tab)[1] == "B 74.0 09:03:04 Counted" and level(tab) == "Final site level: 72.4 dB"
}
