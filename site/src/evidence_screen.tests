import test_tabs { css }
import ./nine_peaks
import ./page_steps {
  decide, download, load, pick, place, rows_of, set_rule, toggle_in_rule, wait_for,
}
import ./three_trains
import ./units { Level }

with test_tabs

test "the evidence lists each pass that's used, the sum, and why the others aren't" {
  tab = nine_peaks.mostly_reviewed()
  tab.click("Match Nozomi 8")
  tab.click("See the evidence")
  expect tab.texts(css(".formula sup")) == ["7.20", "7.00"]
  expect tab.has_text(css(".formula"), "/ 2] = 71.1 dB")
  expect rows_of(tab, "Passes that count") == [
    "09:01:00 Nozomi 1 Down 70.0 45.0 2.0 38.7%",
    "09:04:03 Hikari 2 Up 72.0 45.0 2.0 61.3% Trimmed to 09:03:58.0–09:04:02.0, from 80.0 dB",
    "09:06:00 Kodama 3 Down 60.0 45.0 2.0 Not averaged",
  ]

  expect rows_of(tab, "Peaks that don't count") == [
    "09:02:30 No train 62.0 45.0 2.0 Rejected Truck or traffic",
    "09:06:30 Kodama 3 Down 66.0 45.0 2.0 Rejected Same train again",
    "09:08:00 Nozomi 4 Up 78.0 45.0 2.0 Outside the rule Nozomi 4 and Nozomi 5 overlap",
    "09:10:00 Nozomi 6 Up 74.0 45.0 7.5 Rejected Wind gust. Windy",
    "09:12:00 Nozomi 7 Down 76.0 45.0 2.0 In reserve",
    "09:15:30 Nozomi 8 Up 68.0 45.0 2.0 To review Matched by hand",
  ]

  // Nozomi 8 has been matched, so it's listed above.
  expect rows_of(tab, "Trains with no peak") == ["09:08:04 Nozomi 5 Down No peak"]

  tab.click("09:12:00")
  expect tab.texts(css(".peak h2")) == ["Nozomi 7"]
}

test "the file has the result, the rule, every peak and each train that has none" {
  lines = download(nine_peaks.mostly_reviewed())
  expect lines.size == 15
  expect lines[1] == `Result,"Final, 71.1 dB, 1.1 dB over the 70.0 dB limit"`
  expect lines[2].contains("the loudest 2 of the first 3 valid passes")
  expect lines[4] == "09:01:00,Nozomi 1,Down,70.0,45.0,2.0,Counted,38.7,"
  expect lines[10] == "09:10:00,Nozomi 6,Up,74.0,45.0,7.5,Rejected,,Wind gust. Windy"
  expect lines[13..] == ["09:08:04,Nozomi 5,Down,,,,No peak,,", "09:14:00,Nozomi 8,Up,,,,No peak,,"]
}

test "neither the screen nor the file gives a level before there are enough passes" {
  tab = nine_peaks.unreviewed()
  tab.click("Accept")
  expect download(tab)[1] == `Result,"No result, with 1 of 20 valid passes"`
  expect tab.texts(css(".figure")) == ["1 of 20 valid passes"]
  expect tab.count(css(".formula")) == 0
}

test "a provisional level says so in the file, and leads to the peak that holds it up" {
  tab = nine_peaks.mostly_reviewed()
  decide(tab, "09:02:30", "Reopen")
  expect download(tab)[1].contains("Provisional, 71.1 dB")
  tab.click("Review")
  pick(tab, "09:12:00")
  tab.click("Review the peak at 09:02:30")
  expect place(tab) == "09:02:30 · peak 2 of 9"
}

test "the evidence owns up to a rematch, and to a trim that cuts into the train" {
  tab = nine_peaks.unreviewed()
  pick(tab, "09:06:30")
  tab.type("Find another train", "Hikari")
  tab.press("enter")
  for _ in 0..3 { tab.press_in("Trim the start", "right") }
  tab.click("Accept")
  expect download(tab)[8]
    == `09:06:30,Hikari 2,Up,62.0,45.0,2.0,Counted,,"Rematched from Kodama 3. Trimmed to 09:06:31.0–09:06:32.0, from 66.0 dB. Still rising at the cut"`
}

test "the evidence lists a train that made no peak, but not one that wasn't recorded" {
  tab = three_trains.accepted_by_hand(
    readings: three_trains.meter_file_without_b(),
    trains: "{three_trains.train_file}\nD,09:30:00",
  )
  expect download(tab)[4..] == [
    "09:01:05,A,,70.0,45.0,2.0,Counted,38.7,",
    "09:05:05,C,,72.0,45.0,2.0,Counted,61.3,",
    "09:03:05,B,,,,,No peak,,",
  ]

  tab.set_printing(each(false, true))
  expect tab.texts(css(".site-level > *"))[..2] == ["Final site level", "71.1 dB"]
  expect rows_of(tab, "Trains with no peak") == ["09:03:05 B No peak"]
}

const whole_decibels = "Round the site's level to a whole decibel."

test "a whole decibel is rounded once, is shown and judged everywhere, and is said to be rounded" {
  (first, whole, verdict) = each(
    (Level(70.4), "70 dB", "At the 70.0 dB limit"),
    (Level(70.5), "71 dB", "1.0 dB over the 70.0 dB limit"),
  )

  readings = three_trains.meter_file().with_peak(first, "09:01:05").with_peak(70.5, "09:03:05")
  tab = three_trains.accepted_by_hand(readings: readings)
  expect tab.texts(css(".site-level p")) == ["70.5 dB", "0.5 dB over the 70.0 dB limit"]
  toggle_in_rule(tab, whole_decibels)
  expect tab.texts(css(".site-level p")) == [whole, verdict]
  expect tab.count(css(".site-level .danger")) == if whole == "70 dB" { 0 } else { 1 }
  expect tab.texts(css(".news")) == ["The level was 70.5 dB."]

  method = "The energy mean of the first 2 valid passes, rounded to a whole decibel."
  lines = download(tab)
  expect lines[1] == "Result,\"Final, {whole}, {verdict.replace("At", "at")}\""
  expect lines[2].starts_with("Rule,\"{method}")
  expect lines[4].starts_with("09:01:05,A,,{first},") and lines[5].starts_with("09:03:05,B,,70.5,")
  expect tab.texts(css(".site-level p")) == [whole, verdict]
  expect tab.texts(css(".working strong")) == [method, whole]
  expect tab.has_text(css(".formula"), "= {whole}, rounded to a whole decibel")
  expect rows_of(tab, "Passes that count")[0].starts_with("09:01:05 A {first} ")

  tab.click("Review")
  toggle_in_rule(tab, whole_decibels)
  expect tab.texts(css(".figure")) == ["70.5 dB"]
  expect tab.texts(css(".news")) == ["The level was {whole}."]
}

test "a provisional level is rounded too, and the choice is saved" {
  tab = three_trains.accepted_by_hand()
  toggle_in_rule(tab, whole_decibels)
  decide(tab, "09:03:05", "Reopen")
  expect tab.has_text(css(".news"), "The level was 76 dB.")
  tab.reload()
  wait_for(tab, "Provisional level")
  expect tab.texts(css(".figure")) == ["71 dB"]
  expect download(tab)[1].contains("Provisional, 71 dB,")
}

test "a table with no rows is one line" {
  uncorrected = "No corrections have been made."
  tab = three_trains.accepted_by_hand()
  set_rule(tab, 3, 3)
  tab.click("Evidence")
  expect tab.count(css("table")) == 1
  expect tab.texts(css("h3 + p")) == [
    uncorrected,
    "Every peak counts.",
    "Every train that's timed during the readings has a peak.",
  ]

  load(tab, "Mishima", nine_peaks.meter_file(), nine_peaks.train_file)
  tab.click("Evidence")
  expect tab.count(css("table")) == 2
  expect tab.texts(css("h3 + p")) == [uncorrected, "No valid pass has been accepted yet."]
}

test "the longest badge fits its cell" {
  tab = three_trains.accepted_by_hand(readings: three_trains.meter_file_with_lost_wind())
  tab.click("Evidence")
  tab.resize(each(1280, 800), 900)
  expect tab.texts(css("td .standing")) == ["Outside the rule"]
  expect not tab.overflows_horizontally(css("td:has(.standing)"))
}
