import test_tabs { css, role }
import ./nine_peaks
import ./page_steps { accept_every_peak, load, pick, set_rule, wait_for }
import ./three_trains

with test_tabs

test "each of the rule's fields has its effect on the level" {
  tab = nine_peaks.mostly_reviewed()

  // Kodama 3 is only 15 dB above the background, so the overlap's 78 dB takes its place.
  tab.click("Edit the rule")
  tab.type("Least margin (dB)", "15.1")
  tab.type("Strongest wind (m/s)", "7.5")
  tab.type("Trains overlap within (s)", "20")
  tab.type("Site's limit (dB)", "77")
  tab.click("Let overlapping trains count. They stay flagged.")
  tab.click("Apply")

  expect tab.texts(css(".site-level p")) == ["76.0 dB", "1.0 dB under the 77.0 dB limit"]
  expect tab.count(css(".site-level .success:not(.danger)")) == 1
  expect tab.texts(css(".peak-row .flag")) == ["Faint", "Overlap"]
  expect tab.texts(css(".conditions li")) == [
    "At least 15.1 dB above the background",
    "Wind of at most 7.5 m/s",
    "Passes with no wind reading don't count",
    "Trains within 20 s overlap, and are flagged, but count",
  ]

  tab.click("Undo")
  expect tab.texts(css(".figure")) == ["71.1 dB"]
}

test "a rule that makes no sense isn't applied" {
  tab = nine_peaks.unreviewed()
  tab.click("Edit the rule")
  for (field, bad, good) in [
    ("Valid passes needed", "9", "12"),
    ("Loudest to average", "", "6"),
    ("Trains overlap within (s)", "0", "5"),
  ] {
    tab.type(field, bad)
    tab.click("Apply")
    expect tab.is_visible(role(:dialog, "Your rule"))
    tab.type(field, good)
  }

  expect tab.texts(css(".summary"))
    == ["The energy mean of the loudest 6 of the first 12 valid passes."]
  tab.click("Cancel")
  expect tab.texts(css(".figure")) == ["0 of 20 valid passes"]
  tab.click("Edit the rule")
  expect tab.value("Valid passes needed") == "20"
}

test "a new survey takes the rule of the one that was open" {
  tab = nine_peaks.unreviewed()
  set_rule(tab, 5, 3)
  tab.click("Edit the rule")
  tab.click("Round the site's level to a whole decibel.")
  tab.click("Apply")
  load(tab, "Atami", nine_peaks.meter_file(), nine_peaks.train_file)
  expect tab.texts(css(".figure")) == ["0 of 5 valid passes"]
  expect tab.has_text(css(".result"), "rounded to a whole decibel")
}

test "the rule can let a pass with no wind reading count, but the next survey's doesn't" {
  tab = three_trains.accepted_by_hand(readings: three_trains.meter_file_with_lost_wind())
  pick(tab, "09:03:05")
  expect tab.texts(css(".facts .is-off dd")) == ["Not recorded"]
  expect tab.texts(css(".remarks li"))
    == ["There's no wind reading, so it may have been windy. It won't count under your rule."]

  tab.click("Edit the rule")
  tab.click("Let passes with no wind reading count. They stay flagged.")
  tab.click("Apply")
  expect tab.texts(css(".figure")) == ["75.6 dB"]
  expect tab.texts(css(".peak-row"))[1] == "B 78.0 09:03:05 Counted No wind reading"
  expect tab.has_text(css(".remarks"), "Your rule lets it count.")
  tab.click("Evidence")
  expect tab.has_text(css(".working"), "Passes with no wind reading are flagged, but count.")

  load(tab, "Atami", three_trains.meter_file_with_lost_wind(), three_trains.train_file)
  accept_every_peak(tab)
  tab.reload()
  wait_for(tab, css("#surveys", text: "Atami"))
  expect tab.texts(css(".figure")) == ["71.1 dB"]
}
