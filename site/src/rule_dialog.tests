import test_tabs { css, role }
import ./nine_peaks
import ./page_steps { load, set_rule, toggle_in_rule }

with test_tabs

test "each of the rule's fields has its effect on the level" {
  tab = nine_peaks.mostly_reviewed()

  // Kodama 3 is only 15 dB above the background, so the overlap's 78 dB takes its place.
  tab.click("Edit the rule")
  tab.type("Least margin (dB)", "15.1")
  tab.type("Strongest wind (m/s)", "7.5")
  tab.type("Trains overlap within (s)", "20")
  tab.type("Site's limit (dB)", "77")
  tab.click("Let overlapping trains count. They stay flagged.")
  tab.click("Apply")

  expect tab.texts(css(".site-level p")) == ["76.0 dB", "1.0 dB under the 77.0 dB limit"]
  expect tab.count(css(".site-level .success:not(.danger)")) == 1
  expect tab.texts(css(".peak-row .flag")) == ["Faint", "Overlap"]
  expect tab.texts(css(".conditions li")) == [
    "At least 15.1 dB above the background",
    "Wind of at most 7.5 m/s",
    "Passes with no wind reading don't count",
    "Trains within 20 s overlap, and are flagged, but count",
  ]

  tab.click("Undo")
  expect tab.texts(css(".figure")) == ["71.1 dB"]
}

test "a rule that makes no sense isn't applied" {
  tab = nine_peaks.unreviewed()
  tab.click("Edit the rule")
  for (field, bad, good) in [
    ("Valid passes needed", "9", "12"),
    ("Loudest to average", "", "6"),
    ("Trains overlap within (s)", "0", "5"),
  ] {
    tab.type(field, bad)
    tab.click("Apply")
    expect tab.is_visible(role(:dialog, "Your rule"))
    tab.type(field, good)
  }

  expect tab.texts(css(".summary"))
    == ["The energy mean of the loudest 6 of the first 12 valid passes."]
  tab.click("Cancel")
  expect tab.texts(css(".figure")) == ["0 of 20 valid passes"]
  tab.click("Edit the rule")
  expect tab.value("Valid passes needed") == "20"
}

test "a new survey takes the rule of the one that was open" {
  tab = nine_peaks.unreviewed()
  set_rule(tab, 5, 3)
  toggle_in_rule(tab, "Round the site's level to a whole decibel.")
  load(tab, "Atami", nine_peaks.meter_file(), nine_peaks.train_file)
  expect tab.texts(css(".figure")) == ["0 of 5 valid passes"]
  expect tab.has_text(css(".result"), "rounded to a whole decibel")
}
