import test_tabs { css }
import ./nine_peaks
import ./page_steps { decide, pick, set_rule }

with test_tabs

test "there's no level while there are too few valid passes" {
  tab = nine_peaks.unreviewed()
  expect tab.texts(css(".figure")) == ["0 of 20 valid passes"]
  tab.click("Accept")
  expect tab.texts(css(".news")) == ["Nozomi 1 at 09:01:00 now counts."]
  tab.click("Truck or traffic")
  pick(tab, "09:10:00")
  tab.click("Accept, though it won't count")
  tab.click("Accept")

  expect tab.texts(css(".site-level p"))
    == ["2 of 20 valid passes", "The site's level appears after 18 more."]
  expect tab.texts(css(".tally dd")) == ["5", "2", "0", "1", "1"]
  expect (tab.count(css(".counted-bar")), tab.count(css(".vacant"))) == (2, 18)
  tab.click("Nozomi 7 at 09:12:00, 76.0 dB")
  expect tab.texts(css(".peak h2")) == ["Nozomi 7"]
}

// The energy mean of 70 and 72 dB is 71.1, of 72 and 76 dB is 74.4, and of 70 and 76 dB is 74.0.
test "rejecting a counted pass brings in the next, until there's none in reserve" {
  tab = nine_peaks.mostly_reviewed()
  expect tab.texts(css(".site-level > *"))
    == ["Final site level", "71.1 dB", "1.1 dB over the 70.0 dB limit"]
  expect tab.count(css(".site-level .danger")) == 1
  expect tab.texts(css(".tally dd")) == ["1", "3", "1", "1", "3"]

  decide(tab, "09:01:00", "Crow or bird")
  expect tab.texts(css(".figure")) == ["74.4 dB"]
  expect tab.texts(css(".news")) == [
    "Nozomi 1 at 09:01:00 no longer counts. Nozomi 7 at 09:12:00 now counts. The level was 71.1 dB.",
  ]

  decide(tab, "09:06:00", "Crow or bird")
  expect tab.texts(css(".figure")) == ["2 of 3 valid passes"]
  expect tab.texts(css(".news"))
    == ["Kodama 3 at 09:06:00 no longer counts. The level is withdrawn."]
}

test "the level is provisional while an earlier peak is open" {
  tab = nine_peaks.mostly_reviewed()
  decide(tab, "09:04:03", "Reopen")
  expect tab.texts(css(".site-level > *"))
    == ["Provisional level", "74.0 dB", "It isn't final, with 1 earlier peak still to review."]
}

// The axis runs from 52 to 73 dB.
test "the bars show the counted passes in time order, and which are averaged" {
  tab = nine_peaks.mostly_reviewed()
  for (label, height, is_averaged) in [
    ("Nozomi 1 at 09:01:00, 70.0 dB", "85.71", true),
    ("Hikari 2 at 09:04:03, 72.0 dB", "95.24", true),
    ("Kodama 3 at 09:06:00, 60.0 dB", "38.1", false),
  ] {
    expect tab.attribute(label, "style") == "height: {height}%;"
    expect (tab.attribute(label, "class") else "").contains("is-averaged") == is_averaged
  }

  expect tab.attribute(css(".line.mean"), "style") == "top: 9.05%;"
  expect tab.attribute(css(".line.limit"), "style") == "top: 14.29%;"
  set_rule(tab, 4, 4)
  expect tab.texts(css(".figure")) == ["72.2 dB"]
}
