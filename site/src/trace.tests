import test_tabs { BrowserTab, css }
import ./nine_peaks
import ./page_steps { facts, pick }

with test_tabs

fn trim_end(tab: BrowserTab, presses: Int) {
  for _ in 0..presses { tab.press_in("Trim the end", "left") }
}

// The chart runs from 40 to 85 dB, and for the 16 seconds from 09:11:52.
test "the chart draws the peak's own readings, its background and its train" {
  tab = nine_peaks.unreviewed()
  pick(tab, "09:12:00")
  expect tab.attribute(css(".levels .kept"), "d")
    == "M37.5,37.78 43.75,28.89 50,20 56.25,28.89 62.5,37.78"
  expect tab.texts(css(".top")) == ["76.0 dB"]
  expect tab.attribute(css(".top"), "style") == "left: 50%; top: 20%;"
  expect tab.attribute(css(".threshold.background"), "style") == "top: 88.89%;"
  expect tab.attribute(css(".levels .threshold.margin"), "style") == "top: 66.67%;"
  expect tab.texts(css(".train-mark")) == ["Nozomi 7"]
  expect tab.attribute(css(".train-mark"), "style") == "left: 50%;"
  expect tab.texts(css(".times span")) == ["09:11:55", "09:12:00", "09:12:05"]
}

test "trimming off a crow leaves the train's level, until the trim is undone or removed" {
  tab = nine_peaks.unreviewed()
  pick(tab, "09:04:03")
  trim_end(tab, 1)
  expect facts(tab) == ["72.0 dB", "45.0 dB", "27.0 dB", "2.0 m/s"]
  expect tab.has_text(css("figcaption"), "Keeping 09:03:58.0 to 09:04:02.0.")

  tab.click("Undo")
  expect tab.texts(css(".top")) == ["80.0 dB"] and tab.value("Trim the end") == "5"
  tab.click("Redo")
  tab.click("Next peak")
  tab.click("Previous peak")
  expect tab.texts(css(".top")) == ["72.0 dB"]
  tab.click("Remove the trim")
  expect facts(tab)[0] == "80.0 dB"
}

test "trimming off a gust clears its flag, and cutting into the train is pointed out" {
  tab = nine_peaks.unreviewed()
  pick(tab, "09:10:00")
  expect tab.attribute(css(".wind .kept"), "d")
    == "M37.5,76.81 43.75,76.81 50,76.81 56.25,76.81 62.5,13.04"
  expect tab.texts(css(".remarks li"))
    == ["The wind is over 5.0 m/s, so it won't count under your rule."]
  trim_end(tab, 1)
  expect facts(tab)[3] == "2.0 m/s" and tab.count(css(".remarks li")) == 0
  trim_end(tab, 2)
  expect facts(tab)[0] == "70.0 dB"
  expect tab.has_text(css(".remarks"), "still rising where it's cut")
}
