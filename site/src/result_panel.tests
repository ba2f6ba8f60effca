import test_tabs { css }
import ./test_survey { open_survey, pick }

with test_tabs

test "there's no level while there are too few valid passes" {
  tab = open_survey()
  expect tab.texts(css(".figure")) == ["0 of 20 valid passes"]
  tab.click("Accept")
  expect tab.texts(css(".news")) == ["Nozomi 1 at 09:01:00 now counts."]
  tab.click("Truck or traffic")
  pick(tab, "09:10:00")
  tab.click("Accept, though it won't count")
  tab.click("Accept")

  expect tab.texts(css(".site-level p"))
    == ["2 of 20 valid passes", "The site's level appears after 18 more."]
  expect tab.texts(css(".tally dd")) == ["5", "2", "0", "1", "1"]
  expect (tab.count(css(".counted-bar")), tab.count(css(".vacant"))) == (2, 18)
  tab.click("Nozomi 7 at 09:12:00, 76.0 dB")
  expect tab.texts(css(".peak h2")) == ["Nozomi 7"]
}
