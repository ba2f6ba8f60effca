import test_tabs { css }
import ./test_survey { open_page }

with test_tabs

test "the sample opens at its first peak, and the queue picks another" {
  tab = open_page()
  expect tab.texts(css(".peak h2")) == ["Nozomi 213"]
  tab.click(css(".peak-row", showing: "Hikari 634"))
  expect tab.texts(css(".peak h2")) == ["Hikari 634"]
  expect tab.texts(css(".peak .place")) == ["09:04:20 · peak 3 of 38"]
}
