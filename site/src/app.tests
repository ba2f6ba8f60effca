import test_tabs { css, open_tab }

with test_tabs

test "the sample opens at its first peak, and the queue picks another" {
  tab = open_tab("/")
  expect tab.texts(css(".peak h2")) == ["Nozomi 213"]
  tab.click(css(".peak-row", showing: "Hikari 634"))
  expect tab.texts(css(".peak h2")) == ["Hikari 634"]
  expect tab.texts(css(".peak .place")) == ["09:04:20 · peak 3 of 38"]
}
