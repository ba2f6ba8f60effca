import test_tabs { css }
import ./test_survey { open_page }

with test_tabs

test "the sample opens at its first peak, and the queue picks another" {
  tab = open_page()
  expect tab.texts(css(".peak h2")) == ["Nozomi 213"]
  tab.click(css(".peak-row", showing: "Hikari 634"))
  expect tab.texts(css(".peak h2")) == ["Hikari 634"]
  expect tab.texts(css(".peak .place")) == ["09:04:20 · peak 3 of 38"]
}

test "on a phone, every screen fits, and the peak stays in view" {
  tab = open_page()
  tab.resize(360, 760)
  tab.click("Accept")
  tab.click("Truck or traffic")
  expect 0.0 <= tab.bounding_box(css(".peak h2")).y < 300.0
  tab.click(css(".peak-row", showing: "Nozomi 15"))
  expect 0.0 <= tab.bounding_box(css(".peak h2")).y < 760.0

  for screen in ["Trains", "Evidence", "Review"] {
    tab.click(screen)
    expect not tab.overflows_horizontally(css("html"))
  }
}
