import test_tabs { BrowserTab, css }
import ./page_steps { open_page }

with test_tabs

// Whether the open dialog shows its title, and hasn't scrolled past it.
fn shows_its_title(tab: BrowserTab) -> Bool {
  tab.bounding_boxes(css("dialog h2"))[0].y >= max(tab.bounding_box(css("dialog")).y, 0.0)
}

test "on a phone, the help opens at its title" {
  tab = open_page()
  tab.resize(390, 844)
  for _ in 0..2 {
    tab.click("Help")
    expect shows_its_title(tab)
    tab.click("Close")
  }
}

test "the help says how the files are read" {
  tab = open_page()
  tab.click("Help")
  expect tab.texts(css(".help > ul strong")) == ["Gaps.", "Wind.", "Headings.", "Dates."]
}

test "the help describes the button that accepts the unflagged peaks" {
  tab = open_page()
  tab.click("Help")
  expect tab.has_text(
    css(".help"),
    "Accept the unflagged peaks in one go, with the button under the queue",
  )
  expect tab.has_text(css(".help"), "was rejected as “Wind gust”, “Overlapping trains” or “Other”")
}
