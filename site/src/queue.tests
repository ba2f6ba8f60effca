import test_tabs { css }
import ./nine_peaks
import ./page_steps { open_page, pick }

with test_tabs

test "the peaks with no train can be rejected together, and brought back together" {
  tab = nine_peaks.unreviewed()
  tab.click("Reject the 2 with no train…")
  tab.click("Reject them")
  expect tab.texts(css(".peak-row[data-standing=rejected] time")) == ["09:02:30", "09:15:30"]
  expect tab.texts(css(".peak h2")) == ["Nozomi 1"]
  tab.click("Undo")
  expect tab.texts(css(".segmented button")) == ["All 9", "To review 9", "Flagged 2"]
}

test "the queue says when nothing is left to review" {
  tab = nine_peaks.mostly_reviewed()
  tab.click("To review")
  pick(tab, "09:15:30")
  tab.press("6")
  expect tab.is_visible("Every peak has been reviewed.")
}

test "the queue scrolls to keep the selected peak in view" {
  tab = open_page()
  for _ in 0..30 { tab.press("j") }
  expect tab.bounding_box(css(".peak-row[aria-current=true]"))
    .overlaps(tab.bounding_box(css("#queue")))
}
