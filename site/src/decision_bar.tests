import test_tabs { css }
import ./nine_peaks
import ./page_steps { load, open_page, pick, place, verdicts, wait_for }

with test_tabs

test "each verdict moves on to the next peak, and is kept after a reload" {
  tab = nine_peaks.unreviewed()
  tab.click("Accept")
  expect place(tab) == "09:02:30 · peak 2 of 9"
  expect tab.is_disabled("Accept")
  tab.click("Truck or traffic")
  tab.click("To review")
  expect tab.count(css(".peak-row")) == 7

  tab.reload()
  wait_for(tab, css(".queue"))
  expect verdicts(tab) == ["Counted", "Truck or traffic"]
  expect place(tab) == "09:04:03 · peak 3 of 9"
}

test "a double click decides one peak" {
  tab = nine_peaks.unreviewed()
  pick(tab, "09:04:03")
  tab.double_click("Accept")
  tab.double_click("Wind gust")
  expect verdicts(tab) == ["Counted", "Wind gust"]
}

test "a train's second peak can only be accepted in place of its first" {
  tab = nine_peaks.unreviewed()
  pick(tab, "09:06:00")
  tab.click("Accept")
  expect tab.has_text(css(".remarks"), "Kodama 3 already supplies the pass at 09:06:00")
  expect tab.texts(css(".accept")) == ["Accept this one instead"]
  tab.click("Accept this one instead")
  expect verdicts(tab) == ["Same train again", "Counted"]
  tab.click("Undo")
  expect verdicts(tab) == ["Counted"]
}

test "overlapping trains stay flagged whatever is decided, and don't count" {
  tab = nine_peaks.unreviewed()
  for button in ["Accept, though it won't count", "Overlapping trains", "Reopen"] {
    pick(tab, "09:08:00")
    tab.click(button)
    pick(tab, "09:08:00")
    expect tab.texts(css(".remarks li"))
      == ["Nozomi 4 and Nozomi 5 overlap. It won't count under your rule."]
    expect tab.texts(css(".peak-row[aria-current=true] .flag")) == ["Overlap"]
    expect not verdicts(tab).has("Counted")
  }
}

test "another reason has to be written down" {
  tab = nine_peaks.unreviewed()
  tab.click("Other")
  tab.type("Reason", "   ")
  expect tab.is_disabled("Reject")
  tab.click("Cancel")
  expect verdicts(tab).is_empty()

  tab.click("Other")
  tab.type("Reason", "A helicopter")
  tab.click("Reject")
  tab.click("Previous peak")
  expect verdicts(tab) == ["Other"]
  expect tab.texts(css(".remarks li")) == ["A helicopter"]
}

test "Undo goes back to the peak that was decided, and never into another survey" {
  tab = nine_peaks.unreviewed()
  expect tab.is_disabled("Undo")
  tab.click("Accept")
  tab.click("Undo")
  expect verdicts(tab).is_empty() and place(tab) == "09:01:00 · peak 1 of 9"
  tab.click("Redo")
  expect verdicts(tab) == ["Counted"]
  load(tab, "Atami", nine_peaks.meter_file(), nine_peaks.train_file)
  expect tab.is_disabled("Undo") and verdicts(tab).is_empty()
}

test "two tabs share a review, and can't give a train two passes" {
  first = nine_peaks.unreviewed()
  second = open_page()
  first.click("Accept")
  pick(first, "09:06:00")
  pick(second, "09:06:30")
  first.click("Accept")
  wait_for(second, "Accept this one instead")
  second.click("Accept this one instead")
  wait_for(first, css(".verdict", text: "Same train again"))
  expect verdicts(first) == ["Counted", "Same train again", "Counted"]

  // Undoing in the first tab would erase what the second did.
  expect first.is_disabled("Undo")
}

test "Enter that's held on a button decides one peak" {
  tab = nine_peaks.unreviewed()
  tab.focus("Crow or bird")
  tab.key_down("enter")
  tab.key_repeat("enter")
  tab.key_up("enter")
  expect verdicts(tab) == ["Crow or bird"]
}
