import test_tabs
import ./nine_peaks
import ./page_steps { pick, place, verdicts }

with test_tabs

test "a survey can be reviewed from the keyboard" {
  tab = nine_peaks.unreviewed()

  // The second A does nothing, since that peak has no train.
  for key in ["a", "a", "1", "j", "a", "a", "k", "r", "ctrl+z"] { tab.press(key) }
  expect verdicts(tab) == ["Counted", "Truck or traffic", "Counted"]
  expect place(tab) == "09:06:00 · peak 4 of 9"
}

test "a key that's held down decides one peak" {
  tab = nine_peaks.unreviewed()
  tab.key_down("2")
  tab.key_repeat("2")
  tab.key_up("2")
  expect verdicts(tab) == ["Crow or bird"]
}

test "keys decide nothing in a field, behind a dialog or on another screen" {
  tab = nine_peaks.unreviewed()
  tab.press_in("Find another train", "a")
  tab.press("escape")
  tab.click("Help")
  tab.press("a")
  tab.click("Close")
  tab.click("Evidence")
  tab.press("a")
  tab.click("Review")
  expect verdicts(tab).is_empty()
  pick(tab, "09:01:00")
  tab.press("7")
  expect tab.value("Reason") == ""
}
