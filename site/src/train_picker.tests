import test_tabs { css, role }
import ./nine_peaks
import ./page_steps { decide, pick }

with test_tabs

test "a late train can be matched to its peak, which can then be accepted" {
  tab = nine_peaks.unreviewed()
  pick(tab, "09:15:30")
  expect tab.texts(css(".choice"))
    == ["Nozomi 7 Down, 3 min 30 s before", "Nozomi 8 Up, 1 min 30 s before", "None"]
  tab.click("Match Nozomi 8")
  tab.click("Accept")
  expect tab.texts(css(".news")) == ["Nozomi 8 at 09:15:30 now counts."]
}

test "an accepted pass that's moved to a taken train stops counting" {
  tab = nine_peaks.unreviewed()
  tab.click("Accept")
  decide(tab, "09:12:00", "Accept")
  pick(tab, "09:12:00")

  // Choosing the train that it has changes nothing.
  tab.click("Match Nozomi 7")
  expect tab.texts(css(".figure")) == ["2 of 20 valid passes"]

  tab.type("Find another train", "nozomi 1")
  tab.click(role(:option, "Nozomi 1, 09:01:00"))
  expect tab.texts(css(".choice[aria-pressed=true] strong")) == ["Nozomi 1"]
  expect tab.texts(css(".figure")) == ["1 of 20 valid passes"]
  expect tab.texts(css(".accept")) == ["Accept this one instead"]
}

test "rematching doesn't hide an overlap" {
  tab = nine_peaks.unreviewed()
  pick(tab, "09:08:00")
  for button in ["Match Nozomi 5", "Match no train"] {
    tab.click(button)
    expect tab.has_text(css(".remarks"), "Nozomi 4 and Nozomi 5 overlap.")
  }
}
