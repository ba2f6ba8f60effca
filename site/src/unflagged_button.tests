// The button under the queue that accepts the unflagged peaks. unflagged.tests tries its rule by
// itself.
import test_tabs { BrowserTab, css }
import ./page_steps {
  accept_every_peak, accept_unflagged, cancel_train, decide, delete_survey, download, level, load,
  open_page, pick, place, question, queue, toggle_in_rule, wait_for,
}
import ./three_trains { awaiting_b, down_trains, with_b, without_b }

with test_tabs

const with_d = "{down_trains}\nD,09:03:09,up"
const all_waiting: List<Text> = ["A 70.0 09:01:05", "B 78.0 09:03:05", "C 72.0 09:05:05"]

const all_accepted: List<Text> = [
  "A 70.0 09:01:05 Counted",
  "B 78.0 09:03:05 Counted",
  "C 72.0 09:05:05 In reserve",
]

// The buttons under the queue.
fn bulk_actions(tab: BrowserTab) -> List<Text> { tab.texts(css(".bulk-action")) }

fn selected_time(tab: BrowserTab) -> Text { place(tab).first_bytes(8) }

test "going back from accepting the unflagged peaks changes nothing" {
  tab = three_trains.unreviewed(trains: down_trains)
  pick(tab, "09:03:05")
  tab.click("Accept the 3 unflagged…")
  expect question(tab) == "3 peaks will be accepted, and 0 will be left to review."
  tab.press("a")
  if each(true, false) { tab.click("Go back") } else { tab.press("escape") }
  expect tab.count(css("dialog")) == 0 and selected_time(tab) == "09:03:05"
  expect queue(tab) == all_waiting and level(tab) == "No result yet: 0 of 2 valid passes"

  // The last step is still the change of rule.
  tab.click("Undo")
  expect level(tab) == "No result yet: 0 of 20 valid passes"
}

test "the unflagged peaks are accepted in one step, and saved as if each had been by hand" {
  set_time_limit(120s)
  tab = three_trains.unreviewed(trains: down_trains)
  pick(tab, "09:03:05")
  _ = accept_unflagged(tab, 3)
  expect selected_time(tab) == "09:03:05"
    and bulk_actions(tab) == []
    and tab.count(css("dialog")) == 0

  // The keys still work, though the button that had the focus has gone.
  tab.press("j")
  expect selected_time(tab) == "09:05:05"
  expect queue(tab) == all_accepted and level(tab) == with_b
  tab.click("Undo")
  expect queue(tab) == all_waiting and bulk_actions(tab) == ["Accept the 3 unflagged…"]
  expect tab.count(css("dialog")) == 0
  tab.click("Redo")
  expect queue(tab) == all_accepted

  tab.reload()
  wait_for(tab, "Final site level")
  in_one_go = download(tab)
  load(tab, "Fuji", three_trains.meter_file(), down_trains)
  wait_for(tab, "Accept the 3 unflagged…")
  accept_every_peak(tab)
  expect download(tab) == in_one_go
}

test "a flagged peak is left and selected, whatever the rule and the filter" {
  set_time_limit(120s)
  tab = three_trains.unreviewed(trains: with_d)
  (counts_overlaps, filter) = each((false, "All"), (true, "All"), (false, "Flagged"))
  if counts_overlaps {
    toggle_in_rule(tab, "Let overlapping trains count. They stay flagged.")
  }

  pick(tab, "09:05:05")
  tab.click(filter)
  expect accept_unflagged(tab, 2) == "2 peaks will be accepted, and 1 will be left to review."
  expect tab.texts(css(".peak-row[aria-current=true]")) == ["B 78.0 09:03:05 Overlap"]
  expect level(tab) == awaiting_b
}

test "a correction can unflag a peak, and stands when accepting is undone" {
  set_time_limit(120s)
  tab = three_trains.unreviewed(trains: with_d)
  expect bulk_actions(tab) == ["Accept the 2 unflagged…"]
  _ = cancel_train(tab, "D", reason: "Didn't run")
  tab.click("Review")
  _ = accept_unflagged(tab, 3)
  expect level(tab) == with_b
  tab.click("Undo")
  expect queue(tab) == all_waiting
  expect download(tab)[3] == "Correction,Cancelled D (listed at 09:03:09),Didn't run"
}

test "a peak with no train is left to review" {
  tab = three_trains.unreviewed(trains: down_trains.replace("B,09:03:05,down\n", ""))
  expect accept_unflagged(tab, 2) == "2 peaks will be accepted, and 1 will be left to review."
  expect queue(tab)[1] == "No train 78.0 09:03:05" and level(tab) == awaiting_b
  tab.click("No train")
  expect level(tab) == without_b
}

test "verdicts that have been given stand" {
  tab = three_trains.unreviewed(trains: down_trains)
  tab.click("Accept")
  tab.click("Crow or bird")
  expect accept_unflagged(tab, 1) == "1 peak will be accepted, and 0 will be left to review."
  expect queue(tab)[1] == "B 78.0 09:03:05 Crow or bird" and level(tab) == without_b
}

test "a trim can unflag a peak, which keeps it, and can then be rejected or reopened" {
  set_time_limit(120s)
  readings = three_trains.meter_file().with_wind("7.5", "09:03:07")
  tab = three_trains.unreviewed(readings: readings, trains: down_trains)
  expect queue(tab)[1] == "B 78.0 09:03:05 Windy"
    and bulk_actions(tab) == ["Accept the 2 unflagged…"]
  pick(tab, "09:03:05")
  tab.press_in("Trim the end", "left")
  _ = accept_unflagged(tab, 3)
  expect tab.value("Trim the end") == "3" and level(tab) == with_b
  decide(tab, "09:03:05", "Wind gust")
  expect queue(tab)[2] == "C 72.0 09:05:05 Counted" and level(tab) == without_b
  decide(tab, "09:01:05", "Reopen")
  expect queue(tab)[0] == all_waiting[0] and bulk_actions(tab) == ["Accept the 1 unflagged…"]
}

test "a truck that's a train's only match is accepted" {
  readings = three_trains.meter_file_without_b().with_peak(64.0, "09:02:35")
  tab = three_trains.with_unflagged_accepted(3, readings: readings)
  expect queue(tab)[1] == "B 64.0 09:02:35 Counted" and level(tab) == "Final site level: 68.0 dB"
}

test "a truck and a train that have the same match are both left, until one is rejected" {
  readings = three_trains.meter_file().with_peak(64.0, "09:02:35")
  tab = three_trains.unreviewed(readings: readings, trains: down_trains)
  expect accept_unflagged(tab, 2) == "2 peaks will be accepted, and 2 will be left to review."
  expect queue(tab)[1..3] == ["B 64.0 09:02:35", "B 78.0 09:03:05"]
  expect selected_time(tab) == "09:02:35" and level(tab) == awaiting_b and bulk_actions(tab) == []
  tab.click("Truck or traffic")
  _ = accept_unflagged(tab, 1)
  expect level(tab) == with_b

  decide(tab, "09:02:35", "Reopen")
  expect bulk_actions(tab) == []
}

test "a truck is left while its train's own peak is flagged, and once that's rejected for its gust" {
  set_time_limit(120s)
  readings = three_trains.meter_file().with_peak(64.0, "09:02:35").with_wind("7.5", "09:03:07")
  tab = three_trains.unreviewed(readings: readings, trains: down_trains)
  expect bulk_actions(tab) == ["Accept the 2 unflagged…"]
  expect accept_unflagged(tab, 2) == "2 peaks will be accepted, and 2 will be left to review."
  expect queue(tab)[1..3] == ["B 64.0 09:02:35", "B 78.0 09:03:05 Windy"]
  expect level(tab) == awaiting_b
  decide(tab, "09:03:05", "Wind gust")
  expect bulk_actions(tab) == [] and level(tab) == awaiting_b
  decide(tab, "09:02:35", "Truck or traffic")
  expect level(tab) == without_b
}

test "a train is left until a faint peak with the same match is rejected as a truck" {
  set_time_limit(120s)
  readings = three_trains.meter_file().with_peak(53.0, "09:02:35")
  tab = three_trains.unreviewed(readings: readings, trains: down_trains)
  expect queue(tab)[1] == "B 53.0 09:02:35 Faint"
    and bulk_actions(tab) == ["Accept the 2 unflagged…"]
  _ = accept_unflagged(tab, 2)
  expect level(tab) == awaiting_b
  decide(tab, "09:02:35", "Truck or traffic")
  _ = accept_unflagged(tab, 1)
  expect level(tab) == with_b
}

test "the question follows what another tab decides, and accepts the number that it gives" {
  set_time_limit(120s)
  first = three_trains.unreviewed(trains: down_trains)
  first.click("Crow or bird")
  second = open_page()
  first.click("Accept the 2 unflagged…")
  decide(second, "09:01:05", "Reopen")
  wait_for(first, "3 peaks will be accepted, and 0 will be left to review.")
  pick(second, "09:03:05")
  second.click("Match no train")
  wait_for(first, "2 peaks will be accepted, and 1 will be left to review.")
  first.click("Accept 2 peaks")
  expect queue(first)
    == ["A 70.0 09:01:05 Counted", "No train 78.0 09:03:05", "C 72.0 09:05:05 Counted"]
}

test "the question closes for good if another tab accepts the peaks, or deletes the survey" {
  set_time_limit(120s)
  first = three_trains.unreviewed(trains: down_trains)
  second = open_page()
  first.click("Accept the 3 unflagged…")
  _ = accept_unflagged(second, 3)
  wait_for(first, "Final site level")
  second.click("Undo")
  wait_for(first, "No result yet")
  expect first.count(css("dialog")) == 0

  first.click("Accept the 3 unflagged…")
  delete_survey(second)
  wait_for(first, "Accept the 25 unflagged…")
  expect first.count(css("dialog")) == 0
}

test "on a phone, both buttons and the question fit" {
  tab = open_page()
  tab.resize(320, 640)
  expect bulk_actions(tab) == ["Accept the 25 unflagged…", "Reject the 7 with no train…"]
  tab.click("Accept the 25 unflagged…")
  for target in bulk_actions(tab) + [css("dialog")] {
    box = tab.bounding_box(target)
    expect box.x >= 0.0 and box.x + box.width <= 320.0 and not tab.overflows_horizontally(target)
  }

  tab.click("Accept 25 peaks")
  expect tab.texts(css(".tally dd")) == ["13", "20", "5", "0", "0"]
  expect not tab.overflows_horizontally(css("html"))
}
