// Making and removing corrections, on the survey in three_trains.tests.
import test_tabs { BrowserTab, becomes_true, css, role }
import ./meter_files { quiet }
import ./page_steps {
  accept_unflagged, cancel_train, confirm, decide, download, level, load, open_page, pick, queue,
  rows_of, wait_for,
}
import ./three_trains { awaiting_b, down_trains, with_b, without_b }

with test_tabs

fn fill_in_shift(tab: BrowserTab, seconds: Int, which: Str = "All", from: Str = "") {
  tab.click("Trains")
  tab.click("Shift trains")
  tab.type("Seconds", "{seconds.abs()}")
  if seconds < 0 { tab.type("Earlier or later", "Earlier") }
  if which != "All" { tab.type("Which trains", which) }
  if from != "" { tab.type("Listed at or after", from) }
}

fn shift(
  tab: BrowserTab,
  seconds: Int,
  which: Str = "All",
  from: Str = "",
  reason: Str = "Checked",
) -> Text {
  fill_in_shift(tab, seconds, which: which, from: from)
  confirm(tab, reason: reason)
}

fn remove(tab: BrowserTab, correction: Str) -> Text {
  tab.click("Trains")
  tab.click("Remove: {correction}")
  said = tab.texts(css(".outlook"))[0]
  tab.click("Remove it")
  said
}

const no_change = "0 peaks will change train, and 0 will reopen."

test "a shift gives peaks their right trains and reopens them, in one step of Undo" {
  set_time_limit(120s)
  is_crow = each(false, true)
  tab = three_trains.unreviewed(trains: "train,time\nA,08:59:35\nB,09:01:35\nC,09:03:35")
  for button in ["Accept", "Accept", if is_crow { "Crow or bird" } else { "No train" }] {
    tab.click(button)
  }

  before = queue(tab)
  expect before[..2] == ["B 70.0 09:01:05 Counted", "C 78.0 09:03:05 Counted"]
  expect shift(tab, 90)
    == "3 peaks will change train, and {if is_crow { 2 } else { 3 }} will reopen."
  third = if is_crow { "C 72.0 09:05:05 Crow or bird" } else { "C 72.0 09:05:05" }
  expect queue(tab) == ["A 70.0 09:01:05", "B 78.0 09:03:05", third]
  expect level(tab) == "No result yet: 0 of 2 valid passes"

  tab.click("Undo")
  expect queue(tab) == before and level(tab) == with_b
  tab.click("Trains")
  expect rows_of(tab, "Trains")
    == ["08:59:35 A Not recorded", "09:01:35 B Counted 70.0", "09:03:35 C Counted 78.0"]
  expect tab.is_visible("No corrections have been made.")
  tab.click("Redo")
  expect rows_of(tab, "Corrections") == ["Shifted all trains 90 s later Checked"]
}

test "shifts add up, are saved with their survey, and are in its evidence" {
  set_time_limit(120s)
  tab = three_trains.accepted_by_hand(trains: down_trains)
  expect shift(tab, 30, reason: "Meter clock fast") == no_change
  expect shift(tab, -10, reason: "Checked again") == no_change
  expect level(tab) == with_b

  tab.reload()
  wait_for(tab, "Final site level")
  lines = download(tab)
  expect lines[3..5] == [
    "Correction,Shifted all trains 30 s later,Meter clock fast",
    "Correction,Shifted all trains 10 s earlier,Checked again",
  ]

  note = "Listed at 09:03:05, corrected to 09:03:25"
  expect lines[7] == "09:03:05,B,Down,78.0,45.0,2.0,Counted,86.3,\"{note}\""
  for is_printing in [true, false] {
    tab.set_printing(is_printing)
    expect rows_of(tab, "Corrections") == [
      "Shifted all trains 30 s later Meter clock fast",
      "Shifted all trains 10 s earlier Checked again",
    ]

    expect rows_of(tab, "Passes that count")[1] == "09:03:05 B Down 78.0 45.0 2.0 86.3% {note}"
  }

  load(tab, "Atami", three_trains.meter_file(), down_trains)
  expect download(tab)[3].starts_with("Time,") and tab.is_visible("No corrections have been made.")
}

test "a shift of some trains can bring an overlap, which goes when it's removed" {
  set_time_limit(120s)
  tab = three_trains.accepted_by_hand(trains: "{down_trains}\nE,09:00:05,up\nD,09:02:05,up")
  expect shift(tab, 64, which: "Up", from: "09:02:05") == no_change
  expect rows_of(tab, "Trains") == [
    "09:00:05 E Up No peak",
    "09:01:05 A Down Counted 70.0",
    "09:03:05 B Down Outside the rule 78.0 Overlap D",
    "09:03:09 09:02:05 D Up No peak Overlap B",
    "09:05:05 C Down Counted 72.0",
  ]

  expect queue(tab)[1] == "B 78.0 09:03:05 Outside the rule Overlap" and level(tab) == without_b
  expect tab.texts(css(".news"))
    == ["B at 09:03:05 no longer counts. C at 09:05:05 now counts. The level was 75.6 dB."]

  // The strip is 599 seconds wide, and the peak's chart runs for 16 seconds from 09:02:57.
  expect tab.attribute(css(".day .trains"), "d")
    == ["0.83", "10.85", "30.88", "31.55", "50.92"].map(x => "M{x},100h0").join(" ")
  pick(tab, "09:03:05")
  expect tab.attribute(css(".train-mark", text: "D"), "style") == "left: 75%;"

  expect remove(tab, "Shifted up trains 64 s later, if listed at or after 09:02:05") == no_change
  expect level(tab) == with_b
}

test "in an evening's survey, a shift from 00:00 moves the trains after the next midnight" {
  set_time_limit(120s)
  readings = quiet(when: "23:58:00 to 24:07:59")
    .with_peak(70.0, "23:59:05")
    .with_peak(78.0, "24:01:05")
    .with_peak(72.0, "24:03:05")

  trains = "train,time\nA,23:59:05\nB,00:02:35\nC,00:04:35"
  tab = three_trains.with_unflagged_accepted(2, readings: readings, trains: trains)
  expect queue(tab)[1..] == ["No train 78.0 00:01:05", "B 72.0 00:03:05 Counted"]
  expect level(tab) == awaiting_b

  fill_in_shift(tab, -90, from: "00:00")
  expect tab.is_visible("This moves 2 trains.")
  expect confirm(tab) == "2 peaks will change train, and 1 will reopen."
  expect rows_of(tab, "Trains") == [
    "23:59:05 A Counted 70.0",
    "00:01:05 00:02:35 B To review 78.0",
    "00:03:05 00:04:35 C To review 72.0",
  ]

  tab.click("Review")
  _ = accept_unflagged(tab, 2)
  expect level(tab) == with_b
}

test "shifts of over an hour are refused, and so is a removal that would leave them" {
  set_time_limit(120s)
  tab = three_trains.accepted_by_hand(trains: down_trains)
  _ = shift(tab, 3000)
  expect shift(tab, 601, which: "Down") == "A's shifts would total 3601 s, which is over an hour."
  expect tab.is_visible("This moves 3 trains.") and tab.count(css(".outlook.danger")) == 1
  expect rows_of(tab, "Corrections").size == 1
  tab.type("Seconds", "600")
  expect confirm(tab) == no_change
  expect rows_of(tab, "Trains")[0] == "10:01:05 09:01:05 A Down Not recorded"

  _ = shift(tab, -1)
  _ = shift(tab, 1)
  tab.click("Remove: Shifted all trains 1 s earlier")
  expect tab.texts(css(".outlook")) == ["A's shifts would total 3601 s, which is over an hour."]
  expect tab.is_disabled("Remove it")
}

fn give_real_time(tab: BrowserTab, train: Str, time: Str) -> Text {
  tab.click("Trains")
  tab.click("Give {train} its real time")
  tab.type("Real time", time)
  confirm(tab)
}

fn add(tab: BrowserTab, train: Str, time: Str, direction: Str = "Not known") -> Text {
  tab.click("Trains")
  tab.click("Add a train")
  tab.type("Name", train)
  tab.type("Real time", time)
  tab.type("Its direction", direction)
  confirm(tab)
}

const one_reopens = "1 peak will change train, and 1 will reopen."

test "a shifted time to the minute still stands for sixty seconds, and a real time is exact" {
  set_time_limit(120s)
  tab = three_trains.accepted_by_hand(trains: "train,time\nA,09:01\nD,09:02\nB,09:03\nC,09:05")
  expect level(tab) == without_b
  expect shift(tab, -5) == no_change
  expect queue(tab)[1] == "B 78.0 09:03:05 Outside the rule Overlap" and level(tab) == without_b

  expect give_real_time(tab, "D", "09:02:20") == no_change
  expect queue(tab)[1] == "B 78.0 09:03:05 Counted" and level(tab) == with_b
  expect download(tab).last()
    == `09:02:20,D,,,,,No peak,,"Listed at 09:02:00, corrected to 09:02:20"`
  expect rows_of(tab, "Trains with no peak")
    == ["09:02:20 D No peak Listed at 09:02:00, corrected to 09:02:20"]
}

test "a cancelled train overlaps nothing, can't be picked, and is never No peak" {
  set_time_limit(120s)
  tab = three_trains.accepted_by_hand(trains: "{down_trains}\nD,09:03:09,up")
  expect level(tab) == without_b
  expect cancel_train(tab, "D") == no_change
  expect rows_of(tab, "Trains")[1..] == [
    "09:03:05 B Down Counted 78.0",
    "09:03:09 D Up Cancelled",
    "09:05:05 C Down In reserve 72.0",
  ]
  expect tab.is_visible("Cancel C") and not tab.is_visible("Cancel D")
  expect level(tab) == with_b

  pick(tab, "09:03:05")
  expect tab.texts(css(".choice strong")) == ["A", "B"] and tab.texts(css(".train-mark")) == ["B"]
  tab.type("Find another train", "09:03")
  expect tab.texts(role(:option)) == ["B, 09:03:05"]
  tab.press("escape")
  lines = download(tab)
  expect lines[3] == "Correction,Cancelled D (listed at 09:03:09),Checked"
  expect not lines.any(line => line.contains("No peak"))

  tab.click("Undo")
  expect cancel_train(tab, "B") == one_reopens
  expect queue(tab) == ["A 70.0 09:01:05 Counted", "D 78.0 09:03:05", "C 72.0 09:05:05 Counted"]
  expect level(tab) == awaiting_b
}

test "a peak that was rejected for an overlap stays so when the other train is cancelled" {
  set_time_limit(120s)
  tab = three_trains.with_unflagged_accepted(2, trains: "{three_trains.train_file}\nD,09:03:09")
  decide(tab, "09:03:05", "Overlapping trains")
  expect queue(tab)[1] == "B 78.0 09:03:05 Overlapping trains Overlap" and level(tab) == without_b
  expect cancel_train(tab, "D") == no_change
  expect queue(tab)[1] == "B 78.0 09:03:05 Overlapping trains" and level(tab) == without_b
  decide(tab, "09:03:05", "Accept")
  expect level(tab) == with_b
}

test "an added train reopens a peak that had none, and leaves it to review when it's removed" {
  set_time_limit(120s)
  tab = three_trains.unreviewed(trains: "train,time\nA,09:01:05\nC,09:05:05")
  for button in ["Accept", "No train", "Accept"] { tab.click(button) }
  expect level(tab) == without_b
  expect add(tab, "X", "09:03:05", direction: "Up") == one_reopens
  expect rows_of(tab, "Trains")[1] == "09:03:05 Added X Up To review 78.0"
  expect level(tab) == awaiting_b

  decide(tab, "09:03:05", "Accept")
  expect level(tab) == with_b
  expect download(tab)[6] == `09:03:05,X,Up,78.0,45.0,2.0,Counted,86.3,"X was added, at 09:03:05"`

  expect remove(tab, "Added X (up) at 09:03:05") == one_reopens
  expect queue(tab)[1] == "No train 78.0 09:03:05" and level(tab) == awaiting_b
  expect tab.texts(css(".news"))
    == ["X at 09:03:05 no longer counts. C at 09:05:05 now counts. The level was 75.6 dB."]
}

test "a match that was made by hand stands until its train is cancelled" {
  set_time_limit(120s)
  tab = three_trains.unreviewed(trains: "train,time\nA,09:01:05\nB,09:07:00\nC,09:05:05")
  tab.click("Accept")
  tab.type("Find another train", "B")
  tab.press("enter")
  for _ in 0..2 { tab.click("Accept") }
  expect shift(tab, 20) == no_change
  expect queue(tab)[1] == "B 78.0 09:03:05 Counted" and level(tab) == with_b
  expect add(tab, "X", "09:03:05") == no_change
  expect queue(tab)[1] == "B 78.0 09:03:05 Outside the rule Overlap" and level(tab) == without_b
  pick(tab, "09:03:05")
  expect tab.has_text(css(".remarks"), "X and B overlap.")
  expect cancel_train(tab, "B") == one_reopens
  expect queue(tab)[1] == "X 78.0 09:03:05" and level(tab) == awaiting_b
}

test "a correction that's refused says why, and changes nothing" {
  set_time_limit(120s)
  tab = three_trains.accepted_by_hand(trains: down_trains)
  before = download(tab)
  expect add(tab, "A", "09:01:05") == "Two trains would be named A and timed at 09:01:05."
  tab.click("Go back")
  expect give_real_time(tab, "B", "10:10:00")
    == "10:10:00 is over an hour outside the readings, which run from 09:00:00 to 09:09:59."
  tab.click("Go back")
  expect give_real_time(tab, "B", "09:03") == "A real time needs its seconds, as in 09:14:02."
  tab.click("Go back")
  _ = cancel_train(tab, "C", reason: " \u{3000}")
  expect tab.texts(css("dialog [role=alert]")) == ["A correction needs a written reason."]
  tab.click("Go back")
  expect download(tab) == before

  // The last step is still the third peak's verdict.
  tab.click("Undo")
  expect queue(tab)[2] == "C 72.0 09:05:05"
}

test "a peak offers its own time as its train's real time, and keeps its trim" {
  set_time_limit(120s)
  tab = three_trains.accepted_by_hand(trains: "train,time\nA,09:01:05\nB,09:02:30\nC,09:05:05")
  pick(tab, "09:03:05")
  tab.press_in("Trim the end", "left")
  tab.click("Give B its real time")
  expect tab.value("Real time") == "09:03:05"
  tab.press_in("Go back", "r")
  expect confirm(tab) == no_change
  expect tab.texts(css(".choice[aria-pressed=true]")) == ["B on time"]
  expect tab.value("Trim the end") == "3" and level(tab) == with_b

  tab.click("Match no train")
  expect not tab.is_visible("Give B its real time")
}

test "removing an added train removes its other corrections, and says so first" {
  set_time_limit(120s)
  tab = three_trains.accepted_by_hand(trains: down_trains)
  _ = add(tab, "X", "09:07:00")
  _ = give_real_time(tab, "X", "09:08:00")
  _ = cancel_train(tab, "X")
  expect rows_of(tab, "Trains")[3] == "09:08:00 Added X Cancelled"
  tab.click("Remove: Added X at 09:07:00")
  expect tab.is_visible("The train's other corrections will be removed with it.")
  tab.click("Remove it")
  expect rows_of(tab, "Trains").size == 3 and tab.is_visible("No corrections have been made.")
}

test "a form that's open goes by what another tab has corrected meanwhile" {
  set_time_limit(120s)
  first = three_trains.accepted_by_hand(trains: down_trains)
  _ = add(first, "X", "09:00:30")
  _ = shift(first, 1)
  (second, third) = (open_page(), open_page())
  for tab in [first, second, third] { tab.click("Trains") }
  first.click("Cancel B")
  second.click("Remove: Shifted all trains 1 s later")
  _ = remove(third, "Added X at 09:00:30")
  expect becomes_true(20s, () => second.count(css("dialog")) == 0)
  expect becomes_true(20s, () => rows_of(first, "Corrections").size == 1)

  expect confirm(first) == one_reopens
  expect rows_of(first, "Corrections")
    == ["Shifted all trains 1 s later Checked", "Cancelled B (listed at 09:03:05) Checked"]
}
