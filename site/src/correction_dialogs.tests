// The owner's cases for corrections, on the survey in three_trains.tests.
import test_tabs { BrowserTab, css }
import ./test_survey { load, open_page, pick, set_rule, wait_for }
import ./three_trains { accepted_survey, steady_readings }

with test_tabs

const down_trains = "train,time,direction\nA,09:01:05,down\nB,09:03:05,down\nC,09:05:05,down"

fn usual_survey(trains: Str = down_trains) -> BrowserTab {
  accepted_survey(steady_readings(), trains: trains)
}

fn unreviewed_survey(trains: Str) -> BrowserTab {
  tab = open_page()
  load(tab, "Fuji", readings: steady_readings(), trains: trains)
  set_rule(tab, 2, 2)
  tab
}

// Gives the open form its reason and confirms it. Returns what it said beforehand.
fn confirm(tab: BrowserTab, reason: Str = "Checked") -> Text {
  tab.type("Reason", reason)
  said = tab.texts(css(".outlook"))[0]
  tab.click(css("dialog .primary"))
  said
}

fn shift(
  tab: BrowserTab,
  seconds: Int,
  which: Str = "All",
  from: Str = "",
  reason: Str = "Checked",
) -> Text {
  tab.click("Trains")
  tab.click("Shift trains")
  tab.type("Seconds", "{seconds.abs()}")
  if seconds < 0 { tab.type("Earlier or later", "Earlier") }
  if which != "All" { tab.type("Which trains", which) }
  if from != "" { tab.type("Listed at or after", from) }
  confirm(tab, reason: reason)
}

fn remove(tab: BrowserTab, correction: Str) -> Text {
  tab.click("Trains")
  tab.click("Remove: {correction}")
  said = tab.texts(css(".outlook"))[0]
  tab.click("Remove it")
  said
}

fn rows_of(tab: BrowserTab, table: Str) -> List<Text> {
  tab.texts(css("table[aria-label=\"{table}\"] tbody tr:has(td + td)"))
}

fn queue(tab: BrowserTab) -> List<Text> {
  tab.click("Review")
  tab.texts(css(".peak-row"))
}

fn level(tab: BrowserTab) -> Text {
  tab.click("Review")
  tab.texts(css(".site-level > *"))[..2].join(": ")
}

fn download(tab: BrowserTab) -> List<Text> {
  tab.click("Evidence")
  tab.click("Download CSV")
  file = tab.downloads().last() else panic("nothing was downloaded")
  file.text().lines().map(line => "{line}")
}

const with_b = "Final site level: 75.6 dB"
const without_b = "Final site level: 71.1 dB"
const no_change = "0 peaks will change train, and 0 will reopen."

test "a shift gives peaks their right trains and reopens them, in one step of Undo" {
  set_time_limit(120s)
  is_crow = each(false, true)
  tab = unreviewed_survey("train,time\nA,08:59:35\nB,09:01:35\nC,09:03:35")
  for button in ["Accept", "Accept", if is_crow { "Crow or bird" } else { "No train" }] {
    tab.click(button)
  }

  before = queue(tab)
  expect before[..2] == ["B 70.0 09:01:05 Counted", "C 78.0 09:03:05 Counted"]
  expect shift(tab, 90)
    == "3 peaks will change train, and {if is_crow { 2 } else { 3 }} will reopen."
  third = if is_crow { "C 72.0 09:05:05 Crow or bird" } else { "C 72.0 09:05:05" }
  expect queue(tab) == ["A 70.0 09:01:05", "B 78.0 09:03:05", third]
  expect level(tab) == "No result yet: 0 of 2 valid passes"

  tab.click("Undo")
  expect queue(tab) == before and level(tab) == with_b
  tab.click("Trains")
  expect rows_of(tab, "Trains")
    == ["08:59:35 A Not recorded", "09:01:35 B Counted 70.0", "09:03:35 C Counted 78.0"]
  expect tab.is_visible("No corrections have been made.")
  tab.click("Redo")
  expect rows_of(tab, "Corrections") == ["Shifted all trains 90 s later Checked"]
}

test "shifts add up, are saved with their survey, and are in its evidence" {
  set_time_limit(120s)
  tab = usual_survey()
  expect shift(tab, 30, reason: "Meter clock fast") == no_change
  expect shift(tab, -10, reason: "Checked again") == no_change
  expect level(tab) == with_b

  tab.reload()
  wait_for(tab, "Final site level")
  lines = download(tab)
  expect lines[3..5] == [
    "Correction,Shifted all trains 30 s later,Meter clock fast",
    "Correction,Shifted all trains 10 s earlier,Checked again",
  ]

  note = "Listed at 09:03:05, corrected to 09:03:25"
  expect lines[7] == "09:03:05,B,Down,78.0,45.0,2.0,Counted,86.3,\"{note}\""
  for is_printing in [true, false] {
    tab.set_printing(is_printing)
    expect rows_of(tab, "Corrections") == [
      "Shifted all trains 30 s later Meter clock fast",
      "Shifted all trains 10 s earlier Checked again",
    ]

    expect rows_of(tab, "Passes that count")[1] == "09:03:05 B Down 78.0 45.0 2.0 86.3% {note}"
  }

  load(tab, "Atami", readings: steady_readings(), trains: down_trains)
  expect download(tab)[3].starts_with("Time,") and tab.is_visible("No corrections have been made.")
}

test "a shift of some trains can bring an overlap, which goes when it's removed" {
  set_time_limit(120s)
  tab = usual_survey(trains: "{down_trains}\nE,09:00:05,up\nD,09:02:05,up")
  expect shift(tab, 64, which: "Up", from: "09:02:05") == no_change
  expect rows_of(tab, "Trains") == [
    "09:00:05 E Up No peak",
    "09:01:05 A Down Counted 70.0",
    "09:03:05 B Down Outside the rule 78.0 Overlap D",
    "09:03:09 09:02:05 D Up No peak Overlap B",
    "09:05:05 C Down Counted 72.0",
  ]

  expect queue(tab)[1] == "B 78.0 09:03:05 Outside the rule Overlap" and level(tab) == without_b
  expect tab.texts(css(".news"))
    == ["B at 09:03:05 no longer counts. C at 09:05:05 now counts. The level was 75.6 dB."]

  // The strip is 599 seconds wide, and the peak's chart runs for 16 seconds from 09:02:57.
  expect tab.attribute(css(".day .trains"), "d")
    == ["0.83", "10.85", "30.88", "31.55", "50.92"].map(x => "M{x},100h0").join(" ")
  pick(tab, "09:03:05")
  expect tab.attribute(css(".train-mark", text: "D"), "style") == "left: 75%;"

  expect remove(tab, "Shifted up trains 64 s later, if listed at or after 09:02:05") == no_change
  expect level(tab) == with_b
}

test "shifts of over an hour are refused, and so is a removal that would leave them" {
  set_time_limit(120s)
  tab = usual_survey()
  _ = shift(tab, 3000)
  expect shift(tab, 601, which: "Down") == "A's shifts would total 3601 s, which is over an hour."
  expect tab.is_visible("This moves 3 trains.") and tab.count(css(".outlook.danger")) == 1
  expect rows_of(tab, "Corrections").size == 1
  tab.type("Seconds", "600")
  expect confirm(tab) == no_change
  expect rows_of(tab, "Trains")[0] == "10:01:05 09:01:05 A Down Not recorded"

  _ = shift(tab, -1)
  _ = shift(tab, 1)
  tab.click("Remove: Shifted all trains 1 s earlier")
  expect tab.texts(css(".outlook")) == ["A's shifts would total 3601 s, which is over an hour."]
  expect tab.is_disabled("Remove it")
}
