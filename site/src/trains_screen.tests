import test_tabs { BrowserTab, css, wait }
import ./nine_peaks
import ./page_steps { cancel_train, load, open_page, rows_of }
import ./three_trains

with test_tabs

test "each train is listed with what has become of it" {
  tab = nine_peaks.mostly_reviewed()
  tab.click("Trains")
  expect rows_of(tab, "Trains") == [
    "09:01:00 Nozomi 1 Down Counted 70.0",
    "09:04:05 Hikari 2 Up Counted 72.0",
    "09:06:00 Kodama 3 Down Counted 60.0",
    "09:08:00 Nozomi 4 Up Outside the rule 78.0 Overlap Nozomi 5",
    "09:08:04 Nozomi 5 Down No peak Overlap Nozomi 4",
    "09:10:00 Nozomi 6 Up Rejected 74.0",
    "09:12:00 Nozomi 7 Down In reserve 76.0",
    "09:14:00 Nozomi 8 Up No peak",
  ]

  tab.click("Hikari 2: Counted")
  expect tab.texts(css(".peak h2")) == ["Hikari 2"]
}

test "trains that overlap are flagged even if neither made a peak" {
  tab = open_page()
  load(tab, "Atami", nine_peaks.meter_file(), "train,time\nEarly,8:50\nB,9:13:40\nA,9:13:30")
  tab.click("Trains")
  expect rows_of(tab, "Trains") == [
    "08:50:00 Early Not recorded",
    "09:13:30 A No peak Overlap B",
    "09:13:40 B No peak Overlap A",
  ]
}

fn names(tab: BrowserTab) -> List<Text> { rows_of(tab, "Trains").map(row => row.words().list()[1]) }

// X is listed before B, at the same time, and then cancelled.
test "the trains are sorted, searched and filtered by the words of their status" {
  set_time_limit(120s)
  trains = "train,time\nEarly,08:50:10\nA,09:01:05\nX,09:03:05\nB,09:03:05\nC,09:05:05\nD,09:08:00"
  tab = three_trains.unreviewed(trains: trains)
  tab.click("Accept")
  _ = cancel_train(tab, "X")
  expect rows_of(tab, "Trains") == [
    "08:50:10 Early Not recorded",
    "09:01:05 A Counted 70.0",
    "09:03:05 B To review 78.0",
    "09:03:05 X Cancelled",
    "09:05:05 C To review 72.0",
    "09:08:00 D No peak",
  ]

  tab.click("Status")
  expect names(tab) == ["X", "A", "D", "Early", "B", "C"]
  tab.type("Search", "not recorded")
  wait(1s)
  expect names(tab) == ["Early"]
  tab.type("Search", "")
  wait(1s)
  tab.click("Filter by Status")
  expect tab.texts(css("label"))
    == ["Cancelled 1", "Counted 1", "No peak 1", "Not recorded 1", "To review 2"]
  tab.click("To review")
  expect names(tab) == ["B", "C"]
}

test "a row's buttons correct its own train, however the rows are sorted" {
  set_time_limit(120s)
  tab = three_trains.unreviewed()
  _ = cancel_train(tab, "A")
  for _ in 0..2 { tab.click("Train") }
  expect names(tab) == ["C", "B", "A"]
  expect not tab.is_visible("Give A its real time") and not tab.is_visible("Cancel A")
  tab.click("Give C its real time")
  expect tab.texts(css("dialog h2")) == ["Give C its real time"]
  tab.click("Go back")
  _ = cancel_train(tab, "B")
  expect rows_of(tab, "Trains")
    == ["09:05:05 C To review 72.0", "09:03:05 B Cancelled", "09:01:05 A Cancelled"]
}
