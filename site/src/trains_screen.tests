import test_tabs { css }
import ./nine_peaks
import ./page_steps { load, open_page, rows_of }

with test_tabs

test "each train is listed with what has become of it" {
  tab = nine_peaks.mostly_reviewed()
  tab.click("Trains")
  expect rows_of(tab, "Trains") == [
    "09:01:00 Nozomi 1 Down Counted 70.0",
    "09:04:05 Hikari 2 Up Counted 72.0",
    "09:06:00 Kodama 3 Down Counted 60.0",
    "09:08:00 Nozomi 4 Up Outside the rule 78.0 Overlap Nozomi 5",
    "09:08:04 Nozomi 5 Down No peak Overlap Nozomi 4",
    "09:10:00 Nozomi 6 Up Rejected 74.0",
    "09:12:00 Nozomi 7 Down In reserve 76.0",
    "09:14:00 Nozomi 8 Up No peak",
  ]

  tab.click("Hikari 2: Counted")
  expect tab.texts(css(".peak h2")) == ["Hikari 2"]
}

test "trains that overlap are flagged even if neither made a peak" {
  tab = open_page()
  load(tab, "Atami", nine_peaks.meter_file(), "train,time\nEarly,8:50\nB,9:13:40\nA,9:13:30")
  tab.click("Trains")
  expect rows_of(tab, "Trains") == [
    "08:50:00 Early Not recorded",
    "09:13:30 A No peak Overlap B",
    "09:13:40 B No peak Overlap A",
  ]
}
