import test_tabs { BrowserTab, css, role, wait }
import ./meter_files { MeterFile }
import ./nine_peaks
import ./page_steps { decide, load, open_page, pick, set_rule, wait_for }
import ./three_trains

with test_tabs

fn id_in(tab: BrowserTab) -> Text {
  tab.stored(:local, last_opened_key) else panic("a survey is open")
}

test "a saved review that gives a train two passes isn't believed" {
  tab = nine_peaks.unreviewed()
  decide(tab, "09:06:00", "Accept")
  tab.reload()
  wait_for(tab, css(".verdict", text: "Counted"))

  key = "surveys/{id_in(tab)}"
  honest = (tab.stored_file(key) else panic("the survey is saved")).text()
  waiting = `{"train":2,"trim":{"first":0,"last":4},"verdict":"waiting"}`
  expect honest.contains(waiting)
  tab.store_file(key, honest.replace(waiting, waiting.replace("waiting", "accepted")).bytes)
  tab.reload()
  wait_for(tab, "1 saved survey couldn't be read.")
  expect tab.texts(css("#surveys")) == [sample.site]
}

const misfit_notice = "The saved review of Mishima doesn't fit its readings, so a blank one is shown. Any change will replace it."

test "a saved review that doesn't fit its readings is reported, and kept until there's a change" {
  tab = nine_peaks.unreviewed()
  decide(tab, "09:06:00", "Accept")
  tab.reload()
  wait_for(tab, css(".verdict", text: "Counted"))
  expect not tab.is_visible(misfit_notice)

  key = "surveys/{id_in(tab)}"
  honest = (tab.stored_file(key) else panic("the survey is saved")).text()
  (was, now) = each((`"last":4`, `"last":5`), (`"train":6`, `"train":8`))
  expect honest.contains(was)
  tab.store_file(key, honest.replace(was, now).bytes)
  tab.reload()
  wait_for(tab, misfit_notice)
  expect tab.texts(css(".figure")) == ["0 of 20 valid passes"]
  expect tab.stored_file(key)?.text() == honest.replace(was, now)
}

test "readings that have gone from storage are reported" {
  tab = nine_peaks.unreviewed()
  tab.store_file(file_key(id_in(tab)), none)
  tab.reload()
  wait_for(tab, "The readings for Mishima couldn't be read from this browser's storage.")
  expect tab.texts(css("#surveys")) == [sample.site]
}

// Waits for a tab to hear of a survey that another has loaded.
fn wait_to_list(tab: BrowserTab, site: Str) {
  tab.click(css("#surveys"))
  wait_for(tab, role(:menuitemradio, site))
  tab.press("escape")
}

test "a change can still be undone after another tab has loaded a survey" {
  first = nine_peaks.unreviewed()
  first.click("Accept")
  load(open_page(), "Atami", nine_peaks.meter_file(), nine_peaks.train_file)
  wait_to_list(first, "Atami")
  first.click("Undo")
  expect first.texts(css(".figure")) == ["0 of 20 valid passes"]
}

type Elsewhere = verdict | rematch | trim | rule

fn make_change(tab: BrowserTab, change: Elsewhere) {
  match change {
    :verdict => tab.click("Wind gust")
    :rematch => tab.click("Match Nozomi 4")
    :trim => tab.press_in("Trim the end", "left")
    :rule => set_rule(tab, 3, 2)
  }

  // This is long enough for other tabs to hear of it, as the test's last line shows.
  wait(2s)
}

test "Undo and Redo are forgotten just when another tab changes this survey" {
  set_time_limit(120s)
  change = each(Elsewhere.all)
  first = nine_peaks.unreviewed()
  (same, other) = (open_page(), open_page())
  load(other, "Atami", nine_peaks.meter_file(), nine_peaks.train_file)
  for button in ["Accept", "Truck or traffic", "Undo"] { first.click(button) }

  for tab in [same, other] { pick(tab, "09:06:30") }
  make_change(other, change)
  expect first.is_enabled("Undo") and first.is_enabled("Redo")
  make_change(same, change)
  expect first.is_disabled("Undo") and first.is_disabled("Redo")
}

// Loads the three trains, and opens them again with this text in place of the survey that was
// saved.
fn reopened_with(survey: Str, readings: MeterFile = three_trains.meter_file()) -> BrowserTab {
  tab = open_page()
  load(tab, "Atami", readings, three_trains.train_file)
  tab.reload()
  wait_for(tab, css("#surveys", text: "Atami"))
  tab.store_file("surveys/{id_in(tab)}", survey.bytes)
  tab.reload()
  wait_for(tab, css("#surveys", text: "Fuji"))
  tab
}

// These are the bytes that the page saved before its rule had a choice about unmeasured wind.
const first_version = `{"site":"Fuji","review":{"decisions":[{"train":0,"trim":{"first":0,"last":4},"verdict":"accepted"},{"train":1,"trim":{"first":0,"last":4},"verdict":"accepted"},{"train":2,"trim":{"first":0,"last":4},"verdict":"accepted"}],"rule":{"passes_needed":2,"loudest_averaged":2,"least_margin":10.0,"most_wind":5.0,"overlap_seconds":10,"counts_overlaps":false,"limit":70.0}}}`

test "an older survey opens with its decisions and its result, and lets unmeasured wind count" {
  tab = reopened_with(first_version, readings: three_trains.meter_file_with_lost_wind())
  expect tab.texts(css(".site-level > *"))[..2] == ["Final site level", "75.6 dB"]
  expect tab.texts(css(".peak-row")) == [
    "A 70.0 09:01:05 Counted",
    "B 78.0 09:03:05 Counted No wind reading",
    "C 72.0 09:05:05 In reserve",
  ]

  choice = "Let passes with no wind reading count. They stay flagged."
  tab.click("Edit the rule")
  expect tab.is_checked(choice)
  tab.click(choice)
  tab.click("Apply")
  tab.reload()
  wait_for(tab, css("#surveys", text: "Fuji"))
  expect tab.texts(css(".figure")) == ["71.1 dB"]
}

test "an older survey keeps every part of its rule" {
  text = `{"site":"Fuji","review":{"decisions":[],"rule":{"passes_needed":7,"loudest_averaged":3,"least_margin":12.5,"most_wind":4.5,"overlap_seconds":60,"counts_overlaps":true,"limit":75.0}}}`
  expect json.decode<Survey>(text).review.rule == Rule {
    passes_needed: 7,
    loudest_averaged: 3,
    least_margin: 12.5,
    most_wind: 4.5,
    overlap_seconds: 60,
    counts_overlaps: true,
    counts_unmeasured_wind: true,
    limit: 75.0,
  }
}

// This is how the page saved a survey before it had corrections. B's peak is matched to C by
// hand.
const before_corrections = `{"site":"Fuji","review":{"decisions":[{"train":0,"trim":{"first":0,"last":4},"verdict":"accepted"},{"train":2,"trim":{"first":1,"last":4},"verdict":"accepted"},{"train":2,"trim":{"first":0,"last":4},"verdict":"waiting"}],"rule":{"stet_version":2,"passes_needed":2,"loudest_averaged":2,"least_margin":10.0,"most_wind":5.0,"overlap_seconds":10,"counts_overlaps":true,"counts_unmeasured_wind":false,"limit":70.0,"rounds_to_whole":false}}}`

test "a survey from before there were corrections keeps its decisions and its result" {
  tab = reopened_with(before_corrections)
  expect tab.texts(css(".site-level > *"))[..2] == ["Final site level", "75.6 dB"]
  expect tab.texts(css(".peak-row"))
    == ["A 70.0 09:01:05 Counted", "C 78.0 09:03:05 Counted Overlap", "C 72.0 09:05:05"]
}

test "saved corrections that aren't allowed, or that the decisions don't fit, are reported" {
  change = each(`{"shift":{"seconds":3601}}`, `{"cancel":{"listed":3}}`, `{"cancel":{"listed":2}}`)
  corrections = `"corrections":[{"change":` + change + `,"reason":"Edited"}],"rule":`
  tab = reopened_with(before_corrections.replace(`"rule":`, corrections))
  wait_for(tab, misfit_notice.replace("Mishima", "Fuji"))
  expect tab.texts(css(".figure")) == ["0 of 2 valid passes"]
}

// An older page saved this peak, whose top was lost, with no gap.
const older_recording = `{"start":0,"end":9000,"outline":[],"peaks":[{"at":3000,"readings":[{"at":3000,"level":70.0,"wind":2.0},{"at":7000,"level":70.0,"wind":2.0}],"background":45.0,"has_gap":false,"before":[],"after":[]}],"trains":[]}`

test "a saved recording keeps its peaks as they were found, and is still written the same way" {
  var recording = json.decode<Recording>(older_recording)
  expect recording.peaks.map(peak => peak.has_gap) == [false]
  recording.peaks[0].readings[1].follows_loss = true
  expect json.encode(recording) == older_recording
}
