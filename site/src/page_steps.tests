// What the page's tests do in a tab, and then what they read back from it.
import test_tabs { BrowserTab, becomes_true, css, open_tab, role }
import ./meter_files { MeterFile }

pub fn open_page() -> BrowserTab {
  tab = open_tab("/")
  wait_for(tab, css(".queue"))
  tab
}

pub fn wait_for(tab: BrowserTab, target: Str) {
  expect becomes_true(20s, () => tab.is_visible(target))
}

pub fn drop_file(tab: BrowserTab, slot: Str, name: Str, contents: [u8]) {
  tab.add_file(name, "text/csv", contents)
  tab.drop_files(role(:group, slot), [name])
  wait_for(tab, css("strong", text: name))
}

pub fn load(tab: BrowserTab, site: Str, readings: MeterFile, trains: Str) {
  tab.click("Load files")
  drop_file(tab, "Readings", "meter.csv", readings.text())
  drop_file(tab, "Train times", "trains.csv", trains)
  tab.type("Site", site)
  tab.click("Find the peaks")
  wait_for(tab, css("#surveys", text: site))
}

pub fn delete_survey(tab: BrowserTab) {
  tab.click(css("#surveys"))
  tab.click("Delete this survey…")
  tab.click("Delete")
}

pub fn set_rule(tab: BrowserTab, needed: Int, averaged: Int) {
  tab.click("Edit the rule")
  tab.type("Valid passes needed", "{needed}")
  tab.type("Loudest to average", "{averaged}")
  tab.click("Apply")
}

// Checks or clears one of the rule's boxes.
pub fn toggle_in_rule(tab: BrowserTab, choice: Str) {
  tab.click("Edit the rule")
  tab.click(choice)
  tab.click("Apply")
}

// Selects the peak that the queue lists at this time.
pub fn pick(tab: BrowserTab, time: Str) { tab.click(css(".peak-row", showing: time)) }

pub fn decide(tab: BrowserTab, time: Str, button: Str) {
  pick(tab, time)
  tab.click(button)
}

// Presses the button that accepts the selected peak, once for each peak.
pub fn accept_every_peak(tab: BrowserTab) {
  for _ in 0..tab.count(css(".peak-row")) { tab.click(css(".accept")) }
}

// Uses the button under the queue, and returns what it asked beforehand.
pub fn accept_unflagged(tab: BrowserTab, count: Int) -> Text {
  tab.click("Accept the {count} unflagged…")
  asked = question(tab)
  tab.click("Accept {count.with_noun("peak", "peaks")}")
  asked
}

// Gives the open correction's form its reason and confirms it. Returns what it said beforehand.
pub fn confirm(tab: BrowserTab, reason: Str = "Checked") -> Text {
  tab.type("Reason", reason)
  said = tab.texts(css(".outlook"))[0]
  tab.click(css("dialog .primary"))
  said
}

pub fn cancel_train(tab: BrowserTab, train: Str, reason: Str = "Checked") -> Text {
  tab.click("Trains")
  tab.click("Cancel {train}")
  confirm(tab, reason: reason)
}

// Goes to the Review screen, and gives each row of its queue.
pub fn queue(tab: BrowserTab) -> List<Text> {
  tab.click("Review")
  tab.texts(css(".peak-row"))
}

pub fn verdicts(tab: BrowserTab) -> List<Text> { tab.texts(css(".peak-row .verdict")) }

// The selected peak's time and place in the queue.
pub fn place(tab: BrowserTab) -> Text { tab.texts(css(".peak .place")).join("") }

// The selected peak's level, background, margin and wind.
pub fn facts(tab: BrowserTab) -> List<Text> { tab.texts(css(".facts dd")) }

// Goes to the Review screen, and gives its result, as in "Final site level: 75.6 dB".
pub fn level(tab: BrowserTab) -> Text {
  tab.click("Review")
  tab.texts(css(".site-level > *"))[..2].join(": ")
}

// What the open dialog says will happen.
pub fn question(tab: BrowserTab) -> Text { tab.texts(css("dialog [role=status]")).join("") }

// Goes to the Evidence screen, and gives the lines of its file.
pub fn download(tab: BrowserTab) -> List<Text> {
  tab.click("Evidence")
  tab.click("Download CSV")
  file = tab.downloads().last() else panic("nothing was downloaded")
  file.text().lines().map(line => "{line}")
}

pub fn rows_of(tab: BrowserTab, table: Str) -> List<Text> {
  tab.texts(css("table[aria-label=\"{table}\"] tbody tr:has(td + td)"))
}
