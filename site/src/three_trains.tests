// The owner's worked example. It has a reading each second from 09:00:00 to 09:09:59, at 45 dB in a
// wind of 2 m/s. Trains A, B and C make peaks of 70, 78 and 72 dB, and the rule averages both of
// the first two valid passes. The energy mean of A and B is 75.6 dB, and of A and C is 71.1 dB.
import test_tabs { BrowserTab, css }
import ./meter_files { MeterFile, quiet }
import ./page_steps { accept_unflagged, load, open_page, set_rule }

pub const three_trains = "train,time\nA,09:01:05\nB,09:03:05\nC,09:05:05"
pub const down_trains = "train,time,direction\nA,09:01:05,down\nB,09:03:05,down\nC,09:05:05,down"

pub const with_b = "Final site level: 75.6 dB"
pub const without_b = "Final site level: 71.1 dB"
pub const awaiting_b = "Provisional level: 71.1 dB"

pub fn steady_readings() -> MeterFile { readings_without_b().with_peak(78.0, "09:03:05") }

pub fn readings_without_b() -> MeterFile {
  quiet().with_peak(70.0, "09:01:05").with_peak(72.0, "09:05:05")
}

// The anemometer's last reading before B is a gust that's over a minute old.
pub fn readings_with_lost_wind() -> MeterFile {
  steady_readings().with_wind("9.0", "09:01:41").with_wind("", "09:01:42 to 09:03:59")
}

pub fn accept_every_peak(tab: BrowserTab) {
  set_rule(tab, 2, 2)
  for _ in 0..tab.count(css(".peak-row")) { tab.click(css(".accept")) }
}

pub fn accepted_survey(readings: MeterFile, trains: Str = three_trains) -> BrowserTab {
  tab = open_page()
  load(tab, "Fuji", readings, trains)
  accept_every_peak(tab)
  tab
}

pub fn unreviewed_survey(trains: Str, readings: MeterFile = steady_readings()) -> BrowserTab {
  tab = open_page()
  load(tab, "Fuji", readings, trains)
  set_rule(tab, 2, 2)
  tab
}

// A survey in which the button has accepted this many peaks.
pub fn swept_survey(readings: MeterFile, accepted: Int) -> BrowserTab {
  tab = unreviewed_survey(three_trains, readings: readings)
  expect tab.texts(css(".sweep")) == ["Accept the {accepted} unflagged…"]
  _ = accept_unflagged(tab, accepted)
  tab
}
