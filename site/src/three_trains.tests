// The simplest survey that gives a level, for tests that change one thing about it. It has a
// reading each second from 09:00:00 to 09:09:59, at 45 dB in a wind of 2 m/s. Trains A, B and C
// make peaks of 70, 78 and 72 dB, and the rule averages both of the first two valid passes. The
// energy mean of A and B is 75.6 dB, and of A and C is 71.1 dB.
import test_tabs { BrowserTab, css }
import ./meter_files { MeterFile, quiet }
import ./page_steps { accept_every_peak, accept_unflagged, load, open_page, set_rule }

pub const train_file = "train,time\nA,09:01:05\nB,09:03:05\nC,09:05:05"
pub const down_trains = "train,time,direction\nA,09:01:05,down\nB,09:03:05,down\nC,09:05:05,down"

// The result when B counts, when it's kept out, and while it's still to review.
pub const with_b = "Final site level: 75.6 dB"
pub const without_b = "Final site level: 71.1 dB"
pub const awaiting_b = "Provisional level: 71.1 dB"

pub fn meter_file() -> MeterFile { meter_file_without_b().with_peak(78.0, "09:03:05") }

pub fn meter_file_without_b() -> MeterFile {
  quiet().with_peak(70.0, "09:01:05").with_peak(72.0, "09:05:05")
}

// The anemometer's last reading before B is a gust that's over a minute old.
pub fn meter_file_with_lost_wind() -> MeterFile {
  meter_file().with_wind("9.0", "09:01:41").with_wind("", "09:01:42 to 09:03:59")
}

// Opens the page on this survey, with its rule set and nothing decided.
pub fn unreviewed(readings: MeterFile = meter_file(), trains: Str = train_file) -> BrowserTab {
  tab = open_page()
  load(tab, "Fuji", readings, trains)
  set_rule(tab, 2, 2)
  tab
}

// The same, once every peak has been accepted in turn, flagged or not.
pub fn accepted_by_hand(
  readings: MeterFile = meter_file(),
  trains: Str = train_file,
) -> BrowserTab {
  tab = unreviewed(readings: readings, trains: trains)
  accept_every_peak(tab)
  tab
}

// The same, once the button under the queue has accepted the unflagged peaks. There have to be
// `count` of them.
pub fn with_unflagged_accepted(
  count: Int,
  readings: MeterFile = meter_file(),
  trains: Str = train_file,
) -> BrowserTab {
  tab = unreviewed(readings: readings, trains: trains)
  expect tab.texts(css(".bulk-action")) == ["Accept the {count} unflagged…"]
  _ = accept_unflagged(tab, count)
  tab
}
