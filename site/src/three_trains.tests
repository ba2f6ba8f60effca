// The owner's worked example. It has a reading each second from 09:00:00 to 09:09:59, at 45 dB in a
// wind of 2 m/s. Trains A, B and C make peaks of 70, 78 and 72 dB, and the rule averages both of
// the first two valid passes. The energy mean of A and B is 75.6 dB, and of A and C is 71.1 dB.
import test_tabs { BrowserTab, css }
import ./page_steps { accept_unflagged, load, open_page, set_rule }
import ./units { Decibels, Level, clock, hour, second }

pub const three_trains = "train,time\nA,09:01:05\nB,09:03:05\nC,09:05:05"
pub const down_trains = "train,time,direction\nA,09:01:05,down\nB,09:03:05,down\nC,09:05:05,down"

pub const with_b = "Final site level: 75.6 dB"
pub const without_b = "Final site level: 71.1 dB"
pub const awaiting_b = "Provisional level: 71.1 dB"

// Each peak's top, in seconds after 09:00, and its level.
pub const usual_peaks: List<(Int, Level)> = [(65, 70.0), (185, 78.0), (305, 72.0)]

// Each peak is five readings long, and falls by 4 dB a second on each side.
fn level_at(seconds: Int, peaks: [(Int, Level)]) -> Decibels {
  (at, top) = peaks.first_where(peak => (peak.0 - seconds).abs() <= 2) else return 45.0
  top - Decibels.units(40 * (at - seconds).abs())
}

// `headings` and `cells` are all that follows the time and the level.
pub fn readings_with(headings: Str, peaks: [(Int, Level)], cells: fn(Int) -> Text) -> Text {
  rows = List.filled_by(600, i => "{clock(9 * hour + i * second)},{level_at(i, peaks)}{cells(i)}")
  "time,level{headings}\n{rows.join("\n")}"
}

pub fn steady_readings(
  headings: Str = ",wind",
  cells: Str = ",2.0",
  peaks: List<(Int, Level)> = usual_peaks,
) -> Text {
  readings_with(headings, peaks, _ => "{cells}")
}

// The wind is 9 m/s at 09:01:41, and then blank until 09:04:00.
pub fn readings_with_lost_wind() -> Text {
  readings_with(",wind", usual_peaks, i => {
    if i == 101 { ",9.0" } else if 101 < i < 240 { "," } else { ",2.0" }
  })
}

pub fn accept_every_peak(tab: BrowserTab) {
  set_rule(tab, 2, 2)
  for _ in 0..tab.count(css(".peak-row")) { tab.click(css(".accept")) }
}

pub fn accepted_survey(readings: Str, trains: Str = three_trains) -> BrowserTab {
  tab = open_page()
  load(tab, "Fuji", readings, trains)
  accept_every_peak(tab)
  tab
}

pub fn unreviewed_survey(trains: Str, readings: Str = steady_readings()) -> BrowserTab {
  tab = open_page()
  load(tab, "Fuji", readings, trains)
  set_rule(tab, 2, 2)
  tab
}

// A survey in which the button has accepted this many peaks.
pub fn swept_survey(readings: Str, accepted: Int) -> BrowserTab {
  tab = unreviewed_survey(three_trains, readings: readings)
  expect tab.texts(css(".sweep")) == ["Accept the {accepted} unflagged…"]
  _ = accept_unflagged(tab, accepted)
  tab
}
