// A survey with each kind of trouble, which is small enough to work out by hand. It has a reading
// each second from 09:00 to 09:17, over a background of 45 dB, in a wind of 2 m/s.
//
//     09:01:00  70 dB  Nozomi 1
//     09:02:30  62 dB  a truck
//     09:04:00  72 dB  Hikari 2, with a crow of 80 dB three seconds later
//     09:06:00  60 dB  Kodama 3
//     09:06:30  66 dB  a second peak near Kodama 3
//     09:08:00  78 dB  Nozomi 4 and Nozomi 5 together
//     09:10:00  74 dB  Nozomi 6, with a gust of 7.5 m/s two seconds later
//     09:12:00  76 dB  Nozomi 7
//     09:15:30  68 dB  Nozomi 8, a minute and a half late
import test_tabs { BrowserTab }
import ./meter_files { MeterFile, quiet }
import ./page_steps { load, open_page, set_rule }

pub const train_file = """
  train,time,direction
  Nozomi 1,09:01:00,down
  Hikari 2,09:04:05,up
  Kodama 3,09:06:00,down
  Nozomi 4,09:08:00,up
  Nozomi 5,09:08:04,down
  Nozomi 6,09:10:00,up
  Nozomi 7,09:12:00,down
  Nozomi 8,09:14:00,up
  """

pub fn meter_file() -> MeterFile {
  quiet(when: "09:00:00 to 09:17:00")
    .with_peak(70.0, "09:01:00")
    .with_peak(62.0, "09:02:30")
    .with_peak(72.0, "09:04:00")
    .with_level("80.0", "09:04:03")
    .with_peak(60.0, "09:06:00")
    .with_peak(66.0, "09:06:30")
    .with_peak(78.0, "09:08:00")
    .with_peak(74.0, "09:10:00")
    .with_wind("7.5", "09:10:02")
    .with_peak(76.0, "09:12:00")
    .with_peak(68.0, "09:15:30")
}

// Opens the page on this survey, with nothing decided and the rule as it starts.
pub fn unreviewed() -> BrowserTab {
  tab = open_page()
  load(tab, "Mishima", meter_file(), train_file)
  tab
}

// Decides every peak but the last, under a rule that averages the loudest 2 of 3. The valid passes
// are of 70, 72, 60 and 76 dB.
pub fn mostly_reviewed() -> BrowserTab {
  tab = unreviewed()
  set_rule(tab, 3, 2)
  tab.click("Accept")
  tab.click("Truck or traffic")
  tab.press_in("Trim the end", "left")
  for button in [
    "Accept",
    "Accept",
    "Same train again",
    "Accept, though it won't count",
    "Wind gust",
    "Accept",
  ] {
    tab.click(button)
  }

  tab
}
