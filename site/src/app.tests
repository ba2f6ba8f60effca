import test_tabs { css }
import ./meter_files { quiet }
import ./nine_peaks
import ./page_steps {
  accept_unflagged, drop_file, facts, level, load, open_page, place, queue, set_rule, wait_for,
}
import ./units { clock, hour, second }

with test_tabs

test "the sample opens at its first peak, and the queue picks another" {
  tab = open_page()
  expect tab.texts(css(".peak h2")) == ["Nozomi 213"]
  tab.click(css(".peak-row", showing: "Hikari 634"))
  expect tab.texts(css(".peak h2")) == ["Hikari 634"]
  expect place(tab) == "09:04:20 · peak 3 of 38"
}

test "the example in README.md gives a final level" {
  readings = """
    time,level,wind
    09:00:00,45,2.0
    09:00:30,70,2.0
    09:01:00,45,2.0
    09:01:30,45,2.0
    09:02:00,64,2.0
    09:02:30,45,2.0
    09:03:00,45,2.0
    09:03:30,78,2.0
    09:04:00,45,2.0
    09:04:30,45,2.0
    """

  trains = """
    train,time,direction
    Nozomi 1,09:00:30,down
    Hikari 2,09:03:30,up
    """

  tab = open_page()
  tab.click("Load files")
  drop_file(tab, "Readings", "readings.csv", readings)
  drop_file(tab, "Train times", "trains.csv", trains)
  tab.click("Find the peaks")
  wait_for(tab, css("#surveys", text: "readings"))
  expect queue(tab)
    == ["Nozomi 1 70.0 09:00:30", "No train 64.0 09:02:00", "Hikari 2 78.0 09:03:30"]

  set_rule(tab, 2, 2)
  _ = accept_unflagged(tab, 2)
  expect level(tab) == "Provisional level: 75.6 dB" and place(tab).starts_with("09:02:00")
  tab.click("Truck or traffic")
  expect tab.texts(css(".site-level > *"))
    == ["Final site level", "75.6 dB", "5.6 dB over the 70.0 dB limit"]
  tab.click("See the evidence")
  expect tab.has_text(css(".formula"), "/ 2] = 75.6 dB")
}

test "on a phone, every screen fits, and the peak stays in view" {
  tab = open_page()
  tab.resize(360, 760)
  tab.click("Accept")
  tab.click("Truck or traffic")
  expect 0.0 <= tab.bounding_box(css(".peak h2")).y < 300.0
  tab.click(css(".peak-row", showing: "Nozomi 15"))
  expect 0.0 <= tab.bounding_box(css(".peak h2")).y < 760.0

  for screen in ["Trains", "Evidence", "Review"] {
    tab.click(screen)
    expect not tab.overflows_horizontally(css("html"))
  }
}

test "random use breaks nothing" {
  set_time_limit(120s)
  nine_peaks.mostly_reviewed().run_random_steps(80)
}

// A train passes every three minutes, and every other one is 10 dB louder.
test "a whole day's readings can be reviewed" {
  set_time_limit(120s)
  var readings = quiet(when: "06:00:00 to 23:59:59").without_wind()
  for i in 0..360 {
    readings.rows[i * 180 + 90].level = if i % 2 == 0 { "75" } else { "65" }
  }

  trains = List.filled_by(360, i => "Nozomi {i},{clock(6 * hour + (i * 180 + 90) * second)}")
  tab = open_page()
  load(tab, "Fuji", readings, "train,time\n{trains.join("\n")}")
  expect facts(tab)[3] == "Not recorded"
  for _ in 0..19 { tab.press("a") }
  expect tab.texts(css(".figure")) == ["19 of 20 valid passes"]
  tab.press("a")
  expect tab.texts(css(".figure")) == ["75.0 dB"]
  expect tab.texts(css(".tally dd")) == ["340", "20", "0", "0", "0"]
  tab.click("Accept the 340 unflagged…")
  tab.click("Accept 340 peaks")
  expect tab.texts(css(".tally dd")) == ["0", "20", "340", "0", "0"]
}
