import test_tabs { css, role }
import ./nine_peaks
import ./page_steps {
  accept_every_peak, accept_unflagged, drop_file, facts, level, open_page, pick, queue, set_rule,
  wait_for,
}
import ./three_trains { awaiting_b }

with test_tabs

test "loaded files become a queue of peaks, each with its figures and likely train" {
  tab = nine_peaks.unreviewed()
  expect tab.texts(css(".peak-row")) == [
    "Nozomi 1 70.0 09:01:00",
    "No train 62.0 09:02:30",
    "Hikari 2 80.0 09:04:03",
    "Kodama 3 60.0 09:06:00",
    "Kodama 3 66.0 09:06:30",
    "Nozomi 4 78.0 09:08:00 Overlap",
    "Nozomi 6 74.0 09:10:00 Windy",
    "Nozomi 7 76.0 09:12:00",
    "No train 68.0 09:15:30",
  ]

  pick(tab, "09:10:00")
  expect facts(tab) == ["74.0 dB", "45.0 dB", "29.0 dB", "7.5 m/s"]
  tab.click("Flagged")
  expect tab.texts(css(".peak-row .name")) == ["Nozomi 4", "Nozomi 6"]
}

test "the dialog says what's missing or wrong, and takes another file" {
  tab = open_page()
  tab.click("Load files")
  tab.click("Find the peaks")
  expect tab.texts(role(:alert)) == ["Choose a file of readings."]

  drop_file(tab, "Readings", "swapped.csv", nine_peaks.train_file)
  expect tab.has_text(role(:group, "Readings"), "The first row has no column named “level”.")
  drop_file(tab, "Readings", "Fuji 12.5 m.csv", nine_peaks.meter_file().text())
  expect tab.has_text(
    role(:group, "Readings"),
    "1,021 readings from 09:00:00 to 09:17:00, with wind.",
  )

  drop_file(tab, "Train times", "evening.csv", "train,time\nNozomi 1,18:00")
  tab.click("Find the peaks")
  expect tab.has_text(role(:alert), "No train is timed during the readings")

  drop_file(tab, "Train times", "trains.csv", nine_peaks.train_file)
  tab.type("A peak rises at least (dB)", "30")
  tab.click("Find the peaks")
  wait_for(tab, css("#surveys", text: "Fuji 12.5 m"))
  expect tab.texts(css(".peak-row .level")) == ["80.0", "78.0", "76.0"]
}

test "a file in Shift JIS is read" {
  tab = open_page()
  tab.click("Load files")

  // The heading is 列車,時刻.
  heading: List<u8> = [0x97, 0xf1, 0x8e, 0xd4, ',', 0x8e, 0x9e, 0x8d, 0x8f]
  drop_file(tab, "Train times", "trains.csv", concat([heading, "\nNozomi 1,9:01"]))
  expect tab.has_text(role(:group, "Train times"), "1 train.")
}

test "a full browser is reported, and the files stay chosen" {
  tab = open_page()
  tab.click("Load files")
  drop_file(tab, "Readings", "meter.csv", nine_peaks.meter_file().text())
  drop_file(tab, "Train times", "trains.csv", nine_peaks.train_file)
  tab.set_storage_full(true)
  tab.click("Find the peaks")
  wait_for(tab, "This browser has no room for the survey, or doesn't allow storage.")
  tab.set_storage_full(false)
  tab.click("Find the peaks")
  wait_for(tab, css("#surveys", text: "meter"))
}

test "readings are refused if their wind can't be read, unless another column has it" {
  tab = open_page()
  tab.click("Load files")
  drop_file(tab, "Train times", "trains.csv", three_trains.train_file)
  for i, heading in ["Wind (km/h)", "最大風速"] {
    readings = three_trains.meter_file().with_columns([(heading, "9.0")])
    drop_file(tab, "Readings", "{i}.csv", readings.text())
    expect tab.texts(css(".slot .danger")) == [
      "{i}.csv The wind can't be read from “{heading}”. Give it in m/s, in a column headed “wind” or “風速”.",
    ]
    tab.click("Find the peaks")
    expect tab.texts(role(:alert)) == ["Choose a file of readings."]
  }

  both = three_trains.meter_file().with_columns([("最大風速", "9.0"), ("風速", "2.0")])
  drop_file(tab, "Readings", "both.csv", both.text())
  tab.click("Find the peaks")
  wait_for(tab, css("#surveys", text: "both"))
  set_rule(tab, 2, 2)
  accept_every_peak(tab)
  expect tab.texts(css(".figure")) == ["75.6 dB"]
}

test "two trains with the same name and time are refused, and no survey is added" {
  tab = open_page()
  tab.click("Load files")
  drop_file(tab, "Readings", "meter.csv", three_trains.meter_file().text())
  drop_file(
    tab,
    "Train times",
    "trains.csv",
    "train,time\nNozomi,09:01\nNozomi,09:01\nB,09:03\nC,09:05",
  )
  tab.click("Find the peaks")
  expect tab.texts(role(:alert))
    == ["Nozomi is listed more than once at 09:01:00. Delete one row, or give each its own name."]

  tab.click("Cancel")
  tab.click(css("#surveys"))
  expect tab.texts(role(:menuitemradio)) == [sample.site]
}

test "a name that two of the survey's trains have is a warning, and the loading goes on" {
  tab = open_page()
  tab.click("Load files")
  drop_file(tab, "Train times", "unique.csv", three_trains.train_file)
  drop_file(tab, "Readings", "meter.csv", three_trains.meter_file().text())
  expect tab.count(css(".load .warning")) == 0

  trains = "train,time\nNozomi 17,09:01:05\nNozomi 17,09:03:05\nC,09:05:05"
  drop_file(tab, "Train times", "trains.csv", trains + each("", "\nC,18:00:00"))
  expect tab.texts(css(".load .warning")) == [
    "Listed at more than one time: Nozomi 17. Each time is taken as another train, and can supply its own pass.",
  ]

  tab.click("Find the peaks")
  wait_for(tab, css("#surveys", text: "meter"))
  set_rule(tab, 2, 2)
  accept_every_peak(tab)
  expect tab.texts(css(".figure")) == ["75.6 dB"]
}

test "a train file that dates only each day's first row is refused at its first undated line" {
  tab = open_page()
  tab.click("Load files")
  readings = three_trains.meter_file().with_columns([("wind", "2.0"), ("date", "2027-01-08")])
  drop_file(tab, "Readings", "meter.csv", readings.text())
  drop_file(
    tab,
    "Train times",
    "trains.csv",
    "date,train,time\n2027-01-08,A,09:01:05\n,C,09:05:05\n2027-01-09,D,09:00:30\n,E,09:03:05",
  )
  expect tab.texts(css(".slot .danger"))
    == ["trains.csv Line 3: the train has no date, though others do. Give every row its date."]

  tab.click("Find the peaks")
  expect tab.texts(role(:alert)) == ["Choose a file of train times."]
}

// What the dialog says of a file.
fn said_of(slot: Str, text: Str) -> Text {
  tab = open_page()
  tab.click("Load files")
  drop_file(tab, slot, "file.csv", text)
  tab.texts(css(".slot p", showing: "file.csv"))[0].replace("file.csv ", "")
}

test "a file is refused if two columns give the same thing" {
  set_time_limit(120s)
  side_by_side = """
    train,time,direction,train,time,direction
    A,09:01:05,down,D,09:03:07,up
    B,09:03:05,down,,,
    C,09:05:05,down,,,
    """

  expect said_of("Train times", side_by_side) == "Two columns are headed “train”. Keep one."
  expect said_of("Train times", "列車,時刻,通過時刻\nD,09:02:20,09:03:07")
    == "Two columns, “時刻” and “通過時刻”, both give the time. Keep one."

  two_speeds =
    three_trains.meter_file().with_columns([("Wind", "2.0"), ("Wind speed (m/s)", "9.0")])
  expect said_of("Readings", two_speeds.text())
    == "Two columns, “Wind” and “Wind speed (m/s)”, both give the wind. Keep one."

  one_speed = three_trains.meter_file().with_columns([("wind", "2.0"), ("Wind direction", "NW")])
  expect said_of("Readings", one_speed.text())
    == "600 readings from 09:00:00 to 09:09:59, with wind."
}

const two_days_trains =
  "運転日,train,time\n2026-11-12,A,09:01:05\n2026-11-13,X,09:03:05\n2026-11-12,C,09:05:05"

test "a file is refused if its only dates are in a column that isn't read" {
  set_time_limit(120s)
  expect said_of("Train times", two_days_trains)
    == "The date in the column “運転日” wouldn't be read. Head it “date” or “日付”."

  readings = three_trains.meter_file().with_columns([("wind", "2.0"), ("測定日", "2026-11-12")])
  expect said_of("Readings", readings.text())
    == "The date in the column “測定日” wouldn't be read. Head it “date” or “日付”."
  expect said_of("Readings", readings.text(date: "2026-11-12"))
    == "600 readings from 09:00:00 to 09:09:59, with wind."
}

test "once its column is headed “date”, another day's train is left out" {
  tab = open_page()
  tab.click("Load files")
  drop_file(tab, "Readings", "meter.csv", three_trains.meter_file().text(date: "2026-11-12"))
  drop_file(tab, "Train times", "trains.csv", two_days_trains.replace("運転日", "date"))
  tab.click("Find the peaks")
  wait_for(tab, css("#surveys", text: "meter, 2026-11-12"))
  set_rule(tab, 2, 2)
  _ = accept_unflagged(tab, 2)
  expect queue(tab)[1] == "No train 78.0 09:03:05" and level(tab) == awaiting_b
}
