import test_tabs { css }
import ./nine_peaks

with test_tabs

// The strip is 1,020 seconds wide, and runs from 40 to 85 dB.
test "the strip draws each peak by its time, its trimmed level and its standing" {
  tab = nine_peaks.mostly_reviewed()
  expect tab.attribute(css(".day [data-standing=counted] .stems"), "d")
    == "M5.88,100V33.33 M23.82,100V28.89 M35.29,100V55.56"
  expect tab.attribute(css(".day [data-standing=reserve] .rings"), "d") == "M70.59,20h0"
  train_places = ["5.88", "24.02", "35.29", "47.06", "47.45", "58.82", "70.59", "82.35"]
  expect tab.attribute(css(".day .trains"), "d") == train_places.map(x => "M{x},100h0").join(" ")
  expect tab.texts(css(".hours span")) == ["09:00", "09:05", "09:10", "09:15"]

  tab.point_at(css(".strip"), tab.bounding_box(css(".strip")).width * 0.68, 20.0)
  tab.pointer_down()
  tab.pointer_up()
  expect tab.texts(css(".peak h2")) == ["Nozomi 7"]
  tab.press_in(css(".strip"), "left")
  expect tab.texts(css(".peak h2")) == ["Nozomi 6"]
}
