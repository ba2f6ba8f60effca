// What moves a trim's handle, and what mustn't.
import test_tabs { BrowserTab, css, open_blank_tab }
import ./meter_files { MeterFile, quiet_rows }
import ./nine_peaks
import ./page_steps {
  accept_unflagged, facts, level, load, open_page, pick, place, set_rule, wait_for,
}
import ./three_trains { with_b }
import ./units { Decibels }

with test_tabs

const track = ".trim"

// The three trains, with B selected. Its pass has a long tail, which a trim can leave by itself.
fn long_pass_on_a_phone() -> BrowserTab {
  on_a_phone(
    three_trains.meter_file().with_level("66", "09:03:03 to 09:03:13").with_level("78", "09:03:05")
  )
}

fn on_a_phone(readings: MeterFile) -> BrowserTab {
  tab = open_blank_tab()
  tab.add_touch_screen()
  tab.resize(390, 844)
  tab.visit("/")
  wait_for(tab, css(".queue"))
  load(tab, "Fuji", readings, three_trains.train_file)
  set_rule(tab, 2, 2)
  _ = accept_unflagged(tab, 3)
  pick(tab, "09:03:05")
  tab
}

// The point that's some way along the slider's line, and then some pixels further.
fn along(tab: BrowserTab, fraction: F64, pixels: F64 = 0.0) -> (F64, F64) {
  (line, slider) = (tab.bounding_box(css(track)), tab.bounding_box(css(".trim-slider")))
  (line.width * fraction + pixels, slider.y - line.y + slider.height / 2.0)
}

fn chart_top(tab: BrowserTab) -> Text { tab.texts(css(".top"))[0] }

test "a drag is one change, which is made when it's let go" {
  tab = nine_peaks.unreviewed()
  pick(tab, "09:04:03")
  (x, y) = along(tab, 1.0, pixels: 8.0)
  tab.point_at(css(track), x, y)
  tab.pointer_down()
  for fifths in [4.0, 3.0] {
    tab.point_at(css(track), along(tab, fifths / 5.0, pixels: 8.0).0, y)
  }

  expect tab.texts(css(".top")) == ["72.0 dB"] and facts(tab)[0] == "80.0 dB"
  tab.pointer_up()
  expect facts(tab)[0] == "72.0 dB"
  tab.click("Undo")
  expect facts(tab)[0] == "80.0 dB" and tab.is_disabled("Undo")
}

test "a swipe from the slider's line only scrolls, and a click there does nothing" {
  set_time_limit(120s)
  tab = long_pass_on_a_phone()
  (x, y) = along(tab, 0.4)
  before = tab.bounding_box(css(track)).y
  tab.finger_down(css(track), x, y)
  tab.finger_move(css(track), x, y - 200.0)
  tab.finger_up()
  expect tab.bounding_box(css(track)).y < before
  expect chart_top(tab) == "78.0 dB" and level(tab) == with_b

  tab.point_at(css(track), x, y)
  tab.pointer_down()
  tab.pointer_up()
  expect chart_top(tab) == "78.0 dB" and level(tab) == with_b
  tab.reload()
  wait_for(tab, "Final site level")
  expect level(tab) == with_b
}

test "dragging a handle by finger or mouse trims the pass, as one step of Undo" {
  set_time_limit(120s)
  tab = long_pass_on_a_phone()
  (from, y) = along(tab, 0.0, pixels: -8.0)
  (to, _) = along(tab, 0.4, pixels: -8.0)
  if each(true, false) {
    tab.finger_down(css(track), from, y)
    tab.finger_move(css(track), to, y)
    tab.finger_up()
  } else {
    tab.point_at(css(track), from, y)
    tab.pointer_down()
    for x in [(from + to) / 2.0, to] { tab.point_at(css(track), x, y) }
    tab.pointer_up()
  }

  expect tab.has_text(css("figcaption"), "Keeping 09:03:07.0 to 09:03:13.0.")
  expect chart_top(tab) == "66.0 dB" and level(tab) == "Final site level: 68.4 dB"
  tab.click("Undo")
  expect chart_top(tab) == "78.0 dB" and level(tab) == with_b
}

test "a drag that's interrupted leaves the chart showing the trim that's counted" {
  set_time_limit(120s)
  tab = long_pass_on_a_phone()
  (from, y) = along(tab, 0.0, pixels: -8.0)
  tab.finger_down(css(track), from, y)
  tab.finger_move(css(track), along(tab, 0.4, pixels: -8.0).0, y)
  expect chart_top(tab) == "66.0 dB"
  tab.cancel_touch()
  expect chart_top(tab) == "78.0 dB" and tab.value("Trim the start") == "0"
  expect level(tab) == with_b
}

test "a dragged handle stops at the other one and at the peak's end, and then has the keys" {
  tab = nine_peaks.unreviewed()
  pick(tab, "09:04:03")
  tab.press_in("Trim the start", "right")
  (x, y) = along(tab, 1.0, pixels: 8.0)
  tab.point_at(css(track), x, y)
  tab.pointer_down()
  tab.point_at(css(track), x + 100.0, y - 100.0)
  expect trim_shown(tab) == ["1", "5", "80.0 dB", "80.0 dB"]
  tab.point_at(css(track), -100.0, y - 100.0)
  tab.pointer_up()
  expect trim_shown(tab) == ["1", "1", "68.0 dB", "68.0 dB"]
  tab.press("right")
  expect trim_shown(tab) == ["1", "2", "72.0 dB", "72.0 dB"]
}

test "Undo in the middle of a drag ends it" {
  tab = nine_peaks.unreviewed()
  pick(tab, "09:04:03")
  tab.press_in("Trim the end", "left")
  (x, y) = along(tab, 0.8, pixels: 8.0)
  tab.point_at(css(track), x, y)
  tab.pointer_down()
  tab.point_at(css(track), along(tab, 0.2, pixels: 8.0).0, y)
  expect trim_shown(tab) == ["0", "1", "68.0 dB", "72.0 dB"]
  tab.press("ctrl+z")
  tab.point_at(css(track), along(tab, 0.4, pixels: 8.0).0, y)
  tab.pointer_up()
  expect trim_shown(tab) == ["0", "5", "80.0 dB", "80.0 dB"]
}

// In a window of this size, the dialog's button lies over the slider.
test "a double click on a dialog's button doesn't trim the peak behind it" {
  tab = open_page()
  tab.resize(900, 900)
  tab.click("Accept the 25 unflagged…")
  tab.double_click("Accept 25 peaks")
  expect place(tab).starts_with("09:02:49")
  expect tab.texts(css(".trace figcaption")) == ["Drag the handles to trim off another sound."]
  expect tab.texts(css(".segmented button"))[1] == "To review 13"
  tab.click("Undo")
  expect tab.texts(css(".segmented button"))[1] == "To review 38" and tab.is_disabled("Undo")
}

type Gesture = click | tap | swipe | slanted_swipe | interrupted_touch | interrupted_drag

fn make(tab: BrowserTab, gesture: Gesture, x: F64, y: F64) {
  if gesture == :click {
    tab.point_at(css(track), x, y)
    tab.pointer_down()
    tab.pointer_up()
    return
  }

  tab.finger_down(css(track), x, y)
  match gesture {
    :swipe => tab.finger_move(css(track), x, y - 60.0)
    :slanted_swipe => tab.finger_move(css(track), x + 25.0, y - 60.0)
    :interrupted_drag => tab.finger_move(css(track), x + 40.0, y)
    else => {}
  }

  if gesture is :interrupted_touch | :interrupted_drag {
    tab.cancel_touch()
  } else {
    tab.finger_up()
  }
}

// B has ten readings a second for twenty seconds, so that a slip of a pixel or two is a trim. Its
// level rises all the way, so the chart's top and the pass's level each tell where it ends.
fn dense_pass_on_a_phone() -> BrowserTab {
  // The meter is as fast for a second on each side, or the pass would have a Gap.
  when_fast = "09:02:44 to 09:03:06"
  var fast = quiet_rows(when_fast, 100)
  for i in 10..=210 { fast[i].level = "{Decibels.units(570 + i)}" }
  on_a_phone(three_trains.meter_file_without_b().without_rows(when_fast).with_rows(fast))
}

fn trim_shown(tab: BrowserTab) -> List<Text> {
  [tab.value("Trim the start"), tab.value("Trim the end"), chart_top(tab), facts(tab)[0]]
}

test "nothing but a finished drag or a key moves a handle, wherever it begins" {
  set_time_limit(180s)
  gesture = each(Gesture.all)
  tab = dense_pass_on_a_phone()
  tab.type("Trim the start", "50")
  tab.type("Trim the end", "150")

  // These are each handle's edges and middle, and the line around them.
  spots = [-40.0, -20.0, -14.0, -8.0, -2.0, 4.0].flat_map(pixels => {
    [along(tab, 0.25, pixels: pixels), along(tab, 0.75, pixels: -pixels)]
  })

  for (x, y) in spots + [along(tab, 0.5)] {
    make(tab, gesture, x, y)
    expect trim_shown(tab) == ["50", "150", "73.0 dB", "73.0 dB"]
    tab.scroll_by(css(".facts"), 0.0, -500.0)
  }

  tab.press_in("Trim the end", "left")
  expect trim_shown(tab) == ["50", "149", "72.9 dB", "72.9 dB"]
}
