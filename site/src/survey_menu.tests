import test_tabs { css, role }
import ./nine_peaks
import ./page_steps { delete_survey, load, open_page, wait_for }
import ./sample

with test_tabs

test "a survey is kept until it's deleted" {
  tab = nine_peaks.unreviewed()
  load(tab, "Atami", nine_peaks.meter_file(), "train,time\nKodama 9,09:01")
  tab.reload()
  wait_for(tab, css(".peak h2", text: "Kodama 9"))

  tab.click(css("#surveys"))
  tab.click("Mishima")
  wait_for(tab, css(".peak h2", text: "Nozomi 1"))

  delete_survey(tab)
  wait_for(tab, css(".peak h2", text: "Nozomi 213"))
  tab.click(css("#surveys"))
  expect tab.texts(role(:menuitemradio)) == ["Atami", "Sample: Kakegawa, 25 m"]
}

test "a survey that's deleted in one tab closes in another, along with its half-written note" {
  first = nine_peaks.unreviewed()
  second = open_page()
  second.click("Other")
  delete_survey(first)
  wait_for(second, css("#surveys", text: sample.site))
  expect second.count(css("dialog")) == 0
}

test "the sample can be started again" {
  tab = open_page()
  tab.click("Accept")
  tab.click(css("#surveys"))
  tab.click("Start the sample again…")
  tab.click("Start again")
  expect tab.texts(css(".figure")) == ["0 of 20 valid passes"]
  expect tab.texts(css(".peak h2")) == ["Nozomi 213"] and tab.is_disabled("Undo")
}
