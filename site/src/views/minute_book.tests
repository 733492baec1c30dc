import test_tabs { css, open_blank_tab, open_tab }
import ../helpers { mark_words, select }

with test_tabs

test "the minutes say who did what, with the latest day first" {
  tab = open_tab("/")
  select(tab, "3b")
  tab.click("I’ve checked this")
  tab.click("Remove the mark")
  tab.click("Minutes")
  expect tab.texts(css(".day h3"))[..2] == ["Monday, March 1, 2027", "Thursday, December 17, 2026"]
  expect tab.texts(css(".day p"))[..6] == [
    "Guest checked 3b",
    "Guest removed 3b",
    "Emmy marked 15a 16a 17a 18a 19a 20a 21a 22a 23a 23b",
    "Emmy edited the links of 15a 16a 18a 19a 20a 21a 22a 23b",
    "Srinivasa checked 17a 18a 19a 20a 21a",
    "Carl objected to 23b",
  ]
}

test "a day is the reader's own" {
  tab = open_blank_tab()
  tab.set_time_zone("Asia/Tokyo")
  tab.visit("/")
  tab.click("Minutes")
  expect tab.texts(css(".day h3"))[0] == "Friday, December 18, 2026"
}

test "the minutes give a removed mark its own address" {
  tab = open_tab("/")
  mark_words(tab, "vanishes once")
  tab.click("Remove the mark")
  tab.click("Minutes")
  expect tab.texts(css(".day p"))[..2] == ["Guest marked 8b′", "Guest removed 8b′"]
}
