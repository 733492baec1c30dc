import test_tabs { css, open_blank_tab, open_tab, wait }
import ../helpers { mark_words, open_as, select, take_in, word }
import ../samples { reordered }

with test_tabs

test "the minutes say who did what, with the latest day first" {
  tab = open_tab("/")
  select(tab, "3b")
  tab.click("I’ve checked this")
  tab.click("Remove the mark")
  tab.click("Minutes")
  expect tab.texts(css(".day h3"))[..2] == ["Monday, March 1, 2027", "Thursday, December 17, 2026"]
  expect tab.texts(css(".day p"))[..6] == [
    "Guest checked 3b",
    "Guest removed 3b",
    "Emmy marked 15a 16a 17a 18a 19a 20a 21a 22a 23a 23b",
    "Emmy edited the links of 15a 16a 18a 19a 20a 21a 22a 23b",
    "Srinivasa checked 17a 18a 19a 20a 21a",
    "Carl objected to 23b",
  ]
}

test "the minutes have a discharge that was taken back, and an objection that was reopened" {
  tab = open_as("Ada")
  select(tab, "13f")
  tab.click("Discharges 13a")
  select(tab, "10a")
  tab.click("Reopen")
  tab.click("Close the passage")
  tab.click("Minutes")
  expect tab.texts(css(".day p"))[..2]
    == ["Ada edited the discharges of 13f", "Ada reopened an objection to 10a"]
}

test "a day is the reader's own" {
  tab = open_blank_tab()
  tab.set_time_zone("Asia/Tokyo")
  tab.visit("/")
  tab.click("Minutes")
  expect tab.texts(css(".day h3"))[0] == "Friday, December 18, 2026"
}

test "the minutes give a removed mark its own address" {
  tab = open_tab("/")
  mark_words(tab, "vanishes once")
  tab.click("Remove the mark")
  tab.click("Minutes")
  expect tab.texts(css(".day p"))[..2] == ["Guest marked 8b′", "Guest removed 8b′"]
}

test "the minutes have each revision and each placing, and name passages as they're now known" {
  set_time_limit(2m)
  tab = open_as("Ada")
  take_in(tab, reordered.replace("We also take", "We take").replace("its exponent", "the power"))
  tab.click("earlier 3b on the map")
  wait(1s)
  tab.click("Remove the mark")
  tab.click("earlier 23b on the map")
  for (button, paragraph, text) in [
    ("Select words for earlier 23b", 1, "referee."),
    ("Place earlier 23b again", 5, "classical"),
  ] {
    wait(1s)
    tab.click(button)
    tab.click(word(paragraph, text))
    tab.click("Place it here")
  }

  tab.click("Close the passage")
  tab.click("Minutes")
  expect tab.texts(css(".day p"))[..5] == [
    "Ada took in version 2",
    "Ada removed earlier 3b",
    "Ada placed 5a on “We thank the referee.” in version 2",
    "Ada placed 5a on “Two classical facts are needed.” in version 2",
    "Emmy marked 5a 16a 17a 18a 19a 20a 21a 22a 23a 24a",
  ]
}
