import test_tabs { css, open_tab }
import ../helpers { toned }

with test_tabs

test "the draft shows where each passage stands" {
  tab = open_tab("/")
  expect toned(tab, "doubted") == "12c 13e 23b"
  expect toned(tab, "shaded") == "2a 11a 12d 12e 13d 13f 15a 16a 22a"
  expect toned(tab, "circular") == "18a 19a 20a 21a"
  expect toned(tab, "unchecked") == "3b 10b 23a"
  expect toned(tab, "waiting") == "9a 13b"
  expect toned(tab, "settled") == "3a 4b 4c 5a 6a 6b 7a 8a 8b 10a 12a 12b 13a 13c 14a 14b 17a"
  expect tab.count(css("mark[data-tone=shaded]")) == 9
}

test "a temporary assumption is noted on each passage that carries it" {
  tab = open_tab("/")
  expect tab.texts(css(".opening:has(.supposing)")) == [
    "12d if 12a", "12e ends 12a", "13b if 13a", "13d if 13a", "13f ends 13a", "22a if 23a",
    "23b if 23a",
  ]
}
