import test_tabs { css, open_tab }
import ../helpers { select, toned, verdict }

with test_tabs

test "a verdict names all that's in the way" {
  tab = open_tab("/")
  select(tab, "2a")
  expect tab.texts(css(".verdict > *")) == [
    "Rests on a doubt",
    "Objections beneath it: 12c 13e",
    "Still to check beneath it: 10b 12c 13e",
  ]
  select(tab, "18a")
  expect tab.texts(css(".verdict > *")) == ["Circular", "Going round in a circle: 18a 19a 20a 21a"]
}

test "the last check beneath a claim settles it, and taking it back unsettles it" {
  tab = open_tab("/")
  select(tab, "10b")
  expect tab.texts(css(".checks p")) == ["Nobody has yet."]
  tab.click("I’ve checked this")
  expect tab.texts(css(".checks p")) == ["Checked by Guest."] and toned(tab, "waiting") == ""

  select(tab, "13b")
  expect verdict(tab) == "Settled, supposing 13a"
  select(tab, "10b")
  tab.click("I’ve checked this")
  expect toned(tab, "waiting") == "9a 13b"
}

test "changing a passage's links stops its checks from counting, and says so" {
  tab = open_tab("/")
  select(tab, "5a")
  tab.click("Unlink 6b")
  expect verdict(tab) == "Not checked"
  expect tab.texts(css(".checks p"))
    == ["Srinivasa and Emmy checked it before its kind or links changed."]
}

test "the count of settled claims owns up to a temporary assumption" {
  tab = open_tab("/")
  select(tab, "4b")
  tab.type("Marked as", "Temporary assumption")
  expect tab.texts(css(".progress")) == ["1 of 9 claims settled"]
  tab.click("I’ve checked this")
  expect tab.texts(css(".progress")) == ["2 of 9 claims settled, 1 conditionally"]
}

test "one press renews a check that no longer counts" {
  tab = open_tab("/")
  select(tab, "5a")
  tab.click("I’ve checked this")
  tab.click("Unlink 6b")
  tab.click("I’ve checked this")
  expect verdict(tab) == "Settled"
  expect tab.texts(css(".checks p"))
    == ["Checked by Guest. Srinivasa and Emmy checked it before its kind or links changed."]
}
