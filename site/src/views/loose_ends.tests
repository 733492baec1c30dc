import test_tabs { css, open_tab }
import ../helpers { select }

with test_tabs

test "the loop, the undischarged assumption and the unused one are all shown" {
  tab = open_tab("/")
  tab.click("Loose ends 3")
  expect tab.texts(css(".loops .tag"))
    == ["Proposition 6 (18a)", "19a", "Proposition 7 (20a)", "21a"]
  expect tab.texts(css(".loops small")) == ["uses", "uses", "uses", "uses 18a again"]
  expect tab.texts(css(".undischarged .tag")) == ["23a", "Corollary 8 (22a)"]
  expect tab.texts(css(".unused .tag")) == ["3b"] and tab.is_visible("Nothing uses it.")
}

test "each loose end goes when it's mended" {
  tab = open_tab("/")
  select(tab, "19a")
  tab.click("Unlink 20a")
  select(tab, "23b")
  tab.click("Discharges 23a")
  tab.click("Link by clicking")
  select(tab, "3b")
  tab.click("Close the passage")
  tab.click("Loose ends")
  expect tab.texts(css(".notes section p")) == [
    "No passage rests on itself.",
    "No claim is left with a temporary assumption.",
    "No assumption is unused.",
  ]
}

test "an assumption that only a dead end uses is unused too" {
  tab = open_tab("/")
  select(tab, "22a")
  tab.click("Unlink 23b")
  tab.click("Close the passage")
  tab.click("Loose ends 3")
  expect tab.texts(css(".unused .tag")) == ["3b", "23a"]
  expect tab.is_visible("It’s used, but by nothing that leads to a claim.")
}

test "every loop is shown, and every claim that's left with an assumption" {
  tab = open_tab("/")
  select(tab, "13f")
  tab.click("Discharges 13a")
  select(tab, "6b")
  tab.click("Link by clicking")
  select(tab, "5a")
  tab.click("Close the passage")
  tab.click("Loose ends 5")
  expect tab.texts(css(".loops small"))
    == ["uses", "uses 5a again", "uses", "uses", "uses", "uses 18a again"]
  expect tab.texts(css(".undischarged .tag"))
    == ["13a", "Theorem (2a)", "Corollary 5 (15a)", "23a", "Corollary 8 (22a)"]
}
