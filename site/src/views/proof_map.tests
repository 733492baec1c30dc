import test_tabs { BrowserTab, css, open_tab }

with test_tabs

fn has_links(tab: BrowserTab, kind: Str, links: [Str]) -> Bool {
  tab.count(css(".link.{kind}")) == links.size
    and links.all(link => tab.count(css(".link.{kind}[data-link='{link}']")) == 1)
}

test "the map has every passage and link, and the legend counts them" {
  tab = open_tab("/")
  expect tab.count(css(".node")) == 38 and tab.count(css("path.link")) == 40
  expect tab.texts(css(".legend li")) == [
    "3 Objected to",
    "9 Rests on a doubt",
    "4 Circular",
    "3 Not checked",
    "2 Waiting on checks",
    "17 Settled",
  ]
  expect has_links(tab, "in-loop", ["18a 19a", "19a 20a", "20a 21a", "21a 18a"])
  expect tab.bounding_box("2a on the map").y < tab.bounding_box("13f on the map").y
}

test "a traced doubt is drawn along just the links that carry it" {
  tab = open_tab("/")
  tab.click("Trace it (13e)")
  expect tab.texts(css(".node[data-tone=shaded]")) == ["Theorem", "13f", "Corollary 5", "16a"]
  expect has_links(tab, "carries-doubt", ["13f 13e", "2a 13f", "16a 2a", "15a 16a"])
}

test "a click on the map goes to the passage, or links to it" {
  tab = open_tab("/")
  tab.click("23a on the map")
  expect tab.texts(css(".notes header .tag")) == ["23a"]
  expect 0.0 < tab.bounding_box("Passage 23a").y < 780.0

  tab.click("Link by clicking")
  tab.click("17a on the map")
  expect tab.texts(css(".uses .tag")) == ["17a"] and has_links(tab, "near", ["23b 23a", "23a 17a"])
}

test "a link's line runs from under its passage to the top of the one that it uses" {
  tab = open_tab("/")
  (top, base) = (tab.bounding_box("13d on the map"), tab.bounding_box("5a on the map"))
  line = tab.bounding_box(css(".link[data-link='13d 5a']"))
  gaps = [
    line.x - (base.x + base.width / 2.0),
    line.x + line.width - (top.x + top.width / 2.0),
    line.y - (top.y + top.height),
    line.y + line.height - base.y,
  ]
  expect gaps.all(gap => gap.abs() < 3.0)
}

expect curve_through([Point { x: 0.0, y: 0.0 }, Point { x: 50.0, y: 42.0 }])
  == "M0 11C0 21 50 21 50 31"
