import test_tabs { BrowserTab, css, open_blank_tab }
import ../helpers { take_in, topic, verdict, word }
import ../samples { mended }

with test_tabs

fn open_phone() -> BrowserTab {
  tab = open_blank_tab()
  tab.add_touch_screen()
  tab.resize(390, 800)
  tab.visit("/")
  tab
}

test "on a phone, a sentence is marked and linked by tapping" {
  tab = open_phone()
  tab.tap(word(1, "argument"))
  tab.tap("Step")
  tab.tap("Link by clicking")
  tab.tap("Map")
  tab.tap("12c on the map")
  tab.tap("Done")
  expect verdict(tab) == "Rests on a doubt"
  expect not tab.overflows_horizontally(css("html, .sheet, .notes"))
}

test "on a phone, a doubt in the overview leads to its place in the draft" {
  tab = open_phone()
  tab.tap("Overview")
  tab.tap("Go to 13e")
  expect 0.0 < tab.bounding_box("Passage 13e").y < tab.bounding_box(css(".notes")).y
}

test "widening the window keeps the selected passage" {
  tab = open_phone()
  tab.tap("Passage 2a")
  tab.resize(1280, 800)
  expect tab.texts(css(".notes h2")) == ["Theorem"] and tab.is_visible("2a on the map")
}

test "on a phone, a passage is placed by tapping, and the Changes tab fits" {
  set_time_limit(2m)
  tab = open_phone()
  take_in(tab, mended)
  tab.tap("Not now")
  tab.tap("Overview")
  expect not tab.overflows_horizontally(css("html, .notes, .notes [role=tablist]"))
  tab.tap(topic("Changes"))
  tab.tap("Select words for earlier 12c")
  tab.tap(word(12, "appears"))
  tab.tap("Place it here")
  expect tab.texts(css(".notes > header .tag, .verdict strong")) == ["12c", "Objected to"]
}
