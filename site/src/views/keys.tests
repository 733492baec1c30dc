import test_tabs { BrowserTab, css, open_tab }
import ../circle_file
import ../helpers { merge_file, select, toned, verdict }
import ../rules/reading { Reading }

with test_tabs

fn press_each(tab: BrowserTab, names: Str) {
  for name in names.words() { tab.press(name) }
}

test "a sentence is marked, linked and checked by the keys alone" {
  tab = open_tab("/")
  press_each(tab, "j j j k s u 4 b enter escape v")
  expect tab.texts(css(".notes header .tag")) == ["1b"] and tab.texts(css(".uses .tag")) == ["4b"]
  expect verdict(tab) == "Settled"
}

test "keys that are typed in an objection are only text" {
  tab = open_tab("/")
  select(tab, "3b")
  press_each(tab, "o j a v e")
  expect tab.value("Raise an objection") == "jave" and toned(tab, "unchecked") == "3b 10b 23a"
}

test "a stray key doesn't change a passage's kind" {
  tab = open_tab("/")
  select(tab, "5a")
  tab.press("a")
  expect tab.value("Marked as") == "assertion"
}

test "Escape ends linking, then tracing, and then closes the passage" {
  tab = open_tab("/")
  select(tab, "5a")
  tab.press("w")
  tab.click("Link by clicking")
  expect tab.is_visible("Done")
  tab.press("escape")
  expect tab.is_visible("Stop tracing")
  tab.press("escape")
  expect tab.count(css(".dock")) == 0 and tab.is_visible("Close the passage")
  tab.press("escape")
  expect not tab.is_visible("Close the passage")
}

test "the help lists the keys" {
  tab = open_tab("/")
  tab.click("How it works")
  expect tab.is_visible("Next sentence")
}

fn open_with_mark(marked: Span) -> BrowserTab {
  var found = Reading { draft: "One two. Three four. Five six." }
  found.record(marked, :mark(:citation), "only", "Ann", Moment.from_ms(0))
  tab = open_tab("/")
  merge_file(tab, circle_file.write(found))
  tab.click("Not now")
  tab
}

test "the keys reach a sentence that has a mark on some of its words" {
  tab = open_with_mark(Span { start: 4, end: 8 })
  press_each(tab, "j s")
  expect tab.texts(css("blockquote")) == ["One two."]
}

fn in_hand(tab: BrowserTab) -> Text { tab.texts(css(".picked, blockquote")).join(" ") }

test "the keys stop at just what a click on some word would choose" {
  set_time_limit(3m)
  (start, end) = each((0, 3), (0, 8), (4, 14), (4, 25), (9, 30))
  tab = open_with_mark(Span { start, end })

  var stopped_at = Set<Text>(), clicked = Set<Text>()
  for _ in 0..5 {
    tab.press("j")
    stopped_at.add(in_hand(tab))
  }

  for word_start in [0, 4, 9, 15, 21, 26] {
    tab.click(css("#paper .word[data-start='{word_start}']"))
    clicked.add(in_hand(tab))
  }

  expect stopped_at.keys().sorted() == clicked.keys().sorted()
}
