import test_tabs { BrowserTab, css, open_tab }
import ../helpers { mark_words, select, toned, word }

with test_tabs

// Chromium selects nothing if a simulated press lands on the exact middle of a letter, so this
// avoids that.
fn drag_over(tab: BrowserTab, from: Str, to: Str) {
  tab.point_at(from, 11.0, 8.0)
  tab.pointer_down()
  tab.point_at(to, 11.0, 8.0)
  tab.pointer_up()
}

test "a sentence is clicked and marked, and is still marked after a reload" {
  tab = open_tab("/")
  tab.click(word(1, "argument"))
  expect tab.texts(css(".dock p")) == ["Mark 9 words as"]
  tab.click("Cited result")
  expect tab.texts(css("blockquote")) == ["We follow Erdős, who found this argument at nineteen."]
  tab.type("Name", "Erdős, 1932")
  tab.press("enter")

  tab.reload()
  select(tab, "1a")
  expect tab.texts(css(".notes h2")) == ["Erdős, 1932"] and tab.value("Marked as") == "citation"
}

test "a drag in either direction marks whole words" {
  tab = open_tab("/")
  (from, to) = each(("follow", "found"), ("found", "follow"))
  drag_over(tab, word(1, from), word(1, to))
  tab.click("Step")
  expect tab.texts(css("blockquote")) == ["follow Erdős, who found"]
}

test "words inside a passage can be marked too" {
  tab = open_tab("/")
  drag_over(tab, word(3, "simplifies"), word(3, "estimates."))
  tab.click("Claim")
  expect toned(tab, "unchecked") == "3b 3b′ 10b 23a"
}

test "canceling marks nothing" {
  tab = open_tab("/")
  tab.click(word(1, "argument"))
  expect tab.count(css(".picked")) == 9
  tab.click("Cancel")
  expect tab.count(css(".picked, .dock")) == 0 and toned(tab, "unchecked") == "3b 10b 23a"
}

test "removing a mark unsettles what used it, and Undo puts everything back" {
  tab = open_tab("/")
  select(tab, "6a")
  tab.click("Remove the mark")
  expect toned(tab, "unchecked") == "3b 6b 10b 23a" and toned(tab, "waiting") == "5a 9a 13b"
  tab.click("Undo")
  expect toned(tab, "unchecked") == "3b 10b 23a" and toned(tab, "waiting") == "9a 13b"
}

test "Undo brings a mark back as the kind it was, unless its words have been marked since" {
  tab = open_tab("/")
  is_marked_again = each(false, true)
  select(tab, "3b")
  tab.click("Remove the mark")
  if is_marked_again {
    tab.click(word(3, "simplifies"))
    tab.click("Cited result")
  }

  tab.click("Undo")
  select(tab, "3b")
  expect tab.value("Marked as") == if is_marked_again { "citation" } else { "assumption" }
}

test "a removed mark keeps its address, and a new one takes the next" {
  set_time_limit(2m)
  tab = open_tab("/")
  mark_words(tab, "vanishes once")
  select(tab, "8b")
  tab.click("Remove the mark")
  expect tab.texts(css("#paper p[data-number='8'] .tag")) == ["8a", "8b′"]

  mark_words(tab, "Each term")
  expect tab.texts(css(".notes header .tag")) == ["8b′′"]
  tab.click(word(8, "most"))
  tab.click("Step")
  expect tab.texts(css(".notes header .tag, .uses .tag, .used-by .tag")) == ["8b", "8a", "7a"]
}

test "a passage with an open objection can't be removed" {
  tab = open_tab("/")
  select(tab, "12c")
  expect tab.is_disabled("Remove the mark")
}

test "two tabs see each other's marks" {
  (first, second) = (open_tab("/"), open_tab("/"))
  first.click(word(1, "argument"))
  first.click("Step")
  second.click(word(1, "binomial"))
  second.click("Step")
  expect toned(first, "unchecked") == "1a 1b 3b 10b 23a"
}

test "a drag that stops at the edge of a word leaves that word out" {
  tab = open_tab("/")
  tab.point_at(word(1, "follow"), 11.0, 8.0)
  tab.pointer_down()
  tab.point_at(word(1, "found"), 1.0, 8.0)
  tab.pointer_up()
  expect tab.texts(css(".picked")) == ["follow", "Erdős,", "who"]
}

test "a drag that starts at the far edge of a word leaves that word out" {
  tab = open_tab("/")
  tab.point_at(word(1, "follow"), tab.bounding_box(word(1, "follow")).width - 1.0, 8.0)
  tab.pointer_down()
  tab.point_at(word(1, "found"), 11.0, 8.0)
  tab.pointer_up()
  expect tab.texts(css(".picked")) == ["Erdős,", "who", "found"]
}
