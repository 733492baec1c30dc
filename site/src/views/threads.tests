import test_tabs { BrowserTab, css, in_row, open_tab }
import ../helpers { object_to, select, toned }

with test_tabs

const shaded_at_first = "2a 11a 12d 12e 13d 13f 15a 16a 22a"

test "an objection shades what rests on it until it's resolved" {
  tab = open_tab("/")
  select(tab, "8b")
  tab.type("Raise an objection", "Why at most one?")
  tab.click("Object")
  expect toned(tab, "shaded") == "2a 7a 11a 12d 12e 13c 13d 13f 15a 16a 22a"
  expect tab.value("Raise an objection") == ""

  tab.type("Write a reply", "It's an integer below two.")
  tab.press("ctrl+enter")
  tab.click("Resolve")
  expect tab.texts(css(".message .prose")) == ["Why at most one?", "It's an integer below two."]
  expect tab.is_visible("Resolved by Guest") and toned(tab, "shaded") == shaded_at_first

  tab.click("Reopen")
  expect toned(tab, "doubted") == "8b 12c 13e 23b"
}

test "a passage stays in doubt while any of its objections is open" {
  tab = open_tab("/")
  select(tab, "13e")
  tab.type("Raise an objection", "Routine for whom?")
  tab.click("Object")
  tab.click(in_row("Routine for whom?", "Resolve"))
  expect toned(tab, "doubted") == "12c 13e 23b"
}

test "a half-written objection waits with its own passage, and a blank one isn't sent" {
  tab = open_tab("/")
  select(tab, "8b")
  tab.type("Raise an objection", "I wonder")
  select(tab, "8a")
  expect tab.value("Raise an objection") == ""
  tab.type("Raise an objection", "  ")
  tab.press("ctrl+enter")
  select(tab, "8b")
  expect tab.value("Raise an objection") == "I wonder" and toned(tab, "doubted") == "12c 13e 23b"
}

test "resolving sends a reply that was still in its box" {
  tab = open_tab("/")
  select(tab, "13e")
  tab.paste("Write a reply", "Compare the derivatives.")
  tab.click("Resolve")
  expect tab.texts(css(".message .prose")).last() == "Compare the derivatives."
  expect toned(tab, "doubted") == "12c 23b"
}

test "a half-written objection is still there after a reload" {
  tab = open_tab("/")
  select(tab, "8b")
  tab.paste("Raise an objection", "I wonder")
  tab.reload()
  select(tab, "8b")
  expect tab.value("Raise an objection") == "I wonder"
}

test "what's typed in any box is kept until it's sent, whatever happens to the tab" {
  set_time_limit(3m)
  (box, button) = each(("Raise an objection", "Object"), ("Write a reply", "Reply"))
  (first, other) = (open_tab("/"), open_tab("/"))
  select(first, "13e")
  first.paste(box, "I wonder")
  select(other, "12c")
  other.paste(box, "So do I")
  first.close()

  tab = open_tab("/")
  select(tab, "13e")
  expect tab.value(box) == "I wonder" and other.value(box) == "So do I"
  tab.click(button)
  tab.reload()
  select(tab, "13e")
  expect tab.value(box) == "" and tab.texts(css(".message .prose")).last() == "I wonder"
}

test "a full disk doesn't empty a box, and resetting the sample does" {
  tab = open_tab("/")
  select(tab, "13e")
  tab.paste("Write a reply", "Compare")
  tab.set_storage_full(true)
  tab.type("Write a reply", "Compare the derivatives.")
  tab.paste("Raise an objection", "I wonder")
  expect tab.value("Write a reply") == "Compare the derivatives."
  tab.click("Reply")
  expect tab.texts(css(".message .prose")).last() == "Compare the derivatives."

  tab.set_storage_full(false)
  tab.click("Drafts")
  tab.click("Reset the sample…")
  tab.click("Reset")
  expect tab.value("Raise an objection") == ""
}

// How many lines tall the post with these words is, going by the one beside it that says "Short."
fn height_in_lines(tab: BrowserTab, posts: Str, words: Str) -> F64 {
  line = tab.bounding_box(css(posts, showing: "Short.")).height
  (tab.bounding_box(css(posts, showing: words)).height / line).round()
}

test "an objection's three lines are three in the thread, in Doubts and in an export" {
  set_time_limit(2m)
  tab = open_tab("/")
  object_to(tab, "8b", "Two things.\n1. Why at most one?\n2. Why does it vanish?")
  object_to(tab, "8b", "Short.")
  expect height_in_lines(tab, ".message .prose", "Two things.") == 3.0
  tab.click("Close the passage")
  expect height_in_lines(tab, ".doubt .prose", "Two things.") == 3.0
  select(tab, "7a")
  tab.click("Export")
  expect height_in_lines(tab, ".objection", "Two things.") == 3.0

  tab.click("Download Markdown")
  expect tab.downloads()[0]
    .text()
    .contains(
      "\n\n> Guest objects: Two things.  \n> 1\\. Why at most one?  \n> 2\\. Why does it vanish?\n\n"
    )
}

test "a reply and its preview have the lines that were typed, apart from those inside a formula" {
  set_time_limit(2m)
  tab = open_tab("/")
  object_to(tab, "8b", "Short.")
  for (start, rest, lines) in [
    ("Blank", " $a$\n\n\nb", 4.0),
    ("Starred", " *one\ntwo* $a$", 2.0),
    ("Formula", " $a +\nb$", 1.0),
  ] {
    tab.paste("Write a reply", start + rest)
    expect height_in_lines(tab, ".threads .prose", start) == lines
    tab.click("Reply")
    expect height_in_lines(tab, ".message .prose", start) == lines
  }

  expect tab.texts(css(".message i")) == ["one", "two"] and tab.count(css(".message math")) == 3
}
