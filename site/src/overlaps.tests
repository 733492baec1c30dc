// An objection to some words reaches every passage that has one of them.
import test_tabs { css, open_tab }
import ./helpers { mark_words, object_to, select, toned, topic, verdict_and_reasons }

with test_tabs

test "an objection to a few words holds up the passage that they're in, until it's resolved" {
  set_time_limit(2m)
  tab = open_tab("/")
  mark_words(tab, "vanishes once")
  object_to(tab, "8b′", "Why?")
  for address in ["8b", "7a", "13c"] {
    expect verdict_and_reasons(tab, address) == ["Rests on a doubt", "Objections beneath it: 8b′"]
  }

  expect verdict_and_reasons(tab, "8a") == ["Settled"]
  tab.click("Close the passage")
  expect tab.texts(css(".doubt .summary .tag")) == ["8b′", "12c", "13e", "23b"]
  expect tab.texts(css(".doubt .reach p"))[0] == "Holds up 8 passages (3 claims)"
  tab.click("Trace it (8b′)")
  expect toned(tab, "shaded") == "2a 7a 8b 13c 13d 13f 15a 16a"
  tab.click("Stop tracing")

  select(tab, "8b′")
  tab.click("Resolve")
  for address in ["8b", "7a", "13c"] { expect verdict_and_reasons(tab, address) == ["Settled"] }
  expect verdict_and_reasons(tab, "8b′") == ["Not checked"]
  expect tab.texts(css(".reach p")) == ["Holds up nothing else"]
}

test "an export quotes an objection to words of one of its passages, and gains no passage" {
  tab = open_tab("/")
  mark_words(tab, "vanishes once")
  object_to(tab, "8b′", "Why?")
  select(tab, "7a")
  tab.click("Export")
  expect tab.texts(css(".export .tag")) == ["3a", "4c", "8a", "8b", "7a"]
  expect tab.texts(css(".export ol:nth-of-type(2) li:nth-child(2) .objection"))
    == ["Guest objects to 8b′: Why?"]
  expect tab.count(css(".objection")) == 1

  tab.click("Download Markdown")
  file = tab.downloads()[0].text()
  expect file.contains("*Uses 8a. Rests on a doubt.*\n\n> Guest objects to 8b′: Why?\n\n**7a")
}

test "an objection to a sentence holds up a passage inside it, and makes no loop" {
  tab = open_tab("/")
  tab.click(topic("Loose ends"))
  loose_ends = tab.texts(css(".loops, .undischarged, .unused"))
  expect loose_ends.size == 3

  mark_words(tab, "vanishes once")
  tab.click("I’ve checked this")
  object_to(tab, "8b", "Why?")
  expect tab.texts(css(".reach p")) == ["Holds up 8 passages (3 claims)"]
  expect verdict_and_reasons(tab, "8b′") == ["Rests on a doubt", "Objections beneath it: 8b"]
  tab.click("Close the passage")
  expect tab.texts(css(".loops, .undischarged, .unused")) == loose_ends
}

test "a doubt that has crossed one overlap doesn't cross another" {
  tab = open_tab("/")
  mark_words(tab, "Each term")
  tab.click("I’ve checked this")
  mark_words(tab, "vanishes once")
  object_to(tab, "8b′′", "Why?")
  expect verdict_and_reasons(tab, "8b") == ["Rests on a doubt", "Objections beneath it: 8b′′"]
  expect verdict_and_reasons(tab, "8b′") == ["Settled"]
  expect tab.texts(css("blockquote")) == ["Each term"]
}
