// Taking in a revision, and keeping its versions.
import test_tabs { BrowserTab, css, open_tab }
import ../helpers {
  choose_in_menu, object_to, open_as, select, send, start_draft, take_in, toned, topic, word,
}
import ../sample/sample { sample_reading }
import ../samples { mended, reordered, thanks }

with test_tabs

const original = "A prime between n and 2n (sample)"
const second = "A prime between n and 2n (version 2)"
const third = "A prime between n and 2n (version 3)"

fn menu(tab: BrowserTab) -> List<Text> {
  tab.click("Drafts")
  items = tab.texts(css("[role=menuitemradio]"))
  tab.press("escape")
  items
}

test "a revision opens as the next version, and the text of one so far is refused" {
  set_time_limit(2m)
  tab = open_as("Ada")
  expect take_in(tab, reordered) == "38 passages are unchanged, and none needs a place."
  expect tab.texts(css(".bar-menu small")) == ["version 2"] and menu(tab) == [original, second]
  expect toned(tab, "doubted") == "13c 14e 24b"

  for open in [second, original] {
    choose_in_menu(tab, open)
    choose_in_menu(tab, "Take in a revision…")
    for (text, number) in [(reordered.replace(". ", ".\n"), 2), (sample_reading.draft, 1)] {
      tab.type("The draft’s text", "")
      tab.paste("The draft’s text", text)
      expect tab.is_visible("That’s the text of version {number}, so it can’t be taken in.")
      expect tab.is_disabled("Take it in")
    }

    tab.type("The draft’s text", "")
    tab.click("Cancel")
  }

  expect take_in(tab, mended) == "37 passages are unchanged, and 1 needs a place."
  tab.reload()
  expect tab.texts(css(".bar-menu small")) == ["version 3"]
    and menu(tab) == [original, second, third]
}

test "later work on the sample reaches version 2, and stays there when the sample is reset" {
  set_time_limit(2m)
  tab = open_as("Ada")
  take_in(tab, reordered)
  object_to(tab, "5b", "Which theorem?")
  choose_in_menu(tab, original)
  object_to(tab, "8b", "Why at most one?")
  expect toned(tab, "doubted") == "8b 12c 13e 23b"

  choose_in_menu(tab, "Reset the sample…")
  tab.click("Reset")
  tab.reload()
  expect toned(tab, "doubted") == "12c 13e 23b"
  choose_in_menu(tab, second)
  expect toned(tab, "doubted") == "5b 11b 13c 14e 24b"
}

test "what's done on an earlier version comes after all that its author had done on a later one" {
  set_time_limit(2m)
  tab = open_as("Ada")
  take_in(tab, reordered)
  select(tab, "4b")
  for kind in ["Step", "Claim"] { tab.type("Marked as", kind) }
  choose_in_menu(tab, original)
  select(tab, "3b")
  tab.type("Marked as", "Cited result")
  choose_in_menu(tab, second)
  select(tab, "4b")
  expect tab.texts(css(".notes h2")) == ["Cited result"]
}

test "a tab that hasn't heard of a revision still adds its work to it" {
  set_time_limit(2m)
  (late, prompt) = (open_as("Ada"), open_tab("/", browser: "Ada"))
  prompt.set_storage_full(true)
  take_in(prompt, reordered)
  prompt.set_storage_full(false)
  object_to(late, "8b", "Why at most one?")

  // Version 2 is only saved along with the next.
  take_in(prompt, "{reordered}\nThe end.")
  prompt.reload()
  choose_in_menu(prompt, second)
  expect toned(prompt, "doubted") == "11b 13c 14e 24b"
}

test "members who take in different revisions keep both, and share the work on the first version" {
  set_time_limit(2m)
  (ada, bo) = (open_as("Ada"), open_as("Bo"))
  take_in(ada, reordered)
  object_to(bo, "8b", "Why at most one?")
  take_in(bo, "{sample_reading.draft}\n{thanks}")
  object_to(bo, "3a", "Why five?")
  send(bo, ada)
  expect toned(ada, "doubted") == "3a 8b 12c 13e 23b"
  choose_in_menu(ada, "A prime between n and 2n (version 2, taken in by Ada)")
  expect toned(ada, "doubted") == "11b 13c 14e 24b" and menu(ada).size == 3
}

test "a LaTeX revision is converted, and its text opens it again as a new draft's would" {
  set_time_limit(2m)
  (first, revision) = (
    `\section{One}\begin{lemma}Two is prime.\end{lemma}`,
    `\section{One}Hello.\begin{lemma}Two is prime.\end{lemma}`,
  )
  tab = open_tab("/")
  start_draft(tab, first, "Ada")
  tab.click(word(1, "prime."))
  tab.click("Claim")
  expect take_in(tab, revision) == "1 passage is unchanged, and none needs a place."
  for (text, address) in [(first, "1a"), (revision, "2a")] {
    tab.click("New draft")
    tab.paste("The draft’s text", text)
    tab.click("Begin reading")
    expect toned(tab, "unchecked") == address and menu(tab).size == 3
  }
}

test "the Changes tab and a placing are put away with their version" {
  set_time_limit(2m)
  tab = open_as("Ada")
  take_in(tab, mended)
  tab.click(topic("Changes"))
  tab.click("Select words for earlier 12c")
  tab.press("escape")
  expect tab.count(css(".dock")) == 0

  tab.click("Select words for earlier 12c")
  tab.click(word(12, "appears"))
  choose_in_menu(tab, original)
  expect tab.count(css(".dock")) == 0 and tab.texts(css("[aria-selected=true]")) == ["Doubts 3"]

  tab.click("Minutes")
  choose_in_menu(tab, second)
  expect tab.texts(css(".day p"))[0] == "Ada took in version 2"
  choose_in_menu(tab, "Remove this version…")
  tab.click("Remove")
  expect tab.texts(css(".day p"))[0].starts_with("Emmy marked") and menu(tab) == [original]
}

test "a first version can be removed, and its file then brings it back beside the open one" {
  set_time_limit(3m)
  (ada, bo) = (open_tab("/", browser: "ada"), open_as("Bo"))
  start_draft(ada, "# Euclid\n\nThere are many primes.", "Ada")
  ada.click(word(1, "many"))
  ada.click("Claim")
  send(ada, bo)
  take_in(ada, "# Euclid\n\nHello. There are many primes.")
  choose_in_menu(ada, "Euclid")
  object_to(ada, "1a", "How many?")
  choose_in_menu(ada, "Remove this version…")
  ada.click("Remove")
  choose_in_menu(ada, "Euclid (version 2)")
  expect toned(ada, "doubted") == "1b" and menu(ada) == [original, "Euclid (version 2)"]

  object_to(bo, "1a", "Which?")
  send(bo, ada)
  expect ada.is_visible("Merged 1 change from theirs.json.")
  expect ada.texts(css(".bar-menu small")) == ["version 2"]
    and ada.count(css(".doubt .message")) == 2
  choose_in_menu(ada, "Euclid")
  expect ada.count(css(".doubt .message")) == 2
}
