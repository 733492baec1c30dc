// Ada and Bo each start from the sample, in their own browsers. A removal or a cut only undoes what
// its author had seen.
import test_tabs { BrowserTab, css }
import ../helpers {
  check, choose_in_menu, link, open_as, select, send, swap, take_in, topic, verdict, verdicts, word,
}
import ../sample/sample { sample_reading }
import ../samples { thanks }

with test_tabs

fn mark_1b(tab: BrowserTab) {
  tab.click(word(1, "trap"))
  tab.click("Step")
}

// A toast may be over the button.
fn remove(tab: BrowserTab, address: Str) {
  select(tab, address)
  tab.press_in("Remove the mark", "enter")
}

fn uses(tab: BrowserTab, address: Str) -> Text {
  select(tab, address)
  tab.texts(css(".uses .tag")).join(" ")
}

// What it uses, and where it stands.
fn lemma_1(tab: BrowserTab) -> Text { "{uses(tab, "5a")}: {verdict(tab)}" }

fn is_marked(tab: BrowserTab, address: Str) -> Bool { tab.texts(css("#paper .tag")).has(address) }

test "a stray mark that Bo removed leaves Ada's, until he removes hers too" {
  set_time_limit(2m)
  (ada, bo) = (open_as("Ada"), open_as("Bo"))
  check(bo, ["3b", "10b", "12c", "13e"])
  mark_1b(bo)
  remove(bo, "1b")
  mark_1b(ada)
  link(ada, "1b", "12c")
  link(ada, "5a", "1b")
  if each(true, false) { swap(ada, bo) } else { swap(bo, ada) }
  for tab in [ada, bo] {
    expect lemma_1(tab) == "1b 6b: Rests on a doubt" and uses(tab, "1b") == "12c"
  }

  remove(bo, "1b")
  send(bo, ada)
  for tab in [ada, bo] {
    expect not is_marked(tab, "1b") and lemma_1(tab) == "6b: Settled"
  }
}

test "a link that both made stands until both have cut it" {
  set_time_limit(2m)
  (ada, bo) = (open_as("Ada"), open_as("Bo"))
  check(bo, ["3b", "10b", "12c", "13e"])
  link(bo, "5a", "12c")
  bo.click("Unlink 12c")
  link(ada, "5a", "12c")
  has_ada_cut = each(false, true)
  if has_ada_cut { ada.click("Unlink 12c") }
  swap(ada, bo)
  for tab in [ada, bo] {
    expect lemma_1(tab) == if has_ada_cut { "6b: Settled" } else { "6b 12c: Rests on a doubt" }
  }
}

test "a passage that Bo removed stays if Ada has linked to it, in a revision too" {
  set_time_limit(2m)
  (ada, bo) = (open_as("Ada"), open_as("Bo"))
  if each(false, true) { take_in(bo, "{sample_reading.draft}\n{thanks}") }
  remove(bo, "12e")
  link(ada, "5a", "12e")
  swap(ada, bo)
  for tab in [ada, bo] {
    expect lemma_1(tab) == "6b 12e: Rests on a doubt" and uses(tab, "12e") == "12d"
    expect tab.texts(css(".used-by .tag")) == ["5a", "11a"]
  }
}

test "a check doesn't keep a passage marked, and nor do two marks that were each removed" {
  set_time_limit(2m)
  (ada, bo) = (open_as("Ada"), open_as("Bo"))
  remove(bo, "3b")
  check(ada, ["3b"])
  for tab in [ada, bo] {
    mark_1b(tab)
    remove(tab, "1b")
  }

  swap(ada, bo)
  for tab in [ada, bo] {
    expect is_marked(tab, "3a") and not is_marked(tab, "3b") and not is_marked(tab, "1b")
  }
}

test "a removal on version 1 leaves a link that its author made on version 2" {
  set_time_limit(2m)
  tab = open_as("Ada")
  take_in(tab, "{sample_reading.draft}\n{thanks}")
  link(tab, "5a", "12e")
  choose_in_menu(tab, "A prime between n and 2n (sample)")
  remove(tab, "12e")
  expect not is_marked(tab, "12e") and verdicts(tab, ["5a", "11a"]) == ["Settled", "Not checked"]

  choose_in_menu(tab, "A prime between n and 2n (version 2)")
  expect is_marked(tab, "12e") and lemma_1(tab) == "6b 12e: Rests on a doubt"
  expect verdicts(tab, ["11a"]) == ["Rests on a doubt"]
}

test "a passage that Bo removed stays if Ada has changed its kind" {
  set_time_limit(2m)
  (ada, bo) = (open_as("Ada"), open_as("Bo"))
  remove(bo, "3b")
  select(ada, "3b")
  ada.type("Marked as", "Cited result")
  swap(ada, bo)
  for tab in [ada, bo] {
    select(tab, "3b")
    expect tab.texts(css(".notes h2")) == ["Cited result"]
  }
}

test "a passage that Bo removed stays if Ada has linked to it, even if she then cut the link" {
  set_time_limit(2m)
  (ada, bo) = (open_as("Ada"), open_as("Bo"))
  remove(bo, "3b")
  link(ada, "5a", "3b")
  ada.click("Unlink 3b")
  swap(ada, bo)
  for tab in [ada, bo] {
    expect is_marked(tab, "3b") and lemma_1(tab) == "6b: Settled"
    tab.click("Close the passage")
    tab.click(topic("Loose ends"))
    expect tab.texts(css(".unused .tag")) == ["3b"]
  }
}
