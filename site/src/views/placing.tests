// Giving a reworded passage its place in a revision, on the page.
import test_tabs { BrowserTab, css, wait }
import ../helpers {
  check, choose_in_menu, mark_words, object_to, open_as, select, select_words, send, swap, take_in,
  toned, topic, verdicts, word,
}
import ../samples { mended, reordered, revised_sample, thanks, weakened, without_13e }

with test_tabs

fn accept(tab: BrowserTab, address: Str) {
  tab.click(topic("Changes"))
  tab.click("Accept the sentence for {address}")
}

test "the mended draft settles Lemma 4, once 12c is placed, resolved and checked" {
  set_time_limit(3m)
  tab = open_as("Ada")
  expect tab.count(css("[role=tab]")) == 4
  take_in(tab, mended)
  expect tab.texts(css(".doubt .summary .tag"))[0] == "earlier 12c"
  expect tab.texts(css(".doubt .reach p"))[0] == "Holds up 8 passages (3 claims)"
  tab.click(topic("Changes"))
  expect tab.texts(css(".card .tag, .offered small, .new small")) == ["earlier 12c", "12c", "12c"]
  expect tab.has_text(css(".offered"), "appears twice in")

  tab.click("Accept the sentence for earlier 12c")
  expect tab.texts(css(".notes > header .tag, .verdict strong, .byline b"))
    == ["12c", "Objected to", "Emmy", "Carl", "Emmy"]
  expect tab.has_text(css("blockquote"), "appears twice in")
  expect tab.has_text(css(".earlier-wording"), "is one term of")

  tab.click("Resolve")
  expect verdicts(tab, ["5a", "7a", "12c", "12e", "11a", "12d"]) == [
    "Settled",
    "Settled",
    "Not checked",
    "Waiting on checks",
    "Waiting on checks",
    "Not checked, supposing 12a",
  ]
  expect tab.texts(css(".checks p")) == ["Sophie’s check lapsed with a revision or a placing."]
  check(tab, ["12c", "12d"])
  tab.reload()
  expect verdicts(tab, ["11a"]) == ["Settled"]
  choose_in_menu(tab, "A prime between n and 2n (sample)")
  expect verdicts(tab, ["12c"]) == ["Objected to"]
}

test "placing a lemma lapses the check that was made while it needed a place" {
  set_time_limit(2m)
  tab = open_as("Ada")
  take_in(tab, weakened)
  check(tab, ["13c"])
  tab.click("earlier 7a on the map")
  tab.paste("Raise an objection", "Half written")
  tab.click("Accept the sentence for earlier 7a")
  expect tab.texts(css(".notes h2")) == ["Lemma 2"]
    and tab.value("Raise an objection") == "Half written"
  expect verdicts(tab, ["13c"]) == ["Not checked"]
}

test "Changes lists just the new sentence, and offers none for a sentence that was cut" {
  set_time_limit(2m)
  tab = open_as("Ada")
  take_in(tab, reordered)
  tab.click(topic("Changes"))
  expect tab.texts(css(".card, .new button")) == ["1a {thanks}"]

  take_in(tab, without_13e(reordered))
  expect tab.texts(css(".card .tag, .offer .muted, .new button"))
    == ["earlier 14e", "No new sentence shares a word with it."]
}

test "an objection to a few words holds up their sentence while it's placed" {
  set_time_limit(3m)
  tab = open_as("Ada")
  mark_words(tab, "vanishes once")
  object_to(tab, "8b′", "Why?")
  text = revised_sample("Each term", "Every term")
  expect take_in(tab, text) == "37 passages are unchanged, and 2 need a place."
  accept(tab, "earlier 8b")
  check(tab, ["8b", "7a"])
  expect verdicts(tab, ["8b", "7a"]) == ["Rests on a doubt", "Rests on a doubt"]

  tab.click("Go to earlier 8b′")
  tab.click("Select words for earlier 8b′")
  select_words(tab, text, "vanishes once")
  tab.click("Place it here")
  expect verdicts(tab, ["8b", "7a", "8b′"])
    == ["Rests on a doubt", "Rests on a doubt", "Objected to"]
  tab.click("Resolve")
  expect verdicts(tab, ["8b", "7a"]) == ["Settled", "Settled"]
}

test "a passage that was placed on another's words is parted from it by placing it again" {
  set_time_limit(2m)
  tab = open_as("Ada")
  take_in(tab, mended)
  tab.click(topic("Changes"))
  tab.click("Select words for earlier 12c")
  select(tab, "13e")
  expect tab.texts(css(".dock p"))
    == ["Place earlier 12c on 14 words? It will be one passage with 13e."]
  tab.click("Place it here")
  expect tab.count(css(".threads article")) == 2 and toned(tab, "doubted") == "13e 23b"

  // The keys that mark do nothing meanwhile.
  tab.click("Place earlier 12c again")
  tab.click(word(12, "appears"))
  tab.press("a")
  tab.press("p")
  expect toned(tab, "doubted") == "12c 13e 23b" and tab.texts(css(".notes h2")) == ["Step"]
}

test "a member who is a week behind still reaches version 2, whoever sends the file" {
  set_time_limit(3m)
  (ada, bo) = (open_as("Ada"), open_as("Bo"))
  take_in(ada, mended)
  accept(ada, "earlier 12c")
  ada.click("Resolve")
  check(bo, ["10b", "12c"])
  bo.paste("Write a reply", "I’m not sure that’s all.")
  bo.click("Reply")
  object_to(bo, "6a", "Why two?")

  (sender, reader) = if each(true, false) { (bo, ada) } else { (ada, bo) }
  send(sender, reader)
  expect reader.texts(css(".bar-menu small")) == ["version 2"]
  expect verdicts(reader, ["9a", "6a", "12c"]) == ["Settled", "Objected to", "Objected to"]
  expect reader.texts(css(".checks p, .unseen")) == [
    "Bo’s check lapsed with a revision or a placing.",
    "Ada resolved this without seeing all of it.",
  ]
}

fn standings(tab: BrowserTab) -> List<Text> {
  ["doubted", "shaded", "circular", "unchecked", "waiting", "settled"].map(tone => toned(tab, tone))
}

test "members who take in a revision apart agree on it, and it outlasts its version" {
  set_time_limit(4m)
  (ada, bo) = (open_as("Ada"), open_as("Bo"))
  for tab in [ada, bo] { take_in(tab, mended) }
  accept(ada, "earlier 12c")
  ada.click("I’ve checked this")

  // Bo's placing is the later one.
  wait(1s)
  bo.click(topic("Changes"))
  bo.click("Select words for earlier 12c")
  select_words(bo, mended, "appears twice")
  bo.click("Place it here")

  if each(true, false) { swap(bo, ada) } else { swap(ada, bo) }
  for tab in [ada, bo] {
    select(tab, "12c")
    expect tab.texts(css("blockquote, .checks p, .byline b")) == [
      "appears twice",
      "Ada’s check lapsed with a revision or a placing.",
      "Emmy",
      "Carl",
      "Emmy",
    ]
    tab.click("Drafts")
    expect tab.count(css("[role=menuitemradio]")) == 2
    tab.press("escape")
  }

  take_in(ada, "{mended}\n{thanks}")
  choose_in_menu(ada, "A prime between n and 2n (version 2)")
  choose_in_menu(ada, "Remove this version…")
  ada.click("Remove")
  choose_in_menu(ada, "A prime between n and 2n (version 3)")
  fresh = open_as("Cy")
  send(ada, fresh)
  expect fresh.count(css("#paper .tag")) == 38 and standings(fresh) == standings(bo)
  expect fresh.texts(css(".bar-menu small")) == ["version 3"]
}
