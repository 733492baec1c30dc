// How the page shows what has come from an earlier version.
import test_tabs { css }
import ../helpers { open_as, select, take_in, toned, topic, verdict }
import ../samples { mended, reordered, revised_sample, weakened, without_13e }

with test_tabs

test "a passage that has moved shows its earlier address, and its posts their version" {
  set_time_limit(2m)
  tab = open_as("Ada")
  standings = tab.texts(css(".legend li"))
  take_in(tab, reordered)
  expect tab.texts(css(".legend li")) == standings
  select(tab, "10a")
  expect tab.texts(css(".notes h2, .formerly")) == ["Lemma 2", "It was 7a in version 1."]
  expect verdict(tab) == "Settled"

  select(tab, "14e")
  tab.paste("Write a reply", "It still isn’t proved.")
  tab.click("Reply")
  expect tab.count(css(".message")) == 2
    and tab.texts(css(".byline .version")) == [", on version 1"]
}

test "a weakened lemma is labelled as earlier, in an export too, and can't be checked" {
  set_time_limit(2m)
  tab = open_as("Ada")
  take_in(tab, weakened)
  expect tab.texts(css(".node.earlier")) == ["earlier Lemma 2"]
  tab.click("earlier 7a on the map")
  note = "Its words are from the earlier version 1, and it needs a place in this one."
  expect tab.is_visible(note) and tab.is_disabled("I’ve checked this")
  tab.press("v")
  expect verdict(tab) == "Not checked" and tab.count(css(".formerly")) == 0

  select(tab, "8b")
  expect verdict(tab) == "Settled"
  select(tab, "13c")
  expect verdict(tab) == "Not checked"
  expect tab.texts(css(".checks p")) == ["Carl’s check lapsed with a revision or a placing."]
  tab.click("I’ve checked this")
  expect verdict(tab) == "Waiting on checks"

  tab.click("Export")
  expect tab.texts(css(".export .tag")) == ["3a", "4c", "8a", "8b", "earlier 7a", "13c"]
  expect tab.texts(css(".export h3"))
    == ["Given", "Proof of Lemma 2 (earlier 7a)", "Leading to 13c"]
  expect tab.has_text(css(".export ol:nth-of-type(2) li:nth-child(3)"), note)
  tab.click("Download Markdown")
  file = tab.downloads()[0].text()
  expect file.contains("**earlier 7a · Claim: Lemma 2.**")
    and file.contains(`$p^r \le 2n$.` + "\n\n*{note}")
  expect file.contains(
    `(earlier 7a)` + "\n\n" + `To prove: If a prime power $p^r$ divides $N$, then $p^r \le 2n$.`
  )
  expect file.contains("passages in version 2 of") and file.contains("Uses Lemma 2 (earlier 7a).")
}

test "a passage that uses a reworded one names each member whose check has lapsed" {
  set_time_limit(2m)
  tab = open_as("Ada")
  take_in(tab, revised_sample("The largest of these", "The greatest of these"))
  select(tab, "5a")
  expect tab.texts(css(".uses .tag")) == ["earlier 6b"] and verdict(tab) == "Not checked"
  expect tab.texts(css(".checks p"))
    == ["Srinivasa’s and Emmy’s checks lapsed with a revision or a placing."]
}

test "a sentence that was cut can't be mistaken for the one that has its address" {
  set_time_limit(2m)
  tab = open_as("Ada")
  text =
    without_13e(revised_sample("We also take $n$ to be even, which simplifies the estimates.", ""))
  expect take_in(tab, text) == "36 passages are unchanged, and 2 need a place."
  expect tab.texts(css(".doubt .summary .tag")) == ["12c", "earlier 13e", "23b"]
  expect tab.texts(css(".doubt .reach p"))[1] == "Holds up 4 passages (2 claims)"

  tab.click("earlier 3b on the map")
  tab.click("Remove the mark")
  tab.click(topic("Loose ends"))
  expect tab.is_visible("No assumption is unused.")

  tab.click("earlier 13e on the map")
  expect tab.is_disabled("Remove the mark")
  tab.click("Resolve")
  tab.click("Remove the mark")
  select(tab, "13e")
  expect tab.has_text(css("blockquote"), "This contradiction proves")
  expect tab.texts(css(".checks p")) == ["Carl’s check lapsed with a revision or a placing."]
  expect toned(tab, "doubted") == "12c 23b" and tab.count(css(".node.earlier")) == 0
}

test "the keys come to a passage that needs a place last, and its export dates its objection" {
  set_time_limit(2m)
  tab = open_as("Ada")
  take_in(tab, mended)
  select(tab, "23b")
  tab.press("j")
  expect tab.texts(css(".notes > header .tag")) == ["earlier 12c"]
  tab.press("e")
  expect tab.texts(css(".export h2")) == ["earlier 12c and what it rests on"]
  expect tab.has_text(css(".objection"), "Emmy objects, on version 1: One term")
}
