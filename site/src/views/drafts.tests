import test_tabs { css, open_tab }
import ../helpers { select, start_draft, toned, word }

with test_tabs

const euclid = "# Euclid\n\nThere are many primes. Multiply them and add one."

test "a new draft goes from empty to settled, and is there after a reload" {
  tab = open_tab("/")
  expect tab.texts(css(".progress")) == ["2 of 9 claims settled"]
  select(tab, "2a")
  start_draft(tab, euclid, "Ada")
  expect tab.is_visible("The passages that you mark will appear here.")
  expect tab.texts(css(".dock"))
    == ["Click a sentence, or select some words, to mark the first passage."]

  tab.click(word(1, "add"))
  tab.click("Step")
  tab.click("I’ve checked this")
  tab.click(word(1, "many"))
  tab.click("Claim")
  tab.click("Link by clicking")
  select(tab, "1b")
  expect tab.texts(css(".progress")) == ["0 of 1 claim settled"]
  tab.click("I’ve checked this")

  tab.reload()
  expect tab.texts(css(".progress")) == ["1 of 1 claim settled"]
  select(tab, "1a")
  expect tab.texts(css(".checks p")) == ["Checked by Ada."]
  tab.click("Drafts")
  tab.click("A prime between n and 2n (sample)")
  expect toned(tab, "doubted") == "12c 13e 23b"
}

test "a draft needs a sentence, and what was pasted outlasts the dialog" {
  tab = open_tab("/")
  tab.click("New draft")
  tab.paste("The draft’s text", "# Only a title")
  expect tab.is_disabled("Begin reading")
  tab.press("escape")
  tab.click("New draft")
  expect tab.value("The draft’s text") == "# Only a title"
}

test "starting the same draft again keeps its marks" {
  tab = open_tab("/")
  start_draft(tab, euclid, "Ada")
  tab.click(word(1, "add"))
  tab.click("Step")
  tab.click("New draft")
  tab.paste("The draft’s text", "{euclid}\n\n")
  tab.click("Begin reading")
  expect toned(tab, "unchecked") == "1b"
}

test "a draft is only removed after a question, and another tab then lets go of it" {
  tab = open_tab("/")
  start_draft(tab, euclid, "Ada")
  other = open_tab("/")
  other.click(word(1, "add"))
  for (answer, title) in [("Cancel", "Euclid"), ("Remove", "A prime between n and 2n")] {
    tab.click("Drafts")
    tab.click("Remove this draft…")
    tab.click(answer)
    expect other.title() == "{title} · Proof Reading Circle"
  }

  expect other.count(css(".dock")) == 0
}

test "members take turns at one keyboard, and each has their own check" {
  tab = open_tab("/")
  select(tab, "5a")
  tab.click("Reading as Guest")
  tab.click("Someone else…")
  tab.type("Your name", " emmy ")
  tab.click("Join the circle")
  tab.click("I’ve checked this")
  expect tab.texts(css(".checks p")) == ["Checked by Srinivasa."]

  tab.click("Reading as Emmy")
  tab.click("Carl")
  tab.click("I’ve checked this")
  expect tab.texts(css(".checks p")) == ["Checked by Srinivasa and Carl."]
}

test "a LaTeX file becomes a draft whose lemmas name themselves" {
  tab = open_tab("/")
  tab.add_file("paper.tex", "text/x-tex", `\section{One}\begin{lemma}Two is prime.\end{lemma}`)
  tab.click("New draft")
  tab.type(css("input[type=file]"), "paper.tex")
  expect tab.texts(css(".preview p")) == ["1 One", "Lemma 1. Two is prime."]
  tab.click("Begin reading")
  tab.click("Not now")
  tab.click(word(1, "prime."))
  tab.click("Claim")
  expect tab.texts(css(".notes h2")) == ["Lemma 1"]
}

test "Undo doesn't put a mark into another draft" {
  tab = open_tab("/")
  select(tab, "3b")
  tab.click("Remove the mark")
  start_draft(tab, euclid, "Ada")
  tab.click("Undo")
  expect tab.is_visible("The passages that you mark will appear here.")
}

test "the sample can be put back as it was" {
  tab = open_tab("/")
  select(tab, "13e")
  tab.click("Resolve")
  expect toned(tab, "doubted") == "12c 23b"
  tab.click("Drafts")
  tab.click("Reset the sample…")
  tab.click("Reset")
  expect toned(tab, "doubted") == "12c 13e 23b"
}

test "a paragraph's addresses go on past z with doubled letters" {
  tab = open_tab("/")
  start_draft(tab, List.filled_by(28, i => "Fact {i + 1} holds.").join(" "), "Ada")
  for number in ["26", "27", "28"] {
    tab.click(word(1, number))
    tab.click("Step")
  }

  expect tab.texts(css("#paper .tag")) == ["1z", "1aa", "1bb"]
}

test "LaTeX keeps each formula inline or displayed, and loses only its comment" {
  tab = open_tab("/")
  line = `So \(a\) is odd, and \[ b = 2. \] Then $$c = 3.$$ Now 50\% hold. % not this`
  start_draft(tab, `\section{One}` + "\n{line}", "Ada")
  expect tab.count(css("#paper p[data-number]")) == 1
  expect tab.texts(css("#paper math mi")) == ["a", "b", "c"]
  expect tab.texts(css("#paper math[display=block] mi")) == ["b", "c"]
  expect tab.texts(css("#paper .word")).last() == "hold."

  for opening in ["So", "Then", "Now"] {
    tab.click(word(1, opening))
    tab.click("Step")
  }

  expect tab.texts(css("#paper .tag")) == ["1a", "1b", "1c"]
}
