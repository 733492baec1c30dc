import test_tabs { css, open_tab }
import ./circle_file
import ./helpers {
  check, link, merge_file, select, start_draft, take_in, toned, topic, verdict, verdict_and_reasons,
  word,
}
import ./rules/entries { Act, Entry, Span }
import ./rules/reading { Reading }
import ./samples { mended, without_13e }
import ./text/draft

with test_tabs

test "the example in README.md runs as it's shown" {
  set_time_limit(2m)
  tab = open_tab("/")
  text = """
    # Odd primes

    Let $p$ be a prime. Then $p$ is odd.

    **Lemma 1.** The number $p + 1$ is even.
    """
  start_draft(tab, text, "Ada")
  for (paragraph, opening, kind) in [
    (1, "Let", "Assumption"), (1, "Then", "Step"), (2, "The", "Claim"),
  ] {
    tab.click(word(paragraph, opening))
    tab.click(kind)
  }

  link(tab, "2a", "1b")
  link(tab, "1b", "1a")
  tab.type("Raise an objection", "What about $p = 2$?")
  tab.click("Object")
  expect verdict(tab) == "Objected to" and tab.texts(css(".reach p")) == ["Holds up 1 claim"]
  expect toned(tab, "shaded") == "2a"
  expect verdict_and_reasons(tab, "2a")
    == ["Rests on a doubt", "Objections beneath it: 1b", "Still to check beneath it: 1a 1b"]

  select(tab, "1b")
  tab.click("Resolve")
  check(tab, ["1a", "1b", "2a"])
  expect verdict(tab) == "Settled"
}

const step = `For every prime $p \le \sqrt{2n}$, the estimate above shows that the next factor is `
  + `at most $\binom{2n}{n}$, as was claimed at the start of this section. `

// Each sentence is a step, which uses the one before it and the very first.
fn long_reading(source: Str) -> Reading {
  spans = draft.parse(source).sentences()
  var acts = List<(Span, Act)>()
  for i, span in spans {
    acts.push((span, :mark(if i % 8 == 7 { :assertion } else { :step })))
    if i > 0 {
      acts.extend([(span, :link(spans[i - 1])), (span, :link(spans[0]))])
    }
  }

  var found = Reading { draft: source }
  for turn, (passage, act) in acts {
    found.entries.push(Entry { id: "{turn}", turn, by: "Ada", at: Moment.from_ms(0), passage, act })
  }

  found
}

test "a doubt spreads through a long draft of 600 passages" {
  set_time_limit(3m)
  tab = open_tab("/")
  source = "# A long paper" + "\n\n{step.repeat(4)}".repeat(150)
  tab.add_file("long.json", "application/json", circle_file.write(long_reading(source)))
  tab.click("Share")
  tab.drop_files(css(".drop-zone"), ["long.json"])
  tab.click("Not now")

  select(tab, "3a")
  tab.paste("Raise an objection", "Why?")
  tab.click("Object")
  tab.click("I’ve checked this")
  expect tab.texts(css(".reach p")) == ["Holds up 591 passages (74 claims)"]
  expect tab.count(css("#paper .tag[data-tone=shaded]")) == 591

  tab.click("Close the passage")
  tab.click("Claims")
  tab.click("Go to 120d")
  expect 50.0 < tab.bounding_box("Passage 120d").y < 760.0
}

// It has 150 paragraphs of four steps, which all differ. `verb` is in every other one.
fn numbered_steps(verb: Str) -> Text {
  steps = List.filled_by(
    600,
    i => step.replace("shows", if i % 2 == 0 { "{i} {verb}" } else { "{i} shows" }),
  )
  "# A long paper\n\n" + steps.chunks(4).list().map(four => four.join("")).join("\n\n")
}

test "half of a long draft's 600 passages are reworded, and each is offered its sentence" {
  set_time_limit(4m)
  tab = open_tab("/")
  merge_file(tab, circle_file.write(long_reading(numbered_steps("shows"))))
  tab.click("Not now")
  expect take_in(tab, numbered_steps("proves"))
    == "300 passages are unchanged, and 300 need a place."
  tab.click("Not now")
  tab.click(topic("Changes"))
  expect tab.texts(css(".offered small")).map(it => "earlier {it}") == tab.texts(css(".card .tag"))
  tab.click("Accept the sentence for earlier 120c")
  expect tab.texts(css(".notes > header .tag")) == ["120c"]
    and tab.count(css(".node.earlier")) == 299
}

test "all 600 passages of a long draft are exported, in 75 proofs" {
  set_time_limit(3m)
  tab = open_tab("/")
  merge_file(tab, circle_file.write(long_reading(numbered_steps("shows"))))
  tab.click("Not now")
  select(tab, "150d")
  tab.click("Export")
  expect tab.texts(css(".export h3")) == List.filled_by(75, i => "Proof of {2 * i + 2}d")
  expect tab.count(css(".export li")) == 600
}

test "a damaged save is reported, and the page still opens" {
  tab = open_tab("/")
  tab.store_file("readings/damaged", "not JSON")
  tab.reload()
  expect tab.has_text(css(".alert"), "can’t be read") and tab.is_visible("Passage 2a")
}

test "nothing that's done at random breaks the page" {
  set_time_limit(3m)
  tab = open_tab("/")
  select(tab, each("12c", "13f"))
  tab.run_random_steps(60)
}

test "nothing that's done at random breaks a revision" {
  set_time_limit(3m)
  tab = open_tab("/")
  take_in(tab, without_13e(mended))
  tab.click("Not now")
  tab.click(topic("Changes"))
  tab.click(each("Accept the sentence for earlier 12c", "Select words for earlier 13e"))
  tab.run_random_steps(60)
}
