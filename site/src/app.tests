import test_tabs { css, open_tab }
import ./circle_file
import ./helpers { select }
import ./rules/entries { Act, Entry, Span }
import ./rules/reading { Reading }
import ./text/draft

with test_tabs

const step = `For every prime $p \le \sqrt{2n}$, the estimate above shows that the next factor is `
  + `at most $\binom{2n}{n}$, as was claimed at the start of this section. `

// Each paragraph has four steps. Each step uses the one before it and the very first.
fn long_reading(paragraph_count: Int) -> Reading {
  source = "# A long paper" + "\n\n{step.repeat(4)}".repeat(paragraph_count)
  spans = draft.parse(source).sentences()
  var acts = List<(Span, Act)>()
  for i, span in spans {
    acts.push((span, :mark(if i % 8 == 7 { :assertion } else { :step })))
    if i > 0 {
      acts.extend([(span, :link(spans[i - 1])), (span, :link(spans[0]))])
    }
  }

  var found = Reading { draft: source }
  for turn, (passage, act) in acts {
    found.entries.push(Entry { id: "{turn}", turn, by: "Ada", at: Moment.from_ms(0), passage, act })
  }

  found
}

test "a doubt spreads through a long draft of 600 passages" {
  set_time_limit(3m)
  tab = open_tab("/")
  tab.add_file("long.json", "application/json", circle_file.write(long_reading(150)))
  tab.click("Share")
  tab.drop_files(css(".drop-zone"), ["long.json"])
  tab.click("Not now")

  select(tab, "3a")
  tab.paste("Raise an objection", "Why?")
  tab.click("Object")
  tab.click("I’ve checked this")
  expect tab.texts(css(".reach p")) == ["Holds up 591 passages (74 claims)"]
  expect tab.count(css("#paper .tag[data-tone=shaded]")) == 591

  tab.click("Close the passage")
  tab.click("Claims")
  tab.click("Go to 120d")
  expect 50.0 < tab.bounding_box("Passage 120d").y < 760.0
}

test "a damaged save is reported, and the page still opens" {
  tab = open_tab("/")
  tab.store_file("readings/damaged", "not JSON")
  tab.reload()
  expect tab.has_text(css(".alert"), "can’t be read") and tab.is_visible("Passage 2a")
}

test "nothing that's done at random breaks the page" {
  set_time_limit(3m)
  tab = open_tab("/")
  select(tab, each("12c", "13f"))
  tab.run_random_steps(60)
}
