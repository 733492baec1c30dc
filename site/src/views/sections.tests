// An export's headings, on the page and in Markdown.
import test_tabs { BrowserTab, css, open_tab }
import ../helpers { rename, select, start_draft, word }

with test_tabs

// Exports a passage, and returns the headings, each "To prove:" and the addresses. The saved and
// the copied Markdown have to have the same, and "To prove:" has to quote the claim that closes it.
fn outline(tab: BrowserTab, address: Str) -> Text {
  select(tab, address)
  tab.press("e")
  shown = tab.texts(css(".export h3, .to-prove > i:first-child, .export .tag"))
  tab.click("Download Markdown")
  tab.click("Copy")
  file = saved(tab)
  expect tab.copied() == file

  paragraphs = file.split_text("\n\n").list()
  expect shown == paragraphs.filter_map(paragraph => {
    if paragraph.starts_with("To prove: ") { return some(Text("To prove:")) }
    if paragraph.strip_prefix("## ") is some(heading) { return some(heading.replace(`\*`, "*")) }
    some(Text((try paragraph.strip_prefix("**")).cut_text(" · ").0))
  })

  closing = tab.texts(css(".to-prove + ol > li:last-child .prose"))
  for i, stated in tab.texts(css(".to-prove")) {
    expect stated.strip_prefix("To prove: ") == closing[i].cut_text(". ").1
  }

  shown.join(" | ")
}

fn saved(tab: BrowserTab) -> Text { tab.downloads().last()?.text() else "" }

fn mark_as(tab: BrowserTab, address: Str, kind: Str) {
  select(tab, address)
  tab.type("Marked as", kind)
  tab.click("Close the passage")
}

const lemma_1 = "Proof of Lemma 1 (5a) | To prove: | 6a | 6b | 5a"
const lemma_2 = "Proof of Lemma 2 (7a) | To prove: | 8a | 8b | 7a"
const lemma_3 = "Proof of Lemma 3 (9a) | To prove: | 8a | 10a | 10b | 9a"
const lemma_4 = "Proof of Lemma 4 (11a) | To prove: | 12a | 12b | 12c | 12d | 12e | 11a"

test "a lemma's export has what's given, and then says what's to be proved" {
  tab = open_tab("/")
  expect outline(tab, "9a") == "Given | 3a | 4c | {lemma_3}"
  expect saved(tab).lines().has(`To prove: No prime $p$ with $2n/3 < p \le n$ divides $N$.`)
  expect tab.has_text(css(".export .summary"), "It takes 6 of the 38 marked passages")
}

test "a temporary assumption is in its proof, whose passages keep their notes and objections" {
  tab = open_tab("/")
  expect outline(tab, "11a") == "Given | 4b | {lemma_4}"
  expect tab.count(css(".objection")) == 1
  expect tab.has_text(css(".to-prove + ol > li:nth-child(3) .objection"), "Emmy objects")
  expect tab.has_text(css(".export li:nth-child(4)"), "Rests on a doubt, supposing 12a")
}

test "a step or a temporary assumption is led to, and a cited result is just given" {
  (address, expected) = each(
    ("13b", "Given | 3a | 4c | {lemma_3} | Leading to 13b | 13a | 13b"),
    ("12a", "Leading to Induction hypothesis (12a) | 12a"),
    ("4b", "Given | 4b"),
  )
  expect outline(open_tab("/"), address) == expected
}

test "several lemmas each have their own proof" {
  tab = open_tab("/")
  select(tab, "13d")
  tab.click("Unlink 13b")
  tab.click("Close the passage")
  expect outline(tab, "13d")
    == "Given | 3a | 4b | 4c | {lemma_1} | {lemma_2} | {lemma_4} | Leading to 13d | 13c | 13d"
  expect tab.has_text(css(".export .summary"), "It takes 17 of")
}

test "a claim with no name goes by its address, and one with no proof stands alone" {
  tab = open_tab("/")
  mark_as(tab, "6b", "Claim")
  expect outline(tab, "5a")
    == "Given | 3a | 4b | Proof of 6b | To prove: | 6a | 6b | Lemma 1 (5a) | 5a"
  tab.click("Close")
  mark_as(tab, "6a", "Claim")
  expect outline(tab, "6a") == "Given | 4b | Claim 6a | 6a"
}

const squares = "**Theorem.** The sum of two odd squares is not a square.\n\n"
  + "*Proof.* A square leaves 0 or 1 on division by 4. By Lemma 1, the sum leaves 2. "
  + "So it is not a square.\n\n"
  + "**Lemma 1.** An odd square leaves 1 on division by 4.\n\n"
  + `*Proof.* We have $(2k+1)^2 = 4(k^2+k) + 1$.`

test "a proof that's broken off for a lemma doesn't run into the lemma's" {
  set_time_limit(2m)
  tab = open_tab("/")
  start_draft(tab, squares, "Ada")
  for (paragraph, text) in [
    (1, "odd"), (2, "division"), (2, "Lemma"), (2, "not"), (3, "odd"), (4, "have"),
  ] {
    tab.click(word(paragraph, text))
    tab.click(if paragraph % 2 == 1 { "Claim" } else { "Step" })
  }

  for (top, base) in [("1a", "2c"), ("2c", "2a"), ("2c", "2b"), ("2b", "3a"), ("3a", "4a")] {
    select(tab, top)
    tab.click("Link by clicking")
    select(tab, base)
    tab.click("Done")
  }

  proofs = "Proof of Lemma 1 (3a) | To prove: | 4a | 3a | Proof of Theorem (1a) | To prove:"
  expect outline(tab, "1a") == "{proofs} | 2a | 2b | 2c | 1a"
  tab.click("Close")
  mark_as(tab, "2a", "Cited result")
  expect outline(tab, "1a") == "Given | 2a | {proofs} | 2b | 2c | 1a"
}

test "a star in a heading is escaped in Markdown" {
  tab = open_tab("/")
  rename(tab, "7a", "the 2*n bound")
  expect outline(tab, "7a")
    == "Given | 3a | 4c | Proof of the 2*n bound (7a) | To prove: | 8a | 8b | 7a"
  expect saved(tab).lines().has("## Given")
  expect saved(tab).contains(
    `## Proof of the 2\*n bound (7a)`
      + "\n\n"
      + `To prove: If a prime power $p^r$ divides $N$, then $p^r \le 2n$.`
      + "\n\n"
  )
}

test "emphasis and formulas in a name are read alike for both headings" {
  tab = open_tab("/")
  rename(tab, "7a", "the *key* bound")
  expect outline(tab, "7a").contains("Proof of the key bound (7a)")
  tab.click("Close")
  rename(tab, "7a", "the $p^r$ bound")
  select(tab, "7a")
  tab.click("Export")
  tab.click("Copy")
  expect tab.count(css(".export h3 msup")) == 1
  expect (tab.copied() else "").contains("## Proof of the $p^r$ bound (7a)")
}

test "a step that two lemmas share is set out once, and the second says that it uses it" {
  tab = open_tab("/")
  expect outline(tab, "2a")
    == "Given | 3a | 4b | 4c | 14a | {lemma_1} | {lemma_2} | {lemma_3.replace("8a | ", "")} | {lemma_4} | "
      + "Proof of Theorem (2a) | To prove: | 13a | 13b | 13c | 13d | 13e | 13f | 14b | 2a"
  expect tab.has_text(css(".export ol:nth-of-type(4) > li:first-child"), "Uses 3a and 8a.")
}

test "each claim of a loop closes its own proof" {
  expect outline(open_tab("/"), "20a")
    == "Given | 17a | Proof of Proposition 6 (18a) | To prove: | 19a | 18a | "
      + "Proof of Proposition 7 (20a) | To prove: | 21a | 20a"
}

test "a cited result that rests on a lemma is given after it" {
  tab = open_tab("/")
  mark_as(tab, "13c", "Cited result")
  expect outline(tab, "13c") == "Given | 3a | 4c | {lemma_2} | Given | 13c"
}

test "the print has the page's headings and passages, all unrolled, and none of the draft's" {
  tab = open_tab("/")
  select(tab, "2a")
  tab.click("Export")
  shown = tab.texts(css(".export :is(h2, h3, .to-prove, li)"))
  expect tab.is_visible(css("#paper"))
  tab.set_printing(true)
  expect tab.texts(css(".export :is(h2, h3, .to-prove, li)")) == shown
  expect not tab.is_visible(css("#paper"))
  (all, last) = (tab.bounding_box(css(".passages")), tab.bounding_box(css(".export ol:last-child")))
  expect last.y + last.height <= all.y + all.height
}
