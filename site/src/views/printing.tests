// The tests can't make a PDF, so they print in a window that's as wide as A4 is between its
// margins.
import test_tabs { BrowserTab, css, open_tab }
import ../helpers { start_draft, word }

with test_tabs

const explicit_formula = `\psi(x) = x - \sum_{|\gamma| \le T} \frac{x^\rho}{\rho} - \log 2\pi`
  + ` - \frac12 \log(1 - x^{-2}) + O\left(\frac{x \log^2(xT)}{T}\right) + O(\log x) + E(x).`

const symbols = ":is(mi, mn, mo, mtext):not(:empty)"

fn export_claim(text: Str) -> BrowserTab {
  tab = open_tab("/")
  start_draft(tab, "**Lemma 1.** We have {text}", "Ada")
  tab.click(word(1, "have"))
  tab.click("Claim")
  tab.click("Export")
  tab
}

fn print(tab: BrowserTab) {
  tab.resize(717, 1045)
  tab.set_printing(true)
}

fn expect_all_on_paper(tab: BrowserTab) {
  paper = tab.bounding_box(css(".passages"))
  expect paper.x >= 0.0 and paper.x + paper.width <= 717.0
  for drawn in tab.bounding_boxes(css(".export {symbols}")) {
    expect paper.x <= drawn.x and drawn.x + drawn.width <= paper.x + paper.width
  }
}

// How tall the last symbol is, by which to tell whether a formula has been shrunk.
fn type_size(tab: BrowserTab) -> F64? { tab.bounding_boxes(css(".export mi")).last()?.height }

test "a wide formula is printed down to its last term, at its full size" {
  set_time_limit(2m)
  dollars = each("$$", "$")
  tab = export_claim(dollars + explicit_formula + dollars)
  size = type_size(tab)
  print(tab)
  expect tab.texts(css(".export {symbols}")).join("").ends_with("+O(logx)+E(x).")
  expect_all_on_paper(tab)
  expect type_size(tab) == size and not tab.overflows_horizontally(css(".export math"))
}

test "a wide formula can be scrolled to its end in a long draft" {
  tab = open_tab("/")
  start_draft(tab, "We have ${explicit_formula}$" + "\n\nSo.".repeat(60), "Ada")
  paragraph = css("#paper p[data-number='1']")
  tab.scroll_by(paragraph, 2000.0, 0.0)
  last = tab.bounding_boxes(css("#paper {symbols}")).last() else panic("it has a formula")
  expect last.x + last.width <= tab.bounding_box(paragraph).x + tab.bounding_box(paragraph).width
}
