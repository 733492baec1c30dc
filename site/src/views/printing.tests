// The tests can't make a PDF, so they print in a window that's as wide as A4 is between its
// margins.
import test_tabs { BrowserTab, css, open_tab }
import ../helpers { select, start_draft, topic, word }

with test_tabs

const explicit_formula = `\psi(x) = x - \sum_{|\gamma| \le T} \frac{x^\rho}{\rho} - \log 2\pi`
  + ` - \frac12 \log(1 - x^{-2}) + O\left(\frac{x \log^2(xT)}{T}\right) + O(\log x) + E(x).`

// The author's symbols. How an accent shows its reach is up to the page.
const symbols = ":is(mi, mn, mo, mtext):not(:empty, .reach, mover > mo)"

fn export_claim(text: Str) -> BrowserTab {
  tab = open_tab("/")
  start_draft(tab, "**Lemma 1.** We have {text}", "Ada")
  tab.click(word(1, "have"))
  tab.click("Claim")
  tab.click("Export")
  tab
}

fn print(tab: BrowserTab, width: Int = 717) {
  tab.resize(width, 1045)
  tab.set_printing(true)
}

fn expect_all_on_paper(tab: BrowserTab) {
  paper = tab.bounding_box(css(".passages"))
  expect paper.x >= 0.0 and paper.x + paper.width <= tab.bounding_box(css("html")).width
  for drawn in tab.bounding_boxes(css(".export {symbols}")) {
    expect paper.x <= drawn.x and drawn.x + drawn.width <= paper.x + paper.width
  }
}

// How tall the last symbol is, by which to tell whether a formula has been shrunk.
fn type_size(tab: BrowserTab) -> F64? { tab.bounding_boxes(css(".export mi")).last()?.height }

test "a wide formula is printed down to its last term, at its full size" {
  set_time_limit(2m)
  dollars = each("$$", "$")
  tab = export_claim(dollars + explicit_formula + dollars)
  size = type_size(tab)
  print(tab)
  expect tab.texts(css(".export {symbols}")).join("").ends_with("+O(logx)+E(x).")
  expect_all_on_paper(tab)
  expect type_size(tab) == size and not tab.overflows_horizontally(css(".export math"))
}

fn expect_end_in_reach(tab: BrowserTab, part: Str) {
  tab.scroll_by(css(part), 2000.0, 0.0)
  frame = tab.bounding_box(css(part))
  last = tab.bounding_boxes(css("{part} {symbols}")).last() else panic("it has a formula")
  expect last.x + last.width <= frame.x + frame.width
}

test "a wide formula can be scrolled to its end in a long draft, and in a loop" {
  tab = open_tab("/")

  // A test's tab scrolls a pixel or so short for each italic letter, which the built page doesn't.
  wide = `\log 1234 + `.repeat(9) + "1."
  start_draft(tab, "We have ${wide}$" + "\n\nSo.".repeat(60), "Ada")
  for (paragraph, text) in [(1, "have"), (2, "So.")] {
    tab.click(word(paragraph, text))
    tab.click("Step")
  }

  for (top, base) in [("2a", "1a"), ("1a", "2a")] {
    select(tab, top)
    tab.type("Find a passage that it uses", base)
    tab.press("enter")
  }

  tab.click("Close the passage")
  tab.click(topic("Loose ends"))
  expect_end_in_reach(tab, "#paper p[data-number='1']")
  expect_end_in_reach(tab, "figure li button[aria-label='Go to 1a']")
}

// Each is wider than the paper, and some have no sign to break at.
const fillings: List<Text> = [
  `a_n \log p + \sum_{d \mid n} d^2 - `.repeat(6) + "1",
  "WMm".repeat(20),
  `\left(1 - \frac1p\right)`.repeat(16),
  "1234567890".repeat(9),
  `\text{` + "for every odd prime ".repeat(6) + "}",
  `\Gamma \implies \unheardof \oplus `.repeat(7),
]

// What comes before and after a filling, in each place that a formula has for one.
const frames: List<(Text, Text)> = [
  ("", ""),
  (`\left| `, ` \right|^2`),
  (`\frac{`, `}{2}`),
  (`\binom{n}{`, "}"),
  (`\sqrt[3]{`, "}"),
  (`\overline{`, "}"),
  (`\widehat{`, "}"),
  (`\mathbf{`, "}"),
  (`e^{`, "}"),
  (`\sum_{`, `}^N 1`),
  (`\begin{aligned} f(x) &= `, ` \\ &= 0 \end{aligned}`),
  (`f(x) = \begin{cases} `, ` & \text{if so} \\ 0 & \text{if not} \end{cases}`),
  (`\begin{pmatrix} ` + `a_{11} & `.repeat(24), ` \\ 0 \end{pmatrix}`),
]

// Every symbol in that part of the page, whatever their order.
fn spelling(tab: BrowserTab, part: Str) -> List<Char> {
  tab.texts(css("{part} {symbols}")).join("").chars.list().filter(it => not it.is_space()).sorted()
}

fn breadth(tab: BrowserTab, part: Str) -> F64 {
  tab.bounding_boxes(css("{part} :is(mi, mn)")).sum(drawn => drawn.width)
}

test "every symbol of any wide formula is on the paper, and about as large as in the draft" {
  set_time_limit(4m)
  dollars = each("$$", "$")
  var formulas = List<Text>()
  for i, (open, close) in frames {
    for filling in fillings { formulas.push(open + filling + close) }
    (inner_open, inner_close) = frames[(i * 5 + 1) % frames.size]
    formulas.push(open + inner_open + fillings[0] + inner_close + close)
  }

  tab = export_claim(formulas.map(formula => dollars + formula + dollars).join(" and "))
  (in_draft, draft_breadth) = (spelling(tab, "#paper"), breadth(tab, "#paper"))
  print(tab)
  expect_all_on_paper(tab)
  expect spelling(tab, ".export") == in_draft and breadth(tab, ".export") > 0.9 * draft_breadth
}

test "so is one in a heading, what's to be proved or an objection, and on narrower paper" {
  set_time_limit(2m)
  wide = "$\\frac\{{fillings[0]}}\{2} + {explicit_formula}$"
  tab = open_tab("/")
  start_draft(tab, "It is so.\n\nWe have {wide}", "Ada")
  tab.click(word(1, "is"))
  tab.click("Step")
  tab.click(word(2, "have"))
  tab.click("Claim")
  tab.type("Find a passage that it uses", "1a")
  tab.press("enter")
  tab.paste("Name", wide)
  tab.paste("Raise an objection", "Not ${wide}$")
  tab.click("Object")
  tab.click("Export")
  expect tab.count(css(".export :is(h3, .to-prove, .objection) math")) == 3
  print(tab, width: each(717, 480))
  expect_all_on_paper(tab)
}
