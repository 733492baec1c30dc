// The tests can't make a PDF, so they print in a window that's as wide as A4 is between its
// margins.
import test_tabs { BrowserTab, css, open_tab }
import ../helpers { start_draft, word }

with test_tabs

const explicit_formula = `\psi(x) = x - \sum_{|\gamma| \le T} \frac{x^\rho}{\rho} - \log 2\pi`
  + ` - \frac12 \log(1 - x^{-2}) + O\left(\frac{x \log^2(xT)}{T}\right) + O(\log x) + E(x).`

const symbols = ":is(mi, mn, mo, mtext):not(:empty)"

fn export_claim(text: Str) -> BrowserTab {
  tab = open_tab("/")
  start_draft(tab, "**Lemma 1.** We have {text}", "Ada")
  tab.click(word(1, "have"))
  tab.click("Claim")
  tab.click("Export")
  tab
}

fn print(tab: BrowserTab, width: Int = 717) {
  tab.resize(width, 1045)
  tab.set_printing(true)
}

fn expect_all_on_paper(tab: BrowserTab) {
  paper = tab.bounding_box(css(".passages"))
  expect paper.x >= 0.0 and paper.x + paper.width <= tab.bounding_box(css("html")).width
  for drawn in tab.bounding_boxes(css(".export {symbols}")) {
    expect paper.x <= drawn.x and drawn.x + drawn.width <= paper.x + paper.width
  }
}

// How tall the last symbol is, by which to tell whether a formula has been shrunk.
fn type_size(tab: BrowserTab) -> F64? { tab.bounding_boxes(css(".export mi")).last()?.height }

test "a wide formula is printed down to its last term, at its full size" {
  set_time_limit(2m)
  dollars = each("$$", "$")
  tab = export_claim(dollars + explicit_formula + dollars)
  size = type_size(tab)
  print(tab)
  expect tab.texts(css(".export {symbols}")).join("").ends_with("+O(logx)+E(x).")
  expect_all_on_paper(tab)
  expect type_size(tab) == size and not tab.overflows_horizontally(css(".export math"))
}

test "a wide formula can be scrolled to its end in a long draft" {
  tab = open_tab("/")
  start_draft(tab, "We have ${explicit_formula}$" + "\n\nSo.".repeat(60), "Ada")
  paragraph = css("#paper p[data-number='1']")
  tab.scroll_by(paragraph, 2000.0, 0.0)
  last = tab.bounding_boxes(css("#paper {symbols}")).last() else panic("it has a formula")
  expect last.x + last.width <= tab.bounding_box(paragraph).x + tab.bounding_box(paragraph).width
}

// Each is wider than the paper, and some have no sign to break at.
const fillings: List<Text> = [
  `a_n \log p + \sum_{d \mid n} d^2 - `.repeat(6) + "1",
  "WMm".repeat(20),
  `\left(1 - \frac1p\right)`.repeat(16),
  "1234567890".repeat(9),
  `\text{` + "for every odd prime ".repeat(6) + "}",
  `\Gamma \implies \unheardof \oplus `.repeat(7),
]

// What comes before and after a filling, in each place that a formula has for one.
const frames: List<(Text, Text)> = [
  ("", ""),
  (`\left| `, ` \right|^2`),
  (`\frac{`, `}{2}`),
  (`\binom{n}{`, "}"),
  (`\sqrt[3]{`, "}"),
  (`\overline{`, "}"),
  (`\widehat{`, "}"),
  (`\mathbf{`, "}"),
  (`e^{`, "}"),
  (`\sum_{`, `}^N 1`),
  (`\begin{aligned} f(x) &= `, ` \\ &= 0 \end{aligned}`),
  (`f(x) = \begin{cases} `, ` & \text{if so} \\ 0 & \text{if not} \end{cases}`),
  (`\begin{pmatrix} ` + `a_{11} & `.repeat(24), ` \\ 0 \end{pmatrix}`),
]

// Every symbol in that part of the page, whatever their order.
fn spelling(tab: BrowserTab, part: Str) -> List<Char> {
  tab.texts(css("{part} {symbols}")).join("").chars.list().filter(it => not it.is_space()).sorted()
}

fn breadth(tab: BrowserTab, part: Str) -> F64 {
  tab.bounding_boxes(css("{part} :is(mi, mn)")).sum(drawn => drawn.width)
}

test "every symbol of any wide formula is on the paper, and about as large as in the draft" {
  set_time_limit(4m)
  dollars = each("$$", "$")
  var formulas = List<Text>()
  for i, (open, close) in frames {
    for filling in fillings { formulas.push(open + filling + close) }
    (inner_open, inner_close) = frames[(i * 5 + 1) % frames.size]
    formulas.push(open + inner_open + fillings[0] + inner_close + close)
  }

  tab = export_claim(formulas.map(formula => dollars + formula + dollars).join(" and "))
  (in_draft, draft_breadth) = (spelling(tab, "#paper"), breadth(tab, "#paper"))
  print(tab)
  expect_all_on_paper(tab)
  expect spelling(tab, ".export") == in_draft and breadth(tab, ".export") > 0.9 * draft_breadth
}

test "so is one in a heading, what's to be proved or an objection, and on narrower paper" {
  set_time_limit(2m)
  wide = "$\\frac\{{fillings[0]}}\{2} + {explicit_formula}$"
  tab = open_tab("/")
  start_draft(tab, "It is so.\n\nWe have {wide}", "Ada")
  tab.click(word(1, "is"))
  tab.click("Step")
  tab.click(word(2, "have"))
  tab.click("Claim")
  tab.type("Find a passage that it uses", "1a")
  tab.press("enter")
  tab.paste("Name", wide)
  tab.paste("Raise an objection", "Not ${wide}$")
  tab.click("Object")
  tab.click("Export")
  expect tab.count(css(".export :is(h3, .to-prove, .objection) math")) == 3
  print(tab, width: each(717, 480))
  expect_all_on_paper(tab)
}
