import test_tabs { BrowserTab, css, open_tab }
import ../helpers { start_draft, word }
import ../text/symbols

with test_tabs

test "each part of a formula is drawn in its own place" {
  tab = open_tab("/")
  start_draft(tab, `So $\frac{a}{b} \binom{c}{d} e_f^g \sum_h^i \sqrt[j]{k} l^m n_o \odd$.`, "Ada")
  parts = [
    ("mfrac", "a b c d"), ("msubsup", "e f g"), ("munderover", "∑ h i"), ("mroot", "k j"),
    ("msup", "l m"), ("msub", "n o"),
  ]
  for (element, expected) in parts {
    expect tab.texts(css("#paper {element} > *")).join(" ") == expected
  }

  expect tab.texts(css("#paper .unknown")) == [`\odd`]
}

// How far a mark stretches depends on the font, so it only shows its reach by a rule or by
// brackets.
fn shows_reach(tab: BrowserTab) -> Bool {
  tab.count(css("#paper .overlined")) == 1
    or tab.texts(css("#paper mover > :first-child > mo.reach")) == ["(", ")"]
}

test "a bar over a product isn't drawn over just its middle letter" {
  tab = open_tab("/")
  start_draft(tab, `So $\overline{abc}$ is real.`, "Ada")
  expect shows_reach(tab)
}

test "every accent over several symbols shows its reach, and one over a letter adds nothing" {
  set_time_limit(2m)
  tab = open_tab("/")
  accent = each(symbols.accents.keys())
  start_draft(tab, "So $\\{accent}\{f + g} = \\{accent}\{h}$.", "Ada")
  expect shows_reach(tab)
}

// The bars that are drawn in that part of the page, in order.
fn bars_in(tab: BrowserTab, part: Str) -> Text {
  tab.texts(css("{part} mo")).filter(sign => sign is "|" | "‖").join(" ")
}

test "an absolute value isn't drawn as a norm, in the draft, the notes or an export" {
  tab = open_tab("/")
  start_draft(tab, `We have $\left| \alpha - \frac{a}{q} \right| < \|q\alpha\|$.`, "Ada")
  tab.click(word(1, "have"))
  tab.click("Claim")
  tab.click("Export")
  for part in ["#paper", ".notes blockquote", ".export"] { expect bars_in(tab, part) == "| | ‖ ‖" }
}

test "a single bar is drawn single, and a double one double" {
  tab = open_tab("/")
  cases = [
    (`$$\left| \sum_{n \le x} \mu(n) \right| \le x$$`, "| |"),
    (`$\left. f \right|_0^1$`, "|"),
    (`$\left\| x \right\|$`, "‖ ‖"),
    (`$\left\lVert x \right\rVert$`, "‖ ‖"),
    (`$\begin{Vmatrix} x \end{Vmatrix}$`, "‖ ‖"),
  ]

  start_draft(tab, cases.map(it => it.0).join("\n\n"), "Ada")
  expect List.filled_by(cases.size, i => bars_in(tab, "#paper p[data-number='{i + 1}']"))
    == cases.map(it => Text(it.1))
}
