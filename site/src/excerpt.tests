import ./rules/entries { Span }
import ./rules/reading { Reading }
import ./text/latex

// The export of a draft that's all one claim, with a name and an objection.
fn exported(source: Str, name: Str = "", objection: Str = "Why?", by: Str = "Ann") -> Text {
  texts = Versions.of(source)
  span = texts.latest().text.sentences()[0]
  var reading = Reading { draft: source }
  reading.record(span, :mark(:assertion), "1", by, Moment.from_ms(0))
  reading.record(span, :rename(name), "2", by, Moment.from_ms(0))
  reading.record(span, :object(objection), "3", by, Moment.from_ms(0))
  found = Survey.of(reading, texts)
  Excerpt.of(found.marks[0], found, texts).markdown(texts)
}

test "a product's stars and an inequality's signs aren't exported as markup" {
  file = exported("Take 2*3*5 + 1.", objection: "Is a<b and b>c?")
  expect file.contains(`Take 2\*3\*5 + 1.`) and file.contains(`Is a\<b and b>c?`)
}

test "wherever members' words reach an export, their signs are escaped and their formulas aren't" {
  sign = each("*", "_", "<", "`", `\`)
  typed = "Take a{sign}b and $c_1 < d^*$"
  file = match each(0..5) {
    0 => exported(typed)
    1 => exported("So.", name: typed)
    2 => exported("So.", objection: typed)
    3 => exported("So.", by: typed)
    else => exported("# Take a{sign}b\n\nSo.")
  }

  expect file.contains("Take a\\{sign}b") and not file.contains("Take a{sign}b")
  expect file.contains("$c_1 < d^*$") or file.contains("in “Take a")
}

expect exported(`So $$a &= b \\ &= c.$$`)
  .contains(`$$\begin{aligned} a &= b \\ &= c. \end{aligned}$$`)

test "whatever LaTeX display is exported, its lines and columns are inside an environment" {
  name = each("align", "align*", "gather", "multline", "eqnarray", "equation")
  body =
    each(`a &= b`, `a \\ b`, `\begin{split} a &= b \end{split}`, `\begin{cases} a \end{cases} &= b`)
  file = exported(latex.to_markdown("So \\begin\{{name}} {body} \\end\{{name}}"))
  formula = file.split_text("$$").list()[1]
  (before, _) = formula.cut_text(`\begin`)
  (_, after) = formula.cut_last('}')
  outside = before + (after else "")
  expect not outside.contains("&") and not outside.contains(`\\`)
}

// A line of a post, and how Markdown has to spell it to show what was typed.
table Line  | typed: Str       | saved: Str {
  blank     | ""               | ""
  spaces    | " \t"            | ""
  words     | "  Why so?\r"    | "Why so?"
  numbered  | "12. Why?"       | `12\. Why?`
  bracketed | "3) Why?"        | `3\) Why?`
  number    | "4001 is prime." | "4001 is prime."
  minus     | "- 1 is odd"     | `\- 1 is odd`
  plus      | "+ 1"            | `\+ 1`
  greater   | "> 0"            | `\> 0`
  hash      | "# of primes"    | `\# of primes`
  rule      | "==="            | `\===`
  fence     | "~~~"            | `\~~~`
  bars      | "|-|"            | `\|-|`
  source    | "[1]: Landau"    | `\[1]: Landau`
  formula   | "$$\na -\nb\n$$" | "$$a - b$$"
}

test "each line of an objection is a line of its own in the quotation" (middle: List<Line>) {
  typed = [Text("First")] + middle.map(line => Text(line.typed)) + [Text("Last")]
  saved = [Text("Ann objects: First")] + middle.map(line => Text(line.saved)) + [Text("Last")]
  file = exported("So.", objection: typed.join("\n"))
  quoted = (file.cut_text("*Objected to.*\n\n").1 else "").lines()
  expect quoted.size == saved.size
  for i, line in quoted {
    expect line.strip_prefix(">")?.trim() == saved[i]

    // Two spaces keep a line from running on into the next.
    if saved[i] != "" and saved.get(i + 1) is some(next) and next != "" {
      expect line.ends_with("  ")
    }
  }
}

test "a claim of several sentences, a display and two paragraphs is to be proved whole" {
  claimed = "Let $n > 1$. Then $$2*3 < n^3,$$ as 2*3 is small.\n\nSo is $5$."
  source = "{claimed}\n\nCount."
  texts = Versions.of(source)
  goal = Span { start: 0, end: claimed.size }
  step = Span { start: claimed.size + 2, end: source.size }
  var reading = Reading { draft: source }
  reading.record(goal, :mark(:assertion), "1", "Ann", Moment.from_ms(0))
  reading.record(step, :mark(:step), "2", "Ann", Moment.from_ms(0))
  reading.record(goal, :link(step), "3", "Ann", Moment.from_ms(0))
  found = Survey.of(reading, texts)
  expect Excerpt.of(found.marks[0], found, texts)
    .markdown(texts)
    .lines()
    .has(`To prove: Let $n > 1$. Then $$2*3 < n^3,$$ as 2\*3 is small. So is $5$.`)
}
