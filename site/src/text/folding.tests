const room = 340

const fillings: List<Text> = [
  "x",
  "a + ",
  "(b - c)",
  "1234567890",
  `\log p\,`,
  `\text{for all primes }`,
  `\odd `,
  `\sum_n `,
]

const frames: List<(Text, Text)> = [
  ("", ""),
  (`\left|`, `\right|^2`),
  (`\frac{`, `}{2}`),
  (`\binom{n}{`, "}"),
  (`\sqrt[3]{`, "}"),
  (`\hat{`, "}"),
  (`\mathbf{`, "}"),
  (`e^{`, "}"),
  (`\begin{cases}`, `& n \\ 0 \end{cases}`),
]

// Each layer adds some fillings to the formula so far, and puts a frame round it all.
data Layer { filling: u8, count: u8, frame: u8 }
type Layers = List<Layer> where it.size <= 4

// The symbols in the order that they're read.
fn symbols_of(formula: Formula) -> Text {
  parts: List<Formula> = match formula {
    :letter(text) | :number(text) | :function(text) | :prose(text) | :unknown(text) => return text
    :operator(sign) | :big_operator(sign) | :bracket(sign) => return sign
    :rule(_) => return "|"
    :fenced(open, inside, close) => return open + symbols_of(inside) + close
    :bold(inside) | :accent(inside, _) => [inside]
    :row(pieces) | :folded(pieces) => pieces
    :scripts(base, below, above) => [base] + [below, above].filter_map(it => it)
    :fraction(top, bottom) | :binomial(top, bottom) => [top, bottom]
    :root(inside, degree) => [degree].filter_map(it => it) + [inside]
    :grid(lines) => column_by_column(lines)
  }

  parts.map(symbols_of).join("")
}

// A wide grid is parted between its columns.
fn column_by_column(lines: [List<Formula>]) -> List<Formula> {
  count = lines.map(cells => cells.size).max() else 0
  List.filled_by(count, i => lines.filter_map(cells => cells.get(i))).flat_map(it => it)
}

test "each piece fits, and together they have every symbol in order" (layers: Layers) {
  var source = ""
  for layer in layers {
    (open, close) = frames[Int(layer.frame) % frames.size]
    filling = fillings[Int(layer.filling) % fillings.size].repeat(Int(layer.count) % 40)
    source = "{open} {filling} {source} {filling} {close}"
  }

  whole = formula.parse(source)
  pieces = pieces_of(whole, room)
  expect pieces.all(piece => width_of(piece) <= room)
  expect pieces.map(symbols_of).join("") == symbols_of(whole)
  if width_of(whole) <= room { expect pieces == [whole] }
}

test "a line ends in a sign, and not inside short brackets" {
  pieces = pieces_of(formula.parse(`y = -x + \log(1 - x) + E(x).`), 120)
  expect pieces.map(symbols_of) == ["y=", "−x+", "log(1−x)+", "E(x)."]
}

test "a formula that's nested too deep to fit still keeps every symbol" {
  (open, close) = each(frames)
  whole = formula.parse("{open} a + ".repeat(25) + "x" + " + b {close}".repeat(25))
  expect pieces_of(whole, room).map(symbols_of).join("") == symbols_of(whole)
}
