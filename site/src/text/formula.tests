fn shown(source: Str) -> Text { parse(source).plain() }

expect parse(`x_i^2`) == :scripts(:letter("x"), :letter("i"), :number("2"))
expect parse(`\frac12`) == :fraction(:number("1"), :number("2"))
expect shown(`\binom{2n}{n} \ge \frac{4^n}{2n}`) == "C(2n, n) ≥ (4^n)/(2n)"
expect shown(`\prod_{p \le x} p`) == "∏_(p ≤ x)p"
expect shown(`\left\lfloor \left( a \right) \rightarrow b \right\rfloor`) == "⌊(a) → b⌋"
expect shown(`\mathbb{Z}[\mathfrak p]`) == "ℤ[𝔭]"
expect shown(`\begin{cases} 1 & a \\ 0 & b \end{cases}`) == `{1 a; 0 b`

test "what isn't understood is never dropped" {
  expect shown(`a \wibble b`) == `a\wibbleb`
  expect shown(`a \not\equiv b`) == "a ≡\u{338} b"
  expect shown(`\not p`) == `\notp`
}

test "a formula that's nested absurdly deep is shown as it was typed" {
  source = each(`{`, `\sqrt`).repeat(500)
  expect parse(source) == :unknown(source)
}

const pieces: List<Text> = [
  `\`, `{`, `}`, "^", "_", "&", "é", "1", " ", "[", `\left`, `\right`, `\frac`, `\sqrt`, `\begin`,
  `\not`, `\mathbb`, `\mathbf`, `\operatorname`, `\\`, `{array}`, "pt]",
]

test "broken TeX is still read to its end" (choices: List<u8>) {
  _ = shown(choices.map(choice => pieces[Int(choice) % pieces.size]).join(""))
}

test "a command that's a script keeps its own arguments" {
  expect shown(`\mathcal{O}_\mathfrak{p}`) == "𝒪_𝔭"
  expect shown(`n^\frac{1}{2}`) == "n^(1/2)"
}

test "a command is read alike as any argument, with braces round it or without" {
  taker = each("x^", "x_", `\sum_`, `\overline`, `\bar`, `\sqrt`, `\frac1`, `\pmod`, `\mathbf`)
  command = each(
    `\alpha`,
    `\mathfrak{p}`,
    `\mathbb Q`,
    `\frac{a}{b}`,
    `\frac12`,
    `\sqrt[3]{2}`,
    `\text{th}`,
    `\mathrm{max}`,
    `\bar\chi`,
    `\binom{n}{2}`,
  )

  expect parse("{taker}{command} y") == parse("{taker}\{{command}} y")
}

expect parse(`\mathbf{x}`) != parse("x")

test "no two alphabets make a capital look the same" {
  capital = each("F", "Q", "X")
  alphabets = ["", `\mathbf`, `\mathbb`, `\mathcal`, `\mathfrak`, `\mathrm`, `\mathscr`, `\mathsf`]
  expect Set.of(alphabets.map(alphabet => parse("{alphabet}\{{capital}}"))).size == alphabets.size
  expect parse(`\boldsymbol\alpha`) != parse(`\alpha`)
}

expect shown(`\begin{array}{cc} a & b \\ c & d \end{array}`) == "a b; c d"

test "what only sets a formula's layout adds nothing to it" {
  (laid_out, bare) = each(
    (`\begin{array}{cl} a & b \end{array}`, "a & b"),
    (`\begin{array}[t]{cc} a & b \end{array}`, "a & b"),
    (`\begin{subarray}{c} a \\ b \end{subarray}`, `a \\ b`),
    (`\begin{aligned}[t] a & b \end{aligned}`, "a & b"),
    (`\begin{alignedat}{2} a & b \end{alignedat}`, "a & b"),
    (`a \\[2pt] b`, `a \\ b`),
    (`a \\[-.5em] b`, `a \\ b`),
    (`\operatorname*{Res}_s`, `\operatorname{Res}_s`),
  )

  expect parse(laid_out) == parse(bare)
}

// Brackets that aren't about layout are part of the formula.
expect shown(`a \\[0, 1] \\ [2x]`) == "a; [0, 1]; [2x]"
expect shown(`\begin{aligned}[K:Q] \end{aligned} \begin{cases}[t] \end{cases}`) == `[K : Q]{[t]`

test "an array's rules stand between the columns that its author put them between" {
  columns = each(`cc|c`, `@{}l p{2cm} | r`, `*{2}{c}|c`)
  expect shown("\\begin\{array}\{{columns}} 1 & 2 & 3 \\\\ 4 \\end\{array}") == "1 2 | 3; 4"
}

// The ways to put something between bars or beside one, and the bars that come before and after it.
const barrings: List<(Text, Text, Text, Text)> = [
  ("|", "|", "|", "|"),
  ("‖", "‖", "‖", "‖"),
  (`\|`, `\|`, "‖", "‖"),
  (`\vert`, `\vert`, "|", "|"),
  (`\Vert`, `\Vert`, "‖", "‖"),
  (`\lvert`, `\rvert`, "|", "|"),
  (`\lVert`, `\rVert`, "‖", "‖"),
  (`\mid`, `\parallel`, "|", "‖"),
]

type Sizing = unsized | fenced | one_sided | middle | sized(u8)

type Wrapper =
  | bars(u8, Sizing)
  | matrix(is_double: Bool, spelling: u8)
  | array(is_double: Bool)
  | script
  | fraction

// The letters are set in a way that can hold nothing but themselves and plain bars.
type Core = plain | lettered(command: u8, bars: u8)
type Wrappers = List<Wrapper> where it.size <= 6

fn pick(choices: [Str], choice: u8) -> Text { choices[Int(choice) % choices.size] }

// Some TeX, and what a reader should see of its bars and its x.
data Written { tex: Text, seen: Text }

fn Written.between(self, open: Str, close: Str, before: Str = "", after: Str = "") -> Written {
  Written { tex: "{open} {@tex} {close}", seen: before + @seen + after }
}

fn Written.inside(self, wrapper: Wrapper) -> Written {
  match wrapper {
    :bars(choice, sizing) => {
      (open, close, before, after) = barrings[Int(choice) % barrings.size]
      (left, right) = match sizing {
        :unsized => (open, close)
        :fenced => (`\left` + open, `\right` + close)
        :one_sided => return @between(`\left.`, `\right` + close, after: after)
        :middle => (`\left( a \middle` + open, `\middle` + close + ` b \right)`)
        :sized(size) => {
          command = `\` + pick(["big", "Big", "bigg", "Bigg"], size)
          (
            command + pick(["l", "", "m"], size) + open,
            command + pick(["r", "", "m"], size) + close,
          )
        }
      }

      @between(left, right, before: before, after: after)
    }
    :matrix(is_double, spelling) => {
      (letter, bar) = if is_double { ("V", "‖") } else { ("v", "|") }
      name = letter + pick(["matrix", "smallmatrix", "matrix*"], spelling)
      @between("\\begin\{{name}}", "\\end\{{name}}", before: bar, after: bar)
    }
    :array(is_double) => {
      (rule, bar) = if is_double { ("||", "‖") } else { ("|", "|") }
      @between("\\begin\{array}\{{rule}c{rule}c}", `& a \end{array}`, before: bar, after: bar)
    }
    :script => @between(`a^{`, "}")
    :fraction => @between(`\frac{`, `}{a}`)
  }
}

test "a formula has just the bars that its author wrote" (core: Core, wrappers: Wrappers) {
  var written = Written { tex: "x", seen: "x" }
  if core is :lettered(command, bars) {
    name = pick(["text", "mathrm", "operatorname", "mathcal"], command)
    written = written.inside(:bars(bars, :unsized)).between("\\{name}\{", "}")
  }

  for wrapper in wrappers { written = written.inside(wrapper) }
  drawn = shown(written.tex).replace("∣", "|").replace("∥", "‖")
  expect not drawn.has('\\')
  expect drawn.chars.list().filter(char => char is '|' | '‖' | 'x').map(char => "{char}").join("")
    == written.seen
}
