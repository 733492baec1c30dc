// Reads the TeX that number theorists use most. Anything else is kept, and shown as it was typed.
import ./commands { Command }
import ./cursor { Cursor }
import ./symbols

pub type Formula =
  | letter(Text)
  | number(Text)
  | function(Text)
  | operator(Text)
  | big_operator(Text)
  | bracket(Text)
  | prose(Text)
  | unknown(Text)
  | bold(Formula)
  | row(List<Formula>)
  | scripts(base: Formula, below: Formula?, above: Formula?)
  | fraction(top: Formula, bottom: Formula)
  | binomial(top: Formula, bottom: Formula)
  | root(inside: Formula, degree: Formula?)
  | accent(inside: Formula, mark: Text)
  | fenced(open: Text, inside: Formula, close: Text)
  | grid(List<List<Formula>>)
  // A grid's cell that stands for the line between two columns of an array.
  | rule(is_double: Bool)
  // A part that's too wide for one line, on several. Only folding.stet makes these.
  | folded(List<Formula>)

pub fn parse(source: Str) -> Formula {
  parse_grid(source) catch _ { :unknown(source) }
}

fn parse_grid(source: Str) -> Formula fails TooDeep {
  var cursor = Cursor(source)
  grid_of(read_lines(edit cursor))
}

// Most formulas are a grid of one cell, which is returned by itself.
fn grid_of(take lines: List<List<Formula>>) -> Formula {
  if lines is [[only]] { only } else { :grid(lines) }
}

fn read_lines(edit cursor: Cursor) -> List<List<Formula>> fails TooDeep {
  var lines = List<List<Formula>>(), cells = List<Formula>()
  loop {
    cells.push(read_row(edit cursor))
    if cursor.accept("&") { continue }
    lines.push(replace(edit cells, []))
    if not cursor.accept(`\\`) { break }
    skip_gap(edit cursor)
  }

  lines
}

// A line break may say how much room to leave, as in `\\[2pt]`.
fn skip_gap(edit cursor: Cursor) {
  var ahead = Cursor(cursor.rest)
  if not ahead.accept("[") { return }
  amount = ahead.read_while(byte => byte.is_digit() or byte is '-' | '.')
  if not amount.is_empty()
      and ["pt]", "ex]", "em]", "mm]", "cm]"].any(it => ahead.rest.starts_with(it)) {
    _ = cursor.read_option()
  }
}

fn read_row(edit cursor: Cursor) -> Formula fails TooDeep {
  max_depth 60

  var parts = List<Formula>()
  loop {
    cursor.skip_spaces()
    if cursor.is_done() or cursor.rest.starts_with("&") or cursor.rest.starts_with(`\\`) { break }
    parts.push(read_scripts(edit cursor, read_atom(edit cursor)))
  }

  if parts is [only] { only } else { :row(parts) }
}

fn read_scripts(edit cursor: Cursor, take base: Formula) -> Formula fails TooDeep {
  var below: Formula? = none, above: Formula? = none
  loop {
    cursor.skip_spaces()
    if cursor.accept(`\limits`) { continue }
    if below is none and cursor.accept("_") {
      below = read_argument(edit cursor)
    } else if above is none and cursor.accept("^") {
      above = read_argument(edit cursor)
    } else {
      break
    }
  }

  if below is none and above is none { base } else { :scripts(base, below, above) }
}

// A command needs no braces round it, even if it has arguments of its own, as in `n^\frac12`.
fn read_argument(edit cursor: Cursor) -> Formula fails TooDeep {
  max_depth 60

  cursor.skip_spaces()
  if cursor.accept(`\`) { return read_command(edit cursor, cursor.read_name()) }
  parse_grid(cursor.read_argument())
}

fn read_atom(edit cursor: Cursor) -> Formula fails TooDeep {
  if cursor.rest.starts_with(`{`) { return read_argument(edit cursor) }
  if cursor.rest[0] is '^' | '_' { return :row([]) }
  if cursor.rest[0].is_digit() { return :number(cursor.read_while(byte => byte.is_digit())) }
  if cursor.accept(`\`) { return read_command(edit cursor, cursor.read_name()) }

  char = cursor.read_char()
  match char {
    "-" => :operator("−")
    "'" => :bracket("′")
    "~" => :prose("\u{A0}")
    "(" | ")" | "[" | "]" | "|" | "/" | "!" | "." => :bracket(char)
    "+" | "=" | "<" | ">" | "," | ";" | ":" | "*" | "≤" | "≥" | "≠" | "≡" => :operator(char)
    else => :letter(char)
  }
}

fn read_command(edit cursor: Cursor, name: Str) -> Formula fails TooDeep {
  if symbol_named(name) is some(symbol) { return symbol }

  match Command.named(name) {
    :fraction => :fraction(read_argument(edit cursor), read_argument(edit cursor))
    :binomial => :binomial(read_argument(edit cursor), read_argument(edit cursor))
    :root => {
      degree = cursor.read_option().map(option => parse_grid(option))
      :root(read_argument(edit cursor), degree)
    }
    :accent => :accent(read_argument(edit cursor), symbols.accents[name])
    :alphabet => :letter(respell(read_letters(edit cursor), symbols.alphabets[name]))
    :bold => :bold(read_argument(edit cursor))
    :upright | :operator_name => {
      _ = cursor.accept("*")
      :function(read_letters(edit cursor))
    }
    :modulus => :row([:prose("\u{2002}(mod\u{A0}"), read_argument(edit cursor), :bracket(")")])
    :prose => :prose(read_letters(edit cursor).replace(" ", "\u{A0}"))
    :stack => read_argument(edit cursor)
    :negation => read_negation(edit cursor)
    :left => read_fenced(edit cursor)
    :middle => :bracket(read_fence(edit cursor))
    :begin => read_environment(edit cursor)
    :unknown | :unknown_pair => :unknown(`\` + name)
  }
}

fn symbol_named(name: Str) -> Formula? {
  if symbols.letters.get(name) is some(letter) { return :letter(letter) }
  if symbols.operators.get(name) is some(sign) { return :operator(sign) }
  if symbols.big_operators.get(name) is some(sign) { return :big_operator(sign) }
  if symbols.brackets.get(name) is some(bracket) { return :bracket(bracket) }
  if symbols.functions.has(name) { return :function(name) }
  if symbols.ignored.has(name) { return :row([]) }
  match name {
    "," | ":" | ";" | " " => :prose("\u{2009}")
    "quad" | "qquad" => :prose("\u{2003}")
    else => none
  }
}

// An argument that's shown letter by letter. Left as typed, `\|` would look like a single bar.
fn read_letters(edit cursor: Cursor) -> Text {
  var inside = Cursor(cursor.read_argument()), letters = ""
  while not inside.is_done() {
    token = inside.read_token()
    sign = sign_of(token)
    letters.add(if sign is "|" | "‖" | "∣" | "∥" { sign } else { token })
  }

  letters
}

// The bracket or the operator that a command stands for. Anything else stands for itself, so `|`
// isn't taken for `\|`.
fn sign_of(token: Str) -> Text {
  name = token.strip_prefix(`\`) else return token
  symbols.brackets.get(name) else symbols.operators.get(name) else token
}

fn respell(letters: Str, alphabet: Str) -> Text {
  styled = alphabet.chars.list()
  var spelled = ""
  for char in letters.chars {
    place = "ABCDEFGHIJKLMNOPQRSTUVWXYZabcdefghijklmnopqrstuvwxyz".find_bytes("{char}")
    spelled.push_char(styled.get(place else styled.size) else char)
  }

  spelled
}

// A "not" that can't be drawn as a stroke has to stay in sight.
fn read_negation(edit cursor: Cursor) -> Formula fails TooDeep {
  match read_argument(edit cursor) {
    :operator(sign) | :bracket(sign) => :operator("{sign}\u{338}")
    other => :row([:unknown(`\not`), other])
  }
}

fn read_fenced(edit cursor: Cursor) -> Formula fails TooDeep {
  open = read_fence(edit cursor)
  inside = read_nested(edit cursor, `\left`, `\right`)
  :fenced(open, parse_grid(inside), read_fence(edit cursor))
}

// Reads up to the `closer` that matches an `opener` that has just been read.
fn read_nested(edit cursor: Cursor, opener: Str, closer: Str) -> Text {
  var inside = "", depth = 1
  while not cursor.is_done() {
    piece = cursor.read_token()
    if piece == opener { depth += 1 }
    if piece == closer { depth -= 1 }
    if depth == 0 { break }
    inside.add(piece)
  }

  inside
}

fn read_fence(edit cursor: Cursor) -> Text {
  fence = cursor.read_argument()
  if fence == "." { "" } else { sign_of(fence) }
}

fn read_environment(edit cursor: Cursor) -> Formula fails TooDeep {
  name = cursor.read_argument()
  if name is "array" | "aligned" | "alignedat" | "gathered" {
    _ = cursor.accept("[t]") or cursor.accept("[b]") or cursor.accept("[c]")
  }

  // These say how their columns are set.
  if name.ends_with("matrix*") {
    _ = ["[l]", "[c]", "[r]"].any(option => cursor.accept(option))
  }

  columns = if name is "array" | "subarray" | "alignedat" { cursor.read_argument() } else { "" }
  var body = Cursor(read_nested(edit cursor, `\begin`, `\end`))
  _ = cursor.read_argument()
  var lines = read_lines(edit body)
  for edit cells in lines { add_rules(edit cells, columns) }
  inside = grid_of(lines)
  match name.replace("small", "").replace("*", "") {
    "cases" => :fenced(`{`, inside, "")
    "pmatrix" => :fenced("(", inside, ")")
    "bmatrix" => :fenced("[", inside, "]")
    "vmatrix" => :fenced("|", inside, "|")
    "Vmatrix" => :fenced("‖", inside, "‖")
    else => inside
  }
}

// Gives one line of an array the rules that are among its `columns`, such as `cc|c`.
fn add_rules(edit cells: List<Formula>, columns: Str) {
  var cursor = Cursor(unrepeated(columns, cells.size + 1)), at = 0
  while not cursor.is_done() and at <= cells.size {
    token = cursor.read_token()
    if token == "|" { cells.insert(at, :rule(cursor.accept("|"))) }
    if token is "|" | "l" | "c" | "r" | "p" | "m" | "b" { at += 1 }
    if token is "p" | "m" | "b" | "@" | "!" | "<" | ">" { _ = cursor.read_argument() }
  }
}

// `*{2}{c|}` stands for `c|c|`. A line has no use for more than `most` of them.
fn unrepeated(columns: Str, most: Int) -> Text {
  var cursor = Cursor(columns), spelled = ""
  loop {
    spelled.add(cursor.read_until("*"))
    if cursor.is_done() { return spelled }
    times = cursor.read_argument().to_int() else 1
    spelled.add(cursor.read_argument().repeat(times.clamp(0, most)))
  }
}

// The formula on one line, for searching and for places that can't show markup.
pub fn Formula.plain(self) -> Text {
  match self {
    :letter(text) | :number(text) | :big_operator(text) | :bracket(text) => text
    :prose(text) | :unknown(text) => text
    :function(name) => "{name} "
    :operator(sign) => if sign == "," { ", " } else { " {sign} " }
    :bold(inside) => inside.plain()
    :row(parts) | :folded(parts) => parts.map(part => part.plain()).join("")
    :scripts(base, below, above) => base.plain() + script("_", below) + script("^", above)
    :fraction(top, bottom) => "{grouped(top)}/{grouped(bottom)}"
    :binomial(top, bottom) => "C({top.plain()}, {bottom.plain()})"
    :root(inside, degree) => "√{script("_", degree)}{grouped(inside)}"
    :accent(inside, mark) => grouped(inside) + mark
    :fenced(open, inside, close) => open + inside.plain() + close
    :grid(lines) => lines.map(cells => cells.map(cell => cell.plain()).join(" ")).join("; ")
    :rule(is_double) => if is_double { "‖" } else { "|" }
  }
}

fn script(sign: Str, formula: Formula?) -> Text { formula.map(it => sign + grouped(it)) else "" }

fn grouped(formula: Formula) -> Text {
  if formula is :letter(_) | :number(_) { formula.plain() } else { "({formula.plain()})" }
}
