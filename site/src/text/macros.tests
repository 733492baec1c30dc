// The commands and characters that TeX would read, without the spaces.
fn tokens(source: Str) -> List<Text> {
  var cursor = Cursor(source), found = List<Text>()
  loop {
    cursor.skip_spaces()
    if cursor.is_done() { return found }
    found.push(if cursor.accept(`\`) { `\` + cursor.read_name() } else { cursor.read_char() })
  }
}

fn expands_to(source: Str, meant: Str) -> Bool { tokens(expand(source)) == tokens(meant) }

test "a letter never becomes part of the command before it" {
  expect expands_to(`\def\Q{q} p\le\Q`, `p \le q`)
  expect expands_to(`\newcommand{\abs}[1]{\lvert#1\rvert} \abs{x}y`, `\lvert x \rvert y`)
  expect expands_to("p\\le% a comment\nq", `p \le q`)
}

test "an optional argument may be given or left out" {
  norm = `\newcommand{\norm}[2][2]{\|#2\|_{#1}}`
  expect expands_to(norm + `\norm{f} < \norm[p]{g}`, `\|f\|_{2} < \|g\|_{p}`)
}

test "a new meaning only holds from where it's given" {
  expect expands_to(
    `\newcommand{\p}{p} \p \renewcommand{\p}{q} \p \providecommand{\p}{r} \p`,
    "pqq",
  )
}

// A title may come before the macros that it uses.
expect expands_to(`\Z \newcommand{\Z}{z}`, "z")

type Atom = letter | command
type Part = atom(Atom) | first | second

type Piece =
  | atom(Atom)
  | comment
  | define(body: List<Part>, is_only_provided: Bool)
  | call(option: Atom?, argument: Atom)

table token_of(atom: Atom) -> Str {
  :letter  => "q"
  :command => `\le`
}

// Adds some TeX as an author would, with a space only where a command needs one.
fn write(edit source: Text, more: Str) {
  if source.ends_with(`\le`) and more.starts_with("q") { source.add(" ") }
  source.add(more)
}

fn spelled(part: Part, first: Str, second: Str) -> Text {
  match part {
    :atom(atom) => token_of(atom)
    :first => first
    :second => second
  }
}

test "any mix of definitions and uses gives the tokens that TeX would" (pieces: List<Piece>) {
  var source = `\newcommand{\m}[2][d]{#2#1}`, meaning: List<Part> = [:second, :first]
  var meant = List<Text>()
  for piece in pieces {
    match piece {
      :atom(atom) => {
        write(edit source, token_of(atom))
        meant.push(token_of(atom))
      }
      :comment => source.add("% Not this.\n")
      :define(body, is_only_provided) => {
        source.add(if is_only_provided { `\providecommand` } else { `\renewcommand` })
        source.add(`{\m}[2][d]{`)
        for part in body { write(edit source, spelled(part, "#1", "#2")) }
        source.add("}")
        if not is_only_provided { meaning = body }
      }
      :call(option, argument) => {
        given = option.map(atom => Text(token_of(atom)))
        source.add(`\m` + (given.map(it => "[{it}]") else "") + "\{{token_of(argument)}}")
        meant.append(meaning.map(part => spelled(part, given else "d", token_of(argument))))
      }
    }
  }

  expect tokens(expand(source)) == meant
}

expect expands_to(`\def\D{q^2} \frac1\D`, `\frac1{q^2}`)

test "a macro is one whole argument of any command, with braces round it or without" {
  (before, after) = each(
    (`\frac`, "2"),
    (`\frac1`, ""),
    (`\tfrac{\frac12} `, ""),
    (`\binom n`, ""),
    (`\cfrac1`, ""),
    (`\sqrt`, ""),
    (`\sqrt[3]`, ""),
    (`\overline`, ""),
    (`\hat `, ""),
    (`\pmod`, ""),
    (`\mathbf`, ""),
    (`\mathrm`, ""),
    (`\mathbb`, ""),
  )

  definitions = each(`\def\D{a+b}`, `\def\E{a+b} \def\D{\E}`)
  expect expands_to("{definitions} {before}\\D{after} \\D", "{before}\{a+b}{after} a+b")
}
