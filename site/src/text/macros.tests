// The commands and characters that TeX would read, without the spaces.
fn tokens(source: Str) -> List<Text> {
  var cursor = Cursor(source), found = List<Text>()
  loop {
    cursor.skip_spaces()
    if cursor.is_done() { return found }
    found.push(if cursor.accept(`\`) { `\` + cursor.read_name() } else { cursor.read_char() })
  }
}

fn expands_to(source: Str, meant: Str) -> Bool { tokens(expand(source)) == tokens(meant) }

test "a letter never becomes part of the command before it" {
  expect expands_to(`\def\Q{q} p\le\Q`, `p \le q`)
  expect expands_to(`\newcommand{\abs}[1]{\lvert#1\rvert} \abs{x}y`, `\lvert x \rvert y`)
  expect expands_to("p\\le% a comment\nq", `p \le q`)
}

test "an optional argument may be given or left out" {
  norm = `\newcommand{\norm}[2][2]{\|#2\|_{#1}}`
  expect expands_to(norm + `\norm{f} < \norm[p]{g}`, `\|f\|_{2} < \|g\|_{p}`)
}

test "a new meaning only holds from where it's given" {
  expect expands_to(
    `\newcommand{\p}{p} \p \renewcommand{\p}{q} \p \providecommand{\p}{r} \p`,
    "pqq",
  )
}
