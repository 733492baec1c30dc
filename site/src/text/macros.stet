// Takes the comments out of some LaTeX, and expands the author's own commands.
import ./commands { Command }
import ./cursor { Cursor, is_letter }

// If it has a `default`, its first argument is optional.
data Macro { argument_count: Int, default: Text?, body: Text }

// A macro that uses itself would never stop growing, so both the rounds and the growth are limited.
const most_rounds = 6
const most_growth = 600_000

const verbatims: List<Text> = ["verbatim", "verbatim*", "Verbatim", "lstlisting"]

pub fn expand(source: Str) -> Text {
  uncommented = without_comments(source)
  most_size = source.size + most_growth
  var cursor = Cursor(uncommented)
  var macros = Map<Text, Macro>()
  var done = Pieces {}
  var waiting = Pieces {}
  loop {
    waiting.add(cursor.read_until(`\`))
    if cursor.is_done() { break }

    command = cursor.read_name()
    if command is not "newcommand" | "renewcommand" | "providecommand" | "def"
        | "DeclareMathOperator" {
      waiting.add(`\` + command)
      continue
    }

    // Text waits until a macro changes its meaning, since a title may come before those it uses.
    (name, macro) = read_definition(edit cursor, is_operator: command == "DeclareMathOperator")
    if macros.has(name) {
      if command == "providecommand" { continue }
      done.add(
        expanded_with(macros, replace(edit waiting, Pieces {}).text, most_size - done.text.size)
      )
    }

    macros[name] = macro
  }

  done.add(expanded_with(macros, waiting.text, most_size - done.text.size))
  done.text
}

// TeX that's put together from pieces. A command's name has been read before anything is put after
// it, so `\le` and then `q` mustn't make `\leq`.
type Pieces { text: Text = "", ends_in_name: Bool = false }

fn Pieces.add(edit self, piece: Str) {
  if piece.is_empty() { return }
  if @ends_in_name and is_letter(piece[0]) { @text.add(" ") }
  @text.add(piece)

  last_sign = piece.bytes.find_last_where(byte => not is_letter(byte))
  @ends_in_name = last_sign is some(at) and piece[at] == '\\' and at + 1 < piece.size
}

// A text with no `\begin{document}` may be Markdown, so there "50%" is taken for a percentage.
fn without_comments(source: Str) -> Text {
  is_document = source.contains(`\begin{document}`)
  var cursor = Cursor(source), kept = Pieces {}
  while not cursor.is_done() {
    kept.add(cursor.read_while(byte => byte is not '%' | '\\'))
    if cursor.accept(`\`) {
      name = cursor.read_name()
      kept.add(`\` + name)
      if name is "url" | "href" and cursor.rest.starts_with(`{`) {
        // A web address has no comments in it.
        kept.add("\{{cursor.read_argument().replace(`\%`, "%").replace("%", `\%`)}}")
      }

      if name == "verb" { kept.add(read_verb(edit cursor)) }
      if name == "begin" { kept.add(read_verbatim(edit cursor)) }
    } else if cursor.accept("%") {
      before = source.bytes[..source.size - cursor.rest.size - 1]
      if not is_document and before.last() is some(byte) and byte.is_digit() {
        kept.add("%")
        continue
      }

      _ = cursor.read_until("\n")

      // A comment takes its line break with it, but a blank line after it still ends a paragraph.
      if cursor.rest.starts_with("\n") { kept.add("\n") }
    }
  }

  kept.text
}

// What follows `\verb`, up to the second of the signs that fence it, or else to the end of its
// line.
fn read_verb(edit cursor: Cursor) -> Text {
  var code = Text(if cursor.accept("*") { "*" } else { "" }), fence: Text? = none
  while not cursor.is_done() and not cursor.rest.starts_with("\n") {
    char = cursor.read_char()
    code.add(char)
    if fence == char { break }
    if fence is none { fence = char }
  }

  code
}

// What follows `\begin`, to the end of the environment, if that's one whose text is taken as typed.
fn read_verbatim(edit cursor: Cursor) -> Text {
  name = verbatims.first_where(it => cursor.rest.trim_start().starts_with("\{{it}}")) else return ""
  closer = "\\end\{{name}}"
  cursor.read_until(closer) + closer
}

fn read_definition(edit cursor: Cursor, is_operator: Bool = false) -> (Text, Macro) {
  _ = cursor.accept("*")
  name = cursor.read_argument()
  cursor.skip_spaces()
  parameters = cursor.read_while(byte => byte == '#' or byte.is_digit())
  argument_count = (cursor.read_option()?.to_int() else Int(parameters.size / 2)).clamp(0, 9)
  default = cursor.read_option()
  typed = cursor.read_argument()
  body = if is_operator { "\\operatorname\{{typed}}" } else { typed }
  (name, Macro { argument_count, default, body })
}

fn expanded_with(macros: Map<Text, Macro>, take source: Text, most_size: Int) -> Text {
  var text = source
  for _ in 0..most_rounds { text = expand_once(text, macros, most_size) }
  text
}

fn expand_once(source: Str, macros: Map<Text, Macro>, most_size: Int) -> Text {
  var cursor = Cursor(source), expanded = Pieces {}

  // Where the arguments of the commands so far begin, counted from the end.
  var arguments = Set<Size>()
  loop {
    expanded.add(cursor.read_until(`\`))
    if cursor.is_done() { return expanded.text }

    is_argument = arguments.has(cursor.rest.size + 1)
    name = cursor.read_name()
    if macros.get(`\` + name) is some(macro) and expanded.text.size + cursor.rest.size < most_size {
      filled = macro.filled_from(edit cursor)
      expanded.add(if is_argument { "\{{filled}}" } else { filled })
    } else {
      expanded.add(`\` + name)
      for start in argument_starts(name, cursor.rest) { arguments.add(start) }
    }
  }
}

// Where each argument of a formula's command begins in what follows it, counted from the end.
fn argument_starts(name: Str, following: Str) -> List<Size> {
  command = Command.named(name)
  if command.braced_arguments == 0 { return [] }

  var ahead = Cursor(following)
  if command is :root { _ = ahead.read_option() }
  ahead.skip_spaces()
  first = ahead.rest.size
  if command.braced_arguments == 1 { return [first] }

  _ = ahead.read_argument()
  ahead.skip_spaces()
  [first, ahead.rest.size]
}

// The body, with the arguments that come next in place of #1, #2 and so on.
fn Macro.filled_from(self, edit cursor: Cursor) -> Text {
  var arguments = List<Text>()
  if @default is some(default) { arguments.push(cursor.read_option() else default) }
  while arguments.size < @argument_count { arguments.push(cursor.read_argument()) }

  var body = Cursor(@body), filled = Pieces {}
  while not body.is_done() {
    filled.add(body.read_while(byte => byte is not '#' | '\\'))
    if body.accept(`\`) {
      filled.add(`\` + body.read_name())
    } else if body.accept("#") {
      number = body.read_char()
      filled.add(arguments.get((number.to_int() else 0) - 1) else "#{number}")
    }
  }

  filled.text
}
