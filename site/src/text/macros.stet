// Takes the comments out of some LaTeX, and expands the author's own commands.
import ./commands { Command }
import ./comments { without_comments }
import ./cursor { Cursor }
import ./pieces { Pieces }

// If it has a `default`, its first argument is optional.
data Macro { argument_count: Int, default: Text?, body: Text }

// A macro that uses itself would never stop growing, so both the rounds and the growth are limited.
const most_rounds = 6
const most_growth = 600_000

pub fn expand(source: Str) -> Text {
  uncommented = without_comments(source)
  most_size = source.size + most_growth
  var cursor = Cursor(uncommented)
  var macros = Map<Text, Macro>()
  var done = Pieces()
  var waiting = Pieces()
  loop {
    waiting.add(cursor.read_until(`\`))
    if cursor.is_done() { break }

    command = cursor.read_name()
    if command is not "newcommand" | "renewcommand" | "providecommand" | "def"
        | "DeclareMathOperator" {
      waiting.add(`\` + command)
      continue
    }

    // Text waits until a macro changes its meaning, since a title may come before those it uses.
    (name, macro) = read_definition(edit cursor, is_operator: command == "DeclareMathOperator")
    if macros.has(name) {
      if command == "providecommand" { continue }
      done.add(
        expanded_with(macros, replace(edit waiting, Pieces()).text, most_size - done.text.size)
      )
    }

    macros[name] = macro
  }

  done.add(expanded_with(macros, waiting.text, most_size - done.text.size))
  done.text
}

fn read_definition(edit cursor: Cursor, is_operator: Bool = false) -> (Text, Macro) {
  _ = cursor.accept("*")
  name = cursor.read_argument()
  cursor.skip_spaces()
  parameters = cursor.read_while(byte => byte == '#' or byte.is_digit())
  argument_count = (cursor.read_option()?.to_int() else Int(parameters.size / 2)).clamp(0, 9)
  default = cursor.read_option()
  typed = cursor.read_argument()
  body = if is_operator { "\\operatorname\{{typed}}" } else { typed }
  (name, Macro { argument_count, default, body })
}

fn expanded_with(macros: Map<Text, Macro>, take source: Text, most_size: Int) -> Text {
  var text = source
  for _ in 0..most_rounds { text = expand_once(text, macros, most_size) }
  text
}

fn expand_once(source: Str, macros: Map<Text, Macro>, most_size: Int) -> Text {
  var cursor = Cursor(source), expanded = Pieces()

  // Where the arguments of the commands so far begin, counted from the end.
  var arguments = Set<Size>()
  loop {
    expanded.add(cursor.read_until(`\`))
    if cursor.is_done() { return expanded.text }

    is_argument = arguments.has(cursor.rest.size + 1)
    name = cursor.read_name()
    if macros.get(`\` + name) is some(macro) and expanded.text.size + cursor.rest.size < most_size {
      filled = macro.filled_from(edit cursor)
      expanded.add(if is_argument { "\{{filled}}" } else { filled })
    } else {
      expanded.add(`\` + name)
      for start in argument_starts(name, cursor.rest) { arguments.add(start) }
    }
  }
}

// Where each argument of a formula's command begins in what follows it, counted from the end.
fn argument_starts(name: Str, following: Str) -> List<Size> {
  command = Command.named(name)
  if command.braced_arguments == 0 { return [] }

  var ahead = Cursor(following)
  if command is :root { _ = ahead.read_option() }
  ahead.skip_spaces()
  first = ahead.rest.size
  if command.braced_arguments == 1 { return [first] }

  _ = ahead.read_argument()
  ahead.skip_spaces()
  [first, ahead.rest.size]
}

// The body, with the arguments that come next in place of #1, #2 and so on.
fn Macro.filled_from(self, edit cursor: Cursor) -> Text {
  var arguments = List<Text>()
  if @default is some(default) { arguments.push(cursor.read_option() else default) }
  while arguments.size < @argument_count { arguments.push(cursor.read_argument()) }

  var body = Cursor(@body), filled = Pieces()
  while not body.is_done() {
    filled.add(body.read_while(byte => byte is not '#' | '\\'))
    if body.accept(`\`) {
      filled.add(`\` + body.read_name())
    } else if body.accept("#") {
      number = body.read_char()
      filled.add(arguments.get((number.to_int() else 0) - 1) else "#{number}")
    }
  }

  filled.text
}
