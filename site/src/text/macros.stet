// Takes the comments out of some LaTeX, and expands the author's own commands.
import ./cursor { Cursor }

data Macro { argument_count: Int, body: Text }

// A macro that uses itself would never stop growing, so both the rounds and the growth are limited.
const most_rounds = 6
const most_growth = 100_000

pub fn expand(source: Str) -> Text {
  var macros = Map<Text, Macro>()
  var text = take_definitions(without_comments(source), edit macros)
  for _ in 0..most_rounds { text = expand_once(text, macros) }
  text
}

fn without_comments(source: Str) -> Text {
  var cursor = Cursor(source), kept = ""
  while not cursor.is_done() {
    kept.add(cursor.read_while(byte => byte is not '%' | '\\'))
    if cursor.accept(`\`) {
      kept.add(`\` + cursor.read_char())
    } else if cursor.accept("%") {
      _ = cursor.read_until("\n")

      // A comment takes its line break with it, but a blank line after it still ends a paragraph.
      if cursor.rest.starts_with("\n") { kept.add("\n") }
    }
  }

  kept
}

fn take_definitions(source: Str, edit macros: Map<Text, Macro>) -> Text {
  var cursor = Cursor(source), kept = ""
  loop {
    kept.add(cursor.read_until(`\`))
    if cursor.is_done() { return kept }

    command = cursor.read_name()
    if command is not "newcommand" | "renewcommand" | "providecommand" | "def"
        | "DeclareMathOperator" {
      kept.add(`\` + command)
      continue
    }

    _ = cursor.accept("*")
    name = cursor.read_argument()
    parameters = cursor.read_while(byte => byte == '#' or byte.is_digit())
    argument_count = (cursor.read_option()?.to_int() else Int(parameters.size / 2)).clamp(0, 9)
    _ = cursor.read_option()
    body = cursor.read_argument()
    is_operator = command == "DeclareMathOperator"
    macros[name] = Macro {
      argument_count,
      body: if is_operator { "\\operatorname\{{body}}" } else { body },
    }
  }
}

fn expand_once(source: Str, macros: Map<Text, Macro>) -> Text {
  var cursor = Cursor(source), expanded = ""
  loop {
    expanded.add(cursor.read_until(`\`))
    if cursor.is_done() { return expanded }

    command = `\` + cursor.read_name()
    if macros.get(command) is some(macro) and expanded.size < source.size + most_growth {
      var body = copy macro.body
      for i in 1..=macro.argument_count { body = body.replace("#{i}", cursor.read_argument()) }
      expanded.add(body)
    } else {
      expanded.add(command)
    }
  }
}
