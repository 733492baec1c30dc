// Takes the comments out of some LaTeX. The text is read a stretch at a time, and a comment can
// only begin between two stretches.
import ./cursor { Cursor }
import ./pieces { Pieces }

const verbatims: List<Text> = ["verbatim", "verbatim*", "Verbatim", "lstlisting"]

pub fn without_comments(source: Str) -> Text {
  is_document = source.contains(`\begin{document}`)
  var cursor = Cursor(source), kept = Pieces()
  while not cursor.is_done() {
    if begins_comment(kept.text, cursor.rest, is_document) {
      _ = cursor.read_until("\n")

      // A comment takes its line break with it, but a blank line after it still ends a paragraph.
      if cursor.rest.starts_with("\n") { kept.add("\n") }
    } else {
      kept.add(read_stretch(edit cursor))
    }
  }

  kept.text
}

// A text with no `\begin{document}` may be Markdown, so there "50%" is taken for a percentage.
fn begins_comment(before: Str, rest: Str, is_document: Bool) -> Bool {
  follows_digit = before.bytes.last() is some(byte) and byte.is_digit()
  rest.starts_with("%") and (is_document or not follows_digit)
}

// Some plain text, or else a command and whatever it takes as typed, in which a % is just a sign.
fn read_stretch(edit cursor: Cursor) -> Text {
  token = cursor.read_token()
  token + match token {
    `\url` | `\href` => read_address(edit cursor)
    `\verb` => read_verb(edit cursor)
    `\begin` => read_verbatim(edit cursor)
    _ if token.starts_with(`\`) => Text("")
    else => cursor.read_while(byte => byte is not '%' | '\\')
  }
}

// A web address in its braces, with each % written as `\%`.
fn read_address(edit cursor: Cursor) -> Text {
  if not cursor.rest.starts_with(`{`) { return "" }
  "\{{cursor.read_argument().replace(`\%`, "%").replace("%", `\%`)}}"
}

// What follows `\verb`, up to the second of the signs that fence it, or else to the end of its
// line.
fn read_verb(edit cursor: Cursor) -> Text {
  var code = Text(if cursor.accept("*") { "*" } else { "" }), fence: Text? = none
  while not cursor.is_done() and not cursor.rest.starts_with("\n") {
    char = cursor.read_char()
    code.add(char)
    if fence == char { break }
    if fence is none { fence = char }
  }

  code
}

// What follows `\begin`, to the end of the environment, if that's one whose text is taken as typed.
fn read_verbatim(edit cursor: Cursor) -> Text {
  name = verbatims.first_where(it => cursor.rest.trim_start().starts_with("\{{it}}")) else return ""
  closer = "\\end\{{name}}"
  cursor.read_until(closer) + closer
}
