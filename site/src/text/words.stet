// Splits a paragraph into words. A formula is never split, so a mark has all of it or none.
import ../rules/entries { Span }
import ./cursor { Cursor }
import ./formula { Formula }

pub type Style = plain | bold | italic
pub type Piece = text(Text, Style) | math(source: Text, formula: Formula, is_displayed: Bool)
pub data Word { key span: Span, pieces: List<Piece> }

// What opens a formula, what closes it, and whether it's displayed. `$$` is tried before `$`.
pub const math_fences: List<(Text, Text, Bool)> = [
  ("$$", "$$", true),
  (`\[`, `\]`, true),
  ("$", "$", false),
  (`\(`, `\)`, false),
]

// `offset` is where the paragraph begins in the draft.
pub fn split(paragraph: Str, offset: Size) -> List<Word> {
  var cursor = Cursor(paragraph), style = Style.plain, words = List<Word>()
  loop {
    cursor.skip_spaces()
    if cursor.is_done() { return words }

    start = offset + paragraph.size - cursor.rest.size
    pieces = read_word(edit cursor, edit style)
    end = offset + paragraph.size - cursor.rest.size
    if not pieces.is_empty() { words.push(Word { span: Span { start, end }, pieces }) }
  }
}

// The words of each line, from the first that has any to the last. A formula may run over several
// lines of the source, and is still on one.
pub fn lines_of(source: Str) -> List<List<Word>> {
  var lines = List<List<Word>>(), last_end: Size? = none
  for word in split(source, 0) {
    breaks = if last_end is some(end) {
      source.bytes[end..word.span.start].count(byte => byte == '\n')
    } else {
      1
    }

    lines.grow_by(breaks, [])
    last_end = word.span.end
    lines[lines.size - 1].push(word)
  }

  lines
}

fn read_word(edit cursor: Cursor, edit style: Style) -> List<Piece> {
  var pieces = List<Piece>()
  while not cursor.is_done() and not cursor.rest[0].is_space() {
    if read_emphasis(edit cursor, edit style, is_at_start: pieces.is_empty()) { continue }
    if read_math(edit cursor) is some(math) {
      pieces.push(math)
      continue
    }

    char = if cursor.accept(`\$`) { Text("$") } else { cursor.read_char() }
    if edit pieces.last() is some(:text(text, last_style)) and last_style == style {
      text.add(char)
    } else {
      pieces.push(:text(char, style))
    }
  }

  pieces
}

// Stars only open at the start of a word, and only if they're closed, so 2*3*5 keeps its own.
fn read_emphasis(edit cursor: Cursor, edit style: Style, is_at_start: Bool = false) -> Bool {
  for (stars, emphasis) in [("**", Style.bold), ("*", Style.italic)] {
    after = cursor.rest.strip_prefix(stars) else continue
    opens = style is :plain and is_at_start and after.contains(stars) and not after[0].is_space()
    if opens or style == emphasis {
      style = if opens { emphasis } else { :plain }
      return cursor.accept(stars)
    }
  }

  false
}

fn read_math(edit cursor: Cursor) -> Piece? {
  for (open, close, is_displayed) in math_fences {
    after = cursor.rest.strip_prefix(open) else continue
    if not after.contains(close) { continue }

    _ = cursor.accept(open)
    source = cursor.read_until(close).words().list().join(" ")
    return :math(source, formula.parse(source), is_displayed)
  }

  none
}

pub fn Word.style(self) -> Style {
  if @pieces.first() is some(:text(_, style)) { style } else { :plain }
}

// The words as one line, for searching and for places that can't show markup.
pub fn plain(words: [Word]) -> Text {
  joined(words, piece => match piece {
    :text(text, _) => text
    :math(_, formula, _) => formula.plain()
  })
}

// The words with their formulas in TeX, as the author wrote them.
pub fn markdown(words: [Word]) -> Text {
  joined(words, piece => match piece {
    :text(text, _) => escaped(text)
    // A draft keeps a display's lines without the environment that TeX needs round them.
    :math(source, :grid(_), true) => "$$\\begin\{aligned} {source} \\end\{aligned}$$"
    :math(source, _, is_displayed) => if is_displayed { "$${source}$$" } else { "${source}$" }
  })
}

// Text with a backslash before each sign that Markdown would take for markup.
fn escaped(text: Str) -> Text {
  var spelled = ""
  for char in text.chars {
    if char is '\\' | '$' | '*' | '_' | '<' | '`' { spelled.add(`\`) }
    spelled.push_char(char)
  }

  spelled
}

fn joined(words: [Word], spell: fn(Piece) -> Text) -> Text {
  words.map(word => word.pieces.map(spell).join("")).join(" ")
}
