// A draft's headings, paragraphs and sentences. It's written in Markdown, with formulas in TeX.
import ../rules/entries { Span, overlap }
import ./words { Word }

pub data Block {
  key span: Span,
  // This is none for a heading. Paragraphs count from 1.
  number: Int?,
  words: List<Word>,
  // A paragraph may begin with a lead, such as "Lemma 2." or "Proof.", which is in no sentence.
  lead_size: Size = 0,
  sentences: List<Span> = [],
}

pub data Draft { blocks: List<Block> }

const abbreviations: List<Text> = [
  "cf.", "Cf.", "e.g.", "i.e.", "resp.", "Ch.", "Cor.", "Eq.", "Prop.", "Thm.", "Dr.", "Prof.",
]

// The draft's spans count from `offset`.
pub fn parse(source: Str, offset: Size = 0) -> Draft {
  var blocks = List<Block>(), paragraph_count = 0
  for found_at in block_spans(source) {
    text = source[found_at.start..found_at.end]
    span = Span { start: offset + found_at.start, end: offset + found_at.end }
    heading = heading_in(text)
    found = words.split(heading else text, span.end - (heading else text).size)
    if found.is_empty() { continue }

    if heading is not none {
      blocks.push(Block { span, number: none, words: found })
    } else {
      paragraph_count += 1
      lead_size = lead_size_of(found)
      sentences = sentences_in(found[lead_size..])
      blocks.push(Block { span, number: paragraph_count, words: found, lead_size, sentences })
    }
  }

  Draft { blocks }
}

// The same draft with each block on one line, and single spaces. Copies of a text that differ only
// in how their lines were broken come out alike.
pub fn respaced(source: Str) -> Text {
  blocks = block_spans(source).map(span => {
    block = source[span.start..span.end]
    line = block.words().list().join(" ")
    if (heading_in(line) is none) == (heading_in(block) is none) { line } else { Text(block) }
  })

  blocks.join("\n\n")
}

fn heading_in(line: Str) -> Str? {
  (hashes, rest) = line.cut(' ')
  if not hashes.is_empty() and hashes.bytes.all(byte => byte == '#') { rest } else { none }
}

// A blank line ends a paragraph, and a heading is one line.
fn block_spans(source: Str) -> List<Span> {
  var spans = List<Span>(), start: Size = 0, is_in_paragraph = false
  for line in source.split('\n') {
    end = start + line.size
    is_prose = not line.is_blank() and heading_in(line) is none
    if is_prose and is_in_paragraph and spans.pop() is some(so_far) {
      spans.push(Span { start: so_far.start, end })
    } else if not line.is_blank() {
      spans.push(Span { start, end })
    }

    is_in_paragraph = is_prose
    start = end + 1
  }

  spans
}

fn lead_size_of(paragraph: [Word]) -> Size {
  style = paragraph[0].style()
  size = paragraph.find_where(word => word.style() != style) else paragraph.size
  if style is :plain or size == paragraph.size { return 0 }
  if style is :bold or words.plain(paragraph[..size]).ends_with(".") { size } else { 0 }
}

fn sentences_in(paragraph: [Word]) -> List<Span> {
  var sentences = List<Span>(), first: Size = 0
  for at, word in paragraph {
    if paragraph.get(at + 1) is some(next) and not is_break(word, next) { continue }
    if words.plain(paragraph[first..at + 1]) != "∎" {
      sentences.push(Span { start: paragraph[first].span.start, end: word.span.end })
    }

    first = at + 1
  }

  sentences
}

fn is_break(word: Word, next: Word) -> Bool {
  if next.pieces[0] is :text(text, _) and text[0] is 'a'..='z' | '0'..='9' { return false }
  match word.pieces[word.pieces.size - 1] {
    :math(source, _, _) => source.ends_with(".")
    :text(text, _) => {
      is_initial = word.pieces.size == 1 and text.size == 2 and text[0] is 'A'..='Z'
      has_stop = [".", "?", ".)", ".”"].any(stop => text.ends_with(stop))
      has_stop and not is_initial and not abbreviations.has(text.strip_prefix("(") else text)
    }
  }
}

// The heading that the draft begins with.
pub fn Draft.title(self) -> Text {
  if @blocks.first() is some(block) and block.number is none {
    words.plain(block.words)
  } else {
    "Untitled draft"
  }
}

pub fn Draft.blocks_in(self, span: Span) -> [Block] {
  first = @blocks.partition_point(block => block.span.end <= span.start)
  @blocks[first..max(first, @blocks.partition_point(block => block.span.start < span.end))]
}

pub fn Draft.words_in(self, span: Span) -> List<Word> {
  @blocks_in(span).flat_map(block => block.words.filter(word => overlap(word.span, span)))
}

pub fn Draft.sentences(self) -> List<Span> { @blocks.flat_map(block => block.sentences) }

// Where a passage begins: "7b" is the second sentence of paragraph 7. Unlike a running number, that
// stays the same as more is marked, so it's safe to quote in a thread.
pub fn Draft.address_of(self, span: Span) -> Text {
  block = @blocks_in(span).first_where(block => block.number is not none) else return "§"
  sentence = block.sentences.count(sentence => sentence.end <= span.start)
  letter = "abcdefghijklmnopqrstuvwxyz"[sentence % 26..sentence % 26 + 1]
  "{block.number else 0}{letter.repeat(sentence / 26 + 1)}"
}

// "Lemma 2", for a passage that follows that lead at once, or else from anywhere in its paragraph.
pub fn Draft.lead_of(self, span: Span, from_anywhere: Bool = false) -> Text? {
  block = try @blocks_in(span).first()
  if block.lead_size == 0 or block.words[0].style() is not :bold { return none }
  if not from_anywhere and span.start > block.words[block.lead_size].span.start { return none }

  lead = words.plain(block.words[..block.lead_size])
  lead.strip_suffix(".") else lead
}
