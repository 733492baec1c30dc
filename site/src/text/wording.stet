// Finds where some words of one version stand in the next, if they're unchanged.
import ../rules/entries { Span }
import ./draft { Draft }
import ./words

// A draft's sentences or its paragraphs, each with its words as one line.
data Units { spans: List<Span>, lines: List<Text>, by_line: Map<Text, List<Int>> }

// A draft's words, without its spacing or its emphasis.
pub type Wording { spans: List<Span>, spellings: List<Text>, sentences: Units, paragraphs: Units }
  claim @spellings.size == @spans.size

pub fn Wording.of(text: Draft) -> Wording {
  var spans = List<Span>(), spellings = List<Text>()
  for block in text.blocks {
    for word in block.words {
      // A heading can't be marked, so its words mustn't pass for a paragraph's.
      spelling = words.markdown([word])
      spellings.push(if block.number is none { "# {spelling}" } else { spelling })
      spans.push(word.span)
    }
  }

  paragraphs = text.blocks.filter(block => block.number is not none).map(block => block.span)
  Wording {
    sentences: units_of(text.sentences(), spans, spellings),
    paragraphs: units_of(paragraphs, spans, spellings),
    spans,
    spellings,
  }
}

fn units_of(units: [Span], spans: [Span], spellings: [Text]) -> Units {
  var lines = List<Text>(), by_line = Map<Text, List<Int>>()
  for number, unit in units {
    (first, end) = touched(spans, unit)
    line = spellings[first..end].join(" ")
    by_line.get_or_insert(line, []).push(number)
    lines.push(line)
  }

  Units { spans: copy units, lines, by_line }
}

// Where those of `spans` that overlap `span` begin and end.
fn touched(spans: [Span], span: Span) -> (Size, Size) {
  first = spans.partition_point(other => other.end <= span.start)
  (first, max(first, spans.partition_point(other => other.start < span.end)))
}

pub fn Wording.words_in(self, span: Span) -> [Text] {
  (first, end) = touched(@spans, span)
  @spellings[first..end]
}

// A passage is unchanged if the sentences that it touches stand exactly once in each version, or
// else its paragraphs do.
pub fn Wording.carry(self, span: Span, next: Wording) -> Span? {
  claim if result is some(found) { next.words_in(found) == @words_in(span) }

  @carry_by(span, @sentences, next, next.sentences)
    else @carry_by(span, @paragraphs, next, next.paragraphs)
}

fn Wording.carry_by(self, span: Span, units: Units, next: Wording, next_units: Units) -> Span? {
  (first, end) = touched(units.spans, span)
  run = units.lines[first..end]
  from = touched(@spans, try units.only(run)).0
  to = touched(next.spans, try next_units.only(run)).0

  // The passage may take in a lead or a ∎, which is in no sentence and so may have changed.
  (first_word, end_word) = touched(@spans, span)
  start = (try next.spans.get(Int(first_word) - from + to)).start
  stop = (try next.spans.get(Int(end_word) - 1 - from + to)).end
  if start >= stop { return none }

  found = Span { start, end: stop }
  if next.words_in(found) == @words_in(span) { found } else { none }
}

// The first unit of the run, if the run stands exactly once.
fn Units.only(self, run: [Text]) -> Span? {
  var found: Span? = none
  for number in try @by_line.get(try run.first()) {
    if not @lines[number..].starts_with(run) { continue }
    if found is not none { return none }
    found = @spans[number]
  }

  found
}
