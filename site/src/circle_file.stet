// The file that members pass round. It holds the draft and every entry.
import json
import ./rules/entries { Entry, Span, have_distinct_ids }
import ./rules/reading { Reading }
import ./text/draft { Draft }

part proofs/circle_file

pub fn write(shared: Reading) -> Text { json.encode(shared) }

// Returns none unless it's a reading that this page could have written.
pub fn read(text: Str) -> Reading? {
  found = try json.try_decode<Reading>(text)
  if is_sound(found, draft.parse(found.draft)) { found } else { none }
}

// `text` is the reading's draft, parsed.
pub fn is_sound(found: Reading, text: Draft) -> Bool {
  claim result
    == (not text.sentences().is_empty()
      and have_distinct_ids(found.entries)
      and found.has_turns_left()
      and every entry in found.entries { is_whole_words(entry.passage, text) })

  markable = text.blocks.filter(block => block.number is not none).flat_map(block => block.words)
  starts = Set.of(markable.map(word => word.span.start))
  ends = Set.of(markable.map(word => word.span.end))
  not text.sentences().is_empty()
    and Set.of(found.entries.map(entry => entry.id)).size == found.entries.size
    and found.has_turns_left()
    and found.entries.all(entry => starts.has(entry.passage.start) and ends.has(entry.passage.end))
}

// It begins where a word of some paragraph begins, and ends where one ends.
pub spec fn is_whole_words(span: Span, text: Draft) -> Bool {
  (any block in text.blocks {
    block.number is not none and any word in block.words { word.span.start == span.start }
  })
    and any block in text.blocks {
      block.number is not none and any word in block.words { word.span.end == span.end }
    }
}
