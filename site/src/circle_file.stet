// The file that members pass round. It holds the draft and every entry.
import json
import ./rules/reading { Reading }
import ./text/draft

pub fn write(shared: Reading) -> Text { json.encode(shared) }

// Returns none unless it's a reading that this page could have written.
pub fn read(text: Str) -> Reading? {
  found = try json.try_decode<Reading>(text)
  parsed = draft.parse(found.draft)
  word_starts = Set.of(parsed.blocks.flat_map(block => block.words.map(word => word.span.start)))

  is_sound = not parsed.sentences().is_empty()
    and Set.of(found.entries.map(entry => entry.id)).size == found.entries.size
    and found.entries.all(entry => word_starts.has(entry.passage.start))
  if is_sound { found } else { none }
}
