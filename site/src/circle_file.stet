// The file that members pass round. It holds a version, the ones before it, and every entry.
import json
import ./rules/entries { Entry, Span, have_distinct_ids }
import ./rules/reading { Reading }
import ./text/draft { Draft }
import ./text/versions { Versions }

part proofs/circle_file

pub fn write(shared: Reading) -> Text { json.encode(shared) }

// Returns none unless it's a reading that this page could have written.
pub fn read(text: Str) -> Reading? {
  found = try json.try_decode<Reading>(text)
  if is_sound(found, Versions.of(found.draft, revisions: found.revisions)) { found } else { none }
}

// `texts` is the reading's draft and revisions, parsed.
pub fn is_sound(found: Reading, texts: Versions) -> Bool {
  claim result
    == ((every version in texts.all { not version.text.sentences().is_empty() })
      and have_distinct_ids(found.entries)
      and found.has_turns_left()
      and every entry in found.entries { fits(entry, texts) })

  edges = texts.all.map(version => Edges.of(version.text))
  texts.all.all(version => not version.text.sentences().is_empty())
    and Set.of(found.entries.map(entry => entry.id)).size == found.entries.size
    and found.has_turns_left()
    and found.entries.all(entry => {
      home = texts.number_of(entry.passage)
      home <= entry.version <= texts.count() and match entry.act {
        :revise => home < entry.version and entry.passage == texts.gap_before(entry.version)
        :place(to) => home < entry.version
          and edges[home - 1].bound(entry.passage)
          and edges[entry.version - 1].bound(to)
        else => edges[home - 1].bound(entry.passage)
      }
    })
}

// It was made on one of the versions, and is about whole words of that one or an earlier one.
pub spec fn fits(entry: Entry, texts: Versions) -> Bool {
  home = texts.number_of(entry.passage)
  home <= entry.version <= texts.count() and match entry.act {
    :revise => home < entry.version and entry.passage == texts.gap_before(entry.version)
    :place(to) => home < entry.version
      and is_whole_words(entry.passage, texts.all[home - 1].text)
      and is_whole_words(to, texts.all[entry.version - 1].text)
    else => is_whole_words(entry.passage, texts.all[home - 1].text)
  }
}

// Where the words of a draft's paragraphs begin and end.
data Edges { starts: Set<Size>, ends: Set<Size> }

fn Edges.of(text: Draft) -> Edges {
  claim every span: Span { result.bound(span) == is_whole_words(span, text) }

  markable = text.blocks.filter(block => block.number is not none).flat_map(block => block.words)
  Edges {
    starts: Set.of(markable.map(word => word.span.start)),
    ends: Set.of(markable.map(word => word.span.end)),
  }
}

fn Edges.bound(self, span: Span) -> Bool { @starts.has(span.start) and @ends.has(span.end) }

// It begins where a word of some paragraph begins, and ends where one ends.
pub spec fn is_whole_words(span: Span, text: Draft) -> Bool {
  (any block in text.blocks {
    block.number is not none and any word in block.words { word.span.start == span.start }
  })
    and any block in text.blocks {
      block.number is not none and any word in block.words { word.span.end == span.end }
    }
}
