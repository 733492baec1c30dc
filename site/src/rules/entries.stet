// What members have done, in the form that's saved. A reading's work is a list of these entries,
// and nothing else. The page asks for them with a `Request`, which is in recording.stet.
import json { Json }
import ./kinds { Kind }

// A stretch of some version of the draft, in bytes. It's also a passage's identity, so two members
// who mark the same words at home have marked the same passage.
pub data Span { start: Size, end: Size } where start < end
pub Span is Json
pub Span is Ordered

pub fn overlap(a: Span, b: Span) -> Bool { a.start < b.end and b.start < a.end }

// What a passage was said to be and to follow from, when someone checked it. The spans are where
// those passages then stood. A check on a first version has no `sight`, since nothing moves there.
pub data Basis { kind: Kind, uses: List<Span>, discharges: List<Span>, sight: Sight? = none }
pub Basis is Json

// The words that the checked passage stood on, and the last turn that its checker had seen.
pub data Sight { words: Span, turn: Size }
pub Sight is Json

// A thread is named by the id of the entry that raised its objection. `seen` has the ids of the
// entries about that mark, link or thread that the member had in front of them.
pub type Act =
  | mark(Kind)
  | unmark_seen(seen: List<Text>)
  | rename(Text)
  | link(Span)
  | unlink_seen(base: Span, seen: List<Text>)
  | discharge(Span)
  | undischarge(Span)
  | check(Basis)
  | uncheck
  | object(Text)
  | reply(thread: Text, text: Text)
  | resolve_seen(thread: Text, seen: List<Text>)
  | reopen_seen(thread: Text, seen: List<Text>)
  // Its author took in the entry's version. Its passage is the gap before that version's text.
  | revise
  // It gives a passage from an earlier version these words of the entry's own.
  | place(Span)
  // Older builds saved these four, which don't say what their authors had seen.
  | old_unmark
  | old_unlink(Span)
  | old_resolve(thread: Text)
  | old_reopen(thread: Text)

// An older build refuses a file with a case that it doesn't know. It would drop a new field,
// and pass on an entry that clashes with everyone else's.
pub Act is Json {
  old_unmark as "unmark"
  old_unlink as "unlink"
  old_resolve as "resolve"
  old_reopen as "reopen"
}

// An entry's `turn` is above that of each one that its author had seen. So it's replayed after
// those, even if their clock is wrong.
pub data Entry {
  key id: Text,
  turn: Size,
  by: Text,
  at: Moment,
  passage: Span,
  act: Act,
  // The version of the draft that its author was reading.
  version: Size = 1,
}

// Work on a first version is written as it always was. Any other comes with a `revise`.
pub Entry is Json { omits_defaults = true }

// The thread that the entry begins or answers.
pub fn Entry.thread(self) -> Str? {
  match @act {
    :object(_) => @id
    :reply(id, _)
      | :resolve_seen(id, _)
      | :reopen_seen(id, _)
      | :old_resolve(id)
      | :old_reopen(id) => id
    else => none
  }
}

// The passages that it bears on. A link bears on both of its ends, since it keeps each one marked.
pub fn Entry.bears_on(self) -> List<Span> {
  claim every span: Span {
    result.has(span) == (span == @passage or is_link_with(self, span))
  }

  claim result.all_distinct(span => span)

  if @act is :link(base) and base != @passage { [@passage, base] } else { [@passage] }
}

// It makes a link to or from the passage.
pub spec fn is_link_with(entry: Entry, span: Span) -> Bool {
  entry.act is :link(base) and base != entry.passage and (entry.passage == span or base == span)
}

pub spec fn have_distinct_ids(entries: [Entry]) -> Bool {
  every later in 0..entries.size {
    every earlier in 0..later { entries[earlier].id != entries[later].id }
  }
}
