// A draft and everything that the circle has done with it. Members swap these as files.
import json { Json }
import ./entries { Act, Entry, Span }
import ./passage { Passage }

pub data Reading { draft: Text, entries: List<Entry> = [] }
pub Reading is Json

pub fn Reading.record(edit self, passage: Span, act: Act, id: Str, by: Str, at: Moment) {
  last_turn = @entries.map(entry => entry.turn).max() else 0
  turn = Size.of(last_turn + 1) else last_turn
  @entries.push(Entry { id, turn, by, at, passage, act })
}

// Takes in another member's copy.
pub fn Reading.merge(edit self, theirs: Reading) {
  require theirs.draft == @draft

  // Nobody's work is lost, none is made up, and a file that's opened again adds nothing.
  claim @draft == old @draft and @entries.starts_with(old @entries)
  claim every entry in theirs.entries { @entries.has(entry) }
  claim every entry in @entries[(old @entries).size..] {
    theirs.entries.has(entry) and not (old @entries).has(entry)
  }

  known = Set.of(@entries)
  @entries.append(theirs.entries.filter(entry => not known.has(entry)))
}

// The entries in an order that doesn't depend on which copies were merged first.
pub fn Reading.history(self) -> List<Entry> {
  @entries.sorted_by(entry => (entry.turn, entry.at, entry.id[..]))
}

// Every passage that has been marked, including any that have been removed since.
pub fn Reading.replay(self) -> Map<Span, Passage> {
  var passages = Map<Span, Passage>()
  for entry in @history() {
    passages.get_or_insert(entry.passage, Passage()).apply(entry)
  }

  passages
}

// Everyone who has done something, in the order that they first did.
pub fn Reading.members(self) -> List<Text> { Set.of(@history().map(entry => entry.by)).keys() }
