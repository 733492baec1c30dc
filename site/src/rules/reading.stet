// A draft and everything that the circle has done with it. Members swap these as files.
import json { Json }
import ./effects { adds_to, resolves }
import ./entries { Act, Entry, Span, have_distinct_ids, is_link_with }
import ./replaying { agrees_with, is_fair_to }
import ./said { Link, Said }

part proofs/reading

// `draft` is the text of version 1, and `revisions` has those of the versions since.
pub data Reading { draft: Text, entries: List<Entry> = [], revisions: List<Text> = [] }
pub Reading is Json { omits_defaults = true }

pub fn Reading.version(self) -> Int { 1 + @revisions.size }

pub fn Reading.text(self) -> Str { @revisions.last() else @draft }

// Whether `later` is this version of this draft, or comes from it.
pub fn Reading.leads_to(self, later: Reading) -> Bool {
  claim result
    == (later.draft == @draft
      and @revisions.size <= later.revisions.size
      and every i, text in @revisions { later.revisions[i] == text })

  later.draft == @draft and later.revisions.starts_with(@revisions)
}

// An earlier version, which has none of the work on the later ones.
pub fn Reading.up_to(self, version: Int) -> Reading {
  require 1 <= version <= @version()
  claim result.version() == version and result.leads_to(self)
  claim result.entries == @entries.filter(entry => entry.version <= version)

  Reading {
    draft: @draft,
    entries: @entries.filter(entry => entry.version <= version),
    revisions: @revisions[..version - 1],
  }
}

// The page never gives a turn that's above the number of entries. This margin lets in a file that
// someone has cut entries out of.
const most_missing = 1_000_000

// There's always a later turn to give to the next entry, in this version and in each earlier one.
pub fn Reading.has_turns_left(self) -> Bool {
  @entries.all(entry => {
    entry.turn <= most_missing or entry.turn - most_missing <= count_up_to(entry.version, @entries)
  })
}

fn count_up_to(version: Size, entries: [Entry]) -> Int {
  entries.count(entry => entry.version <= version)
}

// `later` has any work on later versions that the author has, which the entry comes after too.
pub fn Reading.record(
  edit self,
  passage: Span,
  act: Act,
  id: Str,
  by: Str,
  at: Moment,
  later: [Entry] = [],
) {
  claim @draft == old @draft and @revisions == old @revisions
  claim @entries.size == old @entries.size + 1
  claim @entries
    == old @entries + [
      Entry {
        id,
        turn: @entries[old @entries.size].turn,
        by,
        at,
        passage,
        act,
        version: @version(),
      },
    ]

  // It's replayed after all that its author had seen, whatever the clocks say.
  claim if (old self).has_turns_left() {
    every seen in old @entries { seen.turn < @entries[old @entries.size].turn }
  }

  claim if (old self).has_turns_left()
      and every entry in old @entries { entry.version <= @version() } {
    @has_turns_left()
  }

  // Only a file that was edited by hand can have a turn that's too high for this version.
  in_reach = later.map(entry => entry.turn).filter(turn => turn - most_missing <= @entries.size)
  last_turn = max(@entries.map(entry => entry.turn).max() else 0, in_reach.max() else 0)
  turn = Size.of(last_turn + 1) else last_turn
  @entries.push(Entry { id, turn, by, at, passage, act, version: @version() })
}

// What a member who has this copy has seen of a thread, for them to resolve or reopen it with.
pub fn Reading.ids_in(self, thread: Str) -> List<Text> {
  claim every id: Text {
    result.has(id) == any entry in @entries {
      entry.id == id
        and ((id == thread and entry.act is :object(_))
          or adds_to(entry.act, thread)
          or resolves(entry.act, thread))
    }
  }

  @entries.filter(entry => entry.thread() == thread).map(entry => entry.id)
}

// What they have seen of a passage's markings and links, for them to remove it with.
pub fn Reading.ids_keeping(self, span: Span) -> List<Text> {
  claim every id: Text {
    result.has(id) == any entry in @entries {
      entry.id == id
        and ((entry.passage == span and entry.act is :mark(_)) or is_link_with(entry, span))
    }
  }

  keeping = @entries.filter(entry => match entry.act {
    :mark(_) => entry.passage == span
    // A passage can't use itself, so such a link keeps nothing marked.
    :link(base) => base != entry.passage and (entry.passage == span or base == span)
    else => false
  })

  keeping.map(entry => entry.id)
}

// The makings of a link that they have seen, for them to cut it with.
pub fn Reading.ids_linking(self, top: Span, base: Span) -> List<Text> {
  claim every id: Text {
    result.has(id) == any entry in @entries {
      entry.id == id and entry.passage == top and entry.act == :link(base)
    }
  }

  @entries.filter(entry => entry.passage == top and entry.act == :link(base)).map(entry => entry.id)
}

// The two copies give one id to different entries, so one of them has been edited by hand.
pub data Clash {}

// Takes in another member's copy of this version or an earlier one, whole or not at all.
pub fn Reading.merge(edit self, theirs: Reading) {
  require theirs.leads_to(self)

  // Nobody's work is lost, none is made up, and a file that's opened again adds nothing.
  claim @draft == old @draft and @revisions == old @revisions and @entries.starts_with(old @entries)
  claim if succeeds {
    every entry in theirs.entries { @entries.has(entry) }
  }

  claim every entry in @entries[(old @entries).size..] {
    theirs.entries.has(entry) and not (old @entries).has(entry)
  }

  // It's only refused for an entry that would take the id of one of ours.
  claim fails == any entry in theirs.entries {
    not (old @entries).has(entry) and any ours in old @entries { ours.id == entry.id }
  }

  claim if fails { identical(self, old self) }
  claim if have_distinct_ids(old @entries) and have_distinct_ids(theirs.entries) {
    have_distinct_ids(@entries)
  }

  claim if succeeds and have_distinct_ids(theirs.entries) { @entries.size >= theirs.entries.size }

  claim if succeeds
      and have_distinct_ids(theirs.entries)
      and (old self).has_turns_left()
      and theirs.has_turns_left() {
    @has_turns_left()
  }

  known = Set.of(@entries)
  taken_ids = Set.of(@entries.map(entry => entry.id))
  added = theirs.entries.filter(entry => not known.has(entry))
  if added.any(entry => taken_ids.has(entry.id)) { fail Clash {} }
  @entries.append(added)
  prove if have_distinct_ids(theirs.entries) { theirs.entries.size <= @entries.size } by {
    pigeonhole(theirs.entries, entry => entry, @entries)
  }

  prove every entry in theirs.entries {
    if have_distinct_ids(theirs.entries) {
      count_up_to(entry.version, theirs.entries) <= count_up_to(entry.version, @entries)
    }
  } by {
    no_fewer_up_to(entry.version, theirs.entries, @entries)
  }
}

// The entries in an order that doesn't depend on which copies were merged first.
pub fn Reading.history(self) -> List<Entry> {
  claim is_permutation(result, @entries)
  claim if have_distinct_ids(@entries) { have_distinct_ids(result) }
  claim every later in 0..result.size {
    every earlier in 0..later { not comes_before(result[later], result[earlier]) }
  }

  @entries.sorted_by(entry => (entry.turn, entry.at, entry.id[..]))
}

spec fn comes_before(a: Entry, b: Entry) -> Bool {
  a.turn < b.turn or (a.turn == b.turn and (a.at < b.at or (a.at == b.at and a.id < b.id)))
}

// Every passage that has been marked, including any that have been removed since.
pub fn Reading.replay(self) -> Map<Span, Said> {
  claim every span: Span {
    result.has(span) == any entry in @entries { entry.passage == span }
  }

  claim result.keys() == replaying.spans_in(@history())
  claim every span, said in result { agrees_with(@history(), span, said) }
  claim every span, said in result { is_fair_to(@entries, span, said) }

  // A passage stays marked while nobody has resolved an objection to it.
  claim every raised in @entries {
    if raised.act is :object(_) and every entry in @entries { not resolves(entry.act, raised.id) } {
      result.get(raised.passage) is some(said) and said.is_marked()
    }
  }

  replayed(@history())
}

fn replayed(history: [Entry]) -> Map<Span, Said> {
  claim every span: Span {
    result.has(span) == any entry in history { entry.passage == span }
  }

  claim result.keys() == replaying.spans_in(history)
  claim every span, said in result { agrees_with(history, span, said) }
  claim every span, said in result { is_fair_to(history, span, said) }

  var passages = blank_passages(history)
  for at, entry in history {
    invariant passages.keys() == replaying.spans_in(history)
    invariant every span: Span {
      passages.has(span) == any other in history { other.passage == span }
    }

    invariant every span, said in passages { is_caught_up(history, at, span, said) }

    borne_on = entry.bears_on()
    for done, origin in borne_on {
      invariant passages.keys() == replaying.spans_in(history)
      invariant every span, said in passages {
        is_caught_up(history, if borne_on[done..].has(span) { at } else { at + 1 }, span, said)
      }

      if edit passages.get(origin) is some(found) { catch_up(edit found, origin, history, at) }
    }
  }

  passages
}

// It's as the first `count` entries leave it.
spec fn is_caught_up(history: [Entry], count: Int, span: Span, said: Said) -> Bool {
  0 <= count <= history.size
    and replaying.has_marks_of(history[..count], span, said)
    and replaying.has_objections_of(history[..count], span, said)
    and is_fair_to(history[..count], span, said)
    and if have_distinct_ids(history) { replaying.has_answers_of(history[..count], span, said) }
}

fn blank_passages(history: [Entry]) -> Map<Span, Said> {
  claim result.keys() == replaying.spans_in(history)
  claim every span: Span {
    result.has(span) == any entry in history { entry.passage == span }
  }

  claim every _, said in result { identical(said, Said()) }

  var passages = Map<Span, Said>()
  for at, entry in history {
    invariant passages.keys() == replaying.spans_in(history[..at])

    if not passages.has(entry.passage) { passages[entry.passage] = Said() }
  }

  passages
}

// One step of a replay.
fn catch_up(edit said: Said, span: Span, history: [Entry], at: Int) {
  require 0 <= at < history.size
  proved require history[at].passage == span or is_link_with(history[at], span)
  proved require is_caught_up(history, at, span, said)
  claim is_caught_up(history, at + 1, span, said)

  proof replaying.threads_are_distinct(history, at, span, said)
  said.apply(span, history[at])
}

// Everyone who has done something, in the order that they first did.
pub fn Reading.members(self) -> List<Text> { Set.of(@history().map(entry => entry.by)).keys() }
