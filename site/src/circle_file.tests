import codec
import sha256
import ./rules/entries { Act, Entry, Span }
import ./rules/reading { Clash }
import ./sample/sample { sample_reading }

expect read(write(sample_reading)) == sample_reading
expect read(`{"draft": ""}`) is none and read("# A draft") is none

// Every file that was ever saved from the sample has these entries, and would clash with others.
test "the sample's file is the one that older builds saved" {
  expect codec.hex(sha256.sha256(write(sample_reading)))
    == "7678f6178c2ae4be5e680cae2577a943027170e693cffc2461482207dc496632"
}

test "a file whose entries don't fit its draft is refused" {
  var adrift = copy sample_reading, doubled = copy sample_reading
  adrift.entries[0].passage = Span { start: 90_000, end: 90_010 }
  doubled.entries.push(doubled.entries[0])
  expect read(write(adrift)) is none and read(write(doubled)) is none
}

const source = "# A title\n\nOne step. And another."

fn with_entry(passage: Span, act: Act, turn: Size = 1) -> Reading {
  entry = Entry { id: "only", turn, by: "Ann", at: Moment.from_ms(0), passage, act }
  Reading { draft: source, entries: [entry] }
}

fn is_accepted(shared: Reading) -> Bool { read(write(shared)) == shared }

fn accepts_passage(start: Size, end: Size) -> Bool {
  is_accepted(with_entry(Span { start, end }, :mark(:step)))
}

test accepts_passage {
  11, 14     => true  // One word.
  11, 33     => true  // Up to the draft's very end.
  11, 34     => false
  11, 90_000 => false
  11, 13     => false  // Part of a word.
  12, 14     => false
  11, 15     => false  // A word and a space.
  2, 9       => false  // The heading.
  2, 14      => false
}

const first = Span { start: 11, end: 20 }
const second = Span { start: 21, end: 33 }

test "a merge that would give one id to two entries is refused, and our file still reads back" {
  var ours = with_entry(first, :object("Why?"))
  theirs = each(with_entry(second, :object("Why?")), with_entry(first, :object("Why not?")))
  expect is_accepted(ours) and is_accepted(theirs)
  expect ours.merge(theirs) fails Clash {}
  expect ours == with_entry(first, :object("Why?")) and is_accepted(ours)
}

test "a file can't use up the turns, which would leave an objection that nobody could resolve" {
  expect not is_accepted(with_entry(first, :object("Why?"), turn: 1 << 56))

  // The resolver's clock is behind, so only its turn puts it after the objection.
  var ours = with_entry(first, :object("Why?"), turn: each(1, 40, 1_000_001))
  expect is_accepted(ours)
  ours.record(first, :resolve_seen("only", ours.ids_in("only")), "answer", "Bo", Moment.from_ms(-1))
  expect is_accepted(ours) and not ours.replay()[first].has_open_objection()
}

const revision = "One step. And one more."
const new_words = Span { start: 44, end: 57 }

// Version 2 of the draft, with this entry made on that version, or on another.
fn revised_with(passage: Span, act: Act, version: Size = 2, turn: Size = 1) -> Reading {
  var revised = Reading { draft: source, revisions: [revision] }
  revised.record(Span { start: 33, end: 34 }, :revise, "taken in", "Ann", Moment.from_ms(0))
  revised.entries.push(Entry { ..with_entry(passage, act, turn: turn).entries[0], version })
  revised
}

test "an entry is about words of its own version or an earlier one" {
  expect is_accepted(revised_with(new_words, :mark(:step)))
  expect is_accepted(revised_with(first, :object("Why?"), version: each(1, 2)))
  expect not is_accepted(revised_with(new_words, :mark(:step), version: each(0, 1, 3)))
  expect not is_accepted(revised_with(Span { start: 21, end: 43 }, :mark(:step)))
  expect not is_accepted(revised_with(each(first, new_words), :revise))
  expect not is_accepted(Reading { draft: source, revisions: ["# Only a title"] })
}

test "a placing takes a passage from an earlier version to whole words of its own" {
  expect is_accepted(revised_with(first, :place(new_words)))
  expect not is_accepted(revised_with(first, :place(each(second, Span { start: 44, end: 56 }))))
  expect not is_accepted(revised_with(first, :place(each(second, new_words)), version: 1))
  expect not is_accepted(revised_with(new_words, :place(new_words)))
}

test "the earlier version in a file has just its own work, and is a sound reading too" {
  for turn in [1, 1_000_001] {
    revised = revised_with(first, :object("Why?"), version: 1, turn: turn)
    expect is_accepted(revised) and is_accepted(revised.up_to(1))
    expect revised.up_to(1) == with_entry(first, :object("Why?"), turn: turn)
  }

  expect not is_accepted(revised_with(first, :object("Why?"), version: 1, turn: 1_000_002))
}
