// Three members work apart, on any of three versions, and swap files in any order. The test keeps
// its own note of what each checker saw, and of the objections that nobody has resolved.
import ./circle_file
import ./family { Family }
import ./recording { Request }
import ./rules/entries { Act, Span }
import ./rules/kinds { Kind }
import ./rules/reading { Reading }
import ./survey { Mark, Survey }
import ./text/versions { Versions }
import ./text/words

// "Two" is reworded twice, and "Three" once. The rest only move.
const sources: List<Text> = [
  "One so. Two so. Three so. Four so.",
  "Four so. One so. Two not. Three so.",
  "Two so. Three not.\n\nFour so. One so.",
]

const texts: List<Versions> =
  [1, 2, 3].map(count => Versions.of(sources[0], revisions: sources[1..count]))

type Member = ann | bo | cy
type Version = Int where 0 <= it < 3

// A number picks a marked passage, or some words.
type Deed =
  | mark(Kind)
  | place(u8)
  | unmark
  | link(u8)
  | unlink(u8)
  | discharge(u8)
  | check
  | object
  | resolve

type Move = do(u8, Deed, clock: u8) | send(to: Member)
type Moves = List<(Member, Version, Move)> where it.size <= 30

// Each check has a checker of its own, by whose name `seen` has the words that they saw.
data Circle {
  shelves: List<Family>,
  seen: Map<Text, List<Text>> = Map(),
  resolved: List<Text> = [],
  count: Int = 0,
}

fn Circle.reading(self, member: Member, version: Version) -> Reading {
  @shelves[Int(member)].reading("{version}")
}

fn survey_of(reading: Reading) -> Survey { Survey.of(reading, texts[reading.revisions.size]) }

// A sentence, or its first word.
fn some_words(version: Version, choice: u8) -> Span {
  sentence = texts[version].latest().text.sentences()[Int(choice) % 4]
  if choice % 8 < 4 { sentence } else { texts[version].words_in(sentence)[0].span }
}

// Its own words, and then those of what it uses and discharges.
fn words_about(mark: Mark) -> List<Text> {
  quotes = ([mark.span] + mark.basis.uses + mark.basis.discharges).map(
    span => words.plain(texts[2].words_in(span))
  )
  [quotes[0]] + quotes[1..].sorted()
}

// The entries that the page would record, if it offers the deed.
fn Circle.acts_for(edit self, choice: u8, deed: Deed, ours: Reading) -> List<(Span, Act)>? {
  (found, version) = (survey_of(ours), Version(ours.revisions.size))
  if deed is :mark(kind) {
    return recording.acts_for(some_words(version, choice), :mark(kind), ours, found)
  }

  mark = try found.marks.get(Int(choice) % max(found.marks.size, 1))
  request: Request = match deed {
    :mark(_) => panic("that's been done")
    :place(to) => {
      strand = try mark.passage.strands.first_where(
        it => mark.passage.needs_place or it.trail.last_move is not none
      )
      return recording.acts_for(some_words(version, to), :place_here(strand.origin), ours, found)
    }
    :unmark => if mark.passage.has_open_objection() { return none } else { :unmark }
    :link(base) => :link(found.marks[Int(base) % found.marks.size].span)
    :unlink(base) => :unlink(found.marks[Int(base) % found.marks.size].span)
    :discharge(base) => :discharge(found.marks[Int(base) % found.marks.size].span)
    :check => {
      @seen["{@count}"] = words_about(mark)
      :check
    }
    :object => :object("Why?")
    :resolve => {
      thread = try mark.passage.threads.first_where(it => it.is_open())
      @resolved.push(thread.id)
      :resolve(thread.id)
    }
  }

  recording.acts_for(mark.span, request, ours, found)
}

fn Circle.make(edit self, by: Member, version: Version, move: Move) {
  @count += 1
  var ours = @reading(by, version)
  match move {
    :do(choice, deed, clock) => {
      (before, shelf) = (survey_of(ours), copy @shelves[Int(by)])
      later = shelf.later_than("{version}").flat_map(key => shelf.kept[key].entries)
      acts = @acts_for(choice, deed, ours) else return
      for i, (origin, act) in acts {
        ours.record(origin, act, "{@count} {i}", "{@count}", Moment.from_ms(clock), later: later)
      }

      @shelves[Int(by)].kept["{version}"] = ours
      expect_addresses_kept(before, survey_of(ours))
    }
    :send(to) => {
      file = circle_file.read(circle_file.write(ours)) else panic("the file was refused")
      for key, entries in @shelves[Int(to)].shares_of(file) {
        @shelves[Int(to)].kept[key].entries.extend(entries)
      }
    }
  }
}

// Only a passage that has moved may have another address.
fn expect_addresses_kept(before: Survey, after: Survey) {
  for origin, strand in before.strands {
    span = strand.trail.span
    if after.strands[origin].trail.span == span {
      expect after.addresses[span] == before.addresses[span]
    }
  }
}

fn Circle.expect_no_harm(self, ours: Reading) {
  found = survey_of(ours)
  expect Set.of(found.marks.map(mark => mark.address)).size == found.marks.size
  for mark in found.marks {
    for checker in mark.checkers() { expect @seen[checker] == words_about(mark) }
    needed = found.marks_at(found.argument.needed_by(mark.number))
    if needed.any(base => base.span.start < texts[ours.revisions.size].latest().start) {
      expect mark.standing is not :settled
    }
  }

  open = found.marks.flat_map(mark => mark.passage.threads).filter(thread => thread.is_open())
  for entry in ours.entries {
    if entry.act is :object(_) and not @resolved.has(entry.id) {
      expect open.count(thread => thread.id == entry.id) == 1
    }
  }
}

// Ann marks a chain of three sentences, checks it and sends it round. She and Bo then each place
// "Two" in version 2, on different words.
const opening: List<(Member, Version, Move)> = [
  (:ann, 0, :do(0, :mark(:temporary), 0)), (:ann, 0, :do(1, :mark(:step), 0)),
  (:ann, 0, :do(2, :mark(:step), 0)),
  (:ann, 0, :do(1, :link(0), 0)), (:ann, 0, :do(2, :link(1), 0)),
  (:ann, 0, :do(0, :check, 0)), (:ann, 0, :do(1, :check, 0)), (:ann, 0, :do(2, :check, 0)),
  (:ann, 0, :send(:bo)), (:ann, 0, :send(:cy)),
  (:ann, 1, :do(2, :place(2), 1)), (:bo, 1, :do(2, :place(6), 1)),
]

const last_swaps: List<(Member, Version, Move)> = [
  (:ann, 2, :send(:bo)), (:bo, 2, :send(:cy)), (:cy, 2, :send(:ann)), (:cy, 2, :send(:bo)),
]

test "no check outlives its words, no objection is lost, and members come to agree" (moves: Moves) {
  set_time_limit(2m)
  kept =
    Map.of([0, 1, 2], i => ("{i}", Reading { draft: sources[0], revisions: sources[1..i + 1] }))
  var circle = Circle { shelves: List.filled(3, Family { kept }) }
  for (by, version, move) in opening + moves + last_swaps {
    circle.make(by, version, move)
    changed = if move is :send(to) { to } else { by }
    for shown in [0, 1, 2] { circle.expect_no_harm(circle.reading(changed, shown)) }
  }

  for version in [0, 1, 2] {
    marks = Member.all.map(member => survey_of(circle.reading(member, version)).marks)
    expect marks[0] == marks[1] and marks[1] == marks[2]
    expect survey_of(circle.reading(:ann, 2).up_to(version + 1)).marks == marks[0]
  }
}
