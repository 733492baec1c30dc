// Three members work apart, on any of three versions, and swap files in any order. The test keeps
// its own note of what each checker saw, and of the objections that nobody has resolved.
import ./circles { Circle, Member, last_swaps }
import ./readings { act, survey_of }
import ./recording { Request }
import ./rules/entries { Span }
import ./rules/kinds { Kind }
import ./rules/reading { Reading }
import ./survey { Mark, Survey }
import ./text/versions { Versions }
import ./text/words

// "Two" is reworded twice, and "Three" once. The rest only move.
const sources: List<Text> = [
  "One so. Two so. Three so. Four so.",
  "Four so. One so. Two not. Three so.",
  "Two so. Three not.\n\nFour so. One so.",
]

const texts = Versions.of(sources[0], revisions: sources[1..])

type Version = Int where 1 <= it <= 3

// A number picks a marked passage, or some words.
type Deed =
  | mark(Kind)
  | place(u8)
  | unmark
  | link(u8)
  | unlink(u8)
  | discharge(u8)
  | check
  | object
  | resolve

type Move = do(u8, Deed, clock: u8) | send(to: Member)
type Moves = List<(Member, Version, Move)> where it.size <= 30

// Each check has a checker of its own, by whose name `seen` has the words that they saw.
data Game {
  circle: Circle,
  seen: Map<Text, List<Text>> = Map(),
  resolved: List<Text> = [],
  count: Int = 0,
}

// A sentence, or its first word.
fn some_words(version: Version, choice: u8) -> Span {
  sentence = texts.all[version - 1].text.sentences()[Int(choice) % 4]
  if choice % 8 < 4 { sentence } else { texts.words_in(sentence)[0].span }
}

// Its own words, and then those of what it uses and discharges.
fn words_about(mark: Mark) -> List<Text> {
  quotes = ([mark.span] + mark.basis.uses + mark.basis.discharges).map(
    span => words.plain(texts.words_in(span))
  )
  [quotes[0]] + quotes[1..].sorted()
}

// What the member would ask of the page, and of which words, if it offers the deed.
fn Game.request_for(
  edit self,
  choice: u8,
  deed: Deed,
  found: Survey,
  version: Version,
) -> (Span, Request)? {
  if deed is :mark(kind) { return (some_words(version, choice), Request.mark(kind)) }

  mark = try found.marks.get(Int(choice) % max(found.marks.size, 1))
  request: Request = match deed {
    :mark(_) => panic("that's been done")
    :place(to) => {
      strand = try mark.passage.strands.first_where(
        it => mark.passage.needs_place or it.trail.last_move is not none
      )
      return (some_words(version, to), Request.place_here(strand.origin))
    }
    :unmark => if mark.passage.has_open_objection() { return none } else { :unmark }
    :link(base) => :link(found.marks[Int(base) % found.marks.size].span)
    :unlink(base) => :unlink(found.marks[Int(base) % found.marks.size].span)
    :discharge(base) => :discharge(found.marks[Int(base) % found.marks.size].span)
    :check => {
      @seen["{@count}"] = words_about(mark)
      :check
    }
    :object => :object("Why?")
    :resolve => {
      thread = try mark.passage.threads.first_where(it => it.is_open())
      @resolved.push(thread.id)
      :resolve(thread.id)
    }
  }

  (mark.span, request)
}

fn Game.make(edit self, by: Member, version: Version, move: Move) {
  @count += 1
  match move {
    :do(choice, deed, clock) => {
      var ours = @circle.reading(by, version: version)
      (before, later) = (survey_of(ours), @circle.work_after(by, version))
      (span, request) = @request_for(choice, deed, before, version) else return
      act(edit ours, span, request, by: "{@count}", ms: clock, later: later)
      expect_addresses_kept(before, survey_of(ours))
      @circle.save(by, ours)
    }
    :send(to) => @circle.send(by, to, version: version)
  }
}

// Only a passage that has moved may have another address.
fn expect_addresses_kept(before: Survey, after: Survey) {
  for origin, strand in before.strands {
    span = strand.trail.span
    if after.strands[origin].trail.span == span {
      expect after.addresses[span] == before.addresses[span]
    }
  }
}

fn Game.expect_no_harm(self, ours: Reading) {
  found = survey_of(ours)
  expect Set.of(found.marks.map(mark => mark.address)).size == found.marks.size
  for mark in found.marks {
    for checker in mark.checkers() { expect @seen[checker] == words_about(mark) }
    needed = found.marks_at(found.argument.needed_by(mark.number))
    if needed.any(base => base.span.start < texts.all[ours.version() - 1].start) {
      expect mark.standing is not :settled
    }
  }

  open = found.marks.flat_map(mark => mark.passage.threads).filter(thread => thread.is_open())
  for entry in ours.entries {
    if entry.act is :object(_) and not @resolved.has(entry.id) {
      expect open.count(thread => thread.id == entry.id) == 1
    }
  }
}

// Ann marks a chain of three sentences, checks it and sends it round. She and Bo then each place
// "Two" in version 2, on different words.
const opening: List<(Member, Version, Move)> = [
  (:ann, 1, :do(0, :mark(:temporary), 0)), (:ann, 1, :do(1, :mark(:step), 0)),
  (:ann, 1, :do(2, :mark(:step), 0)),
  (:ann, 1, :do(1, :link(0), 0)), (:ann, 1, :do(2, :link(1), 0)),
  (:ann, 1, :do(0, :check, 0)), (:ann, 1, :do(1, :check, 0)), (:ann, 1, :do(2, :check, 0)),
  (:ann, 1, :send(:bo)), (:ann, 1, :send(:cy)),
  (:ann, 2, :do(2, :place(2), 1)), (:bo, 2, :do(2, :place(6), 1)),
]

test "no check outlives its words, no objection is lost, and members come to agree" (moves: Moves) {
  set_time_limit(2m)
  var game = Game { circle: Circle.of(Reading { draft: sources[0], revisions: sources[1..] }) }
  closing = last_swaps.map(((from, to)) => (from, Version(3), Move.send(to)))
  for (by, version, move) in opening + moves + closing {
    game.make(by, version, move)
    changed = if move is :send(to) { to } else { by }
    for shown in 1..=3 {
      game.expect_no_harm(game.circle.reading(changed, version: shown))
    }
  }

  for version in 1..=3 {
    marks = Member.all.map(member => survey_of(game.circle.reading(member, version: version)).marks)
    expect marks[0] == marks[1] and marks[1] == marks[2]
    expect survey_of(game.circle.reading(:ann, version: 3).up_to(version)).marks == marks[0]
  }
}
