// Three members mark, link, remove and cut, apart and on either of two versions, and swap files in
// any order. The test keeps its own note of what each of them had in front of them.
import ./circle_file
import ./circles { Circle, Member, last_swaps }
import ./readings { act, old_file, survey_of }
import ./recording { Request }
import ./rules/entries { Span }
import ./rules/reading { Reading }
import ./survey { Survey }
import ./text/versions { Versions }

const sources: List<Text> = ["One so. Two so. Three so.", "Thanks. One so. Two so. Three so."]

const texts = Versions.of(sources[0], revisions: sources[1..])

type Version = Int where 1 <= it <= 2
type Sentence = Int where 0 <= it < 3

type Deed = mark | remove | link(Sentence) | cut(Sentence) | check | rename | discharge(Sentence)
type Move = do(Sentence, Deed, clock: u8) | send(to: Member)
type Moves = List<(Member, Version, Move)> where it.size <= 40

// Each deed is signed with its number. `had` has those of all that were in its author's copy.
data Note { number: Text, sentence: Sentence, deed: Deed, had: List<Text> }

data Game { circle: Circle, notes: List<Note> = [] }

fn span_of(sentence: Int, version: Int) -> Span {
  texts.all[version - 1].text.sentences()[version - 1 + sentence]
}

fn Game.make(edit self, by: Member, version: Version, move: Move) {
  match move {
    :do(sentence, deed, clock) => {
      var ours = @circle.reading(by, version: version)
      request = request_for(sentence, deed, survey_of(ours), version) else return
      number = "{@notes.size}"
      @notes.push(Note { number, sentence, deed, had: ours.members() })
      act(edit ours, span_of(sentence, version), request, by: number, ms: clock)
      @circle.save(by, ours)
    }
    :send(to) => @circle.send(by, to, version: version)
  }
}

// What the member would do on the page, if it offers the deed.
fn request_for(sentence: Sentence, deed: Deed, found: Survey, version: Version) -> Request? {
  if deed is :mark { return Request.mark(:step) }
  if found.find(span_of(sentence, version)) is none { return none }
  if deed is :link(base) | :cut(base) | :discharge(base) {
    if base == sentence or found.find(span_of(base, version)) is none { return none }
  }

  match deed {
    :mark => panic("that's been done")
    :remove => Request.unmark
    :link(base) => Request.link(span_of(base, version))
    :cut(base) => Request.unlink(span_of(base, version))
    :check => Request.check
    :rename => Request.rename("Key")
    :discharge(base) => Request.discharge(span_of(base, version))
  }
}

// Whether someone had seen the note as they did that deed to that sentence.
fn is_undone(note: Note, sentence: Int, deed: Deed, notes: [Note]) -> Bool {
  notes.any(
    other => other.sentence == sentence and other.deed == deed and other.had.has(note.number)
  )
}

fn is_marked(sentence: Sentence, notes: [Note]) -> Bool {
  notes.any(note => {
    is_own = note.sentence == sentence and note.deed is :mark | :link(_)
    (is_own or note.deed == :link(sentence)) and not is_undone(note, sentence, :remove, notes)
  })
}

fn is_linked(top: Sentence, base: Sentence, notes: [Note]) -> Bool {
  notes.any(note => {
    note.sentence == top
      and note.deed == :link(base)
      and not is_undone(note, top, :cut(base), notes)
  })
}

fn Game.expect_as_noted(self, member: Member, version: Version) {
  ours = @circle.reading(member, version: version)
  numbers = ours.members()
  notes = @notes.filter(note => numbers.has(note.number))
  sentences: List<Sentence> = [0, 1, 2]
  marked = sentences.filter(sentence => is_marked(sentence, notes))
  marks = survey_of(ours).marks
  expect marks.map(mark => mark.span) == marked.map(sentence => span_of(sentence, version))
  for i, top in marked {
    used = marked.filter(base => is_linked(top, base, notes))
    expect marks[i].basis.uses == used.map(base => span_of(base, version))
  }
}

// Everyone has the first two sentences marked and linked.
const opening: List<(Member, Version, Move)> = [
  (:ann, 1, :do(0, :mark, 0)), (:ann, 1, :do(1, :mark, 0)), (:ann, 1, :do(1, :link(0), 0)),
  (:ann, 1, :send(:bo)), (:ann, 1, :send(:cy)),
]

test "a mark or a link stands exactly until all of it was seen as it was undone" (moves: Moves) {
  set_time_limit(2m)
  var game = Game { circle: Circle.of(Reading { draft: sources[0], revisions: sources[1..] }) }
  closing = last_swaps.map(((from, to)) => (from, Version(2), Move.send(to)))
  for (by, version, move) in opening + moves + closing {
    game.make(by, version, move)
    changed = if move is :send(to) { to } else { by }
    for shown in 1..=2 { game.expect_as_noted(changed, shown) }
  }
}

const one = span_of(0, 1)
const two = span_of(1, 1)

// An older build's file, in which "One so." and "Two so." are marked, and then come these acts.
fn marked_then(acts: [(Span, Str)]) -> Text {
  old_file(sources[0], [marking, (two, `{"mark":"step"}`)] + acts)
}

const marking = (one, `{"mark":"step"}`)
const old_removal = (one, `"unmark"`)
const linking = (two, `{"link":{"start":0,"end":7}}`)
const old_cut = (two, `{"unlink":{"start":0,"end":7}}`)

// Such as "1a 1b>1a", where 1b uses 1a.
fn outline_of(ours: Reading) -> Text {
  marks = survey_of(ours).marks
  marks.map(mark => mark.address + ">1a".repeat(mark.basis.uses.size)).join(" ")
}

test "an older build's removal or cut goes by its place, and its file is written back as it was" {
  (file, outline) = each(
    (marked_then([linking, old_removal]), "1b"),
    (marked_then([old_removal, linking]), "1b"),
    (marked_then([marking, old_removal]), "1b"),
    (marked_then([old_removal, linking, marking]), "1a 1b>1a"),
    (marked_then([linking, linking, old_cut]), "1a 1b"),
    (marked_then([linking, old_cut, linking]), "1a 1b>1a"),
  )

  ours = circle_file.read(file) else panic("the file was refused")
  expect outline_of(ours) == outline and circle_file.write(ours) == file
}

test "an older build's removal doesn't let a new one undo a link that it hadn't seen" {
  var ours =
    circle_file.read(marked_then([old_removal, marking])) else panic("the file was refused")
  var theirs = circle_file.read(marked_then([])) else panic("the file was refused")
  act(edit ours, one, :unmark, by: "Ann")
  act(edit theirs, two, :link(one), by: "Bo", ms: each(0, 2_000_000_000_000))
  expect outline_of(ours) == "1b"

  ours.merge(theirs)
  expect outline_of(ours) == "1a 1b>1a"
}
