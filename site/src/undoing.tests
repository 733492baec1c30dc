// Three members mark, link, remove and cut, apart and on either of two versions, and swap files in
// any order. The test keeps its own note of what each of them had in front of them.
import ./circle_file
import ./family { Family }
import ./recording { Request }
import ./rules/entries { Span }
import ./rules/reading { Reading }
import ./survey { Survey }
import ./text/versions { Versions }

const sources: List<Text> = ["One so. Two so. Three so.", "Thanks. One so. Two so. Three so."]

const texts: List<Versions> =
  [1, 2].map(count => Versions.of(sources[0], revisions: sources[1..count]))

type Member = ann | bo | cy
type Version = Int where 0 <= it < 2
type Sentence = Int where 0 <= it < 3

type Deed = mark | remove | link(Sentence) | cut(Sentence) | check | rename | discharge(Sentence)
type Move = do(Sentence, Deed, clock: u8) | send(to: Member)
type Moves = List<(Member, Version, Move)> where it.size <= 40

// Each deed is signed with its number. `had` has those of all that were in its author's copy.
data Note { number: Text, sentence: Sentence, deed: Deed, had: List<Text> }

data Circle { shelves: List<Family>, notes: List<Note> = [] }

fn span_of(sentence: Int, version: Int) -> Span {
  texts[version].latest().text.sentences()[version + sentence]
}

fn Circle.make(edit self, by: Member, version: Version, move: Move) {
  var ours = @shelves[Int(by)].reading("{version}")
  match move {
    :do(sentence, deed, clock) => {
      (found, number) = (Survey.of(ours, texts[version]), "{@notes.size}")
      request = request_for(sentence, deed, found, version) else return
      @notes.push(Note { number, sentence, deed, had: ours.members() })
      for i, (origin, recorded) in recording.acts_for(
        span_of(sentence, version),
        request,
        ours,
        found,
      ) {
        ours.record(origin, recorded, "{number} {i}", number, Moment.from_ms(clock))
      }

      @shelves[Int(by)].kept["{version}"] = ours
    }
    :send(to) => {
      file = circle_file.read(circle_file.write(ours)) else panic("the file was refused")
      for key, entries in @shelves[Int(to)].shares_of(file) {
        @shelves[Int(to)].kept[key].entries.extend(entries)
      }
    }
  }
}

// What the member would do on the page, if it offers the deed.
fn request_for(sentence: Sentence, deed: Deed, found: Survey, version: Version) -> Request? {
  if deed is :mark { return Request.mark(:step) }
  if found.find(span_of(sentence, version)) is none { return none }
  if deed is :link(base) | :cut(base) | :discharge(base) {
    if base == sentence or found.find(span_of(base, version)) is none { return none }
  }

  match deed {
    :mark => panic("that's been done")
    :remove => Request.unmark
    :link(base) => Request.link(span_of(base, version))
    :cut(base) => Request.unlink(span_of(base, version))
    :check => Request.check
    :rename => Request.rename("Key")
    :discharge(base) => Request.discharge(span_of(base, version))
  }
}

// Whether someone had seen the note as they did that deed to that sentence.
fn is_undone(note: Note, sentence: Int, deed: Deed, notes: [Note]) -> Bool {
  notes.any(
    other => other.sentence == sentence and other.deed == deed and other.had.has(note.number)
  )
}

fn is_marked(sentence: Sentence, notes: [Note]) -> Bool {
  notes.any(note => {
    is_own = note.sentence == sentence and note.deed is :mark | :link(_)
    (is_own or note.deed == :link(sentence)) and not is_undone(note, sentence, :remove, notes)
  })
}

fn is_linked(top: Sentence, base: Sentence, notes: [Note]) -> Bool {
  notes.any(note => {
    note.sentence == top
      and note.deed == :link(base)
      and not is_undone(note, top, :cut(base), notes)
  })
}

fn Circle.expect_as_noted(self, member: Member, version: Version) {
  ours = @shelves[Int(member)].reading("{version}")
  numbers = ours.members()
  notes = @notes.filter(note => numbers.has(note.number))
  sentences: List<Sentence> = [0, 1, 2]
  marked = sentences.filter(sentence => is_marked(sentence, notes))
  marks = Survey.of(ours, texts[version]).marks
  expect marks.map(mark => mark.span) == marked.map(sentence => span_of(sentence, version))
  for i, top in marked {
    used = marked.filter(base => is_linked(top, base, notes))
    expect marks[i].basis.uses == used.map(base => span_of(base, version))
  }
}

// Everyone has the first two sentences marked and linked.
const opening: List<(Member, Version, Move)> = [
  (:ann, 0, :do(0, :mark, 0)), (:ann, 0, :do(1, :mark, 0)), (:ann, 0, :do(1, :link(0), 0)),
  (:ann, 0, :send(:bo)), (:ann, 0, :send(:cy)),
]

const last_swaps: List<(Member, Version, Move)> = [
  (:ann, 1, :send(:bo)), (:bo, 1, :send(:cy)), (:cy, 1, :send(:ann)), (:cy, 1, :send(:bo)),
]

test "a mark or a link stands exactly until all of it was seen as it was undone" (moves: Moves) {
  set_time_limit(2m)
  kept = Map.of([0, 1], i => ("{i}", Reading { draft: sources[0], revisions: sources[1..i + 1] }))
  var circle = Circle { shelves: List.filled(3, Family { kept }) }
  for (by, version, move) in opening + moves + last_swaps {
    circle.make(by, version, move)
    changed = if move is :send(to) { to } else { by }
    for shown in [0, 1] { circle.expect_as_noted(changed, shown) }
  }
}

// A file as an earlier build wrote it. "One so." and "Two so." are marked, and then come these
// acts.
fn old_file(acts: [(Int, Str)]) -> Text {
  var entries = List<Text>()
  for i, (sentence, act) in [(0, `{"mark":"step"}`), (1, `{"mark":"step"}`)] + acts {
    span = span_of(sentence, 0)
    entries.push(
      "\{\"id\":\"{i}\",\"turn\":{i + 1},"
        + `"by":"Ann","at":"2026-11-12T18:20:00.000Z",`
        + "\"passage\":\{\"start\":{span.start},\"end\":{span.end}},\"act\":{act}}"
    )
  }

  `{"draft":"` + sources[0] + `","entries":[` + entries.join(",") + `]}`
}

const marking = (0, `{"mark":"step"}`)
const old_removal = (0, `"unmark"`)
const linking = (1, `{"link":{"start":0,"end":7}}`)
const old_cut = (1, `{"unlink":{"start":0,"end":7}}`)

// Such as "1a 1b>1a", where 1b uses 1a.
fn outline_of(ours: Reading) -> Text {
  marks = Survey.of(ours, texts[0]).marks
  marks.map(mark => mark.address + ">1a".repeat(mark.basis.uses.size)).join(" ")
}

test "an earlier build's removal or cut goes by its place, and its file is written back as it was" {
  (file, outline) = each(
    (old_file([linking, old_removal]), "1b"),
    (old_file([old_removal, linking]), "1b"),
    (old_file([marking, old_removal]), "1b"),
    (old_file([old_removal, linking, marking]), "1a 1b>1a"),
    (old_file([linking, linking, old_cut]), "1a 1b"),
    (old_file([linking, old_cut, linking]), "1a 1b>1a"),
  )

  ours = circle_file.read(file) else panic("the file was refused")
  expect outline_of(ours) == outline and circle_file.write(ours) == file
}

test "an earlier build's removal doesn't let a new one undo a link that it hadn't seen" {
  var ours = circle_file.read(old_file([old_removal, marking])) else panic("the file was refused")
  var theirs = circle_file.read(old_file([])) else panic("the file was refused")
  (one, two) = (span_of(0, 0), span_of(1, 0))
  ours.record(one, :unmark_seen(ours.ids_keeping(one)), "removal", "Ann", Moment.from_ms(0))
  theirs.record(two, :link(one), "link", "Bo", Moment.from_ms(each(0, 2_000_000_000_000)))
  expect outline_of(ours) == "1b"

  ours.merge(theirs)
  expect outline_of(ours) == "1a 1b>1a"
}
