// Three members work on one thread, apart and with any clocks, and swap files in any order. The
// test keeps its own note of what each of them had in front of them.
import ./circle_file
import ./circles { Circle, Member, last_swaps }
import ./readings { old_file }
import ./rules/entries { Act, Span }
import ./rules/said { Thread }
import ./rules/reading { Reading }

const step = Span { start: 0, end: 9 }

type Deed = busywork | reply | resolve | reopen | old_resolve | old_reopen
type Move = do(Deed, clock: u8) | send(to: Member)
type Moves = List<(Member, Move)> where it.size <= 30

// `had` has the ids of all the entries that were in its author's copy.
data Note { id: Text, by: Text, deed: Deed, had: List<Text> }

fn objected() -> Reading {
  var first = Reading { draft: "One step." }
  first.record(step, :mark(:step), "mark", "Di", Moment.from_ms(0))
  first.record(step, :object("Why?"), "why", "Di", Moment.from_ms(0))
  first
}

fn all_ids(ours: Reading) -> List<Text> { ours.history().map(entry => entry.id) }

fn thread_in(ours: Reading) -> Thread { ours.replay()[step].threads[0] }

// The act that the page would record, if it offers one.
fn act_for(deed: Deed, ours: Reading) -> Act? {
  thread = thread_in(ours)
  match (deed, thread.is_open()) {
    (:busywork, _) => Act.uncheck
    (:reply, true) => Act.reply(thread.id, "But why?")
    (:resolve, true) => Act.resolve_seen(thread.id, ours.ids_in(thread.id))
    (:reopen, false) => Act.reopen_seen(thread.id, ours.ids_in(thread.id))
    (:old_resolve, true) => Act.old_resolve(thread.id)
    (:old_reopen, false) => Act.old_reopen(thread.id)
    else => none
  }
}

// An older build's entry is taken to have seen all that's before it in `order`, apart from a
// resolution that it couldn't have read.
fn Note.saw(self, other: Note, order: [Text]) -> Bool {
  if @deed is :resolve | :reopen { return @had.has(other.id) }
  before = order[..order.find(@id) else panic("it isn't in this copy")]
  @deed is :old_resolve | :old_reopen and other.deed is not :resolve and before.has(other.id)
}

fn expect_as_noted(ours: Reading, all_notes: [Note]) {
  ids = all_ids(ours)
  notes = all_notes.filter(note => ids.has(note.id))
  resolutions = notes.filter(note => note.deed is :resolve | :old_resolve)
  parts = notes.filter(note => note.deed is :reply | :reopen | :old_reopen)
  is_closed = parts.all(part => resolutions.any(resolution => resolution.saw(part, ids)))
  expect thread_in(ours).is_open() == not is_closed

  standing = resolutions.filter(resolution => not notes.any(note => note.saw(resolution, ids)))
  expect Set.of(thread_in(ours).resolvers()) == Set.of(standing.map(note => note.by))
  expect not (is_closed and standing.is_empty())
}

test "a thread is closed exactly when each part of it was seen by a resolver" (moves: Moves) {
  var circle = Circle.of(objected())
  var notes: List<Note> = [Note { id: "why", by: "Di", deed: :reply, had: [] }]
  closing = last_swaps.map(((from, to)) => (from, Move.send(to)))
  for number, (by, move) in moves + closing {
    match move {
      :do(deed, clock) => {
        var ours = circle.reading(by)
        act = act_for(deed, ours) else continue
        notes.push(Note { id: "{number}", by: by.name, deed, had: all_ids(ours) })
        ours.record(step, act, "{number}", by.name, Moment.from_ms(clock))
        circle.save(by, ours)
      }
      :send(to) => circle.send(by, to)
    }

    for member in Member.all { expect_as_noted(circle.reading(member), notes) }
  }

  threads = Member.all.map(member => thread_in(circle.reading(member)))
  expect threads.all(thread => thread == threads[0])
}

// An older build's file, with an objection and then these acts.
fn objected_then(acts: [Str]) -> Text {
  old_file("One step.", ([`{"mark":"step"}`, `{"object":"Why?"}`] + acts).map(act => (step, act)))
}

test "an older build's file opens, and is written back as it was" {
  (resolve, reopen, reply) = (`{"resolve":"1"}`, `{"reopen":"1"}`, `{"reply":["1","No."]}`)
  (file, is_open, resolvers) = each(
    (objected_then([reply, resolve]), false, "Ann"),
    (objected_then([resolve, reply]), true, "Ann"),
    (objected_then([resolve, reopen]), true, ""),
    (objected_then([resolve, reopen, reply, resolve]), false, "Ann"),
  )

  ours = circle_file.read(file) else panic("the file was refused")
  expect thread_in(ours).is_open() == is_open and thread_in(ours).resolvers().join(" ") == resolvers
  expect circle_file.write(ours) == file
}

test "a reply that a resolver hadn't seen brings back the mark that they then removed" {
  var ann = objected(), bo = objected()
  ann.record(step, :resolve_seen("why", ann.ids_in("why")), "1", "Ann", Moment.from_ms(0))
  ann.record(step, :unmark_seen(ann.ids_keeping(step)), "2", "Ann", Moment.from_ms(0))
  for i in 0..each(0..4) {
    bo.record(step, :uncheck, "busy {i}", "Bo", Moment.from_ms(0))
  }

  bo.record(step, :reply("why", "No."), "3", "Bo", Moment.from_ms(each(-1, 1)))
  expect not ann.replay()[step].is_marked()

  ann.merge(bo)
  expect ann.replay()[step].is_marked() and thread_in(ann).is_open()
}
