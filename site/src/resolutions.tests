// Three members work on one thread, apart and with any clocks, and swap files in any order. The
// test keeps its own note of what each of them had in front of them.
import ./circle_file
import ./rules/entries { Act, Span }
import ./rules/passage { Thread }
import ./rules/reading { Reading }

const step = Span { start: 0, end: 9 }

type Member = ann | bo | cy
type Deed = busywork | reply | resolve | reopen
type Move = do(Deed, clock: u8) | send(to: Member)
type Moves = List<(Member, Move)> where it.size <= 30

// `had` has the ids of all the entries that were in its author's copy.
data Note { id: Text, by: Text, deed: Deed, had: List<Text> }

fn ids_in(ours: Reading) -> List<Text> { ours.history().map(entry => entry.id) }

fn thread_in(ours: Reading) -> Thread { ours.replay()[step].threads[0] }

// The act that the page would record, if it offers one.
fn act_for(deed: Deed, thread: Thread) -> Act? {
  match (deed, thread.is_open()) {
    (:busywork, _) => Act.uncheck
    (:reply, true) => Act.reply(thread.id, "But why?")
    (:resolve, true) => Act.resolve(thread.id)
    (:reopen, false) => Act.reopen(thread.id)
    else => none
  }
}

fn expect_as_noted(ours: Reading, all_notes: [Note]) {
  ids = ids_in(ours)
  notes = all_notes.filter(note => ids.has(note.id))
  resolutions = notes.filter(note => note.deed is :resolve)
  said = [Text("why")] + notes.filter(note => note.deed is :reply | :reopen).map(note => note.id)
  is_closed = said.all(id => resolutions.any(resolution => resolution.had.has(id)))
  expect thread_in(ours).is_open() == not is_closed
}

test "a thread is closed exactly when each part of it was seen by a resolver" (moves: Moves) {
  var first = Reading { draft: "One step." }
  first.record(step, :mark(:step), "mark", "Di", Moment.from_ms(0))
  first.record(step, :object("Why?"), "why", "Di", Moment.from_ms(0))

  var copies = List.filled(3, first), notes = List<Note>()
  last_swaps: List<(Member, Move)> = [
    (:ann, :send(:bo)), (:bo, :send(:cy)), (:cy, :send(:ann)), (:cy, :send(:bo)),
  ]
  for number, (by, move) in moves + last_swaps {
    match move {
      :do(deed, clock) => {
        edit ours = copies[Int(by)]
        act = act_for(deed, thread_in(ours)) else continue
        notes.push(Note { id: "{number}", by: by.name, deed, had: ids_in(ours) })
        ours.record(step, act, "{number}", by.name, Moment.from_ms(clock))
      }
      :send(to) => {
        file = circle_file.write(copies[Int(by)])
        copies[Int(to)].merge(circle_file.read(file) else panic("the file was refused"))
      }
    }

    for ours in copies { expect_as_noted(ours, notes) }
  }

  expect copies.all(ours => thread_in(ours) == thread_in(copies[0]))
}
