import ./entries { Basis }

const lemma = Span { start: 0, end: 10 }
const step = Span { start: 11, end: 20 }

fn act_as(edit reading: Reading, by: Str, passage: Span, act: Act, ms: Int = 0) {
  reading.record(passage, act, "{by} {reading.entries.size}", by, Moment.from_ms(ms))
}

fn with_lemma() -> Reading {
  var reading = Reading { draft: "The lemma. The step." }
  act_as(edit reading, "Ann", lemma, :mark(:assertion), ms: 5000)
  reading
}

test "an entry from a slow clock is still replayed after what it answers" {
  var reading = with_lemma()
  act_as(edit reading, "Ann", lemma, :object("Why?"), ms: 6000)
  act_as(edit reading, "Bo", lemma, :resolve_seen("Ann 1", reading.ids_in("Ann 1")), ms: 10)
  expect reading.replay()[lemma].threads is [thread]
    and not thread.is_open()
    and thread.resolvers() == ["Bo"]
  expect reading.members() == ["Ann", "Bo"]
}

test "an objection outlives a removal that was made at the same time" {
  var ann = with_lemma(), bo = with_lemma()
  removal = each(Act.unmark_seen(ann.ids_keeping(lemma)), Act.old_unmark)
  act_as(edit ann, "Ann", lemma, removal, ms: each(1, 3))
  act_as(edit bo, "Bo", lemma, :object("Why?"), ms: 2)
  expect not ann.replay()[lemma].is_marked()

  ann.merge(bo)
  passage = ann.replay()[lemma]
  expect passage.is_marked() and passage.has_open_objection() and passage.kind == :assertion
}

type Member = ann | bo | cy
type Choice = Int where 0 <= it < 12
type Move = act(by: Member, is_on_lemma: Bool, choice: Choice) | send(from: Member, to: Member)

fn chosen_act(reading: Reading, passage: Span, choice: Choice) -> Act {
  thread = reading.replay().get(passage)?.threads.last()?.id else ""
  acts: List<Act> = [
    :mark(:step),
    :mark(:temporary),
    :unmark_seen(reading.ids_keeping(passage)),
    :old_unmark,
    :link(step),
    :unlink_seen(step, reading.ids_linking(passage, step)),
    :old_unlink(step),
    :check(Basis { kind: :step, uses: [], discharges: [] }),
    :object("Why?"),
    :reply(thread, "Because."),
    :resolve_seen(thread, reading.ids_in(thread)),
    :reopen_seen(thread, reading.ids_in(thread)),
  ]
  acts[choice]
}

test "members who work at once agree when they've swapped files" (moves: List<Move>) {
  var copies = List.filled(3, with_lemma())
  for move in moves {
    match move {
      :act(by, is_on_lemma, choice) => {
        passage = if is_on_lemma { lemma } else { step }
        act = chosen_act(copies[Int(by)], passage, choice)
        act_as(edit copies[Int(by)], by.name, passage, act)
      }
      :send(from, to) => {
        file = json.encode(copies[Int(from)])
        copies[Int(to)].merge(json.decode<Reading>(file))
      }
    }
  }

  var forward = copy copies[0], backward = copy copies[2]
  for other in copies { forward.merge(other) }
  for other in copies.reversed() { backward.merge(other) }
  expect forward.replay() == backward.replay()
  expect forward.entries.size == 1 + moves.count(move => move is :act(_, _, _))
}
