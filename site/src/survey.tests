import ./readings { act, survey_of }
import ./rules/entries { Act }
import ./verdicts { verdict_on }

const source = "Suppose so. Then this. Hence that.\n\n**Lemma 1.** All is well."
const supposed = Span { start: 0, end: 11 }
const step = Span { start: 12, end: 22 }
const last_step = Span { start: 23, end: 34 }
const lemma = Span { start: 49, end: 61 }

fn verdicts(reading: Reading) -> List<Text> {
  survey = survey_of(reading)
  survey.marks.map(mark => "{mark.label()}: {verdict_on(mark, survey)}")
}

// A lemma rests on a step, which rests on a temporary assumption. All three are checked.
fn checked_chain() -> Reading {
  var reading = Reading { draft: source }
  act(edit reading, lemma, :mark(:assertion))
  act(edit reading, supposed, :mark(:temporary))
  act(edit reading, step, :mark(:step))
  act(edit reading, step, :link(supposed))
  act(edit reading, lemma, :link(step))
  for span in [supposed, step, lemma] { act(edit reading, span, :check) }
  reading
}

expect verdicts(checked_chain())
  == ["1a: Settled", "1b: Settled, supposing 1a", "Lemma 1 (2a): Settled, supposing 1a"]

test "a discharge has to be checked before it settles anything" {
  var reading = checked_chain()
  act(edit reading, step, :discharge(supposed))
  expect verdicts(reading)[1..] == ["1b: Not checked", "Lemma 1 (2a): Waiting on checks"]
  act(edit reading, step, :check)
  expect verdicts(reading)[1..] == ["1b: Settled", "Lemma 1 (2a): Settled"]
}

test "a passage can't use itself, or use another twice" {
  var reading = checked_chain()
  for base in [lemma, step, step] { act(edit reading, lemma, :link(base)) }
  expect survey_of(reading).find(lemma) is some(mark) and mark.basis.uses == [step]
}

test "cutting a link to a doubt doesn't settle what rested on it" {
  var reading = checked_chain()
  act(edit reading, step, :object("Why?"))
  act(edit reading, lemma, :unlink(step))
  expect verdicts(reading)[2] == "Lemma 1 (2a): Not checked"
}

test "the checks above a removed passage don't count until it's marked again" {
  var reading = checked_chain()
  act(edit reading, step, :unmark)
  expect verdicts(reading) == ["1a: Settled", "Lemma 1 (2a): Not checked"]
  act(edit reading, step, :mark(:step))
  expect verdicts(reading) == verdicts(checked_chain())
}

test "a check doesn't cover a link that someone else added meanwhile" {
  var ann = checked_chain(), bo = checked_chain()
  act(edit bo, last_step, :mark(:step), by: "Bo")
  act(edit bo, lemma, :link(last_step), by: "Bo")
  act(edit bo, last_step, :check, by: "Bo")
  for _ in 0..5 { act(edit ann, lemma, :check) }
  ann.merge(bo)
  expect verdicts(ann)[3] == "Lemma 1 (2a): Not checked, supposing 1a"
}

test "passages in one sentence are told apart by primes" {
  var reading = checked_chain()
  act(edit reading, Span { start: 17, end: 22 }, :mark(:citation))
  expect survey_of(reading).marks.map(mark => mark.address) == ["1a", "1b", "1b′", "2a"]

  act(edit reading, Span { start: 12, end: 16 }, :mark(:citation))
  expect survey_of(reading).find(step)?.address == "1b"
}

type Word = Int where 0 <= it < 4

test "whatever a member does, each passage keeps its address to itself" (
  deeds: List<(Word, Word, Act, u8)>,
) {
  words = draft.parse(source).blocks[0].words
  var reading = checked_chain(), given = Map<Span, Text>()
  for number, (one, other, done, clock) in deeds {
    span = Span { start: words[min(one, other)].span.start, end: words[max(one, other)].span.end }
    reading.record(span, done, "{number}", "Bo", Moment.from_ms(clock))
    for mark in survey_of(reading).marks {
      expect given.get_or_insert(mark.span, mark.address) == mark.address
    }
  }

  expect Set.of(given.values()).size == given.size
}
