// The ticket's cases, worked through the rules. views/changes.tests has them on the page.
import ./recording
import ./rules/entries { Act, Span }
import ./rules/reading { Reading }
import ./sample/sample { sample_reading }
import ./samples { mended, reordered, revised_sample }
import ./survey { Mark, Survey }
import ./text/versions { Versions }

fn texts_of(reading: Reading) -> Versions {
  Versions.of(reading.draft, revisions: reading.revisions)
}

fn survey_of(reading: Reading) -> Survey { Survey.of(reading, texts_of(reading)) }

fn with_revision(reading: Reading, text: Str) -> Reading {
  Reading { ..reading, revisions: reading.revisions + [Text(text)] }
}

fn mark_at(reading: Reading, address: Str) -> Mark {
  survey_of(reading).marks.first_where(mark => mark.address == address)
    else panic("no passage is {address}")
}

fn verdicts(reading: Reading, addresses: [Str]) -> List<Text> {
  addresses.map(address => survey_of(reading).verdict(mark_at(reading, address)))
}

fn waiting(reading: Reading) -> List<Text> {
  survey_of(reading).marks.filter(mark => mark.passage.needs_place).map(mark => mark.address)
}

fn doubts(reading: Reading) -> List<Text> {
  found = survey_of(reading)
  found.doubts.map(doubt => found.marks[doubt.passage].address)
}

// Some words of the reading's own version.
fn words(reading: Reading, quote: Str) -> Span {
  source = reading.revisions.last() else reading.draft
  start = texts_of(reading).latest().start + (source.find_bytes(quote) else panic("no such words"))
  Span { start, end: start + quote.size }
}

fn act(edit reading: Reading, span: Span, done: Act, by: Str = "Ada") {
  for (origin, recorded) in recording.acts_for(span, done, reading, survey_of(reading)) {
    id = "{by} {reading.version()} {reading.entries.size}"
    reading.record(origin, recorded, id, by, Moment.from_ms(0))
  }
}

fn act_on(edit reading: Reading, address: Str, done: Act, by: Str = "Ada") {
  span = mark_at(reading, address).span
  act(edit reading, span, done, by: by)
}

fn check(edit reading: Reading, address: Str, by: Str = "Ada") {
  basis = mark_at(reading, address).basis
  act_on(edit reading, address, :check(basis), by: by)
}

fn resolve(edit reading: Reading, address: Str) {
  for thread in mark_at(reading, address).passage.threads {
    seen = reading.ids_in(thread.id)
    act_on(edit reading, address, :resolve_seen(thread.id, seen))
  }
}

test "a reworded passage needs a place, comes last, and still holds up all that it did" {
  revised = with_revision(sample_reading, mended)
  found = survey_of(revised)
  expect found.marks.size == 38 and found.marks[37].address == "earlier 12c"
  expect waiting(revised) == ["earlier 12c"] and doubts(revised) == ["earlier 12c", "13e", "23b"]
  expect found.reach_of(found.marks[37]) == "Holds up 8 passages (3 claims)"
  expect verdicts(revised, ["5a", "7a"]) == ["Settled", "Settled"]
  expect mark_at(revised, "12d").outdated_checkers() == ["Sophie"]
  expect mark_at(revised, "12e").checkers() == ["Sophie"]
}

test "passages that have only moved have the standings that they had" {
  (before, revised) = (survey_of(sample_reading), with_revision(sample_reading, reordered))
  after = survey_of(revised)
  expect after.marks.size == 38 and waiting(revised).is_empty()
  for mark in after.marks {
    was = before.find(mark.passage.strands[0].origin) else panic("it wasn't marked")
    expect (mark.standing, mark.title, mark.checkers()) == (was.standing, was.title, was.checkers())
  }

  expect mark_at(revised, "10a").title == "Lemma 2" and doubts(revised) == ["13c", "14e", "24b"]
}

test "a repeated sentence stays in its paragraph, unless that has changed too" {
  repeated = sample_reading.draft + "\nThat term is $2 - 2 = 0$."
  revised = with_revision(sample_reading, repeated)
  expect waiting(revised).is_empty()
    and mark_at(revised, "9a").basis.uses == [mark_at(revised, "10b").span]

  both = with_revision(sample_reading, repeated.replace("survives", "remains"))
  expect waiting(both) == ["earlier 10a", "earlier 10b"]
    and verdicts(both, ["9a"]) == ["Not checked"]
}

test "loops and temporary assumptions pass through a passage that needs a place" {
  text = revised_sample("only multiple", "sole multiple").replace("for the moment", "for now")
  revised = with_revision(sample_reading, text)
  expect waiting(revised) == ["earlier 21a", "earlier 23a"]
  expect survey_of(revised).loops[0].size == 4
  expect verdicts(revised, ["18a", "22a"])
    == ["Circular", "Rests on a doubt, supposing earlier 23a"]
}

test "a reworded assumption lapses the check of the step that discharges it" {
  revised = with_revision(sample_reading, revised_sample("Suppose inductively", "Suppose"))
  expect mark_at(revised, "12e").outdated_checkers() == ["Sophie"]
  expect mark_at(revised, "12e").basis.discharges == [mark_at(revised, "earlier 12a").span]
}

test "one that needs a place goes on needing it, even if its words come back" {
  second = with_revision(sample_reading, mended)
  third = with_revision(second, revised_sample("A routine", "An easy"))
  expect waiting(third) == ["earlier 12c (version 1)", "earlier 13e"]
  expect doubts(third) == ["earlier 12c (version 1)", "earlier 13e", "23b"]
}

test "an unchanged passage keeps its primes, even after a removed one" {
  var first = copy sample_reading
  act(edit first, words(first, "Each term"), :mark(:step))
  act(edit first, words(first, "vanishes once"), :mark(:step))
  act(edit first, words(first, "Each term"), :unmark)
  revised = with_revision(first, reordered)
  expect mark_at(revised, "11b′′").span == words(revised, "vanishes once")
}

const weakened = revised_sample(`then $p^r \le 2n$`, `then $p^r \le 3n$`)

test "a passage that needs a place can't be checked, though one that uses it can" {
  var revised = with_revision(sample_reading, weakened)
  expect verdicts(revised, ["earlier 7a", "13c", "8b"]) == ["Not checked", "Not checked", "Settled"]
  check(edit revised, "earlier 7a")
  check(edit revised, "13c")
  expect verdicts(revised, ["earlier 7a", "13c"]) == ["Not checked", "Waiting on checks"]

  // The lemma isn't unchanged in the next revision either.
  third = with_revision(revised, "{weakened}\n{samples.thanks}")
  expect mark_at(third, "13c").outdated_checkers() == ["Carl", "Ada"]
}

test "a passage that was cut can be removed once its objections are resolved" {
  cut = revised_sample("We also take $n$ to be even, which simplifies the estimates.", "")
  var revised = with_revision(sample_reading, samples.without_13e(cut))
  expect waiting(revised) == ["earlier 3b", "earlier 13e"]
  act_on(edit revised, "earlier 3b", :unmark)
  act_on(edit revised, "earlier 13e", :unmark)
  expect waiting(revised) == ["earlier 13e"] and survey_of(revised).unused.is_empty()

  resolve(edit revised, "earlier 13e")
  act_on(edit revised, "earlier 13e", :unmark)
  expect doubts(revised) == ["12c", "23b"]
    and mark_at(revised, "13e").outdated_checkers() == ["Carl"]
  expect revised.up_to(1) == sample_reading
}

test "work on an unchanged passage is the same work, whichever version it's done on" {
  var first = copy sample_reading, revised = with_revision(sample_reading, reordered)
  act_on(edit revised, "10a", :unlink(mark_at(revised, "11b").span))
  act_on(edit revised, "10a", :link(mark_at(revised, "11a").span))
  check(edit revised, "10a")
  expect mark_at(revised, "10a").checkers() == ["Ada"]

  act_on(edit first, "8a", :object("Why?"), by: "Bo")
  revised.merge(first)
  expect verdicts(revised, ["10a", "11a"]) == ["Rests on a doubt", "Objected to"]
  expect survey_of(revised).marks.size == 38 and revised.up_to(1) == first
}

test "words that are marked on two versions apart are one passage" {
  var first = copy sample_reading, revised = with_revision(sample_reading, reordered)
  act(edit first, words(first, "Two classical"), :mark(:step), by: "Bo")
  act_on(edit first, "4a", :link(mark_at(first, "3a").span), by: "Bo")
  act(edit revised, words(revised, "Two classical"), :mark(:step))
  act_on(edit revised, "5a", :object("Which?"))
  revised.merge(first)
  expect survey_of(revised).marks.size == 39 and verdicts(revised, ["5a"]) == ["Objected to"]
  expect mark_at(revised, "5a").basis.uses == [mark_at(revised, "4a").span]

  act_on(edit revised, "5a", :unlink(mark_at(revised, "4a").span))
  resolve(edit revised, "5a")
  expect mark_at(revised, "5a").basis.uses.is_empty()
  act_on(edit revised, "5a", :unmark)
  expect survey_of(revised).marks.size == 38
}
