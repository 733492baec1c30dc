// Revisions of the sample, worked through the rules. The tests in views/ have them on the page.
import ./readings { act, survey_of, texts_of }
import ./recording { Request }
import ./rules/entries { Span }
import ./rules/reading { Reading }
import ./sample/sample { sample_reading }
import ./samples { mended, new_12c, reordered, revised_sample, weakened }
import ./survey { Mark }
import ./verdicts { reach_of, verdict_on }

fn with_revision(reading: Reading, text: Str) -> Reading {
  Reading { ..reading, revisions: reading.revisions + [Text(text)] }
}

fn mark_at(reading: Reading, address: Str) -> Mark {
  survey_of(reading).marks.first_where(mark => mark.address == address)
    else panic("no passage is {address}")
}

fn verdicts(reading: Reading, addresses: [Str]) -> List<Text> {
  addresses.map(address => verdict_on(mark_at(reading, address), survey_of(reading)))
}

fn unplaced(reading: Reading) -> List<Text> {
  survey_of(reading).needing_a_place().map(mark => mark.address)
}

fn doubts(reading: Reading) -> List<Text> {
  found = survey_of(reading)
  found.doubts.map(doubt => found.marks[doubt.passage].address)
}

// Some words of the reading's own version.
fn words(reading: Reading, quote: Str) -> Span {
  source = reading.revisions.last() else reading.draft
  start = texts_of(reading).latest().start + (source.find_bytes(quote) else panic("no such words"))
  Span { start, end: start + quote.size }
}

fn act_on(edit reading: Reading, address: Str, request: Request, by: Str = "Ada") {
  span = mark_at(reading, address).span
  act(edit reading, span, request, by: by)
}

// `origin` is the passage's address in the sample.
fn place(edit reading: Reading, origin: Str, quote: Str, by: Str = "Ada", ms: Int = 0) {
  (span, to) = (mark_at(reading.up_to(1), origin).span, words(reading, quote))
  act(edit reading, to, :place_here(span), by: by, ms: ms)
}

fn resolve(edit reading: Reading, address: Str) {
  for thread in mark_at(reading, address).passage.threads {
    act_on(edit reading, address, :resolve(thread.id))
  }
}

test "a reworded passage needs a place, comes last, and still holds up all that it did" {
  revised = with_revision(sample_reading, mended)
  found = survey_of(revised)
  expect found.marks.size == 38 and found.marks[37].address == "earlier 12c"
  expect unplaced(revised) == ["earlier 12c"] and doubts(revised) == ["earlier 12c", "13e", "23b"]
  expect reach_of(found.marks[37], found) == "Holds up 8 passages (3 claims)"
  expect verdicts(revised, ["5a", "7a"]) == ["Settled", "Settled"]
  expect mark_at(revised, "12d").lapsed_checkers() == ["Sophie"]
  expect mark_at(revised, "12e").checkers() == ["Sophie"]
}

test "passages that have only moved have the standings that they had" {
  (before, revised) = (survey_of(sample_reading), with_revision(sample_reading, reordered))
  after = survey_of(revised)
  expect after.marks.size == 38 and unplaced(revised).is_empty()
  for mark in after.marks {
    was = before.find(mark.passage.strands[0].origin) else panic("it wasn't marked")
    expect (mark.standing, mark.title, mark.checkers()) == (was.standing, was.title, was.checkers())
  }

  expect mark_at(revised, "10a").title == "Lemma 2" and doubts(revised) == ["13c", "14e", "24b"]
}

test "a repeated sentence stays in its paragraph, unless that has changed too" {
  repeated = sample_reading.draft + "\nThat term is $2 - 2 = 0$."
  revised = with_revision(sample_reading, repeated)
  expect unplaced(revised).is_empty()
    and mark_at(revised, "9a").basis.uses == [mark_at(revised, "10b").span]

  both = with_revision(sample_reading, repeated.replace("survives", "remains"))
  expect unplaced(both) == ["earlier 10a", "earlier 10b"]
    and verdicts(both, ["9a"]) == ["Not checked"]
}

test "loops and temporary assumptions pass through a passage that needs a place" {
  text = revised_sample("only multiple", "sole multiple").replace("for the moment", "for now")
  revised = with_revision(sample_reading, text)
  expect unplaced(revised) == ["earlier 21a", "earlier 23a"]
  expect survey_of(revised).loops[0].size == 4
  expect verdicts(revised, ["18a", "22a"])
    == ["Circular", "Rests on a doubt, supposing earlier 23a"]
}

test "a reworded assumption lapses the check of the step that discharges it" {
  revised = with_revision(sample_reading, revised_sample("Suppose inductively", "Suppose"))
  expect mark_at(revised, "12e").lapsed_checkers() == ["Sophie"]
  expect mark_at(revised, "12e").basis.discharges == [mark_at(revised, "earlier 12a").span]
}

test "one that needs a place goes on needing it, even if its words come back" {
  second = with_revision(sample_reading, mended)
  third = with_revision(second, revised_sample("A routine", "An easy"))
  expect unplaced(third) == ["earlier 12c (version 1)", "earlier 13e"]
  expect doubts(third) == ["earlier 12c (version 1)", "earlier 13e", "23b"]
}

test "an unchanged passage keeps its primes, even after a removed one" {
  var first = copy sample_reading
  act(edit first, words(first, "Each term"), :mark(:step))
  act(edit first, words(first, "vanishes once"), :mark(:step))
  act(edit first, words(first, "Each term"), :unmark)
  revised = with_revision(first, reordered)
  expect mark_at(revised, "11b′′").span == words(revised, "vanishes once")
}

test "a passage that needs a place can't be checked, though one that uses it can" {
  var revised = with_revision(sample_reading, weakened)
  expect verdicts(revised, ["earlier 7a", "13c", "8b"]) == ["Not checked", "Not checked", "Settled"]
  act_on(edit revised, "earlier 7a", :check)
  act_on(edit revised, "13c", :check)
  expect verdicts(revised, ["earlier 7a", "13c"]) == ["Not checked", "Waiting on checks"]

  // The lemma isn't unchanged in the next revision either.
  third = with_revision(revised, "{weakened}\n{samples.thanks}")
  expect mark_at(third, "13c").lapsed_checkers() == ["Carl", "Ada"]
}

test "a passage that was cut can be removed once its objections are resolved" {
  cut = revised_sample("We also take $n$ to be even, which simplifies the estimates.", "")
  var revised = with_revision(sample_reading, samples.without_13e(cut))
  expect unplaced(revised) == ["earlier 3b", "earlier 13e"]
  act_on(edit revised, "earlier 3b", :unmark)
  act_on(edit revised, "earlier 13e", :unmark)
  expect unplaced(revised) == ["earlier 13e"] and survey_of(revised).unused.is_empty()

  resolve(edit revised, "earlier 13e")
  act_on(edit revised, "earlier 13e", :unmark)
  expect doubts(revised) == ["12c", "23b"] and mark_at(revised, "13e").lapsed_checkers() == ["Carl"]
  expect revised.up_to(1) == sample_reading
}

test "work on an unchanged passage is the same work, whichever version it's done on" {
  var first = copy sample_reading, revised = with_revision(sample_reading, reordered)
  act_on(edit revised, "10a", :unlink(mark_at(revised, "11b").span))
  act_on(edit revised, "10a", :link(mark_at(revised, "11a").span))
  act_on(edit revised, "10a", :check)
  expect mark_at(revised, "10a").checkers() == ["Ada"]

  act_on(edit first, "8a", :object("Why?"), by: "Bo")
  revised.merge(first)
  expect verdicts(revised, ["10a", "11a"]) == ["Rests on a doubt", "Objected to"]
  expect survey_of(revised).marks.size == 38 and revised.up_to(1) == first
}

test "words that are marked on two versions apart are one passage" {
  var first = copy sample_reading, revised = with_revision(sample_reading, reordered)
  act(edit first, words(first, "Two classical"), :mark(:step), by: "Bo")
  act_on(edit first, "4a", :link(mark_at(first, "3a").span), by: "Bo")
  act(edit revised, words(revised, "Two classical"), :mark(:step))
  act_on(edit revised, "5a", :object("Which?"))
  revised.merge(first)
  expect survey_of(revised).marks.size == 39 and verdicts(revised, ["5a"]) == ["Objected to"]
  expect mark_at(revised, "5a").basis.uses == [mark_at(revised, "4a").span]

  act_on(edit revised, "5a", :unlink(mark_at(revised, "4a").span))
  resolve(edit revised, "5a")
  expect mark_at(revised, "5a").basis.uses.is_empty()
  act_on(edit revised, "5a", :unmark)
  expect survey_of(revised).marks.size == 38
}

test "a link doesn't bring back a removed mark that's on the same words, or its kind" {
  var first = copy sample_reading, revised = with_revision(sample_reading, reordered)
  act(edit first, words(first, "Two classical"), :mark(:step), by: "Bo")
  act_on(edit revised, "4b", :check)
  stray = words(revised, "Two classical")
  act(edit revised, stray, :mark(:temporary))
  act(edit revised, stray, :unmark)
  revised.merge(first)

  other = mark_at(revised, "4a").span
  (top, base) = each((stray, other), (other, stray))
  act(edit revised, top, :link(base))
  expect mark_at(revised, "5a").passage.kind == :step
  expect not survey_of(revised).strands[stray].said.is_marked()
}

test "a placed passage keeps its objection, and has to be checked again with those that use it" {
  var revised = with_revision(sample_reading, mended)
  act_on(edit revised, "12d", :check)
  place(edit revised, "12c", new_12c)
  expect unplaced(revised).is_empty() and verdicts(revised, ["12c"]) == ["Objected to"]
  resolve(edit revised, "12c")
  expect verdicts(revised, ["12c", "12d", "11a"])
    == ["Not checked", "Not checked, supposing 12a", "Waiting on checks"]
  for address in ["12c", "12d"] { act_on(edit revised, address, :check) }
  expect verdicts(revised, ["11a"]) == ["Settled"]

  third = with_revision(revised, "{samples.thanks}\n\n{mended}")
  expect verdicts(third, ["12a"]) == ["Settled"] and mark_at(third, "12a").title == "Lemma 4"
}

test "placing again lapses checks for good, unless it's on the very same words" {
  var revised = with_revision(sample_reading, mended)
  place(edit revised, "12c", new_12c)
  for address in ["12c", "12d"] { act_on(edit revised, address, :check) }
  place(edit revised, "12c", new_12c, by: "Bo")
  expect ["12c", "12d"].all(address => mark_at(revised, address).checkers() == ["Ada"])

  for quote in ["appears twice", new_12c] {
    place(edit revised, "12c", quote)
    expect mark_at(revised, "12c").span == words(revised, quote)
    expect ["12c", "12d"].all(address => mark_at(revised, address).checkers().is_empty())
  }
}

test "passages that shared a word still do, until both have a place" {
  var first = copy sample_reading
  act(edit first, words(first, "vanishes once"), :mark(:step))
  act_on(edit first, "8b′", :object("Why?"))
  var revised = with_revision(first, revised_sample("Each term", "Every term"))
  expect verdicts(revised, ["earlier 8b"]) == ["Rests on a doubt"]
  place(edit revised, "8b", "Every term")
  for address in ["8b", "7a"] { act_on(edit revised, address, :check) }
  expect verdicts(revised, ["8b", "7a"]) == ["Rests on a doubt", "Rests on a doubt"]

  // Here they never both have a place in one version.
  var third = with_revision(revised, revised_sample("Each term", "Any term"))
  place(edit third, "8b′", "vanishes once")
  expect verdicts(third, ["earlier 8b"]) == ["Rests on a doubt"]

  place(edit revised, "8b′", "vanishes once")
  expect verdicts(revised, ["8b", "7a", "8b′"]) == ["Settled", "Settled", "Objected to"]
}

test "the last placing stands, and takes along what was said meanwhile" {
  var ada = with_revision(sample_reading, mended), bo = with_revision(sample_reading, mended)
  is_adas_last = each(true, false)
  place(edit ada, "12c", new_12c, ms: if is_adas_last { 2 } else { 0 })
  act_on(edit ada, "12c", :check)
  act_on(edit ada, "12c", :object("And the rest?"))
  act_on(edit ada, "13e", :link(mark_at(ada, "12c").span))
  place(edit bo, "12c", "appears twice", by: "Bo", ms: 1)
  ada.merge(bo)
  bo.merge(ada)

  expect survey_of(ada).marks == survey_of(bo).marks and survey_of(ada).marks.size == 38
  placed = mark_at(ada, "12c")
  expect placed.span == words(ada, if is_adas_last { new_12c } else { "appears twice" })
  expect placed.checkers().is_empty() != is_adas_last and placed.passage.threads.size == 2
  expect mark_at(ada, "13e").basis.uses == [placed.span]
}

test "passages on the same words are one passage, until one is placed again" {
  var revised = with_revision(sample_reading, mended)
  cut = `A routine estimate shows that the left side exceeds the right for every $n \ge 4000$.`
  place(edit revised, "12c", cut)
  both = mark_at(revised, "13e")
  expect survey_of(revised).marks.size == 37 and both.passage.threads.size == 2
  expect both.basis.uses == [mark_at(revised, "4b").span]
  expect ["12d", "13f"].all(address => mark_at(revised, address).basis.uses.has(both.span))
  expect mark_at(revised, "13f").checkers() == ["Carl"]

  act_on(edit revised, "13e", :object("Which estimate?"))
  place(edit revised, "12c", new_12c)
  expect ["12c", "13e"].map(address => mark_at(revised, address).passage.threads.size) == [1, 2]
  expect mark_at(revised, "13e").basis.uses.is_empty()
}

test "a placing takes an address as a new mark would, and changes no other" {
  var revised = with_revision(sample_reading, mended)
  place(edit revised, "12c", new_12c)
  act(edit revised, words(revised, "appears twice"), :mark(:step))
  place(edit revised, "12c", "Splitting the product")
  expect mark_at(revised, "12c′").span == words(revised, "appears twice")
  expect mark_at(revised, "12d′").passage.threads.size == 1
}

test "a late placing on an earlier version reaches the next, unless it's been placed there" {
  var second = with_revision(sample_reading, mended)
  var third = with_revision(second, "{mended}\n{samples.thanks}"), placed = copy third
  place(edit placed, "12c", "appears twice")
  for _ in 0..2 { place(edit second, "12c", new_12c, by: "Bo") }
  act_on(edit second, "12c", :check, by: "Bo")
  third.merge(second)
  placed.merge(second)
  expect mark_at(third, "12c").span == words(third, new_12c)
  expect mark_at(third, "12c").checkers() == ["Bo"]
  expect survey_of(placed).find(words(placed, "appears twice"))?.lapsed_checkers() == ["Bo"]
}

test "checking or unchecking an earlier version leaves a member's check of a later one" {
  var first = copy sample_reading, revised = with_revision(sample_reading, mended)
  place(edit revised, "12c", new_12c)
  act_on(edit revised, "12d", :check)
  for _ in 0..3 { act_on(edit first, "12d", :check) }
  if each(true, false) { act_on(edit first, "12d", :uncheck) }
  revised.merge(first)
  expect mark_at(revised, "12d").checkers() == ["Ada"]

  act_on(edit revised, "12d", :uncheck)
  expect mark_at(revised, "12d").checkers().is_empty()
  expect mark_at(revised, "12d").lapsed_checkers() == ["Sophie"]
}
