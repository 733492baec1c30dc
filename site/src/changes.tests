// Marks each sentence of the first text, and returns what's listed in the last and what's offered.
fn changes_in(sources: [Text]) -> (List<Text>, List<Text>) {
  texts = Versions.of(sources[0], revisions: sources[1..])
  var reading = Reading { draft: sources[0] }
  for i, span in texts.all[0].text.sentences() {
    reading.record(span, :mark(:step), "{i}", "Ann", Moment.from_ms(0))
  }

  reading.revisions = sources[1..]
  found = Survey.of(reading, texts)
  listed = new_sentences(found, texts)
  offers = found.needing_a_place().map(mark => offer_for(texts.words_in(mark.span), listed))
  (
    listed.map(sentence => words.plain(texts.words_in(sentence.span))),
    offers.map(offer => offer.map(span => texts.latest().text.address_of(span)) else "none"),
  )
}

fn offer_in(before: Str, after: Str) -> Text { changes_in([before, after]).1.join(" ") }

test offer_in {
  "One two three.", "One more. Two and three. Three."    => "1b"
  "One two three.", "Four. One more. Two more."          => "1b"  // The earliest in a tie.
  "One two three.", "Four five."                         => "none"
  "One two three.", "Two two two two. Three, and (ONE)." => "1b"
  "So $N$ is.", "Then $n$ grows. Then $N$, surely."      => "1b"
  "Stay here. Stay there.", "Stay here."                 => "none"  // An old sentence isn't offered.
}

expect changes_in(["One. Two."]) == ([], [])
expect changes_in(["One. Two.", "Two. New.\n\nOne."]) == (["New."], [])

test "a sentence stays listed through a revision only while an older passage needs a place" {
  expect changes_in(["One. Two.", "One. Two more.", "One. Two more. New."])
    == (["Two more.", "New."], ["1b"])
  expect changes_in(["One.", "One. Two more.", "One. Two more. New."]) == (["New."], [])
}
