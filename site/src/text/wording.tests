// Takes the words in ‹ › of the first text to the second, and returns that with them in ‹ ›.
fn carried(marked: Str, after: Str) -> Text? {
  before = marked.replace("‹", "").replace("›", "")
  start = marked.find_bytes("‹") else panic("nothing is marked")
  end = (marked.find_bytes("›") else panic("nothing is marked")) - "‹".size
  next = Wording.of(draft.parse(after))
  found = try Wording.of(draft.parse(before)).carry(Span { start, end }, next)
  "{after[..found.start]}‹{after[found.start..found.end]}›{after[found.end..]}"
}

test "an unchanged passage goes to its words, wherever they've moved" {
  expect carried("One. ‹Two three.›", "New.\n\nTwo\n  three. One.")
    == "New.\n\n‹Two\n  three.› One."
  expect carried("One. Two ‹three› four.", "Two three four.") == "Two ‹three› four."
  expect carried("So ‹so› so.", "New. So so so.") == "New. So ‹so› so."
  expect carried("‹So $a + b$.›", "So \\(a\n+  b\\).") == "‹So \\(a\n+  b\\).›"
  expect carried("‹It is *not* so.›", "It is not so.") == "‹It is not so.›"
}

test "any change to a sentence that it touches leaves a passage without a place" {
  expect carried("Two ‹three› four.", "Two three five.") is none
  expect carried("Two ‹three› four.", "Two three, four.") is none
  expect carried("‹So $a < b$.›", "So $a > b$.") is none
  expect carried("‹So it is.›", "So it is. and more.") is none
  expect carried("‹So it is.›", "# So it is.\n\nOther.") is none
}

test "a repeated sentence is only found by its paragraph" {
  expect carried("One. ‹Two.›", "Two.\n\nOne. Two.") == "Two.\n\nOne. ‹Two.›"
  expect carried("Two. ‹Two.›", "New.\n\nTwo. Two.") == "New.\n\nTwo. ‹Two.›"
  expect carried("One. ‹Two.›", "Once. Two.\n\nTwo.") is none
  expect carried("One. ‹Two.›\n\nThree. Two.", "Three. Two.") is none
  expect carried("One. ‹Two.›", "One. Two.\n\nOne. Two.") is none
  expect carried("‹Two.›\n\nTwo.", "Two.") is none
}

test "several sentences are found as one run" {
  expect carried("One ‹more. Two› more.", "Two more. One more. Two more.")
    == "Two more. One ‹more. Two› more."
  expect carried("‹One. Two.›", "One.\n\nTwo.") == "‹One.\n\nTwo.›"
  expect carried("‹One. Two.›", "One. New. Two.") is none
  expect carried("‹One. Two.›", "Two. One.") is none
  expect carried("‹One.\n\nTwo.›", "One.\n\n# New\n\nTwo.") is none
}

test "a lead or a ∎ only matters to a passage that takes it in" {
  expect carried("**Lemma 2.** ‹It is.›", "**Lemma 3.** It is.") == "**Lemma 3.** ‹It is.›"
  expect carried("‹**Lemma 2.** It is.›", "**Lemma 2.** It is. So.") == "‹**Lemma 2.** It is.› So."
  expect carried("‹**Lemma 2.**› It is.", "So.\n\n**Lemma 2.** It is.")
    == "So.\n\n‹**Lemma 2.**› It is."
  for after in ["**Lemma 3.** It is.", "It is.", "# Lemma 2.\n\nIt is."] {
    expect carried("‹**Lemma 2.** It is.›", after) is none
  }

  expect carried("‹It is. ∎›", "It is.") is none
}
