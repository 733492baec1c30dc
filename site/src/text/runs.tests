test "a mark inside another splits it in two" {
  block = draft.parse("One two three. Four five.").blocks[0]
  (outer, inner) = (Span { start: 0, end: 14 }, Span { start: 4, end: 7 })
  runs = runs_of(block, [outer, inner])
  expect runs.map(run => words.plain(run.words)) == ["One", "two", "three.", "Four five."]
  expect runs.map(run => run.opens) == [[outer], [inner], [], []]
  expect runs.map(run => run.owner)
    == [:passage(outer), :passage(inner), :passage(outer), :sentence(Span { start: 15, end: 25 })]
}
