const source = """
  # On $\\pi(x)$
  **Lemma 2.** Let $p  \\le n$ be prime, cf. G. H. Hardy. Then
  $$p \\mid n!.$$
  So 2*3*5 costs \\$30.

  *Proof.* Is it clear? It is. ∎
  """

fn span_of(quote: Str) -> Span {
  start = source.find_bytes(quote) else panic("no such quote")
  Span { start, end: start + quote.size }
}

test "a draft is split into sentences, without its leads" {
  draft = parse(source)
  expect draft.title() == "On π(x)"
  expect draft.sentences().map(span => words.plain(draft.words_in(span))) == [
    "Let p ≤ n be prime, cf. G. H. Hardy.", "Then p ∣ n!.", "So 2*3*5 costs $30.",
    "Is it clear?", "It is.",
  ]
  expect draft.sentences().map(span => draft.address_of(span)) == ["1a", "1b", "1c", "2a", "2b"]
}

test "a passage takes its name from a bold lead that it follows" {
  draft = parse(source)
  expect draft.lead_of(span_of("Let")) == "Lemma 2"
  expect draft.lead_of(span_of("Then"), from_anywhere: true) == "Lemma 2"
  expect draft.lead_of(span_of("prime")) is none and draft.lead_of(span_of("Is it")) is none
}

test "a quote has whole formulas, in the author's TeX" {
  expect words.markdown(parse(source).words_in(span_of("n$ be"))) == `$p \le n$ be`
}

expect parse("One.\r\n\r\nTwo, for $5.\r\n").sentences().size == 2
expect parse(" \n\n").blocks.is_empty() and parse("No heading").title() == "Untitled draft"

const pieces: List<Text> = ["$", "*", "**", "# ", "\n", "\n\n", " ", "é", "A.", `\[`, `\]`, "b"]

test "any text has its words in order, and any span an address" (choices: List<u8>, span: Span) {
  text = choices.map(choice => pieces[Int(choice) % pieces.size]).join("")
  draft = parse(text)
  var end = 0
  for word in draft.blocks.flat_map(block => block.words) {
    expect end <= word.span.start and word.span.end <= text.size
    end = word.span.end
  }

  _ = (draft.address_of(span), draft.lead_of(span), draft.words_in(span))
}

expect respaced("# A  title\nOne\r\n  step.\n \n\nAnother.\n")
  == "# A title\n\nOne step.\n\nAnother."

test "respacing a text keeps its blocks and their words" (choices: List<u8>) {
  text = choices.map(choice => pieces[Int(choice) % pieces.size]).join("")
  expect parse(respaced(text)).blocks.map(block => (block.number, words.markdown(block.words)))
    == parse(text).blocks.map(block => (block.number, words.markdown(block.words)))
}
