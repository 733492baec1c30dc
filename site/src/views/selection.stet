// Reads the browser's text selection as a stretch of the draft, rounded out to whole words.
import browser
import ../rules/entries { Span }

pub fn selected_span() -> Span? {
  selection = try document.get_selection()
  if selection.is_collapsed or selection.range_count == 0 { return none }

  range = selection.get_range_at(0)
  paper = try document.query_selector("#paper")
  if not paper.contains(selection.anchor_node) { return none }

  var touched = List<Element>()
  for paragraph in paper.query_selector_all("p") {
    if not range.intersects_node(paragraph) { continue }
    touched.append(paragraph.query_selector_all(".word").filter(word => takes_in(range, word)))
  }

  start = try offset_of(try touched.first(), "data-start")
  end = try offset_of(try touched.last(), "data-end")
  if start < end { Span { start, end } } else { none }
}

// A selection that stops at the very edge of a word touches it, but has none of its letters.
fn takes_in(range: Range, word: Element) -> Bool {
  if not range.intersects_node(word) { return false }

  shared = range.clone_range()
  if not word.contains(range.start_container) { shared.set_start_before(word) }
  if not word.contains(range.end_container) { shared.set_end_after(word) }
  not shared.to_string().is_empty()
}

fn offset_of(word: Element, attribute: Str) -> Size? {
  Size.of(try (try word.get_attribute(attribute)).to_int())
}

pub fn clear() { document.get_selection()?.remove_all_ranges() }
