import test_tabs { BrowserTab, css, open_tab }
import ../circle_file
import ../helpers { merge_file, object_to, select, toned }
import ../rules/entries { Span }
import ../rules/reading { Reading }

with test_tabs

test "a tab whose save comes late doesn't erase what another has saved meanwhile" {
  set_time_limit(2m)
  (first, second) = (open_tab("/"), open_tab("/"))
  first.set_storage_full(true)
  object_to(first, "8b", "Why at most one?")
  first.set_storage_full(false)
  object_to(second, "8a", "Why this sum?")
  first.click("I’ve checked this")

  second.reload()
  expect toned(second, "doubted") == "8a 8b 12c 13e 23b"
}

test "work that can't be read isn't saved over" {
  tab = open_tab("/")
  tab.store_file("readings/sample", "not JSON")
  tab.reload()
  object_to(tab, "8b", "Why at most one?")
  expect tab.stored_file("readings/sample")?.text() == "not JSON"
}

const two_steps = "One step. Another step."
const sentences = [Span { start: 0, end: 9 }, Span { start: 10, end: 23 }]

fn marked_draft() -> Reading {
  var found = Reading { draft: two_steps }
  for i, span in sentences {
    found.record(span, :mark(:step), "{i}", "Ann", Moment.from_ms(0))
  }

  found
}

// The ways in which an entry reaches a saved reading.
type Way = by_hand | by_file

fn doubt(tab: BrowserTab, sentence: Int, way: Way) {
  if way is :by_hand { return object_to(tab, ["1a", "1b"][sentence], "Why?") }

  var theirs = marked_draft()
  theirs.record(sentences[sentence], :object("Why?"), "why {sentence}", "Bo", Moment.from_ms(0))
  merge_file(tab, circle_file.write(theirs))
}

test "whatever two tabs do without hearing of each other, all of it is kept, once" {
  set_time_limit(3m)
  (late_way, prompt_way) = (each(Way.all), each(Way.all))
  other_sentence = each(0, 1)
  late = open_tab("/")
  merge_file(late, circle_file.write(marked_draft()))
  late.type("Your name", "Ada")
  late.click("Join the circle")
  prompt = open_tab("/")

  late.set_storage_full(true)
  doubt(late, 0, late_way)
  late.set_storage_full(false)
  doubt(prompt, other_sentence, prompt_way)
  select(late, "1a")
  late.click("I’ve checked this")

  is_same_entry = late_way is :by_file and prompt_way is :by_file and other_sentence == 0
  prompt.reload()
  expect prompt.count(css(".doubt .message")) == if is_same_entry { 1 } else { 2 }
}

test "a sample that an older build saved whole keeps its work, and takes more" {
  var older = copy sample_reading
  older.record(older.entries[0].passage, :object("Why five?"), "old", "Bo", Moment.from_ms(0))
  tab = open_tab("/")
  tab.store_file("readings/sample", circle_file.write(older))
  tab.reload()
  object_to(tab, "8b", "Why at most one?")
  tab.reload()
  expect toned(tab, "doubted") == "3a 8b 12c 13e 23b"
}

test "once a damaged draft has been brought back from its file, the warning can be put away" {
  tab = open_tab("/")
  tab.store_file("readings/damaged", circle_file.write(marked_draft()).first_bytes(60))
  tab.reload()
  merge_file(tab, circle_file.write(marked_draft()))
  tab.click("Not now")
  expect tab.count(css(".alert button")) == 1
}

test "any damaged record is reported until it's discarded, which spares all that can be read" {
  set_time_limit(3m)
  tab = open_tab("/")
  object_to(tab, "8b", "Why at most one?")
  tab.store_file(each("readings/damaged", "readings/sample", "additions/damaged"), "not JSON")
  for (answer, warnings) in [("Cancel", 1), ("Discard", 0)] {
    tab.reload()
    tab.click(css(".alert button"))
    tab.click(answer)
    tab.reload()
    expect tab.count(css(".alert")) == warnings and toned(tab, "doubted") == "8b 12c 13e 23b"
  }
}
