// Steps and questions that the page tests share.
import test_tabs { BrowserTab, css }
import ./sample/sample { sample_reading }

// The addresses of the passages that the draft shows in this tone.
pub fn toned(tab: BrowserTab, tone: Str) -> Text {
  tab.texts(css("#paper .tag[data-tone={tone}]")).join(" ")
}

pub fn select(tab: BrowserTab, address: Str) { tab.click("Passage {address}") }

// A word of one of the draft's paragraphs.
pub fn word(paragraph: Int, text: Str) -> Text {
  css("#paper p[data-number='{paragraph}'] .word", text: text)
}

// Marks some words of the sample as a step. The drag keeps clear of any tag on the first word.
pub fn mark_words(tab: BrowserTab, words: Str) {
  start = sample_reading.draft.find_bytes(words) else panic("the sample doesn't have those words")
  first = css("#word-{start}")
  tab.point_at(css("#paper .word[data-end='{start + words.size}']"), 11.0, 8.0)
  tab.pointer_down()
  tab.point_at(first, tab.bounding_box(first).width - 11.0, 8.0)
  tab.pointer_up()
  tab.click("Step")
}

pub fn object_to(tab: BrowserTab, address: Str, text: Str) {
  select(tab, address)
  tab.paste("Raise an objection", text)
  tab.click("Object")
}

// Starts a draft, and answers the question that a guest is then asked.
pub fn start_draft(tab: BrowserTab, text: Str, as_member: Str) {
  tab.click("New draft")
  tab.paste("The draft’s text", text)
  tab.click("Begin reading")
  tab.type("Your name", as_member)
  tab.click("Join the circle")
}

pub fn merge_file(tab: BrowserTab, contents: [u8]) {
  tab.add_file("theirs.json", "application/json", contents)
  tab.click("Share")
  tab.drop_files(css(".drop-zone"), ["theirs.json"])
}
