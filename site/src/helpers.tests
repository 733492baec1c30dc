// Steps and questions that the page tests share.
import test_tabs { BrowserTab, css }

// The addresses of the passages that the draft shows in this tone.
pub fn toned(tab: BrowserTab, tone: Str) -> Text {
  tab.texts(css("#paper .tag[data-tone={tone}]")).join(" ")
}

pub fn select(tab: BrowserTab, address: Str) { tab.click("Passage {address}") }

// A word of one of the draft's paragraphs.
pub fn word(paragraph: Int, text: Str) -> Text {
  css("#paper p[data-number='{paragraph}'] .word", text: text)
}

// Starts a draft, and answers the question that a guest is then asked.
pub fn start_draft(tab: BrowserTab, text: Str, as_member: Str) {
  tab.click("New draft")
  tab.paste("The draft’s text", text)
  tab.click("Begin reading")
  tab.type("Your name", as_member)
  tab.click("Join the circle")
}

pub fn merge_file(tab: BrowserTab, contents: [u8]) {
  tab.add_file("theirs.json", "application/json", contents)
  tab.click("Share")
  tab.drop_files(css(".drop-zone"), ["theirs.json"])
}
