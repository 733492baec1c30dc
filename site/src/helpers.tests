// Steps and questions that the page tests share.
import test_tabs { BrowserTab, css, open_tab }
import ./sample/sample { sample_reading }
import ./text/draft

// The addresses of the passages that the draft shows in this tone.
pub fn toned(tab: BrowserTab, tone: Str) -> Text {
  tab.texts(css("#paper .tag[data-tone={tone}]")).join(" ")
}

pub fn select(tab: BrowserTab, address: Str) { tab.click("Passage {address}") }

// The overview's tab that has this label, which a count may follow.
pub fn topic(label: Str) -> Text { css(".notes [role=tab]", showing: label) }

// Where the selected passage stands.
pub fn verdict(tab: BrowserTab) -> Text { tab.texts(css(".verdict > strong")).join(" ") }

// Selects each passage in turn.
pub fn verdicts(tab: BrowserTab, addresses: [Str]) -> List<Text> {
  addresses.map(address => {
    select(tab, address)
    verdict(tab)
  })
}

// A passage's verdict, and then each list of what's in its way.
pub fn verdict_and_reasons(tab: BrowserTab, address: Str) -> List<Text> {
  verdicts(tab, [address]) + tab.texts(css(".verdict > .reason"))
}

pub fn check(tab: BrowserTab, addresses: [Str]) {
  for address in addresses {
    select(tab, address)
    tab.click("I’ve checked this")
  }
}

// A word of one of the draft's paragraphs.
pub fn word(paragraph: Int, text: Str) -> Text {
  css("#paper p[data-number='{paragraph}'] .word", text: text)
}

// Marks some words of the sample as a step.
pub fn mark_words(tab: BrowserTab, words: Str) {
  start = sample_reading.draft.find_bytes(words) else panic("the sample doesn't have those words")
  drag_across(tab, start, start + words.size)
  tab.click("Step")
}

// Selects some words of a revision of the sample.
pub fn select_words(tab: BrowserTab, revision: Str, words: Str) {
  at = draft.respaced(revision).find_bytes(words)
    else panic("the revision doesn't have those words")
  start = sample_reading.draft.size + 1 + at
  drag_across(tab, start, start + words.size)
}

// The drag keeps clear of any tag on the first word, and of the exact middle of a letter, where
// Chromium would select nothing.
fn drag_across(tab: BrowserTab, start: Int, end: Int) {
  first = css("#word-{start}")
  tab.point_at(css("#paper .word[data-end='{end}']"), 10.0, 8.0)
  tab.pointer_down()
  tab.point_at(first, tab.bounding_box(first).width - 11.0, 8.0)
  tab.pointer_up()
}

pub fn link(tab: BrowserTab, top: Str, base: Str) {
  select(tab, top)
  tab.click("Link by clicking")
  select(tab, base)
  tab.click("Done")
}

pub fn rename(tab: BrowserTab, address: Str, name: Str) {
  select(tab, address)
  tab.type("Name", name)
  tab.press("enter")
  tab.click("Close the passage")
}

pub fn object_to(tab: BrowserTab, address: Str, text: Str) {
  select(tab, address)
  tab.paste("Raise an objection", text)
  tab.click("Object")
}

// Starts a draft, and answers the question that a guest is then asked.
pub fn start_draft(tab: BrowserTab, text: Str, as_member: Str) {
  tab.click("New draft")
  tab.paste("The draft’s text", text)
  tab.click("Begin reading")
  tab.type("Your name", as_member)
  tab.click("Join the circle")
}

// Opens the sample in a member's own browser.
pub fn open_as(name: Str) -> BrowserTab {
  tab = open_tab("/", browser: name)
  tab.click("Reading as Guest")
  tab.click("Someone else…")
  tab.type("Your name", name)
  tab.click("Join the circle")
  tab
}

pub fn choose_in_menu(tab: BrowserTab, item: Str) {
  tab.click("Drafts")
  tab.click(item)
}

// Returns what the page said of the revision beforehand.
pub fn take_in(tab: BrowserTab, text: Str) -> ignorable Text {
  choose_in_menu(tab, "Take in a revision…")
  tab.paste("The draft’s text", text)
  forecast = tab.texts(css(".forecast")).join(" ")
  tab.click("Take it in")
  forecast
}

pub fn save_file(tab: BrowserTab) {
  tab.click("Share")
  tab.click("Save the circle’s file")
  tab.click("Close")
}

pub fn send(from: BrowserTab, to: BrowserTab) {
  save_file(from)
  merge_file(to, from.downloads().last()?.body else [])
}

pub fn swap(first: BrowserTab, second: BrowserTab) {
  send(first, second)
  send(second, first)
}

pub fn merge_file(tab: BrowserTab, contents: [u8]) {
  tab.add_file("theirs.json", "application/json", contents)
  tab.click("Share")
  tab.drop_files(css(".drop-zone"), ["theirs.json"])
}
