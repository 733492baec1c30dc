// Steps and questions that the page tests share.
import test_tabs { BrowserTab, css }

// The addresses of the passages that the draft shows in this tone.
pub fn toned(tab: BrowserTab, tone: Str) -> Text {
  tab.texts(css("#paper .tag[data-tone={tone}]")).join(" ")
}
