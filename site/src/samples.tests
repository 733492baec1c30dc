// Revisions of the sample, for the tests to share.
import ./sample/sample { sample_reading }

pub fn revised_sample(words: Str, new_words: Str) -> Text {
  if not sample_reading.draft.contains(words) { panic("the sample doesn't have those words") }
  sample_reading.draft.replace(words, new_words)
}

pub const mended = revised_sample("is one term of", "appears twice in")
pub const new_12c = `Since $M$ appears twice in $(1 + 1)^{2m+1}$, we have $M \le 4^m$.`
pub const weakened = revised_sample(`then $p^r \le 2n$`, `then $p^r \le 3n$`)
pub const thanks = "We thank the referee."

// It has a new first paragraph, Lemma 3 ahead of Lemma 2, and some lines broken in other places.
pub const reordered = reorder(sample_reading.draft)

fn reorder(text: Str) -> Text {
  [second, third, fourth] =
    ["2", "3", "4"].map(n => text.find_bytes("**Lemma {n}") else 0) else panic("there are three")
  moved = text[..second] + text[third..fourth] + text[second..third] + text[fourth..]
  moved
    .replace("We follow", "{thanks}\n\nWe follow")
    .replace(", which", ",\n   which")
    .replace(`\le 4^m`, "\\le\n4^m")
    .replace("is\n$$", "is $$")
}

pub fn without_13e(text: Str) -> Text {
  text.replace(
    `A routine estimate shows that the left side exceeds the right for every $n \ge 4000$.`,
    "",
  )
}
