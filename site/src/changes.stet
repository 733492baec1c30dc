// What a revision changes.
import unicode
import ./rules/entries { Span }
import ./rules/reading { Reading }
import ./survey { Mark, Survey }
import ./text/draft { Draft }
import ./text/versions { Versions }
import ./text/wording { Wording }
import ./text/words { Word }

// The version so far that has this text, however its lines are broken.
pub fn version_with(text: Str, reading: Reading) -> Int? {
  wanted = draft.respaced(text)
  ([reading.draft] + reading.revisions)
    .find_where(other => draft.respaced(other) == wanted)
    .map(at => at + 1)
}

pub data Forecast { unchanged: Int, needing_a_place: Int }

// What would become of the marked passages if `revision` were taken in.
pub fn forecast(found: Survey, texts: Versions, revision: Draft) -> Forecast {
  next = Wording.of(revision)
  unchanged = found.marks.count(mark => {
    not mark.passage.needs_place and texts.latest().wording.carry(mark.span, next) is not none
  })

  Forecast { unchanged, needing_a_place: found.marks.size - unchanged }
}

pub fn Forecast.sentence(self) -> Text {
  others = if @needing_a_place == 0 {
    Text("none needs")
  } else {
    @needing_a_place.with_noun("needs", "need")
  }

  "{@unchanged.with_noun("passage is", "passages are")} unchanged, and {others} a place."
}

// For a passage that needs a place.
pub fn note_on_earlier(mark: Mark, texts: Versions) -> Text {
  "Its words are from the earlier version {texts.number_of(mark.span)}, and it needs a place in this one."
}

// Such as "7a in version 1", for each other address that the passage has had.
pub fn former_addresses(mark: Mark, found: Survey) -> List<Text> {
  var last_used = Map<Text, Int>()
  for strand in mark.passage.strands {
    for at, place in strand.trail.places {
      address = found.addresses[place else continue]
      if address != found.addresses[mark.span] { last_used[address] = at + 1 }
    }
  }

  last_used.map((address, version) => "{address} in version {version}")
}

// A new or reworded sentence, and the different words in it.
pub data Sentence { key span: Span, vocabulary: Set<Text> }

// Those that nobody has marked. They're new since the version before, or since the oldest that
// has a passage that needs a place, whose sentence may have been reworded a revision ago.
pub fn new_sentences(found: Survey, texts: Versions) -> List<Sentence> {
  if texts.count() == 1 { return [] }
  since =
    found.needing_a_place().map(mark => texts.number_of(mark.span)).min() else texts.count() - 1

  var old_ones = texts.all[since - 1].text.sentences()
  for version in since + 1..=texts.count() {
    old_ones = old_ones.filter_map(span => texts.carry(span, version))
  }

  unchanged = Set.of(old_ones)
  reworded = found.unmarked_sentences(texts.latest().text).filter(span => not unchanged.has(span))
  reworded.map(span => Sentence { span, vocabulary: vocabulary_of(texts.words_in(span)) })
}

// The sentence that shares the most words with the passage, if any does, and the earliest in a tie.
pub fn offer_for(passage: [Word], sentences: [Sentence]) -> Span? {
  wanted = vocabulary_of(passage).keys()
  var best: Span? = none, most = 0
  for sentence in sentences {
    shared = wanted.count(word => sentence.vocabulary.has(word))
    if shared > most { (best, most) = (sentence.span, shared) }
  }

  best
}

// Capitals and punctuation only matter inside a formula.
fn vocabulary_of(passage: [Word]) -> Set<Text> {
  bare = passage.map(word => {
    word.pieces
      .map(piece => match piece {
        :text(text, _) => letters_of(unicode.lower(text))
        :math(source, _, _) => "${source}$"
      })
      .join("")
  })

  Set.of(bare.filter(word => not word.is_empty()))
}

fn letters_of(text: Str) -> Text {
  var letters = ""
  for char in text.chars {
    if unicode.is_letter(char) or char.is_digit() { letters.push_char(char) }
  }

  letters
}
