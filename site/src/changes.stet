// What a revision changes.
import ./rules/reading { Reading }
import ./survey { Mark, Survey }
import ./text/draft { Draft }
import ./text/versions { Versions }
import ./text/wording { Wording }

// The version so far that has this text, however its lines are broken.
pub fn version_with(text: Str, reading: Reading) -> Int? {
  wanted = draft.respaced(text)
  ([reading.draft] + reading.revisions).find_where(other => draft.respaced(other) == wanted).map(at => at + 1)
}

pub data Forecast { unchanged: Int, waiting: Int }

// What would become of the marked passages if `revision` were taken in.
pub fn forecast(found: Survey, texts: Versions, revision: Draft) -> Forecast {
  next = Wording.of(revision)
  unchanged = found.marks.count(mark => {
    not mark.passage.needs_place and texts.latest().wording.carry(mark.span, next) is not none
  })

  Forecast { unchanged, waiting: found.marks.size - unchanged }
}

pub fn Forecast.sentence(self) -> Text {
  waiting = if @waiting == 0 { Text("none needs") } else { @waiting.with_noun("needs", "need") }
  "{@unchanged.with_noun("passage is", "passages are")} unchanged, and {waiting} a place."
}

// For a passage that needs a place.
pub fn note_on_earlier(mark: Mark, texts: Versions) -> Text {
  "Its words are from the earlier version {texts.number_of(mark.span)}, and it needs a place in this one."
}

// Such as "7a in version 1", for each other address that the passage has had.
pub fn former_addresses(mark: Mark, found: Survey) -> List<Text> {
  var last_used = Map<Text, Int>()
  for strand in mark.passage.strands {
    for at, place in strand.trail.places {
      address = found.addresses[place else continue]
      if address != found.addresses[mark.span] { last_used[address] = at + 1 }
    }
  }

  last_used.map((address, version) => "{address} in version {version}")
}
