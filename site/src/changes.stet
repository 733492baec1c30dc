// What a revision changes.
import ./rules/reading { Reading }
import ./survey { Survey }
import ./text/draft { Draft }
import ./text/versions { Versions }
import ./text/wording { Wording }

// The version so far that has this text, however its lines are broken.
pub fn version_with(text: Str, reading: Reading) -> Int? {
  wanted = draft.respaced(text)
  ([reading.draft] + reading.revisions).find_where(other => draft.respaced(other) == wanted).map(at => at + 1)
}

pub data Forecast { unchanged: Int, waiting: Int }

// What would become of the marked passages if `revision` were taken in.
pub fn forecast(found: Survey, texts: Versions, revision: Draft) -> Forecast {
  next = Wording.of(revision)
  unchanged = found.marks.count(mark => {
    not mark.passage.needs_place and texts.latest().wording.carry(mark.span, next) is not none
  })

  Forecast { unchanged, waiting: found.marks.size - unchanged }
}

pub fn Forecast.sentence(self) -> Text {
  waiting = if @waiting == 0 { Text("none needs") } else { @waiting.with_noun("needs", "need") }
  "{@unchanged.with_noun("passage is", "passages are")} unchanged, and {waiting} a place."
}
