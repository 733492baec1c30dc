// Ways to work on a reading without the page, for the tests to share.
import ./recording { Request }
import ./rules/entries { Entry, Span }
import ./rules/reading { Reading }
import ./survey { Survey }
import ./text/versions { Versions }

pub fn texts_of(reading: Reading) -> Versions {
  Versions.of(reading.draft, revisions: reading.revisions)
}

pub fn survey_of(reading: Reading) -> Survey { Survey.of(reading, texts_of(reading)) }

// The id that `act` gives to the member's next entry.
pub fn next_id(reading: Reading, by: Str) -> Text {
  "{by} {reading.version()} {reading.entries.size}"
}

// Records the entries that the page would. `ms` is the time on the member's clock.
pub fn act(
  edit reading: Reading,
  span: Span,
  request: Request,
  by: Str = "Ada",
  ms: Int = 0,
  later: [Entry] = [],
) {
  for (origin, done) in recording.acts_for(span, request, reading, survey_of(reading)) {
    id = next_id(reading, by)
    reading.record(origin, done, id, by, Moment.from_ms(ms), later: later)
  }
}
