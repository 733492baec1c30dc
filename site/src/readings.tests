// Ways to work on a reading without the page, for the tests to share.
import ./recording { Request }
import ./rules/entries { Entry, Span }
import ./rules/reading { Reading }
import ./survey { Survey }
import ./text/versions { Versions }

pub fn texts_of(reading: Reading) -> Versions {
  Versions.of(reading.draft, revisions: reading.revisions)
}

pub fn survey_of(reading: Reading) -> Survey { Survey.of(reading, texts_of(reading)) }

// The id that `act` gives to the member's next entry.
pub fn next_id(reading: Reading, by: Str) -> Text {
  "{by} {reading.version()} {reading.entries.size}"
}

// Records the entries that the page would. `ms` is the time on the member's clock.
pub fn act(
  edit reading: Reading,
  span: Span,
  request: Request,
  by: Str = "Ada",
  ms: Int = 0,
  later: [Entry] = [],
) {
  for (origin, done) in recording.acts_for(span, request, reading, survey_of(reading)) {
    id = next_id(reading, by)
    reading.record(origin, done, id, by, Moment.from_ms(ms), later: later)
  }
}

// A file as an older build wrote it. Each act is given as its JSON, and the ids count from "0".
pub fn old_file(draft: Str, acts: [(Span, Str)]) -> Text {
  var entries = List<Text>()
  for i, (span, done) in acts {
    entries.push(
      "\{\"id\":\"{i}\",\"turn\":{i + 1},"
        + `"by":"Ann","at":"2026-11-12T18:20:00.000Z",`
        + "\"passage\":\{\"start\":{span.start},\"end\":{span.end}},\"act\":{done}}"
    )
  }

  `{"draft":"` + draft + `","entries":[` + entries.join(",") + `]}`
}
