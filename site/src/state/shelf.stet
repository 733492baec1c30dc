// The readings that this browser keeps, the one that's open, and who is reading it.
import page
import storage
import ../rules/entries { Act, Span }
import ../rules/reading { Reading }
import ../sample/sample { sample_reading }
import ../survey { Survey }
import ../text/draft

// The sample is only saved once someone has changed it.
const sample_key = "sample"
const guest = "Guest"

live saved = storage.records<Reading>("readings")
live saved_member = storage.slot("member", Text(guest))
pub var open_key = sample_key

pub live is_loading = @saved.is_loading
pub live member = @saved_member.value
pub live reading = @saved.all.get(@open_key) else sample_reading

// The draft is only parsed again when its text changes, and not at each new entry.
live source = @reading.draft
pub live text = draft.parse(@source)
pub live survey = Survey.of(@reading, @text)

// Signs what the member has done, and saves it.
pub fn record(passage: Span, act: Act) {
  var changed = copy @reading
  changed.record(passage, act, page.uuid(), @member, Clock.now())
  @saved.set(@open_key, changed)
}
