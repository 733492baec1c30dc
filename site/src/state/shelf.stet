// The reading that's open.
import ../sample/sample { sample_reading }
import ../survey { Survey }
import ../text/draft

pub live reading = sample_reading

// The draft is only parsed again when its text changes, and not at each new entry.
live source = @reading.draft
pub live text = draft.parse(@source)
pub live survey = Survey.of(@reading, @text)
