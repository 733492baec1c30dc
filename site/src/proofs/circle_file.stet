part of circle_file

// The page accepts its own file, with nothing changed, just when the reading is sound.
pub proof fn reads_back(shared: Reading) {
  claim if write(shared) returns file {
    if read(file) returns found {
      (found == shared) == is_sound(shared, Versions.of(shared.draft, revisions: shared.revisions))
    }
  }
}

// A sound reading is still sound after any file that's accepted has been merged into it, or
// refused.
pub fn survives_merge(take ours: Reading, theirs: Reading, texts: Versions) -> Bool {
  require theirs.leads_to(ours) and is_sound(ours, texts) and is_sound(theirs, texts)
  claim result

  ours.merge(theirs) catch _ {}
  is_sound(ours, texts)
}

// It's also still sound after any act on whole words, if the act is given a new id.
pub fn survives_record(take ours: Reading, done: Entry, later: [Entry], texts: Versions) -> Bool {
  require is_sound(ours, texts) and ours.entries.all(entry => entry.id != done.id)
  require texts.count() == ours.version() and done.version == ours.version()
  claim if fits(done, texts) { result }

  ours.record(done.passage, done.act, done.id, done.by, done.at, later: later)
  is_sound(ours, texts)
}
