part of circle_file

// The page accepts its own file, with nothing changed, just when the reading is sound.
pub proof fn reads_back(shared: Reading) {
  claim if write(shared) returns file {
    if read(file) returns found {
      (found == shared) == is_sound(shared, draft.parse(shared.draft))
    }
  }
}

// A sound reading is still sound after any file that's accepted has been merged into it, or
// refused.
pub fn survives_merge(take ours: Reading, theirs: Reading, text: Draft) -> Bool {
  require theirs.draft == ours.draft and is_sound(ours, text) and is_sound(theirs, text)
  claim result

  ours.merge(theirs) catch _ {}
  is_sound(ours, text)
}

// It's also still sound after any act on whole words, if the act is given a new id.
pub fn survives_record(take ours: Reading, done: Entry, text: Draft) -> Bool {
  require is_sound(ours, text) and ours.entries.all(entry => entry.id != done.id)
  claim if is_whole_words(done.passage, text) { result }

  ours.record(done.passage, done.act, done.id, done.by, done.at)
  is_sound(ours, text)
}
