part of circle_file

// The page accepts its own file, with nothing changed, just when the reading is sound.
pub proof fn reads_back(shared: Reading) {
  claim if write(shared) returns file {
    if read(file) returns found {
      (found == shared) == is_sound(shared, draft.parse(shared.draft))
    }
  }
}

// A sound reading is still sound after any file that's accepted has been merged into it, or
// refused.
pub fn survives_merge(take ours: Reading, theirs: Reading, text: Draft) -> Bool {
  require theirs.draft == ours.draft and is_sound(ours, text) and is_sound(theirs, text)
  claim result

  ours.merge(theirs) catch _ {}
  is_sound(ours, text)
}
