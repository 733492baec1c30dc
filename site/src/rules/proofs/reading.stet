part of reading

// Members who have the same entries see the same passages, in whatever order they swapped files.
pub proof fn copies_agree(ours: Reading, theirs: Reading) {
  require have_distinct_ids(ours.entries) and have_distinct_ids(theirs.entries)
  require every entry in ours.entries { theirs.entries.has(entry) }
  require every entry in theirs.entries { ours.entries.has(entry) }
  claim ours.history() == theirs.history()
  claim ours.replay() == theirs.replay()

  same_members_sorted(ours.history(), theirs.history(), (a, b) => comes_before(a, b))
}
