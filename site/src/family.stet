// The versions of one draft that a browser keeps. Each is a reading of its own, under its own key,
// so that removing one leaves the others as they are.
import ./rules/entries { Entry }
import ./rules/reading { Reading }

// `kept` has what was saved under each key. The readings all have the same first draft.
pub data Family { kept: Map<Text, Reading> }

// A version, with all the work on the earlier ones, even what was done after it was taken in.
pub fn Family.reading(self, key: Str) -> Reading {
  claim result.draft == @kept[key].draft and result.revisions == @kept[key].revisions
  claim every entry: Entry {
    result.entries.has(entry)
      == any _, other in @kept { other.leads_to(@kept[key]) and other.entries.has(entry) }
  }

  own = @kept[key]
  earlier = @kept.values().filter(other => other.leads_to(own))

  // Two tabs may have merged the same file.
  Reading { ..own, entries: Set.of(earlier.flat_map(other => other.entries)).keys() }
}

// The keys of the other versions that come from this one.
pub fn Family.later_than(self, key: Str) -> List<Text> {
  @kept.keys().filter(other => other != key and @kept[key].leads_to(@kept[other]))
}

// The version that a revision of this one would follow.
pub fn Family.latest_from(self, key: Str) -> Text {
  @later_than(key).max_by(other => @kept[other].version()) else key
}

// What each later version has to save for itself before this one is removed.
pub fn Family.bequests(self, key: Str) -> Map<Text, List<Entry>> {
  Map.of(@later_than(key), other => {
    known = Set.of(@kept[other].entries)
    (other, @kept[key].entries.filter(entry => not known.has(entry)))
  })
}

// What a file adds to each version that's here. It fails if the file clashes with any of them.
pub fn Family.shares_of(self, theirs: Reading) -> Map<Text, List<Entry>> {
  var shares = Map<Text, List<Entry>>()
  for key, _ in @kept {
    var ours = @reading(key)
    count_before = ours.entries.size
    ours.merge(in_common(theirs, ours))
    shares[key] = ours.entries[count_before..]
  }

  shares
}

// A version that's new here starts with the work on it that the others hold, or what it showed
// would depend on which file came first.
pub fn Family.filled_in(self, take newcomer: Reading) -> Reading {
  for _, ours in @kept { newcomer.merge(in_common(ours, newcomer)) }
  newcomer
}

pub fn Family.key_of(self, wanted: Reading) -> Text? {
  @kept.keys().first_where(key => @kept[key].revisions == wanted.revisions)
}

// The latest version in `reading` that leads to `other` too.
fn in_common(reading: Reading, other: Reading) -> Reading {
  var shared = 0
  while reading.revisions.get(shared) is some(text) and other.revisions.get(shared) == text {
    shared += 1
  }

  reading.up_to(1 + shared)
}
