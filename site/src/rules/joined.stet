// Brings what was said of each passage into the version that's being read. Passages that have come
// to the same words are one passage there.
import ../text/versions { Versions }
import ./carrying { have_same_words, is_faithful, is_join, is_unmoved, is_unrevised }
import ./entries { Basis, Entry, Sight, Span }
import ./kinds { Kind }
import ./said as passage { Check, Said, Thread }
import ./trails { Trail }

// One origin, with what was said of it and where it has gone. `marked_at` is where in the history
// it was last given a kind.
pub data Strand { origin: Span, said: Said, trail: Trail, marked_at: Int? }

// The strands that are on the same words. Its links and checks name passages by where they are now.
pub data Passage {
  strands: List<Strand>,
  needs_place: Bool,
  kind: Kind,
  name: Text,
  is_marked: Bool,
  uses: List<Span>,
  discharges: List<Span>,
  threads: List<Thread>,
  // These are only the checks that no revision or placing has lapsed.
  checks: List<Check>,
}

pub fn Passage.has_open_objection(self) -> Bool {
  claim result == any thread in @threads { thread.unseen.size > 0 }

  @threads.any(thread => thread.is_open())
}

// A check only counts while the passage has the kind and the links that its checker saw.
pub fn Passage.is_checked(self, basis: Basis) -> Bool { @checks.any(check => check.basis == basis) }

pub fn strands_of(
  history: [Entry],
  passages: Map<Span, Said>,
  followed: Map<Span, Trail>,
) -> Map<Span, Strand> {
  claim every origin: Span { result.has(origin) == passages.has(origin) }
  claim every origin, strand in result {
    strand.origin == origin
      and passages.get(origin) == strand.said
      and followed.get(origin) == strand.trail
  }

  var marked_at = Map<Span, Int>()
  for at, entry in history {
    if entry.act is :mark(_) { marked_at[entry.passage] = at }
  }

  var strands = Map<Span, Strand>()
  for origin, said in passages {
    strands[origin] = Strand {
      origin,
      said,
      trail: followed[origin],
      marked_at: marked_at.get(origin),
    }
  }

  strands
}

// Every passage by where it is now, including any that have been removed.
pub fn join_all(strands: Map<Span, Strand>, texts: Versions) -> Map<Span, Passage> {
  claim every _, strand in strands { result.has(strand.trail.span) }
  claim every span, passage in result { is_join(span, passage, strands, texts) }

  var joined = Map<Span, Passage>()
  for _, strand in strands {
    joined[strand.trail.span] = join(strand.trail.span, strands, texts)
  }

  joined
}

fn join(span: Span, strands: Map<Span, Strand>, texts: Versions) -> Passage {
  claim carrying.has_uses(span, result, strands)
  claim carrying.has_discharges(result, strands)
  claim carrying.has_checks(span, result, strands, texts)
  claim is_join(span, result, strands, texts)

  group = strands_at(span, strands)
  needs_place = texts.is_earlier(span)
  checks = group.flat_map(strand => {
    strand.said.checks.filter_map(check => carried(check, strand.origin, span, strands, texts))
  })

  Passage {
    strands: copy group,
    needs_place,
    kind: (foremost(group) else panic("a passage has a strand")).kind,
    name: foremost(group.filter(strand => not strand.said.name.is_empty()))?.name else "",
    is_marked: group.any(strand => strand.said.is_marked()),
    uses: used_by(group, strands).filter(base => base != span),
    discharges: whereabouts(group.flat_map(strand => strand.said.discharges), strands),
    threads: group.flat_map(strand => strand.said.threads),
    checks: if needs_place { [] } else { checks },
  }
}

// All that's on these words, whether or not it's still marked.
pub fn strands_at(span: Span, strands: Map<Span, Strand>) -> List<Strand> {
  claim every _, strand in strands {
    if strand.trail.span == span { result.has(strand) }
  }

  claim every part in result {
    part.trail.span == span and any _, strand in strands { strand == part }
  }

  var found = List<Strand>()
  for _, strand in strands {
    if strand.trail.span == span { found.push(strand) }
  }

  found
}

// The one that was marked last, of those that are still marked if any is.
fn foremost(group: [Strand]) -> Said? {
  group.max_by(strand => (strand.said.is_marked(), strand.marked_at else -1))?.said
}

// Where the base of each of the group's links is now.
fn used_by(group: [Strand], strands: Map<Span, Strand>) -> List<Span> {
  claim every part in group {
    every link in part.said.links { result.has(carrying.now_at(link.base, strands)) }
  }

  claim every base in result {
    any part in group {
      any link in part.said.links { carrying.now_at(link.base, strands) == base }
    }
  }

  whereabouts(group.flat_map(strand => strand.said.links).map(link => link.base), strands)
}

fn whereabouts(origins: [Span], strands: Map<Span, Strand>) -> List<Span> {
  claim every origin in origins { result.has(carrying.now_at(origin, strands)) }
  claim every span in result {
    any origin in origins { carrying.now_at(origin, strands) == span }
  }

  origins.map(origin => strands.get(origin)?.trail.span else origin)
}

// The check with the passages that it saw as they now stand, unless one of them has changed.
fn carried(
  check: Check,
  origin: Span,
  span: Span,
  strands: Map<Span, Strand>,
  texts: Versions,
) -> Check? {
  claim if result is some(left) { is_faithful(check, origin, left, span, texts) }
  claim if is_unrevised(check, origin, span, strands, texts) { result == check }

  sight = check.basis.sight else Sight { words: origin, turn: 0 }
  if still_there(sight.words, sight, strands, texts) != span { return none }
  basis = Basis {
    kind: check.basis.kind,
    uses: try all_still_there(check.basis.uses, sight, strands, texts),
    discharges: try all_still_there(check.basis.discharges, sight, strands, texts),
    sight: none,
  }

  Check { ..check, basis }
}

// A revision may have changed their order.
fn all_still_there(
  seen: [Span],
  sight: Sight,
  strands: Map<Span, Strand>,
  texts: Versions,
) -> List<Span>? {
  claim if result is some(now) {
    have_same_words(seen, now, texts) and if texts.count() == 1 { now == seen }
  }

  claim if texts.count() == 1 and every span in seen { is_unmoved(span, strands) } {
    result is not none
  }

  found = seen.filter_map(span => still_there(span, sight, strands, texts))
  if found.size < seen.size { return none }
  if texts.is_earlier(sight.words) { found.sorted() } else { found }
}

// Where a passage that a checker saw now stands, if each revision since has left it unchanged, and
// no placing has moved it.
fn still_there(seen: Span, sight: Sight, strands: Map<Span, Strand>, texts: Versions) -> Span? {
  claim if result is some(now) {
    texts.wording_of(now) == texts.wording_of(seen) and if texts.count() == 1 { now == seen }
  }

  claim if texts.count() == 1 and is_unmoved(seen, strands) { result is not none }

  seen_on = texts.number_of(sight.words)
  var span = seen
  for version in seen_on + 1..=texts.count() { span = try texts.carry(span, version) }

  has_stayed = strands.any((_, strand) => {
    strand.trail.span == span and strand.trail.still_since() <= (seen_on, sight.turn)
  })

  if has_stayed { span } else { none }
}
