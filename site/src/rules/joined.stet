// Brings what was said of each passage into the version that's being read. Passages that have come
// to the same words are one passage there.
import ../text/versions { Versions }
import ./entries { Basis, Entry, Sight, Span }
import ./kinds { Kind }
import ./passage { Check, Passage, Thread }
import ./trails { Trail }

// A passage as the entries have it. `marked_at` is where it was last given a kind in the history.
pub data Strand { origin: Span, said: Passage, trail: Trail, marked_at: Int? }

// The strands that are on the same words. Its links and checks name passages by where they are now.
pub data Joined {
  strands: List<Strand>,
  needs_place: Bool,
  kind: Kind,
  name: Text,
  is_removed: Bool,
  uses: List<Span>,
  discharges: List<Span>,
  threads: List<Thread>,
  // These are only the checks that no revision or placing has lapsed.
  checks: List<Check>,
}

pub fn Joined.has_open_objection(self) -> Bool {
  claim result == any thread in @threads { thread.unseen.size > 0 }

  @threads.any(thread => thread.is_open())
}

// A check only counts while the passage has the kind and the links that its checker saw.
pub fn Joined.is_checked(self, basis: Basis) -> Bool { @checks.any(check => check.basis == basis) }

pub fn strands_of(
  history: [Entry],
  passages: Map<Span, Passage>,
  followed: Map<Span, Trail>,
) -> Map<Span, Strand> {
  var marked_at = Map<Span, Int>()
  for at, entry in history {
    if entry.act is :mark(_) { marked_at[entry.passage] = at }
  }

  var strands = Map<Span, Strand>()
  for origin, said in passages {
    strands[origin] = Strand {
      origin,
      said,
      trail: followed[origin],
      marked_at: marked_at.get(origin),
    }
  }

  strands
}

// The strands by where they are now.
type Groups = Map<Span, List<Strand>>

// Every passage by where it is now, including any that have been removed.
pub fn join_all(strands: Map<Span, Strand>, texts: Versions) -> Map<Span, Joined> {
  var groups = Map<Span, List<Strand>>()
  for _, strand in strands { groups.get_or_insert(strand.trail.span, []).push(strand) }

  var joined = Map<Span, Joined>()
  for span, group in groups { joined[span] = join(span, group, strands, groups, texts) }
  joined
}

fn join(
  span: Span,
  group: [Strand],
  strands: Map<Span, Strand>,
  groups: Groups,
  texts: Versions,
) -> Joined {
  needs_place = texts.is_earlier(span)
  uses = group.flat_map(strand => strand.said.uses).map(base => whereabouts(base, strands))
  checks = group.flat_map(strand => {
    strand.said.checks.filter_map(check => carried(check, strand.origin, span, groups, texts))
  })

  Joined {
    strands: copy group,
    needs_place,
    kind: (foremost(group) else panic("a passage has a strand")).kind,
    name: foremost(group.filter(strand => not strand.said.name.is_empty()))?.name else "",
    is_removed: group.all(strand => strand.said.is_removed),
    uses: uses.filter(base => base != span),
    discharges: group
      .flat_map(strand => strand.said.discharges)
      .map(base => whereabouts(base, strands)),
    threads: group.flat_map(strand => strand.said.threads),
    checks: if needs_place { [] } else { checks },
  }
}

// The one that was marked last, of those that are still marked if any is.
fn foremost(group: [Strand]) -> Passage? {
  group.max_by(strand => (not strand.said.is_removed, strand.marked_at else -1))?.said
}

fn whereabouts(origin: Span, strands: Map<Span, Strand>) -> Span {
  strands.get(origin)?.trail.span else origin
}

// The check with the passages that it saw as they now stand, unless one of them has changed.
fn carried(check: Check, origin: Span, span: Span, groups: Groups, texts: Versions) -> Check? {
  sight = check.basis.sight else Sight { words: origin, turn: 0 }
  if still_there(sight.words, sight, groups, texts) != span { return none }
  basis = Basis {
    kind: check.basis.kind,
    uses: try all_still_there(check.basis.uses, sight, groups, texts),
    discharges: try all_still_there(check.basis.discharges, sight, groups, texts),
    sight: none,
  }

  Check { by: check.by, basis }
}

// A revision may have changed their order.
fn all_still_there(seen: [Span], sight: Sight, groups: Groups, texts: Versions) -> List<Span>? {
  found = seen.filter_map(span => still_there(span, sight, groups, texts))
  if found.size < seen.size { return none }
  if texts.is_earlier(sight.words) { found.sorted() } else { found }
}

// Where a passage that a checker saw now stands, if each revision since has left it unchanged, and
// no placing has moved it.
fn still_there(seen: Span, sight: Sight, groups: Groups, texts: Versions) -> Span? {
  seen_on = texts.number_of(sight.words)
  var span = seen
  for version in seen_on + 1..=texts.count() { span = try texts.carry(span, version) }

  group = try groups.get(span)
  if group.any(strand => strand.trail.still_since() <= (seen_on, sight.turn)) { span } else { none }
}
