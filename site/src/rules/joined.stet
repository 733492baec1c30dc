// Brings what was said of each passage into the version that's being read. Passages that have come
// to the same words are one passage there.
import ../text/versions { Versions }
import ./entries { Basis, Entry, Sight, Span }
import ./kinds { Kind }
import ./passage { Check, Passage, Thread }
import ./trails { Trail }

// A passage as the entries have it. `marked_at` is where it was last given a kind in the history.
pub data Strand { origin: Span, said: Passage, trail: Trail, marked_at: Int? }

// The strands that are on the same words. Its links and checks name passages by where they are now.
pub data Joined {
  strands: List<Strand>,
  needs_place: Bool,
  kind: Kind,
  name: Text,
  is_removed: Bool,
  uses: List<Span>,
  discharges: List<Span>,
  threads: List<Thread>,
  // These are only the checks that no revision has lapsed.
  checks: List<Check>,
}

pub fn Joined.has_open_objection(self) -> Bool {
  claim result == any thread in @threads { thread.unseen.size > 0 }

  @threads.any(thread => thread.is_open())
}

// A check only counts while the passage has the kind and the links that its checker saw.
pub fn Joined.is_checked(self, basis: Basis) -> Bool { @checks.any(check => check.basis == basis) }

pub fn strands_of(
  history: [Entry],
  passages: Map<Span, Passage>,
  texts: Versions,
) -> Map<Span, Strand> {
  followed = trails.trails_of(passages.keys(), texts)
  var marked_at = Map<Span, Int>()
  for at, entry in history {
    if entry.act is :mark(_) { marked_at[entry.passage] = at }
  }

  var strands = Map<Span, Strand>()
  for origin, said in passages {
    strands[origin] = Strand {
      origin,
      said,
      trail: followed[origin],
      marked_at: marked_at.get(origin),
    }
  }

  strands
}

// Every passage by where it is now, including any that have been removed.
pub fn join_all(strands: Map<Span, Strand>, texts: Versions) -> Map<Span, Joined> {
  var groups = Map<Span, List<Strand>>()
  for _, strand in strands { groups.get_or_insert(strand.trail.span, []).push(strand) }

  var joined = Map<Span, Joined>()
  for span, group in groups { joined[span] = join(span, group, strands, texts) }
  joined
}

fn join(span: Span, group: [Strand], strands: Map<Span, Strand>, texts: Versions) -> Joined {
  needs_place = texts.is_earlier(span)
  uses = group.flat_map(strand => strand.said.uses).map(base => whereabouts(base, strands))
  Joined {
    strands: copy group,
    needs_place,
    kind: (foremost(group) else panic("a passage has a strand")).kind,
    name: foremost(group.filter(strand => not strand.said.name.is_empty()))?.name else "",
    is_removed: group.all(strand => strand.said.is_removed),
    uses: uses.filter(base => base != span),
    discharges: group
      .flat_map(strand => strand.said.discharges)
      .map(base => whereabouts(base, strands)),
    threads: group.flat_map(strand => strand.said.threads),
    checks: if needs_place { [] } else { group.flat_map(strand => checks_on(strand, texts)) },
  }
}

// The one that was marked last, of those that are still marked if any is.
fn foremost(group: [Strand]) -> Passage? {
  group.max_by(strand => (not strand.said.is_removed, strand.marked_at else -1))?.said
}

fn whereabouts(origin: Span, strands: Map<Span, Strand>) -> Span {
  strands.get(origin)?.trail.span else origin
}

fn checks_on(strand: Strand, texts: Versions) -> List<Check> {
  strand.said.checks.filter_map(check => carried(check, strand, texts))
}

// The check with the passages that it saw as they now stand, unless one of them has changed.
fn carried(check: Check, strand: Strand, texts: Versions) -> Check? {
  sight = check.basis.sight else Sight { words: strand.origin, turn: 0 }
  seen_on = texts.number_of(sight.words)
  if unchanged([sight.words], seen_on, texts)?.first() != strand.trail.span { return none }
  basis = Basis {
    kind: check.basis.kind,
    uses: try unchanged(check.basis.uses, seen_on, texts),
    discharges: try unchanged(check.basis.discharges, seen_on, texts),
  }

  Check { by: check.by, basis }
}

// Where the passages of version `seen_on` now stand, in the draft's order, if all are unchanged.
fn unchanged(seen: [Span], seen_on: Int, texts: Versions) -> List<Span>? {
  var spans: List<Span> = copy seen
  for version in seen_on + 1..=texts.count() {
    for edit span in spans { span = try texts.carry(span, version) }
    spans.sort()
  }

  spans
}
