// Follows a passage from the version that it was first marked in, through each later one.
import ../text/versions { Versions }
import ./entries { Entry, Span, overlap }

// A placing that took a passage to other words. `from` is the place that it had before `version`.
pub data Move { from: Span, version: Int, turn: Size }

pub data Trail {
  // Its latest place. That's in an earlier version while it needs a place.
  span: Span,
  // Its place in each version, if it had one there.
  places: List<Span?> = [],
  last_move: Move? = none,
}

// It moves all that came into its version on the words `from`, since those were one passage.
pub data Placing { from: Span, to: Span, turn: Size }

// Entries name a passage by its origin, the words that it was first marked on.
pub fn trails_of(origins: [Span], history: [Entry], texts: Versions) -> Map<Span, Trail> {
  claim every origin: Span { result.has(origin) == origins.has(origin) }
  claim every origin, trail in result { is_no_guess(origin, trail, history, texts) }
  claim if texts.count() == 1 {
    every origin, trail in result { trail.span == origin and trail.last_move is none }
  }

  var trails = Map.of(origins, origin => (origin, Trail { span: origin }))
  for version in 1..texts.count() + 1 {
    invariant every origin: Span { trails.has(origin) == origins.has(origin) }
    invariant every origin, trail in trails { is_no_guess(origin, trail, history, texts) }
    invariant if texts.count() == 1 {
      every origin, trail in trails { trail.span == origin and trail.last_move is none }
    }

    placings = history.filter_map(entry => placing_by(entry, version, trails))
    for _, edit trail in trails { trail.enter(version, placings, texts) }
  }

  trails
}

// A passage has the words that it was marked on, or else some that a member placed a passage on.
pub spec fn is_no_guess(origin: Span, trail: Trail, history: [Entry], texts: Versions) -> Bool {
  texts.wording_of(trail.span) == texts.wording_of(origin) or any entry in history {
    entry.act is :place(to) and texts.wording_of(trail.span) == texts.wording_of(to)
  }
}

// The trails have to reach the version before.
pub fn placing_by(entry: Entry, version: Int, trails: Map<Span, Trail>) -> Placing? {
  claim if result is some(placing) {
    entry.act == :place(placing.to) and entry.version == version and version > 1
  }

  :place(to) = entry.act else return none
  if entry.version != version { return none }
  from = try trails[entry.passage].places[..version - 1].filter_map(place => place).last()
  Placing { from, to, turn: entry.turn }
}

fn Trail.enter(edit self, version: Int, placings: [Placing], texts: Versions) {
  // The last placing stands. With none, it goes to its words if they're unchanged, or else it
  // needs a place.
  claim @span == match placings.last_where(placing => placing.from == old @span) {
    some(placing) => placing.to
    none => texts.carry(old @span, version) else old @span
  }

  claim if placings.is_empty() { @last_move == old @last_move }

  from = copy @span
  @span = texts.carry(from, version) else from
  for placing in placings {
    if placing.from == from and placing.to != @span {
      (@span, @last_move) = (placing.to, Move { from, version, turn: placing.turn })
    }
  }

  @places.push(if texts.number_of(@span) == version { @span } else { none })
}

// The version and the turn since which no placing has moved it.
pub fn Trail.still_since(self) -> (Int, Int) {
  if @last_move is some(move) { (move.version, move.turn) } else { (0, 0) }
}

// Whether they shared a word in the last version where both had a place.
pub fn Trail.meets(self, other: Trail) -> Bool {
  claim result == any at, place in @places {
    place is some(ours)
      and other.places.get(at) is some(some(theirs))
      and max(ours.start, theirs.start) < min(ours.end, theirs.end)
      and every later in at + 1..@places.size {
        @places[later] is none or other.places[later] is none
      }
  }

  for at, place in reverse @places {
    if place is some(ours) and other.places[at] is some(theirs) { return overlap(ours, theirs) }
  }

  false
}
