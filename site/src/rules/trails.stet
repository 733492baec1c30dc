// Follows a passage from the version that it was first marked in, through each later one.
import ../text/versions { Versions }
import ./entries { Entry, Span, overlap }

// A placing that took a passage to other words. `from` is the place that it had before `version`.
pub data Move { from: Span, version: Int, turn: Size }

pub data Trail {
  // Its latest place. That's in an earlier version while it needs a place.
  span: Span,
  // Its place in each version, if it had one there.
  places: List<Span?> = [],
  last_move: Move? = none,
}

// It moves all that came into its version on the words `from`, since those were one passage.
pub data Placing { from: Span, to: Span, turn: Size }

// Entries name a passage by its origin, the words that it was first marked on.
pub fn trails_of(origins: [Span], history: [Entry], texts: Versions) -> Map<Span, Trail> {
  claim every origin: Span { result.has(origin) == origins.has(origin) }

  var trails = Map.of(origins, origin => (origin, Trail { span: origin }))
  for version in 1..=texts.count() {
    placings = history.filter_map(entry => placing_by(entry, version, trails))
    for _, edit trail in trails { trail.enter(version, placings, texts) }
  }

  trails
}

// The trails have to reach the version before.
pub fn placing_by(entry: Entry, version: Int, trails: Map<Span, Trail>) -> Placing? {
  :place(to) = entry.act else return none
  if entry.version != version { return none }
  from = try trails[entry.passage].places[..version - 1].filter_map(place => place).last()
  Placing { from, to, turn: entry.turn }
}

fn Trail.enter(edit self, version: Int, placings: [Placing], texts: Versions) {
  from = copy @span
  @span = texts.carry(from, version) else from
  for placing in placings {
    if placing.from == from and placing.to != @span {
      (@span, @last_move) = (placing.to, Move { from, version, turn: placing.turn })
    }
  }

  @places.push(if texts.number_of(@span) == version { @span } else { none })
}

// The version and the turn since which no placing has moved it.
pub fn Trail.still_since(self) -> (Int, Int) {
  if @last_move is some(move) { (move.version, move.turn) } else { (0, 0) }
}

// Whether they shared a word in the last version where both had a place.
pub fn Trail.meets(self, other: Trail) -> Bool {
  for at, place in reverse @places {
    if place is some(ours) and other.places[at] is some(theirs) { return overlap(ours, theirs) }
  }

  false
}
