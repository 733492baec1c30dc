// Follows a passage from the version that it was first marked in, through each later one.
import ../text/versions { Versions }
import ./entries { Span, overlap }

pub data Trail {
  // Its latest place. That's in an earlier version while it needs a place.
  span: Span,
  // Its place in each version, if it had one there.
  places: List<Span?> = [],
}

// Entries name a passage by its origin, the words that it was first marked on.
pub fn trails_of(origins: [Span], texts: Versions) -> Map<Span, Trail> {
  claim every origin: Span { result.has(origin) == origins.has(origin) }

  var trails = Map.of(origins, origin => (origin, Trail { span: origin }))
  for version in 1..=texts.count() {
    for _, edit trail in trails { trail.enter(version, texts) }
  }

  trails
}

fn Trail.enter(edit self, version: Int, texts: Versions) {
  @span = texts.carry(@span, version) else @span
  @places.push(if texts.number_of(@span) == version { @span } else { none })
}

// Whether they shared a word in the last version where both had a place.
pub fn Trail.meets(self, other: Trail) -> Bool {
  for at, place in reverse @places {
    if place is some(ours) and other.places[at] is some(theirs) { return overlap(ours, theirs) }
  }

  false
}
