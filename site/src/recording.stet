// Turns what a member does to the passage in front of them into entries. The page knows a passage
// by where it is now, and entries name it by its origin, so that they follow it wherever it's
// placed.
import ./rules/entries { Act, Basis, Sight, Span }
import ./rules/joined { Strand }
import ./rules/reading { Reading }
import ./survey { Survey }

// Each entry's passage and act. `found` is the reading's survey.
pub fn acts_for(span: Span, act: Act, reading: Reading, found: Survey) -> List<(Span, Act)> {
  origins = origins_at(span, found)
  marked = found.strands_at(span).filter(strand => not strand.said.is_removed)
  match act {
    :mark(_) if not marked.is_empty() => marked.map(strand => (strand.origin, act))
    :link(base) => pairs(origins, origins_at(base, found), it => :link(it))
    :unlink(base) => pairs(origins, origins_at(base, found), it => :unlink(it))
    :discharge(base) => pairs(origins, origins_at(base, found), it => :discharge(it))
    :undischarge(base) => pairs(origins, origins_at(base, found), it => :undischarge(it))
    :check(basis) if reading.version() > 1 => {
      sight = Sight { words: span, turn: reading.entries.map(entry => entry.turn).max() else 0 }
      origins.map(origin => (origin, Act.check(Basis { ..basis, sight })))
    }
    // If they're parted again, the objection stays with the one that was on these words first.
    :object(_) => [
      (marked.min_by(strand => strand.trail.still_since())?.origin else origins[0], act),
    ]
    :reply(id, _) | :resolve_seen(id, _) | :reopen_seen(id, _) => {
      holders = found.strands_at(span).filter(strand => has_thread(strand, id))
      holders.map(strand => (strand.origin, act))
    }
    else => origins.map(origin => (origin, act))
  }
}

// Words that nobody has marked yet are their own origin.
fn origins_at(span: Span, found: Survey) -> List<Span> {
  origins = found.strands_at(span).map(strand => strand.origin)
  if origins.is_empty() { [span] } else { origins }
}

fn pairs(tops: [Span], bases: [Span], act_on: fn(Span) -> Act) -> List<(Span, Act)> {
  tops.flat_map(top => bases.map(base => (top, act_on(base))))
}

fn has_thread(strand: Strand, id: Str) -> Bool {
  strand.said.threads.any(thread => thread.id == id)
}
