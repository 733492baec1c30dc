// Turns what a member does to the passage in front of them into entries. The page knows a passage
// by where it is now, and entries name it by its origin, so that they follow it wherever it's
// placed.
import ./rules/entries { Act, Basis, Sight, Span }
import ./rules/joined { Strand }
import ./rules/reading { Reading }
import ./survey { Survey }

// Each entry's passage and act. `found` is the reading's survey. What a remover or a cutter has
// seen differs from one origin to the next, so it's filled in here.
pub fn acts_for(span: Span, act: Act, reading: Reading, found: Survey) -> List<(Span, Act)> {
  origins = origins_at(span, found)
  marked = found.strands_at(span).filter(strand => not strand.said.is_removed)
  match act {
    :mark(_) => marked_at(span, found).map(origin => (origin, act))
    :unmark_seen(_) => origins.map(origin => (origin, Act.unmark_seen(reading.ids_keeping(origin))))
    // A link would bring back any removed mark that's on the same words, so it leaves those out.
    :link(base) => pairs(marked_at(span, found), marked_at(base, found), (_, it) => :link(it))
    :unlink_seen(base, _) => {
      pairs(
        origins,
        origins_at(base, found),
        (top, it) => :unlink_seen(it, reading.ids_linking(top, it)),
      )
    }
    :discharge(base) => pairs(origins, origins_at(base, found), (_, it) => :discharge(it))
    :undischarge(base) => pairs(origins, origins_at(base, found), (_, it) => :undischarge(it))
    :check(basis) if reading.version() > 1 => {
      sight = Sight { words: span, turn: reading.entries.map(entry => entry.turn).max() else 0 }
      origins.map(origin => (origin, Act.check(Basis { ..basis, sight })))
    }
    // If they're parted again, the objection stays with the one that was on these words first.
    :object(_) => [
      (marked.min_by(strand => strand.trail.still_since())?.origin else origins[0], act),
    ]
    :reply(id, _) | :resolve_seen(id, _) | :reopen_seen(id, _) => {
      holders = found.strands_at(span).filter(strand => has_thread(strand, id))
      holders.map(strand => (strand.origin, act))
    }
    else => origins.map(origin => (origin, act))
  }
}

// Words that nobody has marked yet are their own origin.
fn origins_at(span: Span, found: Survey) -> List<Span> {
  origins = found.strands_at(span).map(strand => strand.origin)
  if origins.is_empty() { [span] } else { origins }
}

// The origins that are still marked, if any is.
fn marked_at(span: Span, found: Survey) -> List<Span> {
  marked = found.strands_at(span).filter(strand => not strand.said.is_removed)
  if marked.is_empty() { origins_at(span, found) } else { marked.map(strand => strand.origin) }
}

fn pairs(tops: [Span], bases: [Span], act_on: fn(Span, Span) -> Act) -> List<(Span, Act)> {
  tops.flat_map(top => bases.map(base => (top, act_on(top, base))))
}

fn has_thread(strand: Strand, id: Str) -> Bool {
  strand.said.threads.any(thread => thread.id == id)
}
