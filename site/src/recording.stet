// Turns what a member asks for into the acts that are saved. The page knows a passage by where it
// is now, and entries name it by its origin, so that they follow it wherever it's placed. Entries
// also say what their author had seen, and only this file fills that in.
import ./rules/entries { Act, Basis, Sight, Span }
import ./rules/joined { Strand }
import ./rules/kinds { Kind }
import ./rules/reading { Reading }
import ./survey { Survey }

// What a member wants done to the words in front of them. It's never saved.
pub type Request =
  | mark(Kind)
  | unmark
  | rename(Text)
  | link(base: Span)
  | unlink(base: Span)
  | discharge(base: Span)
  | undischarge(base: Span)
  | check
  | uncheck
  | object(Text)
  | reply(thread: Text, text: Text)
  | resolve(thread: Text)
  | reopen(thread: Text)
  // It brings just one origin to these words, so that it can part two passages that were joined.
  | place_here(origin: Span)

// Each entry's passage and act. `reading` is the member's copy, and `found` is its survey.
pub fn acts_for(
  span: Span,
  request: Request,
  reading: Reading,
  found: Survey,
) -> List<(Span, Act)> {
  origins = origins_at(span, found)
  match request {
    :mark(kind) => on_each(marked_at(span, found), :mark(kind))
    :unmark => origins.map(origin => (origin, Act.unmark_seen(reading.ids_keeping(origin))))
    :rename(name) => on_each(origins, :rename(name))
    // A link would bring back any removed mark that's on the same words, so it leaves those out.
    :link(base) => pairs(marked_at(span, found), marked_at(base, found), (_, it) => :link(it))
    :unlink(base) => {
      bases = origins_at(base, found)
      pairs(origins, bases, (top, it) => :unlink_seen(it, reading.ids_linking(top, it)))
    }
    :discharge(base) => pairs(origins, origins_at(base, found), (_, it) => :discharge(it))
    :undischarge(base) => pairs(origins, origins_at(base, found), (_, it) => :undischarge(it))
    :check => on_each(origins, :check(basis_seen(span, reading, found)))
    :uncheck => on_each(origins, :uncheck)
    // If they're parted again, the objection stays with the one that was on these words first.
    :object(text) => [(first_marked_at(span, found) else origins[0], Act.object(text))]
    :reply(id, text) => on_each(holders_of(id, span, found), :reply(id, text))
    :resolve(id) => on_each(holders_of(id, span, found), :resolve_seen(id, reading.ids_in(id)))
    :reopen(id) => on_each(holders_of(id, span, found), :reopen_seen(id, reading.ids_in(id)))
    :place_here(origin) => [(origin, Act.place(span))]
  }
}

fn basis_seen(span: Span, reading: Reading, found: Survey) -> Basis {
  basis = found.find(span)?.basis else panic("only a marked passage can be checked")
  if reading.version() == 1 { return basis }

  turn = reading.entries.map(entry => entry.turn).max() else 0
  Basis { ..basis, sight: Sight { words: span, turn } }
}

// Words that nobody has marked yet are their own origin.
fn origins_at(span: Span, found: Survey) -> List<Span> {
  origins = found.strands_at(span).map(strand => strand.origin)
  if origins.is_empty() { [span] } else { origins }
}

// The origins that are still marked, if any is.
fn marked_at(span: Span, found: Survey) -> List<Span> {
  marked = marked_strands(span, found)
  if marked.is_empty() { origins_at(span, found) } else { marked.map(strand => strand.origin) }
}

fn first_marked_at(span: Span, found: Survey) -> Span? {
  marked_strands(span, found).min_by(strand => strand.trail.still_since())?.origin
}

fn marked_strands(span: Span, found: Survey) -> List<Strand> {
  found.strands_at(span).filter(strand => strand.said.is_marked())
}

// The origins on these words that have the thread with this id.
fn holders_of(id: Str, span: Span, found: Survey) -> List<Span> {
  found.strands_at(span)
    .filter(strand => strand.said.threads.any(thread => thread.id == id))
    .map(strand => strand.origin)
}

fn on_each(origins: [Span], act: Act) -> List<(Span, Act)> { origins.map(origin => (origin, act)) }

fn pairs(tops: [Span], bases: [Span], act_on: fn(Span, Span) -> Act) -> List<(Span, Act)> {
  tops.flat_map(top => bases.map(base => (top, act_on(top, base))))
}
