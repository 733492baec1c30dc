// What a passage has to bring with it into a later version. This is only for claims. It's written
// apart from joined.stet, which it judges.
import ../text/versions { Versions }
import ./entries { Span }
import ./joined { Passage, Strand }
import ./said { Check }

// Where the passage that was first marked on `origin` is now.
pub spec fn now_at(origin: Span, strands: Map<Span, Strand>) -> Span {
  if strands.get(origin) is some(strand) { strand.trail.span } else { origin }
}

// The passage has all that was said of the strands on its words, and nothing else.
pub spec fn is_join(
  span: Span,
  passage: Passage,
  strands: Map<Span, Strand>,
  texts: Versions,
) -> Bool {
  passage.needs_place == texts.is_earlier(span)
    and has_strands(span, passage, strands)
    and has_marking(passage)
    and has_uses(span, passage, strands)
    and has_discharges(passage, strands)
    and has_threads(passage)
    and has_checks(span, passage, strands, texts)
}

pub spec fn has_strands(span: Span, passage: Passage, strands: Map<Span, Strand>) -> Bool {
  (every _, strand in strands {
    if strand.trail.span == span { passage.strands.has(strand) }
  })
    and every part in passage.strands {
      part.trail.span == span and any _, strand in strands { strand == part }
    }
}

pub spec fn has_marking(passage: Passage) -> Bool {
  passage.is_marked == (any part in passage.strands { part.said.is_marked() })
    and (any part in passage.strands {
      part.said.kind == passage.kind and part.said.is_marked() == passage.is_marked
    })
    and any part in passage.strands { part.said.name == passage.name }
}

// A passage can't use itself, even if it has been placed on the words of one that it used.
pub spec fn has_uses(span: Span, passage: Passage, strands: Map<Span, Strand>) -> Bool {
  opaque

  (every part in passage.strands {
    every link in part.said.links {
      now_at(link.base, strands) == span or passage.uses.has(now_at(link.base, strands))
    }
  })
    and every base in passage.uses {
      base != span and any part in passage.strands {
        any link in part.said.links { now_at(link.base, strands) == base }
      }
    }
}

pub spec fn has_discharges(passage: Passage, strands: Map<Span, Strand>) -> Bool {
  opaque

  (every part in passage.strands {
    every origin in part.said.discharges { passage.discharges.has(now_at(origin, strands)) }
  })
    and every base in passage.discharges {
      any part in passage.strands {
        any origin in part.said.discharges { now_at(origin, strands) == base }
      }
    }
}

pub spec fn has_threads(passage: Passage) -> Bool {
  (every part in passage.strands {
    every thread in part.said.threads { passage.threads.has(thread) }
  })
    and every thread in passage.threads {
      any part in passage.strands { part.said.threads.has(thread) }
    }
}

// Each check that's left was made by that member, of the words that are now there. A first version
// keeps every check that's about passages that have been marked.
pub spec fn has_checks(
  span: Span,
  passage: Passage,
  strands: Map<Span, Strand>,
  texts: Versions,
) -> Bool {
  opaque

  (if passage.needs_place { passage.checks.is_empty() })
    and (every check in passage.checks {
      any part in passage.strands {
        any made in part.said.checks { is_faithful(made, part.origin, check, span, texts) }
      }
    })
    and every part in passage.strands {
      every made in part.said.checks {
        if is_unrevised(made, part.origin, span, strands, texts) { passage.checks.has(made) }
      }
    }
}

// `check`, of the passage at `span`, is about the same kind and the same words as `made` was.
pub spec fn is_faithful(
  made: Check,
  origin: Span,
  check: Check,
  span: Span,
  texts: Versions,
) -> Bool {
  check.by == made.by
    and check.basis.kind == made.basis.kind
    and texts.wording_of(span) == texts.wording_of(made.basis.sight?.words else origin)
    and have_same_words(made.basis.uses, check.basis.uses, texts)
    and have_same_words(made.basis.discharges, check.basis.discharges, texts)
    and if texts.count() == 1 and made.basis.sight is none { check.basis == made.basis }
}

pub spec fn have_same_words(seen: [Span], now: [Span], texts: Versions) -> Bool {
  now.size == seen.size and every span in now {
    any was in seen { texts.wording_of(span) == texts.wording_of(was) }
  }
}

pub spec fn is_unrevised(
  made: Check,
  origin: Span,
  span: Span,
  strands: Map<Span, Strand>,
  texts: Versions,
) -> Bool {
  texts.count() == 1
    and made.basis.sight is none
    and origin == span
    and is_unmoved(span, strands)
    and (every base in made.basis.uses { is_unmoved(base, strands) })
    and every base in made.basis.discharges { is_unmoved(base, strands) }
}

pub spec fn is_unmoved(span: Span, strands: Map<Span, Strand>) -> Bool {
  any _, strand in strands { strand.trail.span == span and strand.trail.last_move is none }
}
