part of survey

// What would hurt a group, said of the entries that they made and the survey that they're shown.

// An objection that nobody has resolved is ranked, and casts doubt on all that rests on it, in
// every version that it's carried into.
pub proof fn no_objection_is_overlooked(reading: Reading, texts: Versions, raised: Entry) {
  require reading.entries.has(raised) and raised.act is :object(_)
  require every entry in reading.entries { not resolves(entry.act, raised.id) }
  claim if Survey.of(reading, texts) returns shown {
    (any mark in shown.marks { mark.span == carrying.now_at(raised.passage, shown.strands) })
      and every base, mark in shown.marks {
        if mark.span == carrying.now_at(raised.passage, shown.strands) { casts_doubt(shown, base) }
      }
  }

  if Survey.of(reading, texts) returns shown {
    prove every base, mark in shown.marks {
      if mark.span == carrying.now_at(raised.passage, shown.strands) { casts_doubt(shown, base) }
    } by {
      objection_is_carried(reading.entries, shown.strands, mark, raised, texts)
      open_objection_spreads(shown, base)
    }
  }
}

spec fn casts_doubt(shown: Survey, base: Int) -> Bool {
  0 <= base < shown.marks.size
    and shown.marks[base].standing is :doubted
    and (any doubt in shown.doubts { doubt.passage == base })
    and every top, mark in shown.marks {
      if shown.argument.links.leads(top, base, []) { mark.standing is :doubted | :shaded }
    }
}

proof fn open_objection_spreads(shown: Survey, base: Int) {
  require 0 <= base < shown.marks.size
  require any thread in shown.marks[base].passage.threads { thread.unseen.size > 0 }
  claim casts_doubt(shown, base)
}

// Nothing is settled while it, or anything beneath it, has any of an objected passage's text.
pub proof fn no_doubted_word_is_trusted(shown: Survey, top: Int, base: Int, doubt: Int, at: Int) {
  require [top, base, doubt].all(number => 0 <= number < shown.marks.size)
  require shown.argument.links.leads(top, base, [])
  require shown.marks[base].span.start <= at < shown.marks[base].span.end
  require shown.marks[doubt].span.start <= at < shown.marks[doubt].span.end
  require shown.marks[doubt].passage.has_open_objection()
  claim shown.marks[top].standing is :doubted | :shaded
}

// Nothing is settled unless, for it and each passage beneath it, someone recorded a check of that
// passage as it now stands.
pub proof fn nothing_settles_unchecked(reading: Reading, texts: Versions) {
  claim if Survey.of(reading, texts) returns shown {
    every top, mark in shown.marks {
      every base, needed in shown.marks {
        if mark.standing is :settled and shown.argument.links.leads(top, base, []) {
          any entry in reading.entries {
            carrying.now_at(entry.passage, shown.strands) == needed.span
              and is_check_of(entry, needed, texts)
          }
        }
      }
    }
  }

  if Survey.of(reading, texts) returns shown {
    prove every base, needed in shown.marks {
      if shown.argument.nodes[base].is_checked {
        any entry in reading.entries {
          carrying.now_at(entry.passage, shown.strands) == needed.span
            and is_check_of(entry, needed, texts)
        }
      }
    } by {
      checks_were_made(reading.entries, shown.strands, needed, texts)
    }
  }
}

// Its checker saw the kind and the words that the mark now has, and the words that each passage
// that it uses or discharges now has. In a first version, they saw that very basis.
spec fn is_check_of(entry: Entry, mark: Mark, texts: Versions) -> Bool {
  entry.act is :check(seen)
    and carrying.is_faithful(
      Check { by: entry.by, basis: seen, version: entry.version },
      entry.passage,
      Check { by: entry.by, basis: mark.basis, version: entry.version },
      mark.span,
      texts,
    )
}

// A member's check never counts once its passage, or one that it uses or discharges, has other
// words.
pub proof fn no_check_outlives_its_words(reading: Reading, texts: Versions) {
  claim if Survey.of(reading, texts) returns shown {
    every mark in shown.marks { are_checks_made(reading.entries, shown.strands, mark, texts) }
  }

  if Survey.of(reading, texts) returns shown {
    prove every mark in shown.marks {
      are_checks_made(reading.entries, shown.strands, mark, texts)
    } by {
      checks_were_made(reading.entries, shown.strands, mark, texts)
    }
  }
}

spec fn are_checks_made(
  entries: [Entry],
  strands: Map<Span, Strand>,
  mark: Mark,
  texts: Versions,
) -> Bool {
  every check in mark.passage.checks {
    if check.basis == mark.basis {
      any entry in entries {
        entry.by == check.by
          and carrying.now_at(entry.passage, strands) == mark.span
          and is_check_of(entry, mark, texts)
      }
    }
  }
}

spec fn are_fair(entries: [Entry], strands: Map<Span, Strand>) -> Bool {
  every origin, strand in strands {
    strand.origin == origin and replaying.is_fair_to(entries, origin, strand.said)
  }
}

proof fn checks_were_made(
  entries: [Entry],
  strands: Map<Span, Strand>,
  mark: Mark,
  texts: Versions,
) {
  require are_fair(entries, strands) and carrying.is_join(mark.span, mark.passage, strands, texts)
  claim are_checks_made(entries, strands, mark, texts)

  prove every part in mark.passage.strands { replaying.is_fair_to(entries, part.origin, part.said) }
}

// Nothing is settled while it, or anything beneath it, has an earlier version's words.
pub proof fn nothing_settles_without_a_place(reading: Reading, texts: Versions) {
  claim if Survey.of(reading, texts) returns shown {
    every top, mark in shown.marks {
      every base, needed in shown.marks {
        if texts.is_earlier(needed.span) and shown.argument.links.leads(top, base, []) {
          mark.standing is not :settled
        }
      }
    }
  }
}

// Every objection is on the passage that it was raised to, wherever that is now, with its author,
// its date and its words. It's open unless someone resolved it.
pub proof fn no_revision_loses_an_objection(reading: Reading, texts: Versions, raised: Entry) {
  require reading.entries.has(raised)
  claim if Survey.of(reading, texts) returns shown {
    every mark in shown.marks {
      if mark.span == carrying.now_at(raised.passage, shown.strands) {
        has_objection(reading.entries, mark, raised)
      }
    }
  }

  if Survey.of(reading, texts) returns shown {
    prove every mark in shown.marks {
      if mark.span == carrying.now_at(raised.passage, shown.strands) {
        has_objection(reading.entries, mark, raised)
      }
    } by {
      objection_is_carried(reading.entries, shown.strands, mark, raised, texts)
    }
  }
}

spec fn has_objection(entries: [Entry], mark: Mark, raised: Entry) -> Bool {
  if raised.act is :object(text) {
    any thread in mark.passage.threads {
      thread.objection == effects.signed(raised, text)
        and (thread.unseen.size > 0 or any entry in entries { resolves(entry.act, raised.id) })
    }
  }
}

proof fn objection_is_carried(
  entries: [Entry],
  strands: Map<Span, Strand>,
  mark: Mark,
  raised: Entry,
  texts: Versions,
) {
  require are_fair(entries, strands) and carrying.is_join(mark.span, mark.passage, strands, texts)
  require entries.has(raised) and strands.get(raised.passage)?.trail.span == mark.span
  claim has_objection(entries, mark, raised)

  if strands.get(raised.passage) is some(part) {
    prove mark.passage.strands.has(part)
      and replaying.is_fair_to(entries, raised.passage, part.said)
  }
}

// In a first version, a mark has just what the replay gives its own words.
pub proof fn first_versions_are_as_replayed(reading: Reading, texts: Versions) {
  require texts.count() == 1
  claim if Survey.of(reading, texts) returns shown {
    every mark in shown.marks {
      shown.strands.get(mark.span) is some(strand) and is_just(mark, strand.said)
    }
  }

  if Survey.of(reading, texts) returns shown {
    prove every mark in shown.marks { shown.strands.has(mark.span) }
    prove every mark in shown.marks {
      (every base in mark.basis.uses { shown.strands.has(base) })
        and every base in mark.basis.discharges { shown.strands.has(base) }
    }

    prove every mark in shown.marks {
      shown.strands.get(mark.span) is some(strand) and is_just(mark, strand.said)
    } by {
      lone_strand(shown.strands, mark, texts)
    }
  }
}

// Only a file that was edited by hand has a sight in a first version.
spec fn is_just(mark: Mark, said: Said) -> Bool {
  said.is_marked()
    and mark.passage.kind == said.kind
    and mark.passage.name == said.name
    and (every thread: passage.Thread {
      mark.passage.threads.has(thread) == said.threads.has(thread)
    })
    and (every base: Span {
      mark.passage.uses.has(base)
        == (base != mark.span and any link in said.links { link.base == base })
    })
    and (every base: Span {
      mark.passage.discharges.has(base) == said.discharges.has(base)
    })
    and if every check in said.checks { check.basis.sight is none } {
      every by: Text {
        (any check in mark.passage.checks { check.by == by and check.basis == mark.basis })
          == any check in said.checks { check.by == by and check.basis == mark.basis }
      }
    }
}

proof fn lone_strand(strands: Map<Span, Strand>, mark: Mark, texts: Versions) {
  require texts.count() == 1
    and mark.passage.is_marked
    and carrying.is_join(mark.span, mark.passage, strands, texts)
  require every origin, strand in strands {
    strand.origin == origin and strand.trail.span == origin and strand.trail.last_move is none
  }

  require (every base in mark.basis.uses { strands.has(base) })
    and every base in mark.basis.discharges { strands.has(base) }
  claim strands.get(mark.span) is some(strand) and is_just(mark, strand.said)

  prove every origin: Span { carrying.now_at(origin, strands) == origin }

  prove every part in mark.passage.strands { strands.get(mark.span) == part }

  if strands.get(mark.span) is some(strand) {
    prove mark.passage.strands.has(strand)
    prove every base: Span {
      mark.passage.uses.has(base)
        == (base != mark.span and any link in strand.said.links { link.base == base })
    }

    prove every base: Span {
      mark.passage.discharges.has(base) == strand.said.discharges.has(base)
    }

    prove every made in strand.said.checks {
      if made.basis == mark.basis and made.basis.sight is none {
        carrying.is_unrevised(made, strand.origin, mark.span, strands, texts)
      }
    }
  }
}

// Members who have the same entries are shown the same survey, in whatever order they swapped
// files.
pub proof fn members_agree(ours: Reading, theirs: Reading, texts: Versions) {
  require have_distinct_ids(ours.entries) and have_distinct_ids(theirs.entries)
  require every entry in ours.entries { theirs.entries.has(entry) }
  require every entry in theirs.entries { ours.entries.has(entry) }
  claim if Survey.of(ours, texts) returns one and Survey.of(theirs, texts) returns other {
    one == other
  }

  copies_agree(ours, theirs)
}

// A mark is shown to suppose all that the passages it uses do, unless it was said to discharge it.
pub proof fn no_supposition_slips(shown: Survey, top: Int, used: Int, base: Int) {
  require [top, used, base].all(number => 0 <= number < shown.marks.size) and base != top
  require shown.marks[top].passage.uses.has(shown.marks[used].span)
  require shown.marks[used].supposing.has(base)
    or (used == base and shown.marks[base].passage.kind is :temporary)
  require not shown.marks[top].passage.discharges.has(shown.marks[base].span)
  claim shown.marks[top].supposing.has(base)

  prove every found in shown.suppositions {
    if found.assumption == base { found.carriers.has(top) }
  } by {
    links.leads_from_user(shown.argument.links, top, used, base, found.dischargers)
  }
}

// Whatever entry `Reading.record` adds to a first version, each passage keeps its address, even one
// that's removed.
pub proof fn no_act_changes_an_address(
  before: Reading,
  after: Reading,
  added: Entry,
  texts: Versions,
) {
  require texts.count() == 1
  require after.entries == before.entries + [added] and have_distinct_ids(after.entries)
  require every seen in before.entries { seen.turn < added.turn }
  claim if before.replay() returns _
      and after.replay() returns _
      and Survey.of(before, texts) returns was
      and Survey.of(after, texts) returns now {
    every entry in before.entries {
      was.addresses.has(entry.passage)
        and now.addresses.get(entry.passage) == was.addresses.get(entry.passage)
    }
  }

  passages_keep_their_places(before, after, added)
  if Survey.of(before, texts) returns was and Survey.of(after, texts) returns now {
    addresses_stay(
      before.replay().keys(),
      after.replay().keys(),
      was.addresses,
      now.addresses,
      texts.latest().text,
    )
  }
}

proof fn addresses_stay(
  spans: [Span],
  more: [Span],
  was: Map<Span, Text>,
  now: Map<Span, Text>,
  text: Draft,
) {
  require more.starts_with(spans)
  require addresses.are_addresses_of(spans, text, was)
    and addresses.are_addresses_of(more, text, now)
  claim every span in spans { was.has(span) and now.get(span) == was.get(span) }
}
