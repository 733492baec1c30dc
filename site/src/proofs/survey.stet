part of survey

// What would hurt a group, said of the entries that they made and the survey that they're shown.

// An objection that nobody has resolved is ranked, and casts doubt on all that rests on it.
pub proof fn no_objection_is_overlooked(reading: Reading, texts: Versions, raised: Entry) {
  require reading.entries.has(raised) and raised.act is :object(_)
  require every entry in reading.entries { not resolves(entry.act, raised.id) }
  claim if Survey.of(reading, texts) returns shown {
    (any mark in shown.marks { mark.span == raised.passage }) and every base, mark in shown.marks {
      if mark.span == raised.passage { casts_doubt(shown, base) }
    }
  }

  if Survey.of(reading, texts) returns shown {
    prove every base, mark in shown.marks {
      if mark.span == raised.passage { casts_doubt(shown, base) }
    } by {
      open_objection_spreads(shown, base)
    }
  }
}

spec fn casts_doubt(shown: Survey, base: Int) -> Bool {
  0 <= base < shown.marks.size
    and shown.marks[base].standing is :doubted
    and (any doubt in shown.doubts { doubt.passage == base })
    and every top, mark in shown.marks {
      if shown.argument.links.leads(top, base, []) { mark.standing is :doubted | :shaded }
    }
}

proof fn open_objection_spreads(shown: Survey, base: Int) {
  require 0 <= base < shown.marks.size
  require any thread in shown.marks[base].passage.threads { thread.unseen.size > 0 }
  claim casts_doubt(shown, base)
}

// Nothing is settled while it, or anything beneath it, has any of an objected passage's text.
pub proof fn no_doubted_word_is_trusted(shown: Survey, top: Int, base: Int, doubt: Int, at: Int) {
  require [top, base, doubt].all(number => 0 <= number < shown.marks.size)
  require shown.argument.links.leads(top, base, [])
  require shown.marks[base].span.start <= at < shown.marks[base].span.end
  require shown.marks[doubt].span.start <= at < shown.marks[doubt].span.end
  require shown.marks[doubt].passage.has_open_objection()
  claim shown.marks[top].standing is :doubted | :shaded
}

// Nothing is settled unless, for it and each passage beneath it, someone recorded a check of that
// passage as it now stands.
pub proof fn nothing_settles_unchecked(reading: Reading, texts: Versions) {
  claim if Survey.of(reading, texts) returns shown {
    every top, mark in shown.marks {
      every base, needed in shown.marks {
        if mark.standing is :settled and shown.argument.links.leads(top, base, []) {
          any entry in reading.entries {
            entry.passage == needed.span and entry.act == :check(needed.basis)
          }
        }
      }
    }
  }
}

// A mark is shown to suppose all that the passages it uses do, unless it was said to discharge it.
pub proof fn no_supposition_slips(shown: Survey, top: Int, used: Int, base: Int) {
  require [top, used, base].all(number => 0 <= number < shown.marks.size) and base != top
  require shown.marks[top].passage.uses.has(shown.marks[used].span)
  require shown.marks[used].supposing.has(base)
    or (used == base and shown.marks[base].passage.kind is :temporary)
  require not shown.marks[top].passage.discharges.has(shown.marks[base].span)
  claim shown.marks[top].supposing.has(base)

  prove every found in shown.suppositions {
    if found.assumption == base { found.carriers.has(top) }
  } by {
    links.leads_from_user(shown.argument.links, top, used, base, found.dischargers)
  }
}

// Whatever entry `Reading.record` adds, each passage keeps its address, even one that's removed.
pub proof fn no_act_changes_an_address(
  before: Reading,
  after: Reading,
  added: Entry,
  texts: Versions,
) {
  require after.entries == before.entries + [added] and have_distinct_ids(after.entries)
  require every seen in before.entries { seen.turn < added.turn }
  claim if before.replay() returns _
      and after.replay() returns _
      and Survey.of(before, texts) returns was
      and Survey.of(after, texts) returns now {
    every entry in before.entries {
      was.addresses.has(entry.passage)
        and now.addresses.get(entry.passage) == was.addresses.get(entry.passage)
    }
  }

  passages_keep_their_places(before, after, added)
  if Survey.of(before, texts) returns was and Survey.of(after, texts) returns now {
    addresses_stay(
      before.replay().keys(),
      after.replay().keys(),
      was.addresses,
      now.addresses,
      texts.latest().text,
    )
  }
}

proof fn addresses_stay(
  spans: [Span],
  more: [Span],
  was: Map<Span, Text>,
  now: Map<Span, Text>,
  text: Draft,
) {
  require more.starts_with(spans)
  require addresses.are_addresses_of(spans, text, was)
    and addresses.are_addresses_of(more, text, now)
  claim every span in spans { was.has(span) and now.get(span) == was.get(span) }
}
