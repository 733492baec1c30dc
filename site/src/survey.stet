// The marks and findings of a reading, worked out from its entries. verdicts.stet words them.
import ./rules/addresses
import ./rules/argument { Argument, Node, Standing }
import ./rules/carrying
import ./rules/effects { resolves }
import ./rules/entries { Basis, Entry, Span, have_distinct_ids, overlap }
import ./rules/findings { Doubt }
import ./rules/joined { Passage, Strand }
import ./rules/replaying
import ./rules/links
import ./rules/loops
import ./rules/marked
import ./rules/said as passage { Check, Said }
import ./rules/reading { Reading, copies_agree, passages_keep_their_places }
import ./rules/suppositions { Supposition }
import ./rules/trails
import ./text/draft { Draft }
import ./text/versions { Versions }

part proofs/survey

// A marked passage. Its `number` is its place in the survey and in the argument.
pub data Mark {
  key span: Span,
  number: Int,
  // Such as "12c", or "earlier 12c" for one that needs a place.
  address: Text,
  // The name that it was given, or else its lead in the draft, or else its kind.
  title: Text,
  is_named: Bool,
  passage: Passage,
  basis: Basis,
  standing: Standing,
  // The temporary assumptions that it carries, apart from itself.
  supposing: List<Int>,
}

// The views take every mark and finding from here, so these claims carry the rules to the page.
pub type Survey {
  pub readonly marks: List<Mark>,
  // These two have the removed marks too. An address is the one that it has in its own version.
  pub readonly strands: Map<Span, Strand>,
  pub readonly addresses: Map<Span, Text>,
  pub readonly argument: Argument,
  pub readonly doubts: List<Doubt>,
  pub readonly loops: List<List<Int>>,
  pub readonly unused: List<Int>,
  pub readonly suppositions: List<Supposition>,
}
  // The marks are the argument's passages, once each and in the draft's order.
  claim @marks.size == @argument.nodes.size
  claim every later, mark in @marks {
    mark.number == later and every earlier in 0..later {
      @marks[earlier].span != mark.span
        and marked.precedes(@marks[earlier].span, @marks[earlier].passage, mark.span, mark.passage)
    }
  }
  claim every top, mark in @marks { is_node_of(@marks, mark, @argument.nodes[top]) }
  claim every mark in @marks { has_address(mark, @addresses) }
  // What's said of each mark, and each list of findings, is what the rules give for that argument.
  claim every top, mark in @marks { mark.standing == @argument.standing(top) }
  claim every top, mark in @marks { suppositions.are_carried(@suppositions, top, mark.supposing) }
  claim suppositions.are_all_followed(@argument, @suppositions)
  claim findings.is_ranking(@argument, @doubts)
  claim findings.are_unused(@argument, @unused)
  claim loops.are_the_loops(@argument, @loops)

// The node has what the members recorded of the mark, and the mark's basis is what a check has to
// have seen.
spec fn is_node_of(marks: [Mark], mark: Mark, node: Node) -> Bool {
  node.kind == mark.passage.kind
    and node.has_open_objection == (any thread in mark.passage.threads { thread.unseen.size > 0 })
    and node.is_checked == (any check in mark.passage.checks { check.basis == mark.basis })
    and (every base: Int {
      node.uses.has(base) == (0 <= base < marks.size and mark.passage.uses.has(marks[base].span))
    })
    and (every base: Int {
      node.discharges.has(base)
        == (0 <= base < marks.size
          and mark.passage.kind is :step | :assertion
          and marks[base].passage.kind is :temporary
          and mark.passage.discharges.has(marks[base].span))
    })
    and (every other: Int {
      node.overlaps.has(other)
        == (0 <= other < marks.size
          and (max(mark.span.start, marks[other].span.start)
              < min(mark.span.end, marks[other].span.end)
            or marked.once_met(mark.passage, marks[other].passage)))
    })
    and mark.basis.kind == node.kind
    and are_spans_of(marks, node.uses, mark.basis.uses)
    and are_spans_of(marks, node.discharges, mark.basis.discharges)
}

spec fn has_address(mark: Mark, given: Map<Span, Text>) -> Bool {
  if mark.passage.needs_place {
    mark.address.starts_with("earlier ")
  } else {
    given.get(mark.span) == mark.address
  }
}

spec fn are_spans_of(marks: [Mark], numbers: [Int], spans: [Span]) -> Bool {
  marked.is_ascending(numbers)
    and spans.size == numbers.size
    and every i, number in numbers { 0 <= number < marks.size and spans[i] == marks[number].span }
}

pub fn Survey.of(reading: Reading, texts: Versions) -> Survey {
  // Each passage that the entries name is somewhere, with all that was said of it.
  claim every origin: Span { result.strands.has(origin) == reading.replay().has(origin) }
  claim every origin, strand in result.strands {
    strand.origin == origin and reading.replay().get(origin) == strand.said
  }

  claim every origin, strand in result.strands {
    replaying.agrees_with(reading.history(), origin, strand.said)
  }

  claim every origin, strand in result.strands {
    replaying.is_fair_to(reading.entries, origin, strand.said)
  }

  claim is_carried(result, reading.history(), texts)
  claim if texts.count() == 1 {
    addresses.are_addresses_of(reading.replay().keys(), texts.latest().text, result.addresses)
  }

  // No passage is left out while an objection to it is unresolved.
  claim every raised in reading.entries {
    if raised.act is :object(_)
        and every entry in reading.entries { not resolves(entry.act, raised.id) } {
      result.strands.get(raised.passage) is some(strand)
        and any mark in result.marks { mark.span == strand.trail.span }
    }
  }

  surveyed(reading.history(), reading.replay(), texts)
}

// The marks are the passages that the entries leave marked, each on the words that it has come to.
// In a first version, those are its own.
spec fn is_carried(shown: Survey, history: [Entry], texts: Versions) -> Bool {
  (every mark in shown.marks {
    mark.passage.is_marked and carrying.is_join(mark.span, mark.passage, shown.strands, texts)
  })
    and (every _, strand in shown.strands {
      if strand.said.is_marked() {
        any mark in shown.marks { mark.span == strand.trail.span }
      }
    })
    and (every origin, strand in shown.strands {
      trails.is_no_guess(origin, strand.trail, history, texts)
    })
    and if texts.count() == 1 {
      every origin, strand in shown.strands {
        strand.trail.span == origin and strand.trail.last_move is none
      }
    }
}

fn surveyed(history: [Entry], replayed: Map<Span, Said>, texts: Versions) -> Survey {
  claim every origin: Span { result.strands.has(origin) == replayed.has(origin) }
  claim every origin, strand in result.strands {
    strand.origin == origin and replayed.get(origin) == strand.said
  }

  claim is_carried(result, history, texts)
  claim if texts.count() == 1 {
    addresses.are_addresses_of(replaying.spans_in(history), texts.latest().text, result.addresses)
  }

  traced = trails.trails_of(replayed.keys(), history, texts)
  strands = joined.strands_of(history, replayed, traced)
  given = addresses.addresses_of(history, traced, texts)
  Survey(joined.join_all(strands, texts), strands, given, texts)
}

fn Survey.new(
  passages: Map<Span, Passage>,
  take strands: Map<Span, Strand>,
  take given: Map<Span, Text>,
  texts: Versions,
) -> Survey {
  proved require every span, passage in passages { passage.needs_place == texts.is_earlier(span) }
  claim identical(result.strands, old strands) and identical(result.addresses, old given)
  claim every mark in result.marks {
    mark.passage.is_marked and passages.get(mark.span) == mark.passage
  }

  claim every span, passage in passages {
    if passage.is_marked {
      any mark in result.marks { mark.span == span }
    }
  }

  found = marked.in_order(passages)
  argument = marked.argument_of(found)
  followed = suppositions.follow_all(argument)

  var marks = List<Mark>()
  for number, each_marked in found {
    invariant marks.size == number
    invariant every i, mark in marks {
      mark.number == i
        and mark.span == found[i].span
        and has_address(mark, given)
        and mark.passage == found[i].passage
        and mark.basis == marked.basis_of(found, argument.nodes[i])
        and mark.standing == argument.standing(i)
        and suppositions.are_carried(followed, i, mark.supposing)
    }

    (span, passage) = (each_marked.span, each_marked.passage)
    name = name_of(span, passage, texts.source_of(span).text)
    marks.push(Mark {
      span,
      number,
      address: addresses.labelled(given[span], span, texts),
      title: name else passage.kind.label,
      is_named: name is not none,
      passage,
      basis: marked.basis_of(found, argument.nodes[number]),
      standing: argument.standing(number),
      supposing: suppositions.carried_by(followed, number),
    })
  }

  Survey {
    marks,
    strands,
    addresses: given,
    argument,
    doubts: findings.ranked_doubts(argument),
    loops: loops.find_loops(argument),
    unused: findings.unused_assumptions(argument),
    suppositions: followed,
  }
}

// A lemma may set things up before it says anything, so a claim needn't come first to take its
// name.
fn name_of(span: Span, passage: Passage, text: Draft) -> Text? {
  if not passage.name.is_empty() { return passage.name }
  text.lead_of(span, from_anywhere: passage.kind is :assertion)
}

pub fn Survey.find(self, span: Span) -> read Mark? {
  claim every mark in @marks { (mark.span == span) == (result == mark) }
  claim if result is some(mark) { @marks.has(mark) }

  @marks.first_where(mark => mark.span == span)
}

pub fn Survey.strands_at(self, span: Span) -> List<Strand> { joined.strands_at(span, @strands) }

pub fn Survey.needing_a_place(self) -> List<Mark> {
  @marks.filter(mark => mark.passage.needs_place)
}

// What the passage on these words goes by, even if it has been removed.
pub fn Survey.address_at(self, span: Span, texts: Versions) -> Text {
  addresses.labelled(@addresses[span], span, texts)
}

// The sentences that have a word outside every mark.
pub fn Survey.unmarked_sentences(self, text: Draft) -> List<Span> {
  spans = @marks.map(mark => mark.span)
  text.sentences().filter(sentence => {
    near = spans.filter(span => overlap(span, sentence))
    text.words_in(sentence).any(word => not near.any(span => overlap(span, word.span)))
  })
}

pub fn Survey.marks_at(self, numbers: [Int]) -> List<Mark> { numbers.map(number => @marks[number]) }

// Such as "8b", or "Lemma 2 (6a)" for one that has a name.
pub fn Mark.label(self) -> Text {
  if @is_named { "{@title} ({@address})" } else { @address }
}

pub fn Mark.is_claim(self) -> Bool { @passage.kind is :assertion }

// The members whose checks count.
pub fn Mark.checkers(self) -> List<Text> {
  claim every name: Text {
    result.has(name) == any check in @passage.checks { check.by == name and check.basis == @basis }
  }

  names_on(@passage.checks.filter(check => check.basis == @basis))
}

// Those who checked it before its kind or its links changed. Their checks count again if it's
// changed back.
pub fn Mark.checkers_before_change(self) -> List<Text> {
  checkers = @checkers()
  names_on(@passage.checks).filter(name => not checkers.has(name))
}

// Those whose checks a revision or a placing has lapsed.
pub fn Mark.lapsed_checkers(self) -> List<Text> {
  carried = names_on(@passage.checks)
  names_on(@passage.strands.flat_map(strand => strand.said.checks))
    .filter(name => not carried.has(name))
}

fn names_on(checks: [Check]) -> List<Text> { Set.of(checks.map(check => check.by)).keys() }

// What stands between a passage and being settled, apart from its own check and objections.
pub data Obstacles { doubted: List<Mark>, circular: List<Mark>, unchecked: List<Mark> }

pub fn Survey.obstacles(self, mark: Mark) -> Obstacles {
  needed = @argument.needed_by(mark.number)
  beneath = needed.filter(base => base != mark.number)
  Obstacles {
    doubted: @marks_at(@argument.doubts_under(mark.number).filter(base => base != mark.number)),
    circular: @marks_at(needed.filter(base => @argument.is_in_loop(base))),
    unchecked: @marks_at(beneath.filter(base => not @argument.nodes[base].is_checked)),
  }
}

pub fn Survey.undischarged(self) -> List<Supposition> {
  claim result == @suppositions.filter(supposition => supposition.escapes.size > 0)

  @suppositions.filter(supposition => not supposition.escapes.is_empty())
}
