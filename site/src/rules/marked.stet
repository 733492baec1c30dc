// Turns what the members have said about each passage into an argument.
import ./argument { Argument, Node }
import ./entries { Basis, Span, overlap }
import ./joined { Passage }

pub data Marked { span: Span, passage: Passage }

// The draft's order, in which those that need a place come last.
pub spec fn precedes(span: Span, passage: Passage, later_span: Span, later: Passage) -> Bool {
  if passage.needs_place == later.needs_place { span < later_span } else { later.needs_place }
}

// Two passages that shared a word still do, until both have a place.
fn share_a_word(a_span: Span, a: Passage, b_span: Span, b: Passage) -> Bool {
  claim result == (overlap(a_span, b_span) or once_met(a, b))

  overlap(a_span, b_span)
    or ((a.needs_place or b.needs_place)
      and a.strands.any(ours => b.strands.any(theirs => ours.trail.meets(theirs.trail))))
}

// One of them needs a place, and they shared a word when both last had one.
pub spec fn once_met(a: Passage, b: Passage) -> Bool {
  opaque

  (a.needs_place or b.needs_place) and any ours in a.strands {
    any theirs in b.strands { ours.trail.meets(theirs.trail) }
  }
}

// The passages that are marked now, in the order of the draft.
pub fn in_order(passages: Map<Span, Passage>) -> List<Marked> {
  claim every span, passage in passages {
    if passage.is_marked { result.has(Marked { span, passage }) }
  }

  claim every marked in result {
    marked.passage.is_marked and passages.get(marked.span) == marked.passage
  }

  claim result.all_distinct(marked => marked.span)
  claim every later in 0..result.size {
    every earlier in 0..later {
      precedes(
        result[earlier].span,
        result[earlier].passage,
        result[later].span,
        result[later].passage,
      )
    }
  }

  var marks = List<Marked>()
  for span, passage in passages {
    if passage.is_marked { marks.push(Marked { span, passage }) }
  }

  marks.sorted_by(marked => (marked.passage.needs_place, marked.span))
}

pub fn argument_of(marks: [Marked]) -> Argument {
  claim result.nodes.size == marks.size

  // The argument has just the kinds, the objections and the links that were recorded.
  claim every top, node in result.nodes {
    node.kind == marks[top].passage.kind
      and node.has_open_objection == marks[top].passage.has_open_objection()
      and every base in 0..marks.size {
        node.uses.has(base) == marks[top].passage.uses.has(marks[base].span)
      }
  }

  claim every top, node in result.nodes {
    every other: Int {
      node.overlaps.has(other)
        == (0 <= other < marks.size
          and (overlap(marks[top].span, marks[other].span)
            or once_met(marks[top].passage, marks[other].passage)))
    }
  }

  // A step or a claim discharges a temporary assumption just when a member said so.
  claim every top, node in result.nodes {
    every base: Int {
      node.discharges.has(base)
        == (0 <= base < marks.size
          and marks[top].passage.kind is :step | :assertion
          and marks[base].passage.kind is :temporary
          and marks[top].passage.discharges.has(marks[base].span))
    }
  }

  // Both are in the draft's order, so a check doesn't depend on the order in which they were made.
  claim every node in result.nodes { is_ascending(node.uses) and is_ascending(node.discharges) }

  // A passage is checked exactly when someone's check was of what it now is, uses and discharges.
  claim every top, node in result.nodes {
    node.is_checked
      == any check in marks[top].passage.checks { check.basis == basis_of(marks, node) }
  }

  Argument(marks.map(marked => node_of(marks, marked.span, marked.passage)))
}

pub spec fn is_ascending(numbers: [Int]) -> Bool {
  every later in 0..numbers.size {
    every earlier in 0..later { numbers[earlier] < numbers[later] }
  }
}

fn node_of(marks: [Marked], span: Span, passage: Passage) -> Node {
  discharged = if passage.kind.is_deduced() { numbers_of(marks, passage.discharges) } else { [] }
  node = Node {
    kind: passage.kind,
    uses: numbers_of(marks, passage.uses),
    discharges: discharged.filter(base => marks[base].passage.kind is :temporary),
    overlaps: overlapping(marks, span, passage),
    has_open_objection: passage.has_open_objection(),
  }

  Node { ..node, is_checked: passage.is_checked(basis_of(marks, node)) }
}

// A link to a passage that has been removed is left out.
fn numbers_of(marks: [Marked], spans: [Span]) -> List<Int> {
  claim every number in result { 0 <= number < marks.size }
  claim every number, marked in marks { result.has(number) == spans.has(marked.span) }
  claim is_ascending(result)

  var numbers = List<Int>()
  for number, marked in marks {
    if spans.has(marked.span) { numbers.push(number) }
  }

  numbers
}

fn overlapping(marks: [Marked], span: Span, passage: Passage) -> List<Int> {
  claim every number in result { 0 <= number < marks.size }
  claim every number, marked in marks {
    result.has(number) == (overlap(span, marked.span) or once_met(passage, marked.passage))
  }

  var numbers = List<Int>()
  for number, marked in marks {
    if share_a_word(span, passage, marked.span, marked.passage) { numbers.push(number) }
  }

  numbers
}

pub fn basis_of(marks: [Marked], node: Node) -> Basis {
  require node.uses.all(base => 0 <= base < marks.size)
  require node.discharges.all(base => 0 <= base < marks.size)
  claim result.kind == node.kind
  claim result.uses.size == node.uses.size and result.discharges.size == node.discharges.size
  claim every i, base in node.uses { result.uses[i] == marks[base].span }
  claim every i, base in node.discharges { result.discharges[i] == marks[base].span }

  Basis {
    kind: node.kind,
    uses: node.uses.map(base => marks[base].span),
    discharges: node.discharges.map(base => marks[base].span),
  }
}
