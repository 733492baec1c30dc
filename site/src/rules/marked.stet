// Turns what the members have said about each passage into an argument.
import ./argument { Argument, Node }
import ./entries { Basis, Span }
import ./passage { Passage }

pub data Marked { span: Span, passage: Passage }

// The passages that are marked now, in the order of the draft.
pub fn in_order(passages: Map<Span, Passage>) -> List<Marked> {
  claim every span, passage in passages {
    if not passage.is_removed { result.has(Marked { span, passage }) }
  }

  claim every marked in result {
    not marked.passage.is_removed and passages.get(marked.span) == marked.passage
  }

  var marks = List<Marked>()
  for span, passage in passages {
    if not passage.is_removed { marks.push(Marked { span, passage }) }
  }

  marks.sorted_by(marked => marked.span)
}

pub fn argument_of(marks: [Marked]) -> Argument {
  claim result.nodes.size == marks.size

  // The argument has just the kinds, the objections and the links that were recorded.
  claim every top, node in result.nodes {
    node.kind == marks[top].passage.kind
      and node.has_open_objection == marks[top].passage.has_open_objection()
      and every base in 0..marks.size {
        node.uses.has(base) == marks[top].passage.uses.has(marks[base].span)
      }
  }

  // Nothing discharges an assumption unless a member said so.
  claim every top, node in result.nodes {
    every base in node.discharges {
      0 <= base < marks.size and marks[top].passage.discharges.has(marks[base].span)
    }
  }

  // A passage is checked exactly when someone's check was of what it now is, uses and discharges.
  claim every top, node in result.nodes {
    node.is_checked
      == any check in marks[top].passage.checks { check.basis == basis_of(marks, node) }
  }

  Argument(marks.map(marked => node_of(marks, marked.passage)))
}

fn node_of(marks: [Marked], passage: Passage) -> Node {
  discharged = if passage.kind.is_deduced() { numbers_of(marks, passage.discharges) } else { [] }
  node = Node {
    kind: passage.kind,
    uses: numbers_of(marks, passage.uses),
    discharges: discharged.filter(base => marks[base].passage.kind is :temporary),
    has_open_objection: passage.has_open_objection(),
  }

  Node { ..node, is_checked: passage.is_checked(basis_of(marks, node)) }
}

// A link to a passage that has been removed is left out.
fn numbers_of(marks: [Marked], spans: [Span]) -> List<Int> {
  claim every number in result { 0 <= number < marks.size }
  claim every number, marked in marks { result.has(number) == spans.has(marked.span) }

  var numbers = List<Int>()
  for number, marked in marks {
    if spans.has(marked.span) { numbers.push(number) }
  }

  numbers
}

pub fn basis_of(marks: [Marked], node: Node) -> Basis {
  require node.uses.all(base => 0 <= base < marks.size)
  require node.discharges.all(base => 0 <= base < marks.size)
  claim result.kind == node.kind
  claim result.uses.size == node.uses.size and result.discharges.size == node.discharges.size
  claim every i, base in node.uses { result.uses[i] == marks[base].span }
  claim every i, base in node.discharges { result.discharges[i] == marks[base].span }

  Basis {
    kind: node.kind,
    uses: node.uses.map(base => marks[base].span),
    discharges: node.discharges.map(base => marks[base].span),
  }
}
