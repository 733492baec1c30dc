// Compares an export's sections with a slow model of the rules under "Exports" in README.md.
import ./rules/argument { Argument, Node }
import ./rules/kinds { Kind }
import ./rules/order
import ./rules/outline { Heading, Section }

type Place = Int where 0 <= it < 7
type Kinds = List<(Place, Kind)> where it.size <= 8
type Uses = List<(Place, Place)> where it.size <= 14

data Model { nodes: List<Node>, goal: Int }

// What's reached by one link or more, going on from none of `stops`.
fn Model.beneath(self, top: Int, stops: [Int]) -> List<Int> {
  var found = Set.of(@nodes[top].uses)
  for _ in @nodes {
    for passage in found.keys().filter(it => not stops.has(it)) {
      for base in @nodes[passage].uses { found.add(base) }
    }
  }

  found.keys()
}

fn Model.is_given(self, passage: Int) -> Bool { @nodes[passage].kind is :assumption | :citation }

// What's given, and then a section for each claim. A shared step is in its first proof alone.
fn Model.sections(self, route: [Int]) -> List<Section> {
  given = route.filter(it => @is_given(it))
  claims = route.filter(it => @nodes[it].kind is :assertion or (it == @goal and not given.has(it)))
  var sections = List<Section>(), shown = List<Int>()
  if not given.is_empty() { sections.push(Section { heading: :given, passages: given }) }
  for head in claims {
    steps = route.filter(it => @beneath(head, claims).has(it) and not (claims + given).has(it))
    heading: Heading = match (@nodes[head].kind, steps.size) {
      (:assertion, 0) => :statement(head)
      (:assertion, _) => :proof_of(head)
      else => :leading_to(head)
    }

    sections.push(Section { heading, passages: steps.filter(it => not shown.has(it)) + [head] })
    shown.extend(steps)
  }

  sections
}

// The two rules that outrank the layout.
fn Model.keeps_the_rules(self, sections: [Section]) -> Bool {
  shown = sections.flat_map(section => section.passages)
  for at, first in shown {
    for second in shown[at + 1..] {
      if @beneath(first, []).has(second) and not @beneath(second, []).has(first) { return false }
    }
  }

  shown.sorted() == Set.of(@beneath(@goal, []) + [@goal]).keys().sorted()
}

test "an export is laid out proof by proof, unless that would break a rule" (
  kinds: Kinds,
  links: Uses,
  has_loops: Bool,
) {
  // Two claims and their proofs, so that even a few more links and kinds meet something.
  var nodes = [
    Node { kind: :assertion, uses: [1, 2] }, Node { uses: [6] }, Node { uses: [3] },
    Node { kind: :assertion, uses: [4] }, Node { uses: [5] }, Node { kind: :temporary },
    Node { kind: :citation },
  ]

  for (place, kind) in kinds { nodes[place].kind = kind }
  for (top, base) in links {
    if top < base or (has_loops and top > base) { nodes[top].uses.push(base) }
  }

  argument = Argument(nodes)
  for goal in argument.all() {
    model = Model { nodes: copy nodes, goal }
    asked = model.sections(order.route_to(argument, goal))
    sections = outline.sections_of(argument, goal)
    expect model.keeps_the_rules(sections)
    if model.keeps_the_rules(asked) { expect sections == asked }

    // Even in a clash, the claims keep their headings and their order.
    headings = asked.map(it => it.heading).filter(it => it is not :given)
    expect sections.map(it => it.heading).filter(it => headings.has(it)) == headings
  }
}
