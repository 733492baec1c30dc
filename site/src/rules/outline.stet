// How the passages that lead to a claim are set out under headings, proof by proof.
import ./argument { Argument }
import ./order

// The number is that of the passage which the heading names.
pub type Heading = given | proof_of(Int) | statement(Int) | leading_to(Int)
pub data Section { heading: Heading, passages: List<Int> }

// The passages of each section, in turn. Inside a section they're in reading order, apart from a
// last one that closes a loop.
pub spec fn is_readable(argument: Argument, sections: [List<Int>]) -> Bool {
  every later, passages in sections {
    passages.size > 0
      and argument.has(passages[passages.size - 1])
      and order.is_readable(argument, passages[..passages.size - 1])
      and (argument.is_in_loop(passages[passages.size - 1]) or order.is_readable(argument, passages))
      and every at, second in passages {
        passages[..at].all(first => order.may_precede(argument, first, second))
          and every earlier in 0..later {
            sections[earlier].all(first => order.may_precede(argument, first, second))
          }
      }
  }
}

pub fn sections_of(argument: Argument, goal: Int) -> List<Section> {
  require argument.has(goal)

  route = order.route_to(argument, goal)
  heads = route.filter(passage => is_head(argument, goal, passage))
  proofs = proofs_of(argument, heads)
  homes = argument.all().map(passage => home_of(argument, heads, proofs, passage))
  slots = argument.all().map(passage => slot_of(argument, homes, passage))

  var sections = List<Section>()
  for slot in 0..2 * heads.size + 2 {
    passages = route.filter(passage => slots[passage] == slot)
    if passages.is_empty() { continue }

    if slot % 2 == 0 {
      sections.push(Section { heading: :given, passages })
    } else {
      // There's one section more than the heads, for an exported assumption that rests on steps.
      head = heads.get(slot / 2) else goal
      heading: Heading = if argument.nodes[head].kind is not :assertion {
        :leading_to(head)
      } else if proofs[slot / 2].any(base => not is_given(argument, base)) {
        :proof_of(head)
      } else {
        :statement(head)
      }

      sections.push(Section { heading, passages: closed_by(head, passages) })
    }
  }

  sections
}

fn is_given(argument: Argument, passage: Int) -> Bool {
  argument.nodes[passage].kind is :assumption | :citation
}

// A head closes a section of its own. An exported step is treated as a claim would be.
fn is_head(argument: Argument, goal: Int, passage: Int) -> Bool {
  argument.nodes[passage].kind is :assertion or (passage == goal and not is_given(argument, goal))
}

// What each head rests on without going through another.
fn proofs_of(argument: Argument, heads: [Int]) -> List<List<Int>> {
  reaches = argument.all().map(base => argument.links.spread(base, heads))
  heads.map(head => {
    argument.all().filter(base => argument.nodes[head].uses.any(next => reaches[base][next]))
  })
}

// The first head that needs the passage, so that it comes once, and before all that rests on it.
// Only inside a loop can it wait for a head whose proof it's in.
fn home_of(argument: Argument, heads: [Int], proofs: [List<Int>], passage: Int) -> Int {
  for i, head in heads {
    if head == passage or proofs[i].has(passage) or is_above(argument, head, passage) { return i }
  }

  heads.size
}

fn is_above(argument: Argument, top: Int, base: Int) -> Bool {
  argument.needs(top, base) and not argument.needs(base, top)
}

// The heads' sections take the odd slots. What's given takes the first even slot that's after all
// that it rests on, unless it's needed before that.
fn slot_of(argument: Argument, homes: [Int], passage: Int) -> Int {
  at_home = 2 * homes[passage] + 1
  if not is_given(argument, passage) { return at_home }

  var earliest = 0
  for base in 0..homes.size {
    if is_above(argument, passage, base) and not is_given(argument, base) {
      earliest = max(earliest, 2 * homes[base] + 2)
    }
  }

  min(earliest, at_home)
}

// In a loop, the reading order may have a claim ahead of its own proof.
fn closed_by(head: Int, passages: [Int]) -> List<Int> {
  passages.filter(passage => passage != head) + passages.filter(passage => passage == head)
}
