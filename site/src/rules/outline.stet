// How the passages that lead to a claim are set out under headings, proof by proof.
import ./argument { Argument }
import ./links
import ./order

part proofs/outline

// The number is that of the passage which the heading names.
pub type Heading = given | proof_of(Int) | statement(Int) | leading_to(Int)
pub data Section { heading: Heading, passages: List<Int> }

// The passages of each section, in turn. Inside a section they're in reading order, apart from a
// last one that closes a loop.
pub spec fn is_readable(argument: Argument, sections: [List<Int>]) -> Bool {
  every later, passages in sections {
    is_in_order(argument, passages) and every earlier in 0..later {
      every first in sections[earlier] {
        every second in passages { order.may_precede(argument, first, second) }
      }
    }
  }
}

spec fn is_in_order(argument: Argument, passages: [Int]) -> Bool {
  passages.size > 0 and every later, second in passages {
    argument.has(second) and every earlier in 0..later {
      order.may_precede(argument, passages[earlier], second)
        and (order.is_in_order(argument, passages[earlier], second)
          or (later == passages.size - 1 and argument.links.leads(passages[earlier], second, [])))
    }
  }
}

// The heading suits the passage that it names, which closes the section and is its only claim.
pub spec fn is_well_headed(argument: Argument, goal: Int, section: Section) -> Bool {
  section.passages.all(passage => argument.has(passage)) and match section.heading {
    :given => section.passages.all(it => argument.nodes[it].kind is :assumption | :citation)
    :proof_of(head) | :statement(head) => {
      section.passages.last() == head
        and section.passages.all(it => (argument.nodes[it].kind is :assertion) == (it == head))
        and (section.heading is :proof_of(_))
          == any base in 0..argument.nodes.size { is_in_proof(argument, goal, head, base) }
    }
    :leading_to(head) => {
      head == goal
        and section.passages.all(it => argument.nodes[it].kind is not :assertion)
        and (section.passages.last() == goal or is_given(argument, goal))
    }
  }
}

// Whatever comes ahead of a head is from its own proof, or from that of one in a loop with it.
spec fn is_one_proof(argument: Argument, goal: Int, passages: [Int]) -> Bool {
  every head in passages {
    every base in passages {
      if is_head(argument, goal, head) and base != head { belongs_to(argument, goal, head, base) }
    }
  }
}

spec fn belongs_to(argument: Argument, goal: Int, head: Int, base: Int) -> Bool {
  any other in 0..argument.nodes.size {
    is_head(argument, goal, other)
      and argument.links.leads(head, other, [])
      and argument.links.leads(other, head, [])
      and reaches(argument, goal, other, base)
  }
}

// It's given, and so is all that it rests on, apart from what's in a loop with it.
spec fn can_open(argument: Argument, passage: Int) -> Bool {
  argument.has(passage) and every base in 0..argument.nodes.size {
    if base == passage
        or (argument.links.leads(passage, base, [])
          and not argument.links.leads(base, passage, [])) {
      argument.nodes[base].kind is :assumption | :citation
    }
  }
}

// A step or a temporary assumption that `head` rests on without going through another claim.
spec fn is_in_proof(argument: Argument, goal: Int, head: Int, base: Int) -> Bool {
  reaches(argument, goal, head, base) and argument.nodes[base].kind is :step | :temporary
}

spec fn reaches(argument: Argument, goal: Int, top: Int, base: Int) -> Bool {
  argument.has(top) and argument.has(base) and any next in argument.nodes[top].uses {
    argument.links.leads(next, base, stops_for(argument, goal))
  }
}

spec fn stops_for(argument: Argument, goal: Int) -> [Int] {
  range_list(0, argument.nodes.size).filter(passage => is_head(argument, goal, passage))
}

pub fn sections_of(argument: Argument, goal: Int) -> List<Section> {
  require argument.has(goal)
  claim every base in 0..argument.nodes.size {
    (any section in result { section.passages.has(base) }) == argument.links.leads(goal, base, [])
  }

  claim is_readable(argument, result.map(section => section.passages))
  claim every section in result { is_well_headed(argument, goal, section) }
  claim every section in result { is_one_proof(argument, goal, section.passages) }

  // What's given opens it, unless that would put it ahead of something else that it rests on.
  claim every i, section in result {
    every base in section.passages {
      if can_open(argument, base) { i == 0 and section.heading is :given }
    }
  }

  // The claims' sections are in reading order.
  claim every later, section in result {
    every earlier in 0..later { follows(argument, goal, result[earlier], section) }
  }

  route = order.route_to(argument, goal)
  prove is_route(argument, goal, route)
  heads = heads_on(argument, goal, route)
  proofs = proofs_of(argument, goal, heads)
  slots = slots_of(argument, goal, heads, proofs)

  var sections = List<Section>()
  for slot in 0..2 * heads.size + 2 {
    invariant every base in route {
      if slots[base] < slot {
        any section in sections { section.passages.has(base) }
      }
    }

    invariant every section in sections {
      is_in_order(argument, section.passages)
        and is_well_headed(argument, goal, section)
        and is_one_proof(argument, goal, section.passages)
        and every base in section.passages { route.has(base) and slots[base] < slot }
    }

    invariant slot > 0 or sections.is_empty()
    invariant every i, section in sections {
      every base in section.passages {
        if slots[base] == 0 { i == 0 and section.heading is :given }
      }
    }

    invariant every later, section in sections {
      every earlier in 0..later {
        every first in sections[earlier].passages {
          every second in section.passages { slots[first] < slots[second] }
        }
      }
    }

    passages = passages_in(argument, route, slots, slot)
    if not passages.is_empty() {
      sections.push(section_at(argument, goal, heads, proofs, slots, slot, passages))
    }
  }

  sections
}

spec fn follows(argument: Argument, goal: Int, earlier: Section, later: Section) -> Bool {
  every first in earlier.passages {
    every second in later.passages {
      if is_head(argument, goal, first) and is_head(argument, goal, second) {
        order.is_in_order(argument, first, second)
      }
    }
  }
}

fn is_given(argument: Argument, passage: Int) -> Bool {
  argument.nodes[passage].kind is :assumption | :citation
}

// A head closes a section of its own. An exported step is treated as a claim would be.
fn is_head(argument: Argument, goal: Int, passage: Int) -> Bool {
  argument.has(passage)
    and (argument.nodes[passage].kind is :assertion
      or (passage == goal and not is_given(argument, goal)))
}

fn is_above(argument: Argument, top: Int, base: Int) -> Bool {
  argument.needs(top, base) and not argument.needs(base, top)
}

fn heads_on(argument: Argument, goal: Int, route: [Int]) -> List<Int> {
  proved require is_route(argument, goal, route)
  claim are_heads(argument, goal, result)

  route.filter(passage => is_head(argument, goal, passage))
}

// What each head rests on without going through another.
fn proofs_of(argument: Argument, goal: Int, heads: [Int]) -> List<List<Int>> {
  proved require heads.all(head => argument.has(head))
  claim are_proofs(argument, goal, heads, result)

  stops = argument.all().filter(passage => is_head(argument, goal, passage))
  spreads = argument.all().map(base => argument.links.spread(base, stops))
  heads.map(head => {
    argument.all().filter(base => argument.nodes[head].uses.any(next => spreads[base][next]))
  })
}

// Each passage's place among the sections. The heads' sections take the odd slots.
fn slots_of(argument: Argument, goal: Int, heads: [Int], proofs: [List<Int>]) -> List<Int> {
  proved require are_heads(argument, goal, heads) and are_proofs(argument, goal, heads, proofs)
  claim are_slots(argument, goal, heads, result)
  claim every passage, slot in result {
    if can_open(argument, passage) { slot == 0 }
  }

  homes = homes_of(argument, goal, heads, proofs)
  slots = argument.all().map(passage => slot_of(argument, homes, passage))
  prove every top in 0..slots.size {
    every base in 0..slots.size {
      if is_above(argument, top, base) { slots[base] <= slots[top] }
    }
  } by {
    slot_comes_first(argument, homes, top, base)
  }

  slots
}

fn homes_of(argument: Argument, goal: Int, heads: [Int], proofs: [List<Int>]) -> List<Int> {
  proved require are_heads(argument, goal, heads) and are_proofs(argument, goal, heads, proofs)
  claim are_homes(argument, goal, heads, result)

  homes = argument.all().map(passage => home_of(argument, heads, proofs, passage))
  prove every passage in 0..homes.size {
    is_home(argument, goal, heads, passage, homes[passage])
  } by {
    home_is_found(argument, goal, heads, proofs, passage)
  }

  prove every top in 0..homes.size {
    every base in 0..homes.size {
      if is_above(argument, top, base) { homes[base] <= homes[top] }
    }
  } by {
    home_is_found(argument, goal, heads, proofs, top)
    if homes[top] < heads.size { stays_above(argument, heads[homes[top]], top, base) }
  }

  homes
}

// The first head that needs the passage, so that it comes once, and before all that rests on it.
// Only inside a loop can it wait for a head whose proof it's in.
fn home_of(argument: Argument, heads: [Int], proofs: [List<Int>], passage: Int) -> Int {
  proved require proofs.size == heads.size and heads.all(head => argument.has(head))
  proved require argument.has(passage)
  claim never panics
  claim 0 <= result <= heads.size
  claim every i in 0..result { not takes(argument, heads[i], proofs[i], passage) }
  claim result == heads.size or takes(argument, heads[result], proofs[result], passage)

  for i, head in heads {
    if takes(argument, head, proofs[i], passage) { return i }
  }

  heads.size
}

fn takes(argument: Argument, head: Int, its_proof: [Int], passage: Int) -> Bool {
  head == passage or its_proof.has(passage) or is_above(argument, head, passage)
}

// What's given takes the first even slot that's after all that it rests on, unless it's needed
// before that.
fn slot_of(argument: Argument, homes: [Int], passage: Int) -> Int {
  proved require argument.has(passage) and homes.size == argument.nodes.size
  claim result
    == if is_given(argument, passage) {
      min(earliest_slot(argument, homes, passage), 2 * homes[passage] + 1)
    } else {
      2 * homes[passage] + 1
    }

  at_home = 2 * homes[passage] + 1
  if is_given(argument, passage) {
    min(earliest_slot(argument, homes, passage), at_home)
  } else {
    at_home
  }
}

fn earliest_slot(argument: Argument, homes: [Int], passage: Int) -> Int {
  proved require argument.has(passage) and homes.size == argument.nodes.size
  claim result >= 0 and result % 2 == 0
  claim every base in 0..homes.size {
    if waits_for(argument, passage, base) { 2 * homes[base] + 2 <= result }
  }

  claim result == 0 or any base in 0..homes.size {
    waits_for(argument, passage, base) and 2 * homes[base] + 2 == result
  }

  var earliest = 0
  for base in 0..homes.size {
    if waits_for(argument, passage, base) { earliest = max(earliest, 2 * homes[base] + 2) }
  }

  earliest
}

fn waits_for(argument: Argument, passage: Int, base: Int) -> Bool {
  is_above(argument, passage, base) and not is_given(argument, base)
}

fn passages_in(argument: Argument, route: [Int], slots: [Int], slot: Int) -> List<Int> {
  proved require order.is_readable(argument, route) and slots.size == argument.nodes.size
  claim order.is_readable(argument, result)
  claim every base: Int {
    result.has(base) == (route.has(base) and slots[base] == slot)
  }

  route.filter(passage => slots[passage] == slot)
}

fn section_at(
  argument: Argument,
  goal: Int,
  heads: [Int],
  proofs: [List<Int>],
  slots: [Int],
  slot: Int,
  passages: [Int],
) -> Section {
  proved require are_heads(argument, goal, heads) and are_proofs(argument, goal, heads, proofs)
  proved require are_slots(argument, goal, heads, slots)
  proved require passages.size > 0 and order.is_readable(argument, passages)
  proved require every base in 0..slots.size {
    passages.has(base) == (argument.links.leads(goal, base, []) and slots[base] == slot)
  }

  claim is_in_order(argument, result.passages) and is_well_headed(argument, goal, result)
  claim is_one_proof(argument, goal, result.passages)
  claim (result.heading is :given) == (slot % 2 == 0)
  claim every base: Int { result.passages.has(base) == passages.has(base) }

  if slot % 2 == 0 { return Section { heading: :given, passages } }

  // There's one section more than the heads, for an exported assumption that rests on steps.
  head = heads.get(slot / 2) else goal
  prove if slot / 2 < heads.size {
    every base in proofs[slot / 2] {
      argument.has(base) and is_in_proof(argument, goal, head, base) == not is_given(argument, base)
    }
  } by {
    prove every base in proofs[slot / 2] { not is_head(argument, goal, base) } by {
      reached_is_needed(argument, goal, head, base)
    }
  }

  heading: Heading = if argument.nodes[head].kind is not :assertion {
    :leading_to(head)
  } else if proofs[slot / 2].any(base => not is_given(argument, base)) {
    :proof_of(head)
  } else {
    :statement(head)
  }

  Section { heading, passages: closed_by(argument, head, passages) }
}

// In a loop, the reading order may have a claim ahead of its own proof.
fn closed_by(argument: Argument, head: Int, passages: [Int]) -> List<Int> {
  proved require passages.size > 0 and order.is_readable(argument, passages)
  proved require every base in passages { argument.links.leads(head, base, []) }
  claim is_in_order(argument, result)
  claim every base: Int { result.has(base) == passages.has(base) }
  claim if passages.has(head) { result.last() == head }

  at = passages.find(head) else return passages
  passages[..at] + passages[at + 1..] + [head]
}
