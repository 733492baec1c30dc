part of outline

spec fn is_route(argument: Argument, goal: Int, route: [Int]) -> Bool {
  argument.has(goal)
    and order.is_readable(argument, route)
    and every base in 0..argument.nodes.size {
      route.has(base) == argument.links.leads(goal, base, [])
    }
}

spec fn are_heads(argument: Argument, goal: Int, heads: [Int]) -> Bool {
  argument.has(goal)
    and order.is_readable(argument, heads)
    and every base in 0..argument.nodes.size {
      heads.has(base) == (argument.links.leads(goal, base, []) and is_head(argument, goal, base))
    }
}

spec fn are_proofs(argument: Argument, goal: Int, heads: [Int], proofs: [List<Int>]) -> Bool {
  proofs.size == heads.size and every i, head in heads {
    every base: Int { proofs[i].has(base) == reaches(argument, goal, head, base) }
  }
}

// A head is its own home, and any other needs the passage. Only what's given can leave one without.
spec fn is_home(argument: Argument, goal: Int, heads: [Int], passage: Int, home: Int) -> Bool {
  0 <= home <= heads.size
    and (every i, head in heads {
      if head == passage { home == i }
    })
    and if home < heads.size {
      argument.links.leads(heads[home], passage, [])
        and (heads[home] == passage or belongs_to(argument, goal, heads[home], passage))
    } else {
      is_given(argument, goal) or not argument.links.leads(goal, passage, [])
    }
}

spec fn are_homes(argument: Argument, goal: Int, heads: [Int], homes: [Int]) -> Bool {
  keeps_order(argument, homes)
    and every passage, home in homes { is_home(argument, goal, heads, passage, home) }
}

spec fn are_slots(argument: Argument, goal: Int, heads: [Int], slots: [Int]) -> Bool {
  keeps_order(argument, slots) and every passage, slot in slots {
    0 <= slot < 2 * heads.size + 2
      and if slot % 2 == 0 {
        is_given(argument, passage)
      } else {
        is_home(argument, goal, heads, passage, slot / 2)
      }
  }
}

spec fn keeps_order(argument: Argument, places: [Int]) -> Bool {
  places.size == argument.nodes.size and every top in 0..places.size {
    every base in 0..places.size {
      if is_above(argument, top, base) { places[base] <= places[top] }
    }
  }
}

proof fn home_is_found(
  argument: Argument,
  goal: Int,
  heads: [Int],
  proofs: [List<Int>],
  passage: Int,
) {
  require are_heads(argument, goal, heads) and are_proofs(argument, goal, heads, proofs)
  require argument.has(passage)
  claim is_home(argument, goal, heads, passage, home_of(argument, heads, proofs, passage))

  links.leads_to_itself(argument.links, passage, [])
  prove every head in heads {
    if reaches(argument, goal, head, passage) {
      argument.links.leads(head, passage, []) and not is_head(argument, goal, passage)
    }
  } by {
    reached_is_needed(argument, goal, head, passage)
  }

  // If the goal is a head, then some head takes the passage.
  if is_head(argument, goal, goal)
      and argument.links.leads(goal, passage, [])
      and not is_head(argument, goal, passage) {
    is_in_some_proof(argument, goal, goal, passage)
  }

  // A head whose proof has the passage is no earlier than its home, so the two are in a loop.
  home = home_of(argument, heads, proofs, passage)
  if home < heads.size and heads[home] != passage {
    links.leads_through(argument.links, goal, heads[home], passage)
    prove not is_head(argument, goal, passage)
    is_in_some_proof(argument, goal, heads[home], passage)
    prove every other in 0..argument.nodes.size {
      if is_head(argument, goal, other)
          and argument.links.leads(heads[home], other, [])
          and reaches(argument, goal, other, passage) {
        argument.links.leads(other, heads[home], [])
      }
    } by {
      prove heads.has(other)
    }
  }
}

proof fn reached_is_needed(argument: Argument, goal: Int, top: Int, base: Int) {
  require reaches(argument, goal, top, base)
  claim argument.links.leads(top, base, []) and not is_head(argument, goal, base)

  prove every next in argument.nodes[top].uses {
    if argument.links.leads(next, base, stops_for(argument, goal)) {
      argument.links.leads(top, base, []) and not stops_for(argument, goal).has(base)
    }
  } by {
    links.leads_without_stops(argument.links, next, base, stops_for(argument, goal))
    links.leads_from_user(argument.links, top, next, base, [])
  }
}

proof fn is_in_some_proof(argument: Argument, goal: Int, top: Int, base: Int) {
  require argument.has(base) and argument.links.leads(top, base, [])
  require is_head(argument, goal, top) and not is_head(argument, goal, base)
  claim any head in 0..argument.nodes.size {
    is_head(argument, goal, head)
      and argument.links.leads(top, head, [])
      and reaches(argument, goal, head, base)
  }

  links.leads_from_a_stop(argument.links, top, base, stops_for(argument, goal))
}

proof fn slot_comes_first(argument: Argument, homes: [Int], top: Int, base: Int) {
  require keeps_order(argument, homes) and argument.has(top) and argument.has(base)
  require is_above(argument, top, base)
  claim slot_of(argument, homes, base) <= slot_of(argument, homes, top)

  prove every lower in 0..homes.size {
    if is_above(argument, base, lower) { is_above(argument, top, lower) }
  } by {
    stays_above(argument, top, base, lower)
  }
}

proof fn stays_above(argument: Argument, top: Int, middle: Int, base: Int) {
  require argument.has(top) and argument.has(middle) and argument.has(base)
  require argument.needs(top, middle) and is_above(argument, middle, base)
  claim is_above(argument, top, base)

  links.leads_through(argument.links, top, middle, base)
}
