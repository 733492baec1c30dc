// A temporary assumption follows whatever rests on it, until a step discharges it.
import ./argument { Argument }
import ./links

// How far one temporary assumption reaches. All three lists are in the order of the draft.
pub data Supposition {
  key assumption: Int,
  dischargers: List<Int>,
  // The assumption itself, and each passage that only holds if it does.
  carriers: List<Int>,
  // The claims that carry it, and that no discharging step rests on, so it's never lifted for them.
  escapes: List<Int>,
}

spec fn discharges(argument: Argument, passage: Int, assumption: Int) -> Bool {
  argument.has(passage)
    and passage != assumption
    and argument.nodes[passage].kind is :step | :assertion
    and argument.nodes[passage].discharges.has(assumption)
}

// `found` says just how far its assumption reaches.
pub spec fn is_followed(argument: Argument, found: Supposition) -> Bool {
  argument.has(found.assumption)
    and (every passage: Int {
      found.dischargers.has(passage) == discharges(argument, passage, found.assumption)
    })
    // A passage carries it exactly when some chain of links leads there past no discharging step.
    and (every top: Int {
      found.carriers.has(top)
        == (argument.has(top) and argument.links.leads(top, found.assumption, found.dischargers))
    })
    and every top: Int {
      found.escapes.has(top)
        == (argument.has(top)
          and found.carriers.has(top)
          and argument.nodes[top].kind is :assertion
          and not any step in found.dischargers { argument.links.leads(step, top, []) })
    }
}

pub fn follow(argument: Argument, assumption: Int) -> Supposition {
  require argument.has(assumption)
  claim result.assumption == assumption and is_followed(argument, result)

  dischargers = argument.all().filter(passage => {
    node = argument.nodes[passage]
    passage != assumption and node.kind.is_deduced() and node.discharges.has(assumption)
  })

  is_carrier = argument.links.spread(assumption, dischargers)
  carriers = argument.all().filter(passage => is_carrier[passage])
  escapes = carriers.filter(passage => {
    argument.nodes[passage].kind is :assertion
      and not dischargers.any(step => argument.needs(step, passage))
  })

  Supposition { assumption, dischargers, carriers, escapes }
}

// Each temporary assumption is followed once, in the order of the draft.
pub spec fn are_all_followed(argument: Argument, all: [Supposition]) -> Bool {
  (every passage in 0..argument.nodes.size {
    (any found in all { found.assumption == passage })
      == (argument.nodes[passage].kind is :temporary)
  })
    and (every found in all { is_followed(argument, found) })
    and every later in 0..all.size {
      every earlier in 0..later { all[earlier].assumption < all[later].assumption }
    }
}

pub fn follow_all(argument: Argument) -> List<Supposition> {
  claim are_all_followed(argument, result)

  temporary = argument.all().filter(passage => argument.nodes[passage].kind is :temporary)
  temporary.map(assumption => follow(argument, assumption))
}

// `carried` has just the assumptions that reach the passage, apart from itself.
pub spec fn are_carried(all: [Supposition], passage: Int, carried: [Int]) -> Bool {
  (every base in carried {
    base != passage
      and any found in all { found.assumption == base and found.carriers.has(passage) }
  })
    and every found in all {
      if found.assumption != passage and found.carriers.has(passage) {
        carried.has(found.assumption)
      }
    }
}

pub fn carried_by(all: [Supposition], passage: Int) -> List<Int> {
  claim are_carried(all, passage, result)

  carried = all.filter(found => found.assumption != passage and found.carriers.has(passage))
  carried.map(found => found.assumption)
}

// What would hurt a group is for an assumption to slip off a passage that nobody said discharges
// it.
pub proof fn is_never_dropped(argument: Argument, assumption: Int, top: Int, used: Int) {
  require argument.has(assumption) and argument.has(top) and argument.nodes[top].uses.has(used)
  require not argument.nodes[top].discharges.has(assumption)
  claim if follow(argument, assumption) returns found {
    if found.carriers.has(used) { found.carriers.has(top) }
  }

  if follow(argument, assumption) returns found and found.carriers.has(used) {
    links.leads_from_user(argument.links, top, used, assumption, found.dischargers)
  }
}
