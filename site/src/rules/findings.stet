// The assumptions that nothing needs, and the doubts that hold up the most.
import ./argument { Argument }

// The assumptions, temporary ones too, that no claim rests on.
pub spec fn are_unused(argument: Argument, found: [Int]) -> Bool {
  (every base in found { argument.has(base) }) and every base in 0..argument.nodes.size {
    found.has(base)
      == (argument.nodes[base].kind is :assumption | :temporary
        and not any top in 0..argument.nodes.size {
          argument.nodes[top].kind is :assertion and argument.links.leads(top, base, [])
        })
  }
}

pub fn unused_assumptions(argument: Argument) -> List<Int> {
  claim are_unused(argument, result)

  claims = argument.all().filter(top => argument.nodes[top].kind is :assertion)
  argument.all().filter(base => {
    argument.nodes[base].kind is :assumption | :temporary
      and not claims.any(top => argument.needs(top, base))
  })
}

// A passage that has an open objection, and the others that rest on it.
pub data Doubt { key passage: Int, held_up: List<Int> }

// Each passage with an open objection is there once, with just what rests on it. Those that hold up
// the most come first, and a tie goes to the one that's earlier in the draft.
pub spec fn is_ranking(argument: Argument, doubts: [Doubt]) -> Bool {
  (every passage in 0..argument.nodes.size {
    argument.nodes[passage].has_open_objection == any doubt in doubts { doubt.passage == passage }
  })
    and (every doubt in doubts {
      argument.has(doubt.passage) and doubt.held_up == argument.held_up_by(doubt.passage)
    })
    and every later in 0..doubts.size {
      every earlier in 0..later { outranks(doubts[earlier], doubts[later]) }
    }
}

spec fn outranks(a: Doubt, b: Doubt) -> Bool {
  a.held_up.size > b.held_up.size or (a.held_up.size == b.held_up.size and a.passage < b.passage)
}

pub fn ranked_doubts(argument: Argument) -> List<Doubt> {
  claim is_ranking(argument, result)
  claim result.size == argument.all().count(passage => argument.nodes[passage].has_open_objection)

  doubted = argument.all().filter(passage => argument.nodes[passage].has_open_objection)
  doubts = doubted.map(passage => Doubt { passage, held_up: argument.held_up_by(passage) })
  doubts.sorted_by(doubt => -Int(doubt.held_up.size))
}
