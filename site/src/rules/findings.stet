// The assumptions that nothing needs, and the doubts that hold up the most.
import ./argument { Argument }

// The assumptions, temporary ones too, that no claim rests on.
pub fn unused_assumptions(argument: Argument) -> List<Int> {
  claim every base in result { argument.has(base) }
  claim every base in 0..argument.nodes.size {
    result.has(base)
      == (argument.nodes[base].kind is :assumption | :temporary
        and not any top in 0..argument.nodes.size {
          argument.nodes[top].kind is :assertion and argument.needs(top, base)
        })
  }

  claims = argument.all().filter(top => argument.nodes[top].kind is :assertion)
  argument.all().filter(base => {
    argument.nodes[base].kind is :assumption | :temporary
      and not claims.any(top => argument.needs(top, base))
  })
}

// A passage that has an open objection, and the others that rest on it.
pub data Doubt { key passage: Int, held_up: List<Int> }

// Those that hold up the most come first, and a tie goes to the one that's earlier in the draft.
pub fn ranked_doubts(argument: Argument) -> List<Doubt> {
  claim every passage in 0..argument.nodes.size {
    if argument.nodes[passage].has_open_objection {
      any doubt in result { doubt.passage == passage }
    }
  }

  claim result.size == argument.all().count(passage => argument.nodes[passage].has_open_objection)
  claim every doubt in result {
    argument.has(doubt.passage) and doubt.held_up == argument.held_up_by(doubt.passage)
  }

  claim every i in 1..result.size { result[i - 1].held_up.size >= result[i].held_up.size }

  doubted = argument.all().filter(passage => argument.nodes[passage].has_open_objection)
  doubts = doubted.map(passage => Doubt { passage, held_up: argument.held_up_by(passage) })
  doubts.sorted_by(doubt => -Int(doubt.held_up.size))
}
