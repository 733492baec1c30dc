// Circular reasoning, as loops of passages that can be drawn.
import graph
import ./argument { Argument }

// Each passage uses the next, and the last uses the first.
spec fn goes_round(argument: Argument, passages: [Int]) -> Bool {
  passages.size > 0
    and passages.all(passage => argument.has(passage))
    and argument.nodes[passages[passages.size - 1]].uses.has(passages[0])
    and every i in 1..passages.size { argument.nodes[passages[i - 1]].uses.has(passages[i]) }
}

// All of them are real loops, and no circular passage is left out.
pub spec fn are_the_loops(argument: Argument, loops: [List<Int>]) -> Bool {
  (every found in loops { goes_round(argument, found) })
    and every passage in 0..argument.nodes.size {
      if argument.is_in_loop(passage) {
        any found in loops { found.has(passage) }
      }
    }
}

fn is_loop(argument: Argument, passages: [Int]) -> Bool {
  require passages.all(passage => argument.has(passage))
  claim result == goes_round(argument, passages)

  var user = passages.last() else return false
  for at, passage in passages {
    invariant user == passages[if at == 0 { passages.size - 1 } else { at - 1 }]
    invariant at == 0 or argument.nodes[passages[passages.size - 1]].uses.has(passages[0])
    invariant every i in 1..at { argument.nodes[passages[i - 1]].uses.has(passages[i]) }

    if not argument.nodes[user].uses.has(passage) { return false }
    user = passage
  }

  true
}

// Short loops that between them take in every circular passage.
pub fn find_loops(argument: Argument) -> List<List<Int>> {
  claim are_the_loops(argument, result)

  uses = graph.Graph.of_lists(argument.links.uses)
  var loops = List<List<Int>>()
  for passage in 0..argument.nodes.size {
    if not argument.is_in_loop(passage) or loops.any(found => found.has(passage)) { continue }

    path = uses.shortest_path(passage, next => next == passage) else panic("it's in a loop")
    found = path[..path.size - 1].list()
    if not (is_loop(argument, found) and found.has(passage)) { panic("the search found no loop") }
    loops.push(found)
  }

  loops
}
