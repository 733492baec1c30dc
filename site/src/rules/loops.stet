// Circular reasoning, as loops of passages that can be drawn.
import graph
import ./argument { Argument }

// Each passage uses the next, and the last uses the first.
fn is_loop(argument: Argument, passages: [Int]) -> Bool {
  var user = passages.last() else return false
  for passage in passages {
    if not argument.nodes[user].uses.has(passage) { return false }
    user = passage
  }

  true
}

// Short loops that between them take in every circular passage.
pub fn find_loops(argument: Argument) -> List<List<Int>> {
  claim every found in result { is_loop(argument, found) }
  claim every passage in 0..argument.nodes.size {
    if argument.is_in_loop(passage) { result.any(found => found.has(passage)) }
  }

  uses = graph.Graph.of_lists(argument.links.uses)
  var loops = List<List<Int>>()
  for passage in 0..argument.nodes.size {
    if not argument.is_in_loop(passage) or loops.any(found => found.has(passage)) { continue }

    path = uses.shortest_path(passage, next => next == passage) else panic("it's in a loop")
    found = path[..path.size - 1].list()
    if not (is_loop(argument, found) and found.has(passage)) { panic("the search found no loop") }
    loops.push(found)
  }

  loops
}
