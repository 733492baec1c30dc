// How far a doubt has to travel to each passage that it reaches, for a trace to show.
import ./rules/argument { Argument }

// The fewest links from `source` up to each passage that rests on it. An overlap counts as one.
pub fn distances_from(source: Int, argument: Argument) -> Map<Int, Int> {
  var distances = Map<Int, Int>(), queue = Deque<(Int, Int)>()
  queue.push_back((source, 0))
  if argument.nodes[source].has_open_objection {
    for other in argument.nodes[source].overlaps { queue.push_back((other, 1)) }
  }

  while queue.pop_front() is some((number, distance)) {
    if distances.has(number) { continue }
    distances[number] = distance
    for user in argument.links.users[number] { queue.push_back((user, distance + 1)) }
  }

  distances
}
