// The order in which to read the passages that lead to a claim.
import ./argument { Argument }
import ./links

part proofs/order

pub spec fn is_readable(argument: Argument, route: [Int]) -> Bool {
  route.all(passage => argument.has(passage)) and every later in 0..route.size {
    every earlier in 0..later { is_in_order(argument, route[earlier], route[later]) }
  }
}

// A reader never meets a passage twice, or before something that it rests on unless they share a
// loop.
pub spec fn may_precede(argument: Argument, first: Int, second: Int) -> Bool {
  first != second
    and (not argument.links.leads(first, second, []) or argument.links.leads(second, first, []))
}

pub spec fn is_in_order(argument: Argument, first: Int, second: Int) -> Bool {
  may_precede(argument, first, second)
    // The author's order is only changed for a passage that rests on one that's as late as `first`.
    and (first < second
      or any base in first..argument.nodes.size { argument.links.leads(second, base, []) })
}

// Just the passages that are needed to reach `goal`.
pub fn route_to(argument: Argument, goal: Int) -> List<Int> {
  require argument.has(goal)
  claim is_permutation(
    result,
    range_list(0, argument.nodes.size).filter(base => argument.needs(goal, base)),
  )

  claim is_readable(argument, result)

  places = argument.all().map(passage => place_of(argument, passage))
  prove every top in 0..places.size {
    every base in 0..places.size {
      if argument.needs(top, base) and not argument.needs(base, top) { places[base] < places[top] }
    }
  } by {
    comes_first(argument, top, base)
  }

  prove every passage in 0..places.size {
    passage <= places[passage].0
      and argument.has(places[passage].0)
      and argument.needs(passage, places[passage].0)
  } by {
    links.leads_to_itself(argument.links, passage, [])
  }

  needed = argument.all().filter(base => argument.needs(goal, base))
  prove needed.all_distinct(passage => passage)
  needed.sorted_by(passage => places[passage])
}

// A passage is read as soon as the draft has supplied all that it needs, so the author's order is
// kept wherever it can be. The passages of one loop have the same place, and stay side by side.
fn place_of(argument: Argument, passage: Int) -> (Int, Int, Int) {
  require argument.has(passage)
  claim argument.has(result.0) and argument.needs(passage, result.0)
  claim every base in 0..argument.nodes.size {
    if argument.needs(passage, base) { base <= result.0 }
  }

  claim result.1 == range_list(0, argument.nodes.size).count(base => argument.needs(passage, base))

  var last_needed = passage, needed_count = 0, first_in_loop = passage
  for base in 0..argument.nodes.size {
    if not argument.needs(passage, base) { continue }
    last_needed = base
    needed_count += 1
    if argument.needs(base, passage) { first_in_loop = min(first_in_loop, base) }
  }

  (last_needed, needed_count, first_in_loop)
}
