// Which passage uses which, and how far something spreads along those links. Here a passage is just
// its number, counting from 0 in the order of the draft.

part proofs/links

pub type Links { pub readonly uses: List<List<Int>>, pub readonly users: List<List<Int>> }
  claim @users.size == @uses.size
  // No link dangles, and the two lists hold the same links, seen from each end.
  claim every top in 0..@uses.size {
    every base in @uses[top] { 0 <= base < @uses.size and @users[base].has(top) }
  }
  claim every base in 0..@uses.size {
    every top in @users[base] { 0 <= top < @uses.size and @uses[top].has(base) }
  }

pub fn Links.new(uses: [List<Int>]) -> Links {
  require uses.all(bases => bases.all(base => 0 <= base < uses.size))
  claim result.uses == uses

  var users = List.filled(uses.size, List<Int>())
  for top, bases in uses {
    for base in bases { users[base].push(top) }
  }

  Links { uses: copy uses, users }
}

// A chain of at most `length` links leads down from `top` to `base`, and has none of `stops` on it.
pub spec fn Links.has_chain(self, top: Int, base: Int, stops: [Int], length: Int) -> Bool {
  decreases max(length, 0)

  if not 0 <= top < @uses.size or stops.has(top) { return false }
  top == base
    or (length > 0 and any next in @uses[top] { @has_chain(next, base, stops, length - 1) })
}

// A count with no upper limit.
pub spec data Length { links: Int }

// The same, by a chain of any length.
pub spec fn Links.leads(self, top: Int, base: Int, stops: [Int]) -> Bool {
  any length: Length { @has_chain(top, base, stops, length.links) }
}

// Flags `base` and each passage that rests on it, without entering any of `stops`.
pub fn Links.spread(self, base: Int, stops: [Int]) -> List<Bool> {
  require 0 <= base < @uses.size
  claim result.size == @uses.size
  claim every top in 0..@uses.size { result[top] == @leads(top, base, stops) }

  var is_reached = List.filled(@uses.size, false)
  var waiting: List<Int> = [base]
  while not waiting.is_empty() {
    // Nothing is flagged without a chain, and whatever a flag calls for is flagged or waiting.
    invariant every top in 0..@uses.size {
      if is_reached[top] { @leads(top, base, stops) }
    }

    invariant is_reached[base] or stops.has(base) or waiting.has(base)

    invariant every top in waiting {
      0 <= top < @uses.size and (stops.has(top) or @leads(top, base, stops))
    }

    invariant every done in 0..@uses.size {
      if is_reached[done] {
        every user in @users[done] { is_reached[user] or stops.has(user) or waiting.has(user) }
      }
    }

    passage = waiting.pop() else break
    if is_reached[passage] or stops.has(passage) { continue }
    prove every user in @users[passage] {
      if not stops.has(user) { @leads(user, base, stops) }
    } by {
      leads_from_user(self, user, passage, base, stops)
    }

    is_reached[passage] = true
    waiting.extend(@users[passage])
  }

  proof nothing_is_missed(self, is_reached, base, stops)
  is_reached
}
