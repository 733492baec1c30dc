part of links

pub proof fn leads_to_itself(links: Links, base: Int, stops: [Int]) {
  require 0 <= base < links.uses.size and not stops.has(base)
  claim links.leads(base, base, stops)
}

pub proof fn leads_from_user(links: Links, top: Int, next: Int, base: Int, stops: [Int]) {
  require 0 <= top < links.uses.size and links.uses[top].has(next) and not stops.has(top)
  require links.leads(next, base, stops)
  claim links.leads(top, base, stops)

  prove every length: Length {
    if links.has_chain(next, base, stops, length.links) { links.leads(top, base, stops) }
  } by {
    spec longer = Length { links: max(length.links, 0) + 1 }
    prove links.has_chain(next, base, stops, max(length.links, 0))
    prove links.has_chain(top, base, stops, longer.links)
  }
}

// Whatever uses a flagged passage is flagged too, unless it's a stop.
spec fn is_closed(links: Links, flags: [Bool], stops: [Int]) -> Bool {
  flags.size == links.uses.size and every passage in 0..flags.size {
    if flags[passage] {
      every user in links.users[passage] { flags[user] or stops.has(user) }
    }
  }
}

proof fn chain_is_flagged(
  links: Links,
  flags: [Bool],
  top: Int,
  base: Int,
  stops: [Int],
  length: Int,
) {
  require is_closed(links, flags, stops) and 0 <= base < flags.size
  require flags[base] or stops.has(base)
  require links.has_chain(top, base, stops, length)
  decreases max(length, 0)
  claim 0 <= top < flags.size and flags[top]

  if top != base {
    prove every next in links.uses[top] {
      if links.has_chain(next, base, stops, length - 1) { flags[top] }
    } by {
      chain_is_flagged(links, flags, next, base, stops, length - 1)
    }
  }
}

proof fn nothing_is_missed(links: Links, flags: [Bool], base: Int, stops: [Int]) {
  require is_closed(links, flags, stops) and 0 <= base < flags.size
  require flags[base] or stops.has(base)
  claim every top in 0..flags.size {
    if links.leads(top, base, stops) { flags[top] }
  }

  prove every top in 0..flags.size {
    every length: Length {
      if links.has_chain(top, base, stops, length.links) { flags[top] }
    }
  } by {
    chain_is_flagged(links, flags, top, base, stops, length.links)
  }
}

proof fn chain_goes_on(links: Links, top: Int, middle: Int, base: Int, length: Int) {
  require links.has_chain(top, middle, [], length) and links.leads(middle, base, [])
  decreases max(length, 0)
  claim links.leads(top, base, [])

  if top != middle {
    prove every next in links.uses[top] {
      if links.has_chain(next, middle, [], length - 1) { links.leads(top, base, []) }
    } by {
      chain_goes_on(links, next, middle, base, length - 1)
      leads_from_user(links, top, next, base, [])
    }
  }
}

pub proof fn leads_through(links: Links, top: Int, middle: Int, base: Int) {
  require links.leads(top, middle, []) and links.leads(middle, base, [])
  claim links.leads(top, base, [])

  prove every length: Length {
    if links.has_chain(top, middle, [], length.links) { links.leads(top, base, []) }
  } by {
    chain_goes_on(links, top, middle, base, length.links)
  }
}

pub proof fn leads_without_stops(links: Links, top: Int, base: Int, stops: [Int]) {
  require links.leads(top, base, stops)
  claim links.leads(top, base, []) and not stops.has(base)

  prove every length: Length {
    if links.has_chain(top, base, stops, length.links) {
      links.has_chain(top, base, [], length.links) and not stops.has(base)
    }
  } by {
    chain_without_stops(links, top, base, stops, length.links)
  }
}

proof fn chain_without_stops(links: Links, top: Int, base: Int, stops: [Int], length: Int) {
  require links.has_chain(top, base, stops, length)
  decreases max(length, 0)
  claim links.has_chain(top, base, [], length) and not stops.has(base)

  if top != base {
    prove every next in links.uses[top] {
      if links.has_chain(next, base, stops, length - 1) {
        links.has_chain(next, base, [], length - 1) and not stops.has(base)
      }
    } by {
      chain_without_stops(links, next, base, stops, length - 1)
    }
  }
}

// A chain either has none of `stops` on it, or goes on clear of them from the last that it has.
pub spec fn is_clear_at_last(links: Links, top: Int, base: Int, stops: [Int]) -> Bool {
  links.leads(top, base, stops) or any stop in stops {
    0 <= stop < links.uses.size
      and links.leads(top, stop, [])
      and any next in links.uses[stop] { links.leads(next, base, stops) }
  }
}

pub proof fn leads_from_a_stop(links: Links, top: Int, base: Int, stops: [Int]) {
  require links.leads(top, base, []) and not stops.has(base)
  claim is_clear_at_last(links, top, base, stops)

  prove every length: Length {
    if links.has_chain(top, base, [], length.links) { is_clear_at_last(links, top, base, stops) }
  } by {
    chain_from_a_stop(links, top, base, stops, length.links)
  }
}

proof fn chain_from_a_stop(links: Links, top: Int, base: Int, stops: [Int], length: Int) {
  require links.has_chain(top, base, [], length) and not stops.has(base)
  decreases max(length, 0)
  claim is_clear_at_last(links, top, base, stops)

  if top != base {
    prove every next in links.uses[top] {
      if links.has_chain(next, base, [], length - 1) { is_clear_at_last(links, top, base, stops) }
    } by {
      chain_from_a_stop(links, next, base, stops, length - 1)
      if links.leads(next, base, stops) and not stops.has(top) {
        leads_from_user(links, top, next, base, stops)
      }
    }
  }
}
