part of order

// Whatever the lower passage needs, the upper one needs too, and it also needs itself.
proof fn comes_first(argument: Argument, top: Int, base: Int) {
  require argument.has(top) and argument.has(base)
  require argument.needs(top, base) and not argument.needs(base, top)
  claim place_of(argument, base) < place_of(argument, top)

  links.leads_to_itself(argument.links, top, [])
  links.leads_to_itself(argument.links, base, [])
  prove every lower in 0..argument.nodes.size {
    if argument.needs(base, lower) { argument.needs(top, lower) }
  } by {
    links.leads_through(argument.links, top, base, lower)
  }

  prove place_of(argument, base).0 <= place_of(argument, top).0
  needs_more(argument, top, base, range_list(0, argument.nodes.size))
  prove place_of(argument, base).1 < place_of(argument, top).1
}

proof fn needs_more(argument: Argument, top: Int, base: Int, among: [Int]) {
  require argument.has(top) and argument.has(base)
  require argument.needs(top, top) and not argument.needs(base, top)
  require every lower in among {
    argument.has(lower) and (argument.needs(top, lower) or not argument.needs(base, lower))
  }

  claim among.count(lower => argument.needs(base, lower)) + Int(among.has(top))
    <= among.count(lower => argument.needs(top, lower))

  if among.size > 0 { needs_more(argument, top, base, among[..among.size - 1]) }
}
