part of argument

// What would hurt a group is to trust a passage that leans on one which they don't trust.
pub proof fn trust_is_never_borrowed(argument: Argument, top: Int, used: Int) {
  require argument.has(top) and argument.nodes[top].uses.has(used)
  claim if argument.standing(top) is :settled { argument.standing(used) is :settled }
  claim if argument.standing(used) is :doubted | :shaded {
    argument.standing(top) is :doubted | :shaded
  }

  prove every base in 0..argument.nodes.size {
    if argument.needs(used, base) { argument.needs(top, base) }
  } by {
    links.leads_from_user(argument.links, top, used, base, [])
  }
}
