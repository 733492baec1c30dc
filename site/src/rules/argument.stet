// The shape of a proof, without its words, and where each of its passages stands.
import ./kinds { Kind }
import ./links { Links }

part proofs/argument

pub data Node {
  kind: Kind = :step,
  uses: List<Int> = [],
  discharges: List<Int> = [],
  // The passages that have any of its words. That isn't a link, and only an objection crosses it.
  overlaps: List<Int> = [],
  is_checked: Bool = false,
  has_open_objection: Bool = false,
}

// A passage has the first of these that fits it.
pub type Standing =
  | doubted    // It has an open objection.
  | shaded     // One is open beneath it, or on words that it or something beneath it shares.
  | circular   // It's in a loop, or rests on one.
  | unchecked  // Nobody has checked it.
  | waiting    // It's checked, but something beneath it isn't.
  | settled

pub type Argument {
  pub readonly nodes: List<Node>,
  pub readonly links: Links,
  spreads: List<List<Bool>>,
}
  claim @links.uses.size == @nodes.size and @spreads.size == @nodes.size
  claim every top in 0..@nodes.size { @links.uses[top] == @nodes[top].uses }
  claim every node in @nodes { node.overlaps.all(other => 0 <= other < @nodes.size) }
  claim every base in 0..@nodes.size {
    @spreads[base].size == @nodes.size
      and every top in 0..@nodes.size { @spreads[base][top] == @links.leads(top, base, []) }
  }

pub fn Argument.new(nodes: [Node]) -> Argument {
  require nodes.all(node => node.uses.all(base => 0 <= base < nodes.size))
  require nodes.all(node => node.overlaps.all(other => 0 <= other < nodes.size))
  claim result.nodes == nodes

  links = Links(nodes.map(node => node.uses))
  spreads = List.filled_by(nodes.size, base => links.spread(base, []))
  Argument { nodes: copy nodes, links, spreads }
}

// The number of every passage, in order.
pub fn Argument.all(self) -> List<Int> {
  claim result == range_list(0, @nodes.size)

  List.filled_by(@nodes.size, passage => passage)
}

pub fn Argument.has(self, passage: Int) -> Bool { 0 <= passage < @nodes.size }

// Whether `base` is `top` itself, or lies anywhere beneath it.
pub fn Argument.needs(self, top: Int, base: Int) -> Bool {
  require @has(top) and @has(base)
  claim result == @links.leads(top, base, [])

  @spreads[base][top]
}

// The passage, and everything beneath it.
pub fn Argument.needed_by(self, top: Int) -> List<Int> {
  require @has(top)
  claim every base in result { @has(base) and @needs(top, base) }
  claim every base in 0..@nodes.size {
    if @needs(top, base) { result.has(base) }
  }

  @all().filter(base => @needs(top, base))
}

// Whether `top` needs `base`, or needs some of its words while it has an open objection.
pub fn Argument.rests_on(self, top: Int, base: Int) -> Bool {
  require @has(top) and @has(base)
  claim result
    == (@links.leads(top, base, [])
      or (@nodes[base].has_open_objection
        and any other in @nodes[base].overlaps { @links.leads(top, other, []) }))

  node = @nodes[base]
  @needs(top, base) or (node.has_open_objection and node.overlaps.any(other => @needs(top, other)))
}

// The passages with an open objection that this one rests on, which may include itself.
pub fn Argument.doubts_under(self, top: Int) -> List<Int> {
  require @has(top)
  claim every base: Int {
    result.has(base) == (@has(base) and @nodes[base].has_open_objection and @rests_on(top, base))
  }

  @all().filter(base => @nodes[base].has_open_objection and @rests_on(top, base))
}

// Everything else that rests on the passage.
pub fn Argument.held_up_by(self, base: Int) -> List<Int> {
  require @has(base)
  claim result == range_list(0, @nodes.size).filter(top => top != base and @rests_on(top, base))

  @all().filter(top => top != base and @rests_on(top, base))
}

pub fn Argument.is_in_loop(self, passage: Int) -> Bool {
  require @has(passage)
  claim result == any next in @nodes[passage].uses { @links.leads(next, passage, []) }

  @nodes[passage].uses.any(next => @needs(next, passage))
}

pub fn Argument.standing(self, top: Int) -> Standing {
  require @has(top)

  // It's marked or shaded exactly when there's an open objection to it, or to anything it rests on.
  claim (result is :doubted) == @nodes[top].has_open_objection
  claim (result is :doubted | :shaded)
    == any base in 0..@nodes.size { @rests_on(top, base) and @nodes[base].has_open_objection }

  // It's settled exactly when it and everything that it rests on are sound.
  claim (result is :settled) == every base in 0..@nodes.size {
    if @rests_on(top, base) {
      @nodes[base].is_checked and not @nodes[base].has_open_objection and not @is_in_loop(base)
    }
  }

  // Otherwise it's named for the first thing that holds it back.
  claim if result is not :doubted | :shaded {
    (result is :circular) == any base in 0..@nodes.size { @needs(top, base) and @is_in_loop(base) }
  }

  claim if result is :unchecked | :waiting { (result is :waiting) == @nodes[top].is_checked }

  needed = @needed_by(top)
  if @nodes[top].has_open_objection { return :doubted }
  if not @doubts_under(top).is_empty() { return :shaded }
  if needed.any(base => @is_in_loop(base)) { return :circular }
  if not @nodes[top].is_checked { return :unchecked }
  if needed.any(base => not @nodes[base].is_checked) { :waiting } else { :settled }
}
