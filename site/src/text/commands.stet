// The commands of a formula that take something after them. formula.stet reads each of these, and
// macros.stet keeps an author's macro together when it's an argument of one.
import ./symbols

// A macro is put in braces when it's one of the first `braced_arguments`, as in `\frac1\D`. Those
// braces are in a converted draft's text, so a change here stops its files merging with older ones.
pub table Command | braced_arguments: Int {
  fraction        | 2
  binomial        | 2
  root            | 1
  accent          | 1
  alphabet        | 1
  bold            | 1
  upright         | 1
  modulus         | 1
  operator_name   | 0
  prose           | 0
  stack           | 0
  negation        | 0
  left            | 0
  middle          | 0
  begin           | 0
  // These two aren't drawn, and are left in sight. The first is for the likes of `\cfrac`.
  unknown_pair    | 2
  unknown         | 0
}

pub fn Command.named(name: Str) -> Command {
  match name {
    "frac" | "dfrac" | "tfrac" => :fraction
    "binom" | "dbinom" | "tbinom" => :binomial
    "sqrt" => :root
    "mathbf" | "boldsymbol" => :bold
    "mathrm" => :upright
    "pmod" => :modulus
    "operatorname" => :operator_name
    "text" | "textrm" | "mbox" => :prose
    "substack" => :stack
    "not" => :negation
    "left" => :left
    "middle" => :middle
    "begin" => :begin
    _ if symbols.accents.has(name) => :accent
    _ if symbols.alphabets.has(name) => :alphabet
    _ if name.ends_with("frac") or name.ends_with("binom") => :unknown_pair
    else => :unknown
  }
}
