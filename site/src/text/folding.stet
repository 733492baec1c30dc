// Cuts a formula that's too wide for a line into pieces that each fit one. Paper can't be scrolled,
// and a browser won't break a formula by itself. Widths are in tenths of an em, and are guessed on
// the high side, since the font isn't known.
import ./formula { Formula }

const fence_width = 8
const radical_width = 14
const column_gap = 4
const indent = 10

// A cell that would be folded narrower than this is hard to read, so its grid is parted instead.
const least_cell_width = 80

table char_width(char: Char) -> Int {
  '⟶' or '⟹' or '⟺'                      => 17
  'm' or 'w' or 'M' or 'W'               => 12
  'A'..='Z'                              => 9
  'f' or 'i' or 'j' or 'l' or 'r' or 't' => 5
  'a'..='z' or '0'..='9'                 => 7
  '(' or ')' or '[' or ']' or '|' or '.' or ',' or '/' or '\u{A0}' => 5
  else                                   => 10
}

fn text_width(text: Str) -> Int { text.chars.list().sum(char_width) }

fn script_width(script: Formula?) -> Int { (script.map(width_of) else 0) * 8 / 10 }

pub fn width_of(formula: Formula) -> Int {
  match formula {
    :letter(text) | :number(text) | :bracket(text) | :prose(text) | :unknown(text) =>
      text_width(text)
    :function(text) | :operator(text) => text_width(text) + 5
    :big_operator(text) => text_width(text) + 10
    :bold(inside) => width_of(inside)
    :row(parts) => parts.sum(width_of)
    :scripts(base, below, above) => width_of(base) + max(script_width(below), script_width(above))
    :fraction(top, bottom) => max(width_of(top), width_of(bottom)) + 2
    :binomial(top, bottom) => max(width_of(top), width_of(bottom)) + 2 * fence_width
    :root(inside, degree) => script_width(degree) + radical_width + width_of(inside)
    :accent(inside, _) => width_of(inside) + 2 * fence_width
    :fenced(_, inside, _) => width_of(inside) + 2 * fence_width
    :grid(lines) => column_widths(lines).sum(width => width + column_gap)
    :rule(_) => 0
    :folded(lines) => indent + (lines.map(width_of).max() else 0)
  }
}

fn column_widths(lines: [List<Formula>]) -> List<Int> {
  var widths = List<Int>()
  for cells in lines {
    for i, cell in cells {
      if i == widths.size { widths.push(0) }
      widths[i] = max(widths[i], width_of(cell))
    }
  }

  widths
}

// The pieces are read one after another, and a line may end after any of them.
pub fn pieces_of(formula: Formula, room: Int) -> List<Formula> {
  if width_of(formula) <= room { return [formula] }
  match formula {
    :letter(text) => cut_up(text, room).map(it => Formula.letter(it))
    :number(text) => cut_up(text, room).map(it => Formula.number(it))
    :prose(text) => cut_up(text, room).map(it => Formula.prose(it))
    :unknown(text) => cut_up(text, room).map(it => Formula.unknown(it))
    :function(text) => cut_up(text, room - 5).map(it => Formula.function(it))
    :bold(inside) => pieces_of(inside, room).map(it => Formula.bold(it))
    :row(parts) => terms_of(parts.flat_map(part => pieces_of(part, room)), room)
    :scripts(base, below, above) => {
      wanted = max(script_width(below), script_width(above))
      given = min(wanted, max(room - width_of(base), room / 2))
      (low, high) = (folded_script(below, given), folded_script(above, given))
      with_last(pieces_of(base, room - given), last => :scripts(last, low, high))
    }
    :fraction(top, bottom) => [:fraction(folded(top, room - 2), folded(bottom, room - 2))]
    :binomial(top, bottom) => {
      [:binomial(folded(top, room - 2 * fence_width), folded(bottom, room - 2 * fence_width))]
    }
    :root(inside, degree) => {
      index = folded_script(degree, room / 3)
      [:root(folded(inside, room - radical_width - script_width(index)), index)]
    }
    :accent(inside, mark) => [:accent(folded(inside, room - 2 * fence_width), mark)]
    // As in a typeset paper, the fence opens on the first line and closes on the last.
    :fenced(open, inside, close) => {
      var pieces = pieces_of(inside, room - 2 * fence_width)
      if pieces is [only] { return [:fenced(open, only, close)] }
      first = pieces.remove(0)
      pieces.insert(0, :fenced(open, first, ""))
      with_last(pieces, last => :fenced("", last, close))
    }
    :grid(lines) => grids_of(lines, room)
    :operator(_) | :big_operator(_) | :bracket(_) | :rule(_) | :folded(_) => [formula]
  }
}

fn with_last(take pieces: List<Formula>, change: fn(Formula) -> Formula) -> List<Formula> {
  last = pieces.pop() else panic("a formula has at least one piece")
  pieces.push(change(last))
  pieces
}

// Text is cut after each word, and inside one that's wider than the room.
fn cut_up(text: Str, room: Int) -> List<Text> {
  var pieces = List<Text>(), piece = "", width = 0
  for char in text.chars {
    if not piece.is_empty() and (piece.ends_with("\u{A0}") or width + char_width(char) > room) {
      pieces.push(replace(edit piece, ""))
      width = 0
    }

    piece.push_char(char)
    width += char_width(char)
  }

  pieces + [piece]
}

// A term ends in its sign, so that a line is seen to go on. Short brackets are kept together.
fn terms_of(parts: [Formula], room: Int) -> List<Formula> {
  var terms = List<Formula>(), term = List<Formula>(), width = 0, depth = 0
  for part in parts {
    is_whole =
      term.size > 1 and term.last() is some(:operator(_)) and (depth <= 0 or width > room / 2)
    if is_whole or (not term.is_empty() and width + width_of(part) > room) {
      terms.push(:row(replace(edit term, [])))
      width = 0
    }

    term.push(part)
    width += width_of(part)
    bare = if part is :scripts(base, _, _) { base } else { part }
    if bare is :bracket("(" | "[") { depth += 1 }
    if bare is :bracket(")" | "]") { depth -= 1 }
  }

  terms + [Formula.row(term)]
}

// A part that has to stay in one place, such as a numerator, is set on several lines there.
fn folded(formula: Formula, room: Int) -> Formula {
  if width_of(formula) <= room { return formula }

  var lines = List<Formula>(), line = List<Formula>(), width = indent
  for piece in pieces_of(formula, room - indent) {
    if not line.is_empty() and width + width_of(piece) > room {
      lines.push(:row(replace(edit line, [])))
      width = indent
    }

    line.push(piece)
    width += width_of(piece)
  }

  :folded(lines + [Formula.row(line)])
}

fn folded_script(script: Formula?, room: Int) -> Formula? {
  if script_width(script) <= room { script } else { script.map(it => folded(it, room * 10 / 8)) }
}

// The widest cells are folded. If there are too many columns for that, the rest follow on.
fn grids_of(lines: [List<Formula>], room: Int) -> List<Formula> {
  widths = column_widths(lines)
  var cell_room = room - column_gap
  while cell_room >= least_cell_width and widths.sum(it => min(it, cell_room) + column_gap) > room {
    cell_room -= 5
  }

  if cell_room < least_cell_width { cell_room = room - column_gap }

  var grids = List<Formula>(), first = 0, width = 0
  for column, wanted in widths {
    needed = min(wanted, cell_room) + column_gap
    if column > first and width + needed > room {
      grids.push(columns_of(lines, first, column, cell_room))
      (first, width) = (column, 0)
    }

    width += needed
  }

  grids + [columns_of(lines, first, widths.size, cell_room)]
}

fn columns_of(lines: [List<Formula>], first: Int, end: Int, cell_room: Int) -> Formula {
  :grid(lines.map(cells => {
    cells[min(first, cells.size)..min(end, cells.size)].map(cell => folded(cell, cell_room))
  }))
}
