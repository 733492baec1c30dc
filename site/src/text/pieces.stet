// TeX that's put together from pieces.
import ./cursor { is_letter }

// A command's name has been read before anything is put after it, so `\le` and then `q` mustn't
// make `\leq`.
pub type Pieces { pub readonly text: Text = "", ends_in_name: Bool = false }

pub fn Pieces.new() -> Pieces { Pieces {} }

pub fn Pieces.add(edit self, piece: Str) {
  if piece.is_empty() { return }
  if @ends_in_name and is_letter(piece[0]) { @text.add(" ") }
  @text.add(piece)

  last_sign = piece.bytes.find_last_where(byte => not is_letter(byte))
  @ends_in_name = last_sign is some(at) and piece[at] == '\\' and at + 1 < piece.size
}
