// The keyboard shortcuts. With them, a draft can be read, marked and linked without a pointer.
import widgets/shortcuts { Command }
import ../rules/entries { Span }
import ../rules/kinds { Kind }
import ../state/desk
import ../state/shelf
import ../state/tracing
import ./claims
import ./dock

pub type Shortcut =
  | next
  | previous
  | mark(Kind)
  | link
  | check
  | object
  | place
  | trace
  | export
  | back
  | help

pub const commands: List<Command<Shortcut>> = [
  Command { id: :next, label: "Next sentence", keys: "j" },
  Command { id: :previous, label: "Previous sentence", keys: "k" },
  Command { id: :mark(:assumption), label: "Mark as an assumption", keys: "a" },
  Command { id: :mark(:temporary), label: "Mark as temporary", keys: "t" },
  Command { id: :mark(:citation), label: "Mark as a cited result", keys: "r" },
  Command { id: :mark(:step), label: "Mark as a step", keys: "s" },
  Command { id: :mark(:assertion), label: "Mark as a claim", keys: "c" },
  Command { id: :link, label: "Find what it uses", keys: "u" },
  Command { id: :check, label: "Check or uncheck", keys: "v" },
  Command { id: :object, label: "Raise an objection", keys: "o" },
  Command { id: :place, label: "Place it on the chosen words", keys: "p" },
  Command { id: :trace, label: "Trace what rests on it", keys: "w" },
  Command { id: :export, label: "Export", keys: "e" },
  Command { id: :back, label: "Go back", keys: "escape" },
  Command { id: :help, label: "Help", keys: "?" },
]

var listener = shortcuts.Listener()
pub var shows_help = false

pub fn show_help(is_shown: Bool) { @shows_help = is_shown }

pub fn press(key: KeyEvent) {
  shortcut = @listener.press(key, commands) else return
  match shortcut {
    :next => move(1)
    :previous => move(-1)
    // A stray key mustn't change what a passage is, since its checks would stop counting.
    :mark(kind) => if desk.unmarked is not none and desk.placing is none { dock.mark_as(kind) }
    :link => Window.focus("find-passage")
    :check => desk.toggle_check()
    :object => Window.focus("objection")
    :place => dock.place()
    :trace => if desk.selected is some(mark) { tracing.toggle(mark) }
    :export => if desk.selected is some(mark) { claims.open_export(mark) }
    :back => if key.in_text_field { Window.focus("notes") } else { go_back() }
    :help => @shows_help = true
  }
}

fn go_back() {
  if desk.linking is not none {
    desk.toggle_linking()
  } else if tracing.traced is not none and desk.unmarked is none and desk.placing is none {
    tracing.stop()
  } else {
    dock.cancel()
  }
}

// Steps through the marked passages, and the sentences that have a word outside every mark.
fn move(direction: Int) {
  marked = shelf.survey.marks.map(mark => mark.span)
  plain = shelf.survey.unmarked_sentences(shelf.text)
  stops = (marked + plain).sorted_by(span => shelf.texts.order_of(span))

  next: Span? = match desk.chosen {
    none => stops.first()
    some(from) if direction > 0 =>
      stops.first_where(span => shelf.texts.order_of(span) > shelf.texts.order_of(from))
    some(from) => stops.last_where(span => shelf.texts.order_of(span) < shelf.texts.order_of(from))
  }

  if next is some(span) { desk.go_to(span) }
}
