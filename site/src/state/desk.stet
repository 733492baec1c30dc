// What the member is looking at and doing. None of this is saved.
import widgets/toasts
import ../rules/entries { Span }
import ../rules/kinds { Kind }
import ../survey { Mark }
import ./shelf

// The words that are in hand. They're either a marked passage, or waiting to become one.
pub var chosen: Span? = none

pub live selected: Mark? = if @chosen is some(span) { shelf.survey.find(span) } else { none }
pub live unmarked: Span? = if @selected is none { @chosen } else { none }

pub fn choose(span: Span) { @chosen = span }

pub fn put_down() { @chosen = none }

pub fn mark_as(kind: Kind) {
  span = @chosen else return
  if @selected?.passage.kind != kind { shelf.record(span, :mark(kind)) }
}

pub action remove(mark: Mark) {
  overlap if running

  source = copy shelf.reading.draft
  shelf.record(mark.span, :unmark)
  put_down()
  wants_undo = await toasts.show_with_button("The mark on {mark.address} was removed.", "Undo")

  // While the toast was up, they may have opened another draft or marked these words again.
  if wants_undo and shelf.reading.draft == source and shelf.survey.find(mark.span) is none {
    shelf.record(mark.span, :mark(mark.passage.kind))
  }
}
