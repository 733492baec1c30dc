// What the member is looking at and doing. None of this is saved.
import widgets/toasts
import ../rules/entries { Span }
import ../rules/kinds { Kind }
import ../survey { Mark }
import ./shelf
import ./tracing

// The words that are in hand. They're either a marked passage, or waiting to become one.
pub var chosen: Span? = none

pub live selected: Mark? = if @chosen is some(span) { shelf.survey.find(span) } else { none }

// An earlier version's words can't be marked. They may be in hand when a merge places their
// passage.
pub live unmarked: Span? = if @selected is none
    and @chosen is some(span)
    and not shelf.texts.is_earlier(span) {
  span
} else {
  none
}

// While this is on, a click on a passage links the selected one to it, or unlinks it.
var wants_to_link = false
pub live linking: Mark? = if @wants_to_link { @selected } else { none }

// While a passage is being placed, the words in hand are where it would go.
var placed_origin: Span? = none

pub live placing: Mark? = if @placed_origin is some(origin)
    and shelf.survey.strands.get(origin) is some(strand) {
  shelf.survey.find(strand.trail.span)
} else {
  none
}

pub live new_place: Span? = if @chosen is some(span)
    and not shelf.texts.is_earlier(span)
    and @placing is some(mark)
    and mark.span != span {
  span
} else {
  none
}

// A narrow screen shows one of these at a time.
pub table Side | label: Str {
  draft        | "Draft"
  map          | "Map"
  overview     | "Overview"
}

pub var side = Side.draft

pub fn turn_to(next: Side) {
  @side = next
  if next is :overview { put_down() }
}

// A span means nothing in another draft.
task clear_desk {
  restart on shelf.open_key

  put_down()
  tracing.stop()
}

pub fn choose(span: Span) { (@chosen, @wants_to_link) = (span, false) }

pub fn put_down() {
  (@chosen, @wants_to_link, @placed_origin) = (none, false, none)
}

// Selects a passage, and scrolls the draft to it.
pub fn go_to(span: Span) {
  choose(span)
  scroll_to(span)
}

pub fn scroll_to(span: Span) {
  if @side is :overview { @side = :draft }
  Window.scroll_into_view("word-{span.start}")
}

pub fn toggle_linking() {
  (@wants_to_link, @placed_origin) = (@linking is none and @selected is not none, none)
}

pub fn toggle_link(base: Span) {
  top = copy (@selected else return)
  if base == top.span or shelf.survey.find(base) is none { return }
  if top.basis.uses.has(base) { return shelf.record(top.span, :unlink(base)) }

  was_in_loop = shelf.survey.argument.is_in_loop(top.number)
  shelf.record(top.span, :link(base))
  if not was_in_loop and shelf.survey.argument.is_in_loop(top.number) {
    toasts.show("That link closes a loop: {top.address} now rests on itself.", kind: :warning)
  }
}

pub fn start_placing(origin: Span) {
  put_down()
  (@placed_origin, @side) = (origin, :draft)
}

pub fn finish_placing() {
  if @placed_origin is some(origin) and @new_place is some(words) { place(origin, words) }
}

pub fn place(origin: Span, words: Span) {
  shelf.record(words, :place_here(origin))
  put_down()
  go_to(words)
}

pub fn mark_as(kind: Kind) {
  span = @chosen else return
  if @selected?.passage.kind != kind { shelf.record(span, :mark(kind)) }
}

pub fn toggle_check() {
  mark = copy (@selected else return)
  if mark.passage.needs_place { return }
  has_checked = mark.checkers().has(shelf.member)
  shelf.record(mark.span, if has_checked { :uncheck } else { :check })
}

pub action remove(mark: Mark) {
  overlap if running

  key = copy shelf.open_key
  shelf.record(mark.span, :unmark)
  put_down()
  wants_undo = await toasts.show_with_button("The mark on {mark.address} was removed.", "Undo")

  // While the toast was up, they may have opened another draft or marked these words again.
  if wants_undo and shelf.open_key == key and shelf.survey.find(mark.span) is none {
    shelf.record(mark.span, :mark(mark.passage.kind))
  }
}
