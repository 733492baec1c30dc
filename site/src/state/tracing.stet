// Shows how far one doubt spreads, by setting aside everything that it doesn't reach. Any passage
// can be traced, so a member can also ask what would fall with one that nobody has objected to.
import ../distances { distances_from }
import ../rules/entries { Span }
import ../survey { Mark }
import ./shelf

var span: Span? = none

pub live traced: Mark? = if @span is some(at) { shelf.survey.find(at) } else { none }

live distances = if @traced is some(mark) {
  distances_from(mark.number, shelf.survey.argument)
} else {
  Map<Int, Int>()
}

pub fn is_traced(mark: Mark) -> Bool { @span == mark.span }

pub fn toggle(mark: Mark) {
  @span = if is_traced(mark) { none } else { mark.span }
}

pub fn stop() { @span = none }

// The name of the colors that the draft and the map give a passage.
pub fn tone_of(mark: Mark) -> Text {
  source = @traced?.number else return mark.standing.name
  if mark.number == source { return "doubted" }
  if shelf.survey.argument.rests_on(mark.number, source) { "shaded" } else { "aside" }
}

// The doubt is seen to travel, a link at a time.
pub fn delay_ms(mark: Mark) -> Int { (@distances.get(mark.number) else 0) * 130 }
