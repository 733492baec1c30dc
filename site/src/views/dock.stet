// The bar under the draft, which offers whatever can be done next.
import icons { Icon }
import ../rules/entries { Span }
import ../rules/kinds { Kind }
import ../state/desk
import ../state/shelf
import ../state/tracing
import ../survey { Mark }
import ../verdicts { reach_of }
import ./selection
import ./tag { KindIcon }

pub view Dock() {
  if desk.placing is some(mark) {
    <PlacingBar mark={mark}/>
  } else if desk.unmarked is some(span) {
    <MarkingBar span={span}/>
  } else if desk.linking is some(mark) {
    <div class="dock" role="status">
      <p>
        "Click each passage that " <strong>{mark.address}</strong> " uses. Click again to unlink."
      </p>
      <button class="primary small" on.click={desk.toggle_linking()}>"Done"</button>
    </div>
  } else if tracing.traced is some(mark) {
    <div class="dock" role="status">
      <p><strong>"Tracing {mark.label()}."</strong> " {reach_of(mark, shelf.survey)}."</p>
      <button class="small" on.click={tracing.stop()}>"Stop tracing"</button>
    </div>
  } else if shelf.survey.marks.is_empty() {
    <div class="dock">
      <p>"Click a sentence, or select some words, to mark the first passage."</p>
    </div>
  }
}

view MarkingBar(span: Span) {
  live word_count = shelf.text.words_in(span).size

  <div class="dock" role="group" aria-label="Mark the chosen words">
    <p>"Mark " <strong>{@word_count.with_noun("word", "words")}</strong> " as"</p>
    <button class="ghost icon small close" aria-label="Cancel" on.click={cancel()}>
      <Icon name={icons.x}/>
    </button>
    <div class="choices">
      for kind in Kind.all {
        <button class="small" data-tip={kind.hint} data-tip-side="top" on.click={mark_as(kind)}>
          <KindIcon kind={kind}/>
          {kind.label}
        </button>
      }
    </div>
  </div>
}

view PlacingBar(mark: Mark) {
  <div class="dock" role="group" aria-label="Place {mark.address}">
    <p role="status">
      if desk.new_place is some(span) {
        "Place " <strong>{mark.address}</strong>
        " on {shelf.text.words_in(span).size.with_noun("word", "words")}?"
        if desk.selected is some(other) { " It will be one passage with {other.address}." }
      } else {
        "Click a sentence, or select some words, for " <strong>{mark.address}</strong> "."
      }
    </p>
    <button class="ghost icon small close" aria-label="Cancel" on.click={cancel()}>
      <Icon name={icons.x}/>
    </button>
    if desk.new_place is not none {
      <div class="choices">
        <button class="primary small" on.click={place()}>"Place it here"</button>
      </div>
    }
  </div>
}

pub fn place() {
  desk.finish_placing()
  selection.clear()
}

pub fn mark_as(kind: Kind) {
  desk.mark_as(kind)
  selection.clear()
}

pub fn cancel() {
  desk.put_down()
  selection.clear()
}
