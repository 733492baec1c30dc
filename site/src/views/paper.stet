// The draft itself, with its marks.
import browser
import ../rules/entries { Span, overlap }
import ../state/desk
import ../state/shelf
import ../state/tracing
import ../survey { Mark }
import ../text/draft { Block }
import ../text/runs { Run }
import ./math { Pieces, Words }
import ./selection
import ./tag { Tag }

// Past this many blocks, the browser is told to lay out only those near the screen.
const long_draft = 60

live marked_spans = shelf.survey.marks.map(mark => mark.span)

fn follow_selection() {
  document.on_selectionchange(_ => {
    if desk.linking is none and selection.selected_span() is some(span) { desk.choose(span) }
  })
}

// A drag across some words ends with a click, which mustn't replace what was selected. The keyboard
// gets to the same places by its shortcuts, and by the tags, which are buttons.
fn click(span: Span) {
  if desk.linking is not none { return desk.toggle_link(span) }
  desk.choose(selection.selected_span() else span)
}

pub view Paper() {
  <article
    id="paper"
    aria-label="Draft"
    class.long={shelf.text.blocks.size > long_draft}
    class.tracing={tracing.traced is not none}
    class.linking={desk.linking is not none}
    on.mount={follow_selection()}
  >
    for i, block in shelf.text.blocks {
      if block.number is some(number) {
        <Paragraph block={block} number={number}/>
      } else if i == 0 {
        <h1><Words list={block.words}/></h1>
      } else {
        <h2><Words list={block.words}/></h2>
      }
    }
  </article>
}

view Paragraph(block: Block, number: Int) {
  live spans = @marked_spans.filter(span => overlap(span, block.span))
  live parts = runs.runs_of(block, @spans)
  live picked: Span? = if desk.unmarked is some(span) and overlap(span, block.span) {
    span
  } else {
    none
  }

  <p data-number={number}>
    for run in @parts {
      match run.owner {
        :passage(span) => <MarkedRun run={run} span={span} picked={@picked}/>
        :sentence(span) => {
          <span class="sentence" role="presentation" on.click={click(span)}>
            <RunWords run={run} picked={@picked}/>
          </span>
        }
        :nobody => <RunWords run={run} picked={@picked}/>
      }
      " "
    }
  </p>
}

// A passage's tag, and a note of each temporary assumption that it carries or discharges.
view Opening(span: Span) {
  live found: Mark? = shelf.survey.find(span)

  fn open(press: PointerEvent) {
    press.stop_propagation()
    selection.clear()
    click(span)
  }

  mark = @found else return

  <span class="opening">
    <button class="plain" aria-label="Passage {mark.address}" on.click={open(event)}>
      <Tag mark={mark} tone={tracing.tone_of(mark)}/>
    </button>
    for assumption in shelf.survey.marks_at(mark.supposing) {
      <small class="supposing">"if {assumption.address}"</small>
    }
    for assumption in mark.basis.discharges key assumption {
      <small class="supposing">"ends {shelf.survey.find(assumption)?.address else ""}"</small>
    }
  </span>
}

view MarkedRun(run: Run, span: Span, picked: Span?) {
  live found: Mark? = shelf.survey.find(span)

  mark = @found else return

  <mark
    data-tone={tracing.tone_of(mark)}
    style.animation-delay="{tracing.delay_ms(mark)}ms"
    role="presentation"
    class.selected={desk.chosen == span}
    class.used={desk.selected?.basis.uses.has(span) else false}
    on.click={click(span)}
  >
    <RunWords run={run} picked={picked}/>
  </mark>
}

view RunWords(run: Run, picked: Span?) {
  for i, word in run.words {
    if i > 0 { " " }
    <span
      id="word-{word.span.start}"
      class="word"
      class.unbroken={word.pieces.size > 1 or (i == 0 and not run.opens.is_empty())}
      class.picked={picked is some(span) and overlap(span, word.span)}
      data-start={word.span.start}
      data-end={word.span.end}
    >
      if i == 0 {
        for span in run.opens key span { <Opening span={span}/> }
      }
      <Pieces word={word}/>
    </span>
  }
}
