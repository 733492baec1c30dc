// The draft itself, with its marks.
import ../rules/entries { Span }
import ../state/shelf
import ../survey { Mark }
import ../text/draft { Block, overlap }
import ../text/runs { Run }
import ./math { Pieces, Words }
import ./tag { Tag }

live marked_spans = shelf.survey.marks.map(mark => mark.span)

pub view Paper() {
  <article id="paper" aria-label="Draft">
    for i, block in shelf.text.blocks {
      if block.number is some(number) {
        <Paragraph block={block} number={number}/>
      } else if i == 0 {
        <h1><Words list={block.words}/></h1>
      } else {
        <h2><Words list={block.words}/></h2>
      }
    }
  </article>
}

view Paragraph(block: Block, number: Int) {
  live spans = @marked_spans.filter(span => overlap(span, block.span))
  live parts = runs.runs_of(block, @spans)

  <p data-number={number}>
    for run in @parts {
      match run.owner {
        :passage(span) => <MarkedRun run={run} span={span}/>
        :sentence(_) | :nobody => <span><RunWords run={run}/></span>
      }
      " "
    }
  </p>
}

// A passage's tag, and a note of each temporary assumption that it carries or discharges.
view Opening(span: Span) {
  live found: Mark? = shelf.survey.find(span)

  mark = @found else return

  <span class="opening">
    <Tag mark={mark}/>
    for assumption in shelf.survey.marks_at(mark.supposing) {
      <small class="supposing">"if {assumption.address}"</small>
    }
    for assumption in mark.basis.discharges key assumption {
      <small class="supposing">"ends {shelf.survey.find(assumption)?.address else ""}"</small>
    }
  </span>
}

view MarkedRun(run: Run, span: Span) {
  live found: Mark? = shelf.survey.find(span)

  mark = @found else return

  <mark data-tone={mark.standing.name} data-address={mark.address}><RunWords run={run}/></mark>
}

view RunWords(run: Run) {
  for i, word in run.words {
    if i > 0 { " " }
    <span class="word">
      if i == 0 {
        for span in run.opens key span { <Opening span={span}/> }
      }
      <Pieces word={word}/>
    </span>
  }
}
