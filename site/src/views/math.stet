// Draws words and formulas. The formulas are MathML, which the browser lays out.
import ../text/folding
import ../text/formula { Formula }
import ../text/words { Word }

// A line of an export on A4 has room for 34 ems of a formula, and a little to spare.
const line_room = 340

// Some text with formulas in it, such as a post, with its lines as they were typed.
pub view Prose(source: Str, folds: Bool = false) {
  for i, line in words.lines_of(source) key i {
    <span class.new-line={i > 0}>
      if line.is_empty() { <br/> } else { <Words list={line} folds={folds}/> }
    </span>
  }
}

// With `is_inline`, even a displayed formula stays on its line. With `folds`, a wide one goes on
// over several, so that it can be printed.
pub view Words(list: [Word], is_inline: Bool = false, folds: Bool = false) {
  for i, word in list {
    if i > 0 { " " }
    <Pieces word={word} is_inline={is_inline} folds={folds}/>
  }
}

pub view Pieces(word: Word, is_inline: Bool = false, folds: Bool = false) {
  for i, piece in word.pieces key i {
    match piece {
      :text(text, :plain) => "{text}"
      :text(text, :bold) => <b>{text}</b>
      :text(text, :italic) => <i>{text}</i>
      :math(_, shape, is_displayed) => {
        is_block = is_displayed and not is_inline
        if folds {
          <FoldedFormula shape={shape} is_block={is_block}/>
        } else {
          <math display={if is_block { "block" } else { "inline" }}>
            <Part shape={shape}/>
          </math>
        }
      }
    }
  }
}

view FoldedFormula(shape: Formula, is_block: Bool) {
  live pieces = folding.pieces_of(shape, line_room)

  <math
    display={if is_block { "block" } else { "inline" }}
    class.in-pieces={@pieces.size > 1}
    style.--ems={@pieces.map(folding.width_of).max()?.ceil_div(10) else 0}
  >
    for i, piece in @pieces key i { <Part shape={piece}/> }
  </math>
}

view Part(shape: Formula) {
  match shape {
    :letter(text) => <mi>{text}</mi>
    :number(text) => <mn>{text}</mn>
    :function(name) => <mo lspace="0.12em" rspace="0.17em">{name}</mo>
    :operator(sign) => <mo stretchy="false">{sign}</mo>
    :big_operator(sign) => <mo movablelimits="true" lspace="0.1em" rspace="0.17em">{sign}</mo>
    :bracket(sign) => <mo stretchy="false" lspace="0" rspace="0">{sign}</mo>
    :prose(text) => <mtext>{text}</mtext>
    :unknown(text) => <mtext class="unknown">{text}</mtext>
    :bold(inside) => <mrow class="bold"><Part shape={inside}/></mrow>
    :row(parts) | :folded(parts) => <mrow class.folded={shape is :folded(_)}>
      for i, part in parts key i { <Part shape={part}/> }
    </mrow>
    :scripts(base, below, above) => <Scripts base={base} below={below} above={above}/>
    :fraction(top, bottom) => <mfrac><Part shape={top}/><Part shape={bottom}/></mfrac>
    :binomial(top, bottom) => {
      <mrow>
        <mo>"("</mo>
        <mfrac linethickness="0"><Part shape={top}/><Part shape={bottom}/></mfrac>
        <mo>")"</mo>
      </mrow>
    }
    :root(inside, none) => <msqrt><Part shape={inside}/></msqrt>
    :root(inside, some(degree)) => <mroot><Part shape={inside}/><Part shape={degree}/></mroot>
    :accent(inside, mark) => <Accent inside={inside} mark={mark}/>
    :fenced(open, inside, close) => <mrow>
      <mo>{open}</mo><Part shape={inside}/><mo>{close}</mo>
    </mrow>
    :grid(lines) => <Grid lines={lines}/>
    :rule(is_double) => <mspace class="rule" class.double={is_double}/>
  }
}

view Scripts(base: Formula, below: Formula?, above: Formula?) {
  match (base is :big_operator(_), below, above) {
    (true, some(low), some(high)) => {
      <munderover><Part shape={base}/><Part shape={low}/><Part shape={high}/></munderover>
    }
    (true, some(low), none) => <munder><Part shape={base}/><Part shape={low}/></munder>
    (_, some(low), some(high)) => {
      <msubsup><Part shape={base}/><Part shape={low}/><Part shape={high}/></msubsup>
    }
    (_, some(low), none) => <msub><Part shape={base}/><Part shape={low}/></msub>
    (_, none, some(high)) => <msup><Part shape={base}/><Part shape={high}/></msup>
    (_, none, none) => <Part shape={base}/>
  }
}

// Most fonts won't stretch a mark, and over several symbols it would seem to be on the middle one.
view Accent(inside: Formula, mark: Str) {
  if inside is not :row(_) | :folded(_) {
    <mover accent="true"><Part shape={inside}/><mo>{mark}</mo></mover>
  } else if mark == "¯" {
    <mrow class="overlined"><Part shape={inside}/></mrow>
  } else {
    <mover accent="true">
      <mrow><mo class="reach">"("</mo><Part shape={inside}/><mo class="reach">")"</mo></mrow>
      <mo>{mark}</mo>
    </mover>
  }
}

view Grid(lines: [List<Formula>]) {
  <mtable>
    for i, cells in lines key i {
      <mtr>
        for j, cell in cells key j { <mtd><Part shape={cell}/></mtd> }
      </mtr>
    }
  </mtable>
}
