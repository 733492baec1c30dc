// The open objections, ranked by how much they hold up.
import icons { Icon }
import ../rules/findings { Doubt }
import ../state/desk
import ../state/shelf
import ../state/tracing
import ../survey { Mark }
import ../verdicts { reach_of }
import ./passage_row { PassageRow }
import ./tag { TagLink }
import ./threads { Message }

pub view Doubts() {
  if shelf.survey.doubts.is_empty() {
    <p class="empty">"No objection is open. To raise one, click a marked passage."</p>
    return
  }

  <p class="muted">"Ranked by how much rests on each."</p>
  <ol>
    for doubt in shelf.survey.doubts { <DoubtCard doubt={doubt}/> }
  </ol>
}

view DoubtCard(doubt: Doubt) {
  mark = shelf.survey.marks.get(doubt.passage) else return
  claims = shelf.survey.marks_at(doubt.held_up).filter(above => above.is_claim())

  <li class="doubt" class.traced={tracing.is_traced(mark)}>
    <PassageRow mark={mark}/>
    for thread in mark.passage.threads if thread.is_open() { <Message post={thread.objection}/> }
    <Reach mark={mark} button="Trace it"/>
    if not claims.is_empty() {
      <p class="claims">
        for above in claims { <TagLink mark={above} shows_name={true}/> " " }
      </p>
    }
  </li>
}

// How much rests on a passage, with a button that shows it.
pub view Reach(mark: Mark, button: Str) {
  live count = shelf.survey.argument.held_up_by(mark.number).size
  live others = max(shelf.survey.marks.size - 1, 1)

  fn toggle() {
    tracing.toggle(mark)
    if tracing.is_traced(mark) { desk.scroll_to(mark.span) }
  }

  <div class="reach">
    <div>
      <p>{reach_of(mark, shelf.survey)}</p>
      <div class="bar" aria-hidden="true"><div style.width="{@count * 100 / @others}%"></div></div>
    </div>
    <button
      class="small"
      aria-label="{button} ({mark.address})"
      aria-pressed={tracing.is_traced(mark)}
      on.click={toggle()}
    >
      <Icon name={icons.radio}/>
      {button}
    </button>
  </div>
}
