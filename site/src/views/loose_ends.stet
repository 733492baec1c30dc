// The faults that can be seen from the links alone.
import ../state/shelf
import ./loop_figure { LoopFigure }
import ./passage_row { PassageRow }
import ./tag { TagLink }

pub view LooseEnds() {
  <Loops/>
  <Undischarged/>
  <Unused/>
}

view Loops() {
  <section class="loops">
    <h3>"Circular reasoning"</h3>
    if shelf.survey.loops.is_empty() { <p class="muted">"No passage rests on itself."</p> }
    for i, numbers in shelf.survey.loops key i {
      <LoopFigure marks={shelf.survey.marks_at(numbers)}/>
    }
  </section>
}

view Undischarged() {
  live found = shelf.survey.undischarged()

  <section class="undischarged">
    <h3>"Never discharged"</h3>
    if @found.is_empty() {
      <p class="muted">"No claim is left with a temporary assumption."</p>
    }
    for supposition in @found {
      <PassageRow mark={shelf.survey.marks[supposition.assumption]}/>
      <p class="muted">
        "It’s still carried by"
        for mark in shelf.survey.marks_at(supposition.escapes) {
          " " <TagLink mark={mark} shows_name={true}/>
        }
      </p>
    }
  </section>
}

view Unused() {
  <section class="unused">
    <h3>"Unused assumptions"</h3>
    if shelf.survey.unused.is_empty() { <p class="muted">"No assumption is unused."</p> }
    for mark in shelf.survey.marks_at(shelf.survey.unused) {
      <PassageRow mark={mark}/>
      <p class="muted">
        if shelf.survey.argument.links.users[mark.number].is_empty() {
          "Nothing uses it."
        } else {
          "It’s used, but by nothing that leads to a claim."
        }
      </p>
    }
  </section>
}
