// Where a passage stands and why, and who has checked it.
import icons { Icon }
import ../state/desk
import ../state/shelf
import ../survey { Mark }
import ../text/english { listed }
import ../verdicts { verdict_on }
import ./doubts { Reach }
import ./tag { TagLink }

pub view Verdict(mark: Mark) {
  live obstacles = shelf.survey.obstacles(mark)

  <div class="verdict" data-tone={mark.standing.name}>
    <strong>{verdict_on(mark, shelf.survey)}</strong>
    if mark.standing is :settled { <p>"It’s checked, and so is everything beneath it."</p> }
    <Reason label="Objections beneath it:" marks={@obstacles.doubted}/>
    <Reason label="Going round in a circle:" marks={@obstacles.circular}/>
    <Reason label="Still to check beneath it:" marks={@obstacles.unchecked}/>
  </div>
  <Reach
    mark={mark}
    button={if mark.standing is :doubted { "Trace it" } else { "What if it’s wrong?" }}
  />
  <Checks mark={mark}/>
}

view Reason(label: Str, marks: [Mark]) {
  if marks.is_empty() { return }

  <p class="reason">
    {label}
    for mark in marks { " " <TagLink mark={mark}/> }
  </p>
}

view Checks(mark: Mark) {
  live checkers = mark.checkers()
  live before_change = mark.checkers_before_change()
  live lapsed = mark.lapsed_checkers()

  <div class="checks">
    <button
      aria-pressed={@checkers.has(shelf.member)}
      disabled={mark.passage.needs_place}
      on.click={desk.toggle_check()}
    >
      <Icon name={icons.check}/>
      "I’ve checked this"
    </button>
    <p class="muted">
      if not @checkers.is_empty() { "Checked by {listed(@checkers)}. " }
      if not @before_change.is_empty() {
        "{listed(@before_change)} checked it before its kind or links changed. "
      }
      if not @lapsed.is_empty() {
        "{listed(@lapsed.map(name => "{name}’s"))} "
        if @lapsed.size == 1 { "check" } else { "checks" }
        " lapsed with a revision or a placing. "
      }
      if mark.passage.needs_place {
        "It can’t be checked until it has a place."
      } else if mark.passage.checks.is_empty() and @lapsed.is_empty() {
        "Nobody has yet."
      }
    </p>
  </div>
}
