// The parts of the inspector that link a passage to others.
import icons { Icon }
import widgets/combobox { Combobox }
import ../search
import ../state/desk
import ../state/shelf
import ../survey { Mark }
import ./passage_row { PassageRow, Summary }

pub view Uses(mark: Mark) {
  var query = ""
  live results = search.results_for(@query, mark, shelf.survey, shelf.texts)

  fn pick(base: Mark) {
    desk.toggle_link(base.span)
    @query = ""
  }

  <section class="uses">
    <h3>"Uses"</h3>
    for base in shelf.survey.marks_at(shelf.survey.argument.links.uses[mark.number]) {
      <PassageRow mark={base}>
        <button
          class="ghost icon small"
          aria-label="Unlink {base.address}"
          data-tip="Unlink"
          on.click={desk.toggle_link(base.span)}
        >
          <Icon name={icons.unlink}/>
        </button>
      </PassageRow>
    }
    <p class="notice" role="status">{@results.notice else ""}</p>
    <div class="adding">
      <button aria-pressed={desk.linking is not none} on.click={desk.toggle_linking()}>
        <Icon name={icons.mouse_pointer_click}/>
        "Link by clicking"
      </button>
      <Combobox
        id="find-passage"
        aria-label="Find a passage that it uses"
        placeholder="or search…"
        mode={if @results.first_choice() is none { :suggest } else { :auto_highlight }}
        popup_class="passage-options"
        text={@query}
        options={@results.offered}
        on.input={@query = value}
        on.pick={pick(value)}
      >
        // The list may open upward, over the notice.
        view heading(_, number) {
          if number == 0 and @results.notice is some(notice) {
            <p class="notice" aria-hidden="true">{notice}</p>
          }
        }
        view row(option) { <Summary mark={option}/> }
      </Combobox>
    </div>
  </section>
}

// The temporary assumptions that reach a passage, each of which a step may discharge.
pub view Suppositions(mark: Mark) {
  live reaching = shelf.survey.marks.filter(other => {
    mark.supposing.has(other.number) or mark.basis.discharges.has(other.span)
  })

  fn set_discharged(assumption: Mark, is_discharged: Bool) {
    span = assumption.span
    shelf.record(mark.span, if is_discharged { :discharge(span) } else { :undischarge(span) })
  }

  if @reaching.is_empty() { return }

  <section class="suppositions">
    <h3>"Temporary assumptions"</h3>
    for assumption in @reaching {
      <PassageRow mark={assumption}>
        if mark.passage.kind.is_deduced() {
          <label>
            <input
              type="checkbox"
              aria-label="Discharges {assumption.address}"
              checked={mark.basis.discharges.has(assumption.span)}
              on.change={set_discharged(assumption, checked)}
            />
            "Discharges it"
          </label>
        }
      </PassageRow>
    }
  </section>
}

pub view UsedBy(mark: Mark) {
  <section class="used-by">
    <h3>"Used by"</h3>
    users = shelf.survey.marks_at(shelf.survey.argument.links.users[mark.number])
    for user in users { <PassageRow mark={user}/> }
    if users.is_empty() { <p class="muted">"Nothing uses it."</p> }
  </section>
}
