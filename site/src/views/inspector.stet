// All about the passage that's selected.
import icons { Icon }
import ../changes
import ../rules/kinds { Kind }
import ../state/desk
import ../state/shelf
import ../survey { Mark }
import ../text/english { listed }
import ./claims
import ./linking { Suppositions, UsedBy, Uses }
import ./math { Words }
import ./placing { EarlierWordings, Offer }
import ./tag { Tag }
import ./threads { Threads }
import ./verdict { Verdict }

pub view Inspector(mark: Mark) {
  <header>
    <Tag mark={mark}/>
    <h2>{mark.title}</h2>
    if mark.passage.kind.is_deduced() {
      <button
        class="small"
        data-tip="Just the passages that are needed to reach it"
        on.click={claims.open_export(mark)}
      >
        <Icon name={icons.route}/>
        "Export"
      </button>
    }
    <button class="ghost icon small" aria-label="Close the passage" on.click={desk.put_down()}>
      <Icon name={icons.x}/>
    </button>
  </header>
  if mark.passage.needs_place {
    <p class="earlier">{changes.note_on_earlier(mark, shelf.texts)}</p>
  }
  <div class="wordings">
    <blockquote class="prose" data-tone={mark.standing.name}>
      <Words list={shelf.texts.words_in(mark.span)}/>
    </blockquote>
    if mark.passage.needs_place { <Offer mark={mark}/> } else { <EarlierWordings mark={mark}/> }
  </div>
  <Formerly mark={mark}/>
  <Verdict mark={mark}/>
  <Threads mark={mark}/>
  <Uses mark={mark}/>
  <Suppositions mark={mark}/>
  <UsedBy mark={mark}/>
  <Details mark={mark}/>
}

// Earlier posts may quote these addresses.
view Formerly(mark: Mark) {
  live former = changes.former_addresses(mark, shelf.survey)

  if not @former.is_empty() { <p class="muted formerly">"It was {listed(@former)}."</p> }
}

view Details(mark: Mark) {
  fn rename(name: Str) {
    if name != mark.passage.name { shelf.record(mark.span, :rename(name)) }
  }

  <section class="details">
    <label>
      "Marked as"
      <select value={mark.passage.kind} on.change={desk.mark_as(value)}>
        for kind in Kind.all {
          <option value={kind.name}>{kind.label}</option>
        }
      </select>
    </label>
    <label>
      "Name"
      <input
        placeholder={shelf.texts.source_of(mark.span).text.lead_of(mark.span) else "Optional"}
        value={mark.passage.name}
        on.change={rename(value.trim())}
      />
    </label>
    <button
      class="ghost small"
      disabled={mark.passage.has_open_objection()}
      on.click={desk.remove(mark)}
    >
      <Icon name={icons.eraser}/>
      "Remove the mark"
    </button>
    if mark.passage.has_open_objection() {
      <small class="muted">"It can’t be removed while an objection is open."</small>
    }
  </section>
}
