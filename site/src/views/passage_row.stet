// A passage as one row of a list.
import ../state/desk
import ../state/shelf
import ../survey { Mark }
import ./math { Words }
import ./tag { Tag }

// `children` are any buttons of the row's own.
pub view PassageRow(mark: Mark, children: view()) {
  <div class="passage-row">
    <button class="plain" aria-label="Go to {mark.address}" on.click={desk.go_to(mark.span)}>
      <Summary mark={mark}/>
    </button>
    children()
  </div>
}

// A passage's tag, and as much of it as fits on a line.
pub view Summary(mark: Mark) {
  <span class="summary">
    <Tag mark={mark}/>
    <span class="quote">
      if mark.is_named { <b>"{mark.title}. "</b> }
      <Words list={shelf.texts.words_in(mark.span)} is_inline={true}/>
    </span>
  </span>
}
