// Circular reasoning, drawn as a track that runs down through its passages and back to the first.
import ../state/desk
import ../state/shelf
import ../survey { Mark }
import ./math { Words }
import ./tag { Tag }

pub view LoopFigure(marks: [Mark]) {
  first = marks.first() else return

  <figure aria-label="A loop of {marks.size} passages">
    <ol>
      for i, mark in marks {
        <li>
          <button class="plain" aria-label="Go to {mark.address}" on.click={desk.go_to(mark.span)}>
            <Tag mark={mark} shows_name={true}/>
            <span class="prose">
              <Words list={shelf.texts.words_in(mark.span)} is_inline={true}/>
            </span>
          </button>
          <small>
            if i + 1 < marks.size { "uses" } else { "uses {first.address} again" }
          </small>
        </li>
      }
    </ol>
  </figure>
}
