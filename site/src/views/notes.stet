// The pane beside the draft.
import ../state/desk
import ./inspector { Inspector }

pub view Notes() {
  <aside class="notes" aria-label="Notes">
    if desk.selected is some(mark) {
      <Inspector mark={mark} key={mark.span.start}/>
    } else {
      <p class="empty">"Click a sentence, or select any words, to mark a passage."</p>
    }
  </aside>
}
