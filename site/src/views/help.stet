// How the page works.
import icons { Icon }
import widgets/dialog
import widgets/shortcuts
import ./keys

pub view HelpButton() {
  <button class="ghost icon" aria-label="Help" on.click={keys.show_help(true)}>
    <Icon name={icons.circle_question_mark}/>
  </button>
  if keys.shows_help { <HelpDialog/> }
}

pub view SampleNote() {
  <aside>
    "This sample has been read by four people, and it has some faults. Click a marked passage to see "
    "what it rests on, or a plain sentence to mark it. "
    <button class="link" on.click={keys.show_help(true)}>"How it works"</button>
  </aside>
}

view HelpDialog() {
  <dialog.Dialog class="help" aria-label="How it works" on.close={keys.show_help(false)}>
    <div class="halves">
      <div>
        <h2 tabindex="-1" autofocus>"How it works"</h2>
        <ol>
          <li>
            <b>"Mark. "</b>
            "Click a sentence or select some words, and say what they are. A passage’s tag is its "
            "address: 12c is the third sentence of paragraph 12."
          </li>
          <li>
            <b>"Link. "</b>
            "Record what each passage uses. A temporary assumption follows those links upward, "
            "shown as “if 12a”, until a step is marked as discharging it."
          </li>
          <li>
            <b>"Check, or object. "</b>
            "An open objection shades each passage that shares a word with its own, and everything "
            "that rests on any of them. A passage is settled once it and everything beneath it are "
            "checked, with no open objection and no loop. Changing its kind or its links means that "
            "it has to be checked again."
          </li>
          <li><b>"Export. "</b>"Take just the passages that lead to a claim, in reading order."</li>
          <li><b>"Share. "</b>"Swap files with the other members, and merge them."</li>
          <li>
            <b>"Revise. "</b>
            "Take in the author’s revision from the drafts menu. The marks are carried over, and "
            "Changes lists those whose words have changed, for you to place and check again."
          </li>
        </ol>
      </div>
      <div class="wide-only"><h2>"Keys"</h2><shortcuts.Sheet commands={keys.commands}/></div>
    </div>
    <footer><button class="primary" on.click={keys.show_help(false)}>"Close"</button></footer>
  </dialog.Dialog>
}
