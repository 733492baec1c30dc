// Switching between drafts, starting one and removing one.
import icons { Icon }
import uploads
import widgets/dialog
import widgets/menus
import widgets/toasts
import ../rules/reading { Reading }
import ../state/shelf
import ../text/draft
import ../text/latex
import ./math { Words }
import ./members
import ./threads

const example = "# On sums of two squares\n\n**Lemma 1.** If $p \\equiv 1 \\pmod 4$, then…"
const preview_size = 12

var is_starting = false

// This outlasts the dialog, so that a stray click doesn't lose what was pasted.
var pasted = ""

pub view DraftMenu() {
  <menus.Menu class="ghost bar-menu" aria-label="Drafts">
    view label() {
      <span>{shelf.text.title()}</span><Icon name={icons.chevron_down}/>
    }
    for spine in shelf.spines {
      <menus.RadioItem checked={spine.id == shelf.open_key} on.click={shelf.open(spine.id)}>
        {spine.title}
      </menus.RadioItem>
    }
    <hr/>
    <menus.MenuItem on.click={discard()}>
      if shelf.is_sample { "Reset the sample…" } else { "Remove this draft…" }
    </menus.MenuItem>
  </menus.Menu>
  <button class="ghost" aria-label="New draft" on.click={@is_starting = true}>
    <Icon name={icons.plus}/>
    <span class="wide-only">"New draft"</span>
  </button>
  if @is_starting { <StartDialog/> }
}

action discard() {
  skip if running

  key = copy shelf.open_key
  (question, button) = if shelf.is_sample {
    (Text("Reset the sample?"), "Reset")
  } else {
    ("Remove “{shelf.text.title()}”?", "Remove")
  }

  detail = "What you’ve marked and said here will be lost, unless you’ve saved the circle’s file."
  if await dialog.confirm(question, detail: detail, accept: button, is_destructive: true) {
    shelf.discard(key)
    threads.forget_unsent(key)
  }
}

pub view DamageWarning() {
  <p class="alert warning">
    "Some work that was saved here can’t be read. Merge a circle’s file to get it back."
    <button class="small" on.click={discard_unreadable()}>"Discard the damaged copy…"</button>
  </p>
}

action discard_unreadable() {
  skip if running

  detail = "Everything that can still be opened is kept."
  question = "Discard the damaged copy?"
  if await dialog.confirm(question, detail: detail, accept: "Discard", is_destructive: true) {
    shelf.discard_unreadable()
  }
}

action read_draft(file: File) {
  restart if running

  if await Files.read_text(file) is some(text) {
    @pasted = text
  } else {
    toasts.show("That isn’t a text file. Choose the draft’s source, and not its PDF.", kind: :error)
  }
}

view StartDialog() {
  // Two members who paste the same draft have to get the same text, or their files won't merge.
  live tidied = @pasted.replace("\r\n", "\n").trim()
  live source: Text = if latex.is_latex(@tidied) { latex.to_markdown(@tidied) } else { @tidied }
  live parsed = draft.parse(@source)
  live sentence_count = @parsed.sentences().size

  fn start() {
    if @sentence_count == 0 { return }
    if shelf.take_in(Reading { draft: @source }) is :merged(_) {
      toasts.show("You already have this draft, so it’s been opened with its marks.")
    }

    (@is_starting, @pasted) = (false, "")
    members.ask_if_guest()
  }

  <dialog.Dialog class="start" aria-label="Start a new draft" on.close={@is_starting = false}>
    <h2>"Start a new draft"</h2>
    <p class="muted">
      "Paste LaTeX, or Markdown with formulas between dollar signs. Once the reading begins, the text is fixed."
    </p>
    <div class="sides">
      <textarea
        aria-label="The draft’s text"
        autofocus
        placeholder={example}
        value={edit @pasted}
      ></textarea>
      <div class="prose preview" role="group" aria-label="Preview">
        for block in @parsed.blocks[..min(@parsed.blocks.size, preview_size)] {
          <p class.heading={block.number is none}><Words list={block.words}/></p>
        }
        if @parsed.blocks.is_empty() { <p class="muted">"You’ll see here how it begins."</p> }
      </div>
    </div>
    <footer>
      <uploads.FileButton
        accept=".tex,.md,.txt"
        multiple={false}
        on.files={for file in value { read_draft(file) }}
      >
        "Choose a file"
      </uploads.FileButton>
      <span class="muted count">{@sentence_count.with_noun("sentence", "sentences")}</span>
      <button on.click={@is_starting = false}>"Cancel"</button>
      <button class="primary" disabled={@sentence_count == 0} on.click={start()}>
        "Begin reading"
      </button>
    </footer>
  </dialog.Dialog>
}
