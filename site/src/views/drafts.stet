// Switching between drafts, starting one, taking in a revision and removing one.
import icons { Icon }
import uploads
import widgets/dialog
import widgets/menus
import widgets/toasts
import ../changes
import ../state/shelf
import ../survey { Survey }
import ../text/draft
import ../text/latex
import ../text/versions { Versions }
import ./math { Words }
import ./members
import ./threads

const example = "# On sums of two squares\n\n**Lemma 1.** If $p \\equiv 1 \\pmod 4$, then…"
const preview_size = 12

// What the dialog that takes a text is open for.
type Purpose = new_draft | revision

var purpose: Purpose? = none

// This outlasts the dialog, so that a stray click doesn't lose what was pasted.
var pasted = ""

// Two members who paste the same draft have to get the same text, or their files won't merge.
live tidied = @pasted.replace("\r\n", "\n").trim()
live source: Text = if latex.is_latex(@tidied) { latex.to_markdown(@tidied) } else { @tidied }
live parsed = draft.parse(@source)
live sentence_count = @parsed.sentences().size

live names_version = shelf.has_other_versions or shelf.texts.count() > 1

pub view DraftMenu() {
  <menus.Menu class="ghost bar-menu" aria-label="Drafts">
    view label() {
      <span>{shelf.text.title()}</span>
      if @names_version { <small>"version {shelf.texts.count()}"</small> }
      <Icon name={icons.chevron_down}/>
    }
    for spine in shelf.spines {
      <menus.RadioItem checked={spine.id == shelf.open_key} on.click={shelf.open(spine.id)}>
        {spine.title}
      </menus.RadioItem>
    }
    <hr/>
    <menus.MenuItem on.click={@purpose = :revision}>"Take in a revision…"</menus.MenuItem>
    <menus.MenuItem on.click={discard()}>
      if shelf.is_sample {
        "Reset the sample…"
      } else if @names_version {
        "Remove this version…"
      } else {
        "Remove this draft…"
      }
    </menus.MenuItem>
  </menus.Menu>
  <button class="ghost" aria-label="New draft" on.click={@purpose = :new_draft}>
    <Icon name={icons.plus}/>
    <span class="wide-only">"New draft"</span>
  </button>
  if @purpose is some(:new_draft) { <StartDialog/> }
  if @purpose is some(:revision) { <RevisionDialog/> }
}

action discard() {
  skip if running

  key = copy shelf.open_key
  (question, button) = if shelf.is_sample {
    (Text("Reset the sample?"), "Reset")
  } else if @names_version {
    ("Remove version {shelf.texts.count()} of “{shelf.text.title()}”?", "Remove")
  } else {
    ("Remove “{shelf.text.title()}”?", "Remove")
  }

  var detail =
    "What you’ve marked and said here will be lost, unless you’ve saved the circle’s file."
  if shelf.has_other_versions { detail.add(" The other versions stay as they are.") }
  if await dialog.confirm(question, detail: detail, accept: button, is_destructive: true) {
    shelf.discard(key)
    threads.forget_unsent(key)
  }
}

pub view DamageWarning() {
  <p class="alert warning">
    "Some work that was saved here can’t be read. Merge a circle’s file to get it back."
    <button class="small" on.click={discard_unreadable()}>"Discard the damaged copy…"</button>
  </p>
}

action discard_unreadable() {
  skip if running

  detail = "Everything that can still be opened is kept."
  question = "Discard the damaged copy?"
  if await dialog.confirm(question, detail: detail, accept: "Discard", is_destructive: true) {
    shelf.discard_unreadable()
  }
}

action read_draft(file: File) {
  restart if running

  if await Files.read_text(file) is some(text) {
    @pasted = text
  } else {
    toasts.show("That isn’t a text file. Choose the draft’s source, and not its PDF.", kind: :error)
  }
}

view StartDialog() {
  fn start() {
    if shelf.start(@source) {
      toasts.show("You already have this draft, so it’s been opened with its marks.")
    }
  }

  <TextDialog title="Start a new draft" button="Begin reading" on.accept={start()}>
    <p class="muted">
      "Paste LaTeX, or Markdown with formulas between dollar signs. If it’s a revision of a draft "
      "that you’re reading, take it in from the drafts menu instead, and keep your marks."
    </p>
  </TextDialog>
}

view RevisionDialog() {
  live latest = shelf.latest()
  live texts = Versions.of(@latest.draft, revisions: @latest.revisions)
  live survey = Survey.of(@latest, @texts)
  live repeated = changes.version_with(@source, @latest)
  live forecast = changes.forecast(@survey, @texts, @parsed)

  <TextDialog
    title="Take in a revision"
    button="Take it in"
    is_refused={@repeated is not none}
    on.accept={shelf.revise(@source)}
  >
    <p class="muted">
      "Paste the whole revised text, as LaTeX or Markdown. It will be version {@texts.count() + 1}, "
      "with all the work on version {@texts.count()}."
    </p>
    <p class="forecast" class.refused={@repeated is not none} role="status">
      if @repeated is some(number) {
        "That’s the text of version {number}, so it can’t be taken in."
      } else if @sentence_count > 0 {
        {@forecast.sentence()}
      }
    </p>
  </TextDialog>
}

view TextDialog(title: Str, button: Str, is_refused: Bool = false, children: view(), on.accept) {
  live is_ready = @sentence_count > 0 and not is_refused

  fn accept() {
    if not @is_ready { return }
    on.accept()
    (@purpose, @pasted) = (none, "")
    members.ask_if_guest()
  }

  <dialog.Dialog class="start" aria-label={title} on.close={@purpose = none}>
    <h2>{title}</h2>
    children()
    <div class="sides">
      <textarea
        aria-label="The draft’s text"
        autofocus
        placeholder={example}
        value={edit @pasted}
      ></textarea>
      <div class="prose preview" role="group" aria-label="Preview">
        for block in @parsed.blocks[..min(@parsed.blocks.size, preview_size)] {
          <p class.heading={block.number is none}><Words list={block.words}/></p>
        }
        if @parsed.blocks.is_empty() { <p class="muted">"You’ll see here how it begins."</p> }
      </div>
    </div>
    <footer>
      <uploads.FileButton
        accept=".tex,.md,.txt"
        multiple={false}
        on.files={for file in value { read_draft(file) }}
      >
        "Choose a file"
      </uploads.FileButton>
      <span class="muted count">{@sentence_count.with_noun("sentence", "sentences")}</span>
      <button on.click={@purpose = none}>"Cancel"</button>
      <button class="primary" disabled={not @is_ready} on.click={accept()}>{button}</button>
    </footer>
  </dialog.Dialog>
}
