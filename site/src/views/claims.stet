// Every claim and where it stands, and the export of the passages that lead to one.
import browser
import icons { Icon }
import widgets/dialog
import widgets/toasts
import ../excerpt { Excerpt, Item }
import ../rules/entries { Span }
import ../state/shelf
import ../survey { Mark }
import ../text/words
import ../verdicts { verdict_on }
import ./math { Prose, Words }
import ./passage_row { PassageRow }
import ./tag { Tag }

var exported: Span? = none

pub fn open_export(mark: Mark) { @exported = mark.span }

pub view Claims() {
  live claims = shelf.survey.marks.filter(mark => mark.is_claim())

  if @claims.is_empty() {
    <p class="empty">
      "Nothing is marked as a claim yet. Click the statement of a lemma or a theorem."
    </p>
    return
  }

  <ul>
    for mark in @claims {
      <li class="claim" data-tone={mark.standing.name}>
        <PassageRow mark={mark}/>
        <p>
          <span class="standing">{verdict_on(mark, shelf.survey)}</span>
          <button
            class="ghost small"
            aria-label="Export {mark.address}"
            on.click={open_export(mark)}
          >
            <Icon name={icons.route}/>
            "Export"
          </button>
        </p>
      </li>
    }
  </ul>
}

pub view ExportDialog() {
  goal = shelf.survey.find(@exported else return) else return

  <dialog.Dialog class="export" aria-label="Export" on.close={@exported = none}>
    <ExcerptView excerpt={Excerpt.of(goal, shelf.survey, shelf.texts)}/>
  </dialog.Dialog>
}

view ExcerptView(excerpt: Excerpt) {
  fn download() {
    Files.download(File([excerpt.markdown(shelf.texts)], "{excerpt.title}.md"))
  }

  <header>
    <h2>{excerpt.title}</h2>
    <button class="ghost icon" aria-label="Close" on.click={@exported = none}>
      <Icon name={icons.x}/>
    </button>
  </header>
  <p class="muted summary">{excerpt.summary}</p>
  <div class="passages" role="region" tabindex="0" aria-label="Passages">
    for i, section in excerpt.sections key i {
      // A name may have formulas and stars in it, which are read just as they are for the Markdown.
      <h3><Words list={words.split(section.heading, 0)} is_inline={true} folds={true}/></h3>
      if section.to_prove is some(stated) {
        <p class="prose to-prove"><i>"To prove: "</i><Words list={stated} folds={true}/></p>
      }
      <ol>
        for item in section.items key item.mark.span { <ItemRow item={item}/> }
      </ol>
    }
  </div>
  <footer>
    <button on.click={Window.print()}><Icon name={icons.printer}/>"Print"</button>
    <button on.click={copy_text(excerpt.markdown(shelf.texts))}>
      <Icon name={icons.clipboard}/>"Copy"
    </button>
    <button class="primary" on.click={download()}>
      <Icon name={icons.download}/>"Download Markdown"
    </button>
  </footer>
}

view ItemRow(item: Item) {
  <li>
    <Tag mark={item.mark}/>
    <div>
      <p class="prose">
        <b>"{item.heading()}. "</b><Words list={shelf.texts.words_in(item.mark.span)} folds={true}/>
      </p>
      <p class="muted fit">{item.notes}</p>
      for objection in item.objections key objection.post.id {
        <p class="objection">
          "{objection.lead} " <Prose source={objection.post.text} folds={true}/>
        </p>
      }
    </div>
  </li>
}

action copy_text(text: Text) {
  skip if running

  if await Clipboard.write(text) {
    toasts.show("Copied, as Markdown with TeX.", kind: :success)
  } else {
    toasts.show("This browser wouldn’t copy it. Download it instead.", kind: :error)
  }
}
