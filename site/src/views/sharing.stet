// With no server, members share their work by swapping files.
import browser
import icons { Icon }
import uploads
import widgets/dialog
import widgets/toasts
import ../circle_file
import ../state/shelf
import ./members

var is_open = false

pub view ShareButton() {
  <button class="ghost" aria-label="Share" on.click={@is_open = true}>
    <Icon name={icons.arrow_left_right}/>
    <span class="wide-only">"Share"</span>
  </button>
  if @is_open { <ShareDialog/> }
}

view ShareDialog() {
  <dialog.Dialog aria-label="Share with the circle" on.close={@is_open = false}>
    <h2>"Share with the circle"</h2>
    <p>
      "Your work stays in this browser. Save the circle’s file and send it round, and merge in the "
      "ones that come back. Merging adds the other members’ work to yours, in any order."
    </p>
    <uploads.DropZone class="empty" on.files={for file in value { merge(file) }}>
      <p>"Drop members’ files here, or"</p>
      <uploads.FileButton accept=".json" on.files={for file in value { merge(file) }}>
        "Choose files to merge"
      </uploads.FileButton>
    </uploads.DropZone>
    <footer>
      <button on.click={@is_open = false}>"Close"</button>
      <button class="primary" on.click={save()}>
        <Icon name={icons.download}/>"Save the circle’s file"
      </button>
    </footer>
  </dialog.Dialog>
}

fn save() {
  version = if shelf.texts.count() > 1 { ", version {shelf.texts.count()}" } else { Text("") }
  name = "{shelf.text.title()}{version} ({shelf.member}).json"
  Files.download(File([circle_file.write(shelf.reading)], name))
}

action merge(file: File) {
  queue if running

  name = Files.name(file)
  theirs = circle_file.read(await Files.read_text(file) else "")
    else return toasts.show("{name} isn’t a circle’s file, so nothing was changed.", kind: :error)

  match shelf.take_in(theirs) {
    :new_draft => toasts.show("{name} is about another text, so it’s been opened as a new draft.")
    :new_version(number) => {
      toasts.show("{name} has version {number} of a draft that you have, so that’s been opened.")
    }
    :merged(0) => toasts.show("You already have everything in {name}.")
    :merged(count) => {
      toasts.show("Merged {count.with_noun("change", "changes")} from {name}.", kind: :success)
    }
    :clashed => {
      reason =
        "{name} has another version of a change that you already have, so nothing was merged."
      return toasts.show("{reason} One of the two copies has been edited by hand.", kind: :error)
    }
  }

  @is_open = false
  members.ask_if_guest()
}
