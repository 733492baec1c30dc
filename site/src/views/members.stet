// Who is at the keyboard. There are no accounts: a member is just a name that signs their entries.
import avatar { Avatar }
import unicode
import widgets/dialog
import widgets/menus
import ../state/shelf

var is_asking = false

// Work that will be shared needs a name on it.
pub fn ask_if_guest() { @is_asking = shelf.is_guest }

pub view MemberMenu() {
  live names = Set.of(shelf.reading.members() + [shelf.member]).keys()

  <menus.Menu class="ghost bar-menu" aria-label="Reading as {shelf.member}">
    view label() {
      <Avatar name={shelf.member}/><span class="wide-only">{shelf.member}</span>
    }
    for name in @names {
      <menus.RadioItem checked={name == shelf.member} on.click={shelf.sign_as(name)}>
        {name}
      </menus.RadioItem>
    }
    <menus.MenuItem on.click={@is_asking = true}>"Someone else…"</menus.MenuItem>
  </menus.Menu>
  if @is_asking { <NameDialog/> }
}

view NameDialog() {
  var typed = ""
  live name = unicode.trim(@typed)

  // A name that differs only in its capitals is the same member.
  fn sign() {
    if @name.is_empty() { return }
    known =
      shelf.reading.members().first_where(other => unicode.lower(other) == unicode.lower(@name))
    shelf.sign_as(known else @name)
    @is_asking = false
  }

  <dialog.Dialog aria-label="Who’s reading?" on.close={@is_asking = false}>
    <h2>"Who’s reading?"</h2>
    <p class="muted">"Your name goes on your checks and objections."</p>
    <form on.submit={sign()}>
      <label>
        "Your name"
        <input autofocus value={edit @typed}/>
      </label>
      <footer>
        <button type="button" on.click={@is_asking = false}>"Not now"</button>
        <button class="primary" disabled={@name.is_empty()}>"Join the circle"</button>
      </footer>
    </form>
  </dialog.Dialog>
}
