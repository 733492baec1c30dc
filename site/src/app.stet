import widgets/dialog
import widgets/toasts
import widgets/tooltips
import ./state/shelf
import ./views/claims { ExportDialog }
import ./views/drafts { DamageWarning }
import ./views/frame { Frame }
import ./views/keys
import ./views/top_bar { TopBar }

// A draft, and the work on it, is only thrown away after the member has agreed to that.
claim before shelf.discard(_) { dialog.confirm returned true }
claim before shelf.discard_unreadable() { dialog.confirm returned true }

view Page() {
  <div class="app" on.keydown={if not shelf.is_loading { keys.press(event) }}>
    <TopBar/>
    if shelf.has_unreadable { <DamageWarning/> }
    // Nothing can be done until the saved readings are here, or it would miss what they hold.
    <main>
      if not shelf.is_loading { <Frame/> }
    </main>
    <ExportDialog/>
    <dialog.ConfirmDialog/>
    <toasts.ToastList/>
    <tooltips.Tooltips/>
  </div>
}
