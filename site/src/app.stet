import extra/panes { Pane, Panes }
import widgets/dialog
import widgets/toasts
import widgets/tooltips
import ./state/shelf
import ./views/claims { ExportDialog }
import ./views/dock { Dock }
import ./views/notes { Notes }
import ./views/paper { Paper }
import ./views/proof_map { ProofMap }
import ./views/top_bar { TopBar }

const layout = [
  Pane { label: "Map", size: 340, least: 220, collapses: true },
  Pane { label: "Draft", least: 340 },
  Pane { label: "Notes", size: 360, least: 320 },
]

view Page() {
  <div class="app">
    <TopBar/>
    <main>
      if not shelf.is_loading {
        <Panes panes={layout}>
          view pane(index) {
            match index {
              0 => <ProofMap/>
              1 => <DraftPane/>
              else => <Notes/>
            }
          }
        </Panes>
      }
    </main>
    <ExportDialog/>
    <dialog.ConfirmDialog/>
    <toasts.ToastList/>
    <tooltips.Tooltips/>
  </div>
}

view DraftPane() {
  <div class="draft-pane">
    <div class="sheet" key={shelf.open_key}><Paper/></div>
    <Dock/>
  </div>
}
