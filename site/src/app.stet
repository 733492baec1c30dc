import extra/panes { Pane, Panes }
import widgets/toasts
import widgets/tooltips
import ./state/shelf
import ./views/dock { Dock }
import ./views/notes { Notes }
import ./views/paper { Paper }

const layout = [Pane { label: "Draft", least: 340 }, Pane { label: "Notes", size: 370, least: 300 }]

view Page() {
  <div class="app">
    <main>
      if not shelf.is_loading {
        <Panes panes={layout}>
          view pane(index) {
            if index == 0 { <DraftPane/> } else { <Notes/> }
          }
        </Panes>
      }
    </main>
    <toasts.ToastList/>
    <tooltips.Tooltips/>
  </div>
}

view DraftPane() {
  <div class="draft-pane">
    <div class="sheet" id="sheet"><Paper/></div>
    <Dock/>
  </div>
}
