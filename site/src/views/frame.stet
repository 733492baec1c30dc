// Arranges the map, the draft and the notes: side by side if there's room, or else one at a time.
import extra/panes { Pane, Panes }
import widgets/tabs
import ../state/desk { Side }
import ../state/shelf
import ./dock { Dock }
import ./help { SampleNote }
import ./notes { Notes, Overview }
import ./paper { Paper }
import ./proof_map { ProofMap }

const wide_screen = "(min-width: 1000px)"

const layout = [
  Pane { label: "Map", size: 340, least: 220, collapses: true },
  Pane { label: "Draft", least: 400 },
  Pane { label: "Notes", size: 360, least: 330 },
]

var is_wide = Window.matches_media(wide_screen)

task follow_width {
  loop {
    await Window.wait_for(["resize"])
    @is_wide = Window.matches_media(wide_screen)
  }
}

pub view Frame() {
  if not @is_wide {
    <Stacked/>
    return
  }

  <Panes panes={layout}>
    view pane(index) {
      match index {
        0 => <ProofMap/>
        1 => <div class="docked"><Sheet/><Dock/></div>
        else => <Notes/>
      }
    }
  </Panes>
}

view Sheet() {
  <div class="sheet" key={shelf.open_key}>
    if shelf.is_sample { <SampleNote/> }<Paper/>
  </div>
}

// The selected passage opens underneath, so that the draft or the map can still be tapped.
view Stacked() {
  // The notes may have opened over the passage that was tapped.
  task keep_in_sight {
    restart on desk.selected?.span

    if desk.selected is some(mark) { desk.scroll_to(mark.span) }
  }

  <div class="stacked">
    <tabs.Tabs
      id="sides"
      class="sides"
      aria-label="Views"
      items={Side.all}
      selected={desk.side}
      on.select={desk.turn_to(value)}
    >
      view label(side) { {side.label} }
    </tabs.Tabs>
    <tabs.Panel id="sides" class="docked">
      // The draft is only hidden, so that it keeps its place.
      <div class="layer" class.hidden={desk.side is not :draft}><Sheet/></div>
      if desk.side is :map { <div class="layer"><ProofMap/></div> }
      if desk.side is :overview { <div class="layer"><Overview/></div> }
      <Dock/>
    </tabs.Panel>
    if desk.selected is not none and desk.linking is none { <div class="under"><Notes/></div> }
  </div>
}
