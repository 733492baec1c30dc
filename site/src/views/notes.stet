// The pane beside the draft. It shows the selected passage, or else the state of the whole proof.
import widgets/tabs
import ../state/desk
import ../state/shelf
import ./claims { Claims }
import ./doubts { Doubts }
import ./inspector { Inspector }
import ./loose_ends { LooseEnds }
import ./minute_book { MinuteBook }
import ./placing { Changes }

table Topic  | label: Str {
  doubts     | "Doubts"
  loose_ends | "Loose ends"
  claims     | "Claims"
  minutes    | "Minutes"
  changes    | "Changes"
}

var wanted = Topic.doubts

// A first version has no changes.
live topics = Topic.all.filter(item => item is not :changes or shelf.texts.count() > 1)
live topic = if @topics.has(@wanted) { @wanted } else { Topic.doubts }

pub view Notes() {
  if desk.selected is some(mark) {
    <aside class="notes" id="notes" aria-label="Passage" tabindex="-1" key={mark.span}>
      <Inspector mark={mark}/>
    </aside>
  } else {
    <Overview/>
  }
}

pub view Overview() {
  <aside class="notes" aria-label="Overview" tabindex="-1">
    <tabs.Tabs
      id="topics"
      class.crowded={@topics.size > 4}
      aria-label="Overview"
      items={@topics}
      selected={@topic}
      on.select={@wanted = value}
    >
      view label(item) {
        {item.label}
        if count_of(item) > 0 { " " <small>"{count_of(item)}"</small> }
      }
    </tabs.Tabs>
    <tabs.Panel id="topics">
      match @topic {
        :doubts => <Doubts/>
        :changes => <Changes/>
        :claims => <Claims/>
        :minutes => <MinuteBook/>
        :loose_ends => <LooseEnds/>
      }
    </tabs.Panel>
  </aside>
}

// How many things under a tab need attention.
fn count_of(item: Topic) -> Int {
  match item {
    :claims | :minutes => 0
    :changes => shelf.survey.needing_a_place().size
    :doubts => shelf.survey.doubts.size
    :loose_ends =>
      shelf.survey.loops.size + shelf.survey.unused.size + shelf.survey.undischarged().size
  }
}
