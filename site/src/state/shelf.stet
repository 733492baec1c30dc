// The readings that this browser keeps, the one that's open, and who is reading it.
import json { Json }
import page
import storage
import ../circle_file
import ../rules/entries { Act, Entry, Span }
import ../rules/reading { Clash, Reading }
import ../sample/sample { sample_reading }
import ../survey { Survey }
import ../text/draft
import ../text/versions { Versions }

const sample_key = "sample"
const guest = "Guest"

// What one action or one merge added to the reading that has this key.
data Addition { reading_key: Text, entries: List<Entry> }
Addition is Json

// A reading is saved as it arrived, and each addition apart from it. Every save is under a new key,
// so that a tab can't write over work that it hasn't heard of, or can't read.
live saved = storage.records<Reading>("readings")
live additions = storage.records<Addition>("additions")
live saved_member = storage.slot("member", Text(guest))
var wanted_key: Text = Storage.get(:local, "open") else sample_key

// Another tab may have removed the one that was wanted.
pub live open_key: Text = if @saved.all.has(@wanted_key) { @wanted_key } else { sample_key }
pub live is_sample = @open_key == sample_key

pub live is_loading = @saved.is_loading or @additions.is_loading
pub live member = @saved_member.value
pub live is_guest = @member == guest
pub live reading = shelved(@open_key)
pub live has_unreadable = not (@saved.unreadable + @additions.unreadable).is_empty()
live keys: List<Text> = Set.of([Text(sample_key)] + @saved.all.keys()).keys()

// The draft is only parsed again when its text changes, and not at each new entry.
live source = @reading.draft
live revisions = @reading.revisions
pub live texts = Versions.of(@source, revisions: @revisions)
pub live text = @texts.latest().text
pub live survey = Survey.of(@reading, @texts)

// Whatever has been done on the page, the file that it would save is one that it accepts.
tested claim circle_file.is_sound(@reading, @texts)

fn as_it_arrived(key: Str) -> Reading { @saved.all.get(key) else sample_reading }

fn shelved(key: Str) -> Reading {
  first = as_it_arrived(key)
  added = @additions.all.values().filter(addition => addition.reading_key == key)

  // Two tabs may have merged the same file.
  Reading { ..first, entries: Set.of(first.entries + added.flat_map(it => it.entries)).keys() }
}

fn add(reading_key: Str, entries: [Entry]) {
  if entries.is_empty() { return }
  @additions.set(page.uuid(), Addition { reading_key, entries })
}

// Signs what the member has done, and saves it.
pub fn record(passage: Span, act: Act) {
  var changed = copy @reading
  changed.record(passage, act, page.uuid(), @member, Clock.now())
  add(@open_key, changed.entries[@reading.entries.size..])
}

pub fn sign_as(name: Str) { @saved_member.set(name) }

pub data Spine { key id: Text, title: Text }

pub live spines = @keys.map(id => {
  title = title_of(as_it_arrived(id))
  Spine { id, title: if id == sample_key { "{title} (sample)" } else { title } }
})

// Only the first line is parsed, since the rest may be long.
fn title_of(found: Reading) -> Text { draft.parse(found.draft.trim().cut('\n').0).title() }

pub fn open(key: Str) {
  @wanted_key = key
  _ = Storage.set(:local, "open", key)
}

pub type Arrival = new_draft | merged(entry_count: Int) | clashed

// Opens a reading. If its draft is here already, the two are merged, so nothing is overwritten.
pub fn take_in(theirs: Reading) -> Arrival {
  key = copy @keys.first_where(id => as_it_arrived(id).draft == theirs.draft) else {
    new_key = page.uuid()
    @saved.set(new_key, theirs)
    open(new_key)
    return :new_draft
  }

  var ours = shelved(key)
  count_before = ours.entries.size
  ours.merge(theirs) catch Clash(_) { return :clashed }
  add(key, ours.entries[count_before..])
  open(key)
  :merged(ours.entries.size - count_before)
}

// The sample can't be removed, and goes back to how it began.
pub fn discard(key: Str) {
  @saved.remove(key)
  for id, addition in copy @additions.all {
    if addition.reading_key == key { @additions.remove(id) }
  }
}

// The sample's text isn't lost with its record, so what has been added to it can still be read.
pub fn discard_unreadable() {
  for key in copy @saved.unreadable {
    if key == sample_key { @saved.remove(key) } else { discard(key) }
  }

  for id in copy @additions.unreadable { @additions.remove(id) }
}
