// The readings that this browser keeps, the one that's open, and who is reading it.
import json { Json }
import page
import storage
import ../circle_file
import ../family { Family }
import ../recording { Request }
import ../rules/entries { Entry, Span }
import ../rules/reading { Clash, Reading }
import ../sample/sample { sample_reading }
import ../survey { Survey }
import ../text/draft
import ../text/versions { Versions }

const sample_key = "sample"
const guest = "Guest"

// What one action or one merge added to the reading that has this key.
data Addition { reading_key: Text, entries: List<Entry> }
Addition is Json

// A reading is saved as it arrived, and each addition apart from it. Every save is under a new key,
// so that a tab can't write over work that it hasn't heard of, or can't read.
live saved = storage.records<Reading>("readings")
live additions = storage.records<Addition>("additions")
live saved_member = storage.slot("member", Text(guest))
var wanted_key: Text = Storage.get(:local, "open") else sample_key

// Another tab may have removed the one that was wanted.
pub live open_key: Text = if @saved.all.has(@wanted_key) { @wanted_key } else { sample_key }
pub live is_sample = @open_key == sample_key

pub live is_loading = @saved.is_loading or @additions.is_loading
pub live member = @saved_member.value
pub live is_guest = @member == guest
live family = family_of(as_it_arrived(@open_key).draft)
pub live reading = @family.reading(@open_key)
pub live has_other_versions = @family.kept.size > 1
pub live has_unreadable = not (@saved.unreadable + @additions.unreadable).is_empty()
live keys: List<Text> = Set.of([Text(sample_key)] + @saved.all.keys()).keys()

// The draft is only parsed again when its text changes, and not at each new entry.
live source = @reading.draft
live revisions = @reading.revisions
pub live texts = Versions.of(@source, revisions: @revisions)
pub live text = @texts.latest().text
pub live survey = Survey.of(@reading, @texts)

// Whatever has been done on the page, the file that it would save is one that it accepts.
tested claim circle_file.is_sound(@reading, @texts)

fn as_it_arrived(key: Str) -> Reading { @saved.all.get(key) else sample_reading }

// Every version that's here of the draft that begins with this text.
fn family_of(first_draft: Str) -> Family {
  related = @keys.filter(key => as_it_arrived(key).draft == first_draft)
  Family { kept: Map.of(related, key => (key, kept(key))) }
}

fn kept(key: Str) -> Reading {
  first = as_it_arrived(key)
  added = @additions.all.values().filter(addition => addition.reading_key == key)
  Reading { ..first, entries: first.entries + added.flat_map(it => it.entries) }
}

fn add(reading_key: Str, entries: [Entry]) {
  if entries.is_empty() { return }
  @additions.set(page.uuid(), Addition { reading_key, entries })
}

// Signs what the member has done to these words, and saves it.
pub fn record(words: Span, request: Request) {
  later = @family.later_than(@open_key).flat_map(key => @family.kept[key].entries)
  var changed = copy @reading
  for (origin, act) in recording.acts_for(words, request, @reading, @survey) {
    changed.record(origin, act, page.uuid(), @member, Clock.now(), later: later)
  }

  add(@open_key, changed.entries[@reading.entries.size..])
}

pub fn sign_as(name: Str) { @saved_member.set(name) }

pub data Spine { key id: Text, title: Text }

pub live spines =
  @keys.sorted_by(key => position_of(key)).map(id => Spine { id, title: title_of(id) })

// The versions of a draft are listed together, in order.
fn position_of(key: Str) -> (Int, Int) {
  found = as_it_arrived(key)
  first = @keys.find_where(other => as_it_arrived(other).draft == found.draft)
  (first else panic("it's on the shelf"), found.version())
}

fn title_of(key: Str) -> Text {
  found = as_it_arrived(key)
  version = found.version()

  // Only the first line is parsed, since the rest may be long.
  title = draft.parse(found.text().trim().cut('\n').0).title()
  if key == sample_key { return "{title} (sample)" }
  if version == 1 { return title }

  // Members may have taken in different revisions.
  has_rival = @saved.all.any((_, other) => {
    other.draft == found.draft and other.version() == version and not other.leads_to(found)
  })

  if has_rival
      and found.entries.first_where(it => it.act is :revise and it.version == version)
        is some(entry) {
    return "{title} (version {version}, taken in by {entry.by})"
  }

  "{title} (version {version})"
}

pub fn open(key: Str) {
  @wanted_key = key
  _ = Storage.set(:local, "open", key)
}

pub type Arrival = new_draft | new_version(Int) | merged(entry_count: Int) | clashed

// Opens a reading, or stays on a later version of it. Each version that's here already is merged
// with its share of the reading, so nothing is overwritten.
pub fn take_in(theirs: Reading) -> Arrival {
  ours = family_of(theirs.draft)
  shares = ours.shares_of(theirs) catch Clash(_) { return :clashed }
  known = ours.key_of(theirs)
  key = known else page.uuid()
  if known is none {
    @saved.set(key, ours.filled_in(theirs) catch Clash(_) { return :clashed })
  }

  for other, entries in shares { add(other, entries) }

  stays = theirs.leads_to(@reading)
  if not stays { open(key) }
  if stays or known is not none {
    return :merged(Set.of(shares.values().flat_map(it => it)).size)
  }

  if ours.kept.is_empty() { :new_draft } else { :new_version(theirs.version()) }
}

// Opens the draft that has this text. Returns false if it's new, and so has no marks.
pub fn start(first_draft: Str) -> Bool {
  as_revision = draft.respaced(first_draft)
  known = @keys.first_where(
    key => as_it_arrived(key).version() == 1 and as_it_arrived(key).draft == first_draft
  ) else @keys.first_where(key => as_it_arrived(key).revisions.last() == as_revision)
  if known is some(key) {
    open(key)
    return true
  }

  // Later versions may hold the work on a first one that was removed.
  fresh = family_of(first_draft).filled_in(Reading { draft: first_draft }) catch Clash(_) {
    panic("versions clash")
  }

  shelve(fresh)
  not fresh.entries.is_empty()
}

// The version that a revision would follow.
pub fn latest() -> Reading { @family.reading(@family.latest_from(@open_key)) }

pub fn revise(revision: Str) {
  var next = latest()
  next.revisions.push(draft.respaced(revision))
  gap = Versions.of(next.draft, revisions: next.revisions).gap_before(next.version())
  next.record(gap, :revise, page.uuid(), @member, Clock.now())
  shelve(next)
}

fn shelve(fresh: Reading) {
  key = page.uuid()
  @saved.set(key, fresh)
  open(key)
}

// The sample can't be removed, and goes back to how it began.
pub fn discard(key: Str) {
  if @keys.has(key) {
    for later, entries in family_of(as_it_arrived(key).draft).bequests(key) { add(later, entries) }
  }

  @saved.remove(key)
  for id, addition in copy @additions.all {
    if addition.reading_key == key { @additions.remove(id) }
  }
}

// The sample's text isn't lost with its record, so what has been added to it can still be read.
pub fn discard_unreadable() {
  for key in copy @saved.unreadable {
    if key == sample_key { @saved.remove(key) } else { discard(key) }
  }

  for id in copy @additions.unreadable { @additions.remove(id) }
}
