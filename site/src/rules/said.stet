// All that the circle has said about one origin, the words that a passage was first marked on.
// joined.stet makes the `Passage` that the page shows from one or more of these.
import ./effects
import ./entries { Basis, Entry, Span }
import ./kinds { Kind }
import ./presence { Presence }

pub data Post { key id: Text, by: Text, at: Moment, version: Size, text: Text }

pub data Thread {
  key id: Text,
  objection: Post,
  replies: List<Post> = [],
  // The ids of the objection, the replies and the reopenings that no resolver has seen.
  unseen: List<Text>,
  // The resolutions that nobody has seen and then reopened, or resolved again.
  resolutions: List<Entry> = [],
}

pub data Check { by: Text, basis: Basis, version: Size }

// One making of a link, with its entry's id. Members who work apart may each make the same link.
pub data Link { id: Text, base: Span }

pub fn Thread.is_open(self) -> Bool { not @unseen.is_empty() }

// If the thread is open, these members resolved it without seeing all of it.
pub fn Thread.resolvers(self) -> List<Text> { Set.of(@resolutions.map(entry => entry.by)).keys() }

// All of this is kept when its passage is removed, for if it's marked again.
pub type Said {
  pub readonly kind: Kind = :step,
  pub readonly name: Text = "",
  pub readonly presence: Presence = Presence(),
  // The makings of its own links that no cutter has seen.
  pub readonly links: List<Link> = [],
  pub readonly discharges: List<Span> = [],
  pub readonly checks: List<Check> = [],
  pub readonly threads: List<Thread> = [],
}
  // Removing a mark can't hide an open objection.
  claim if @presence.state is not :marked {
    every thread in @threads { thread.unseen.size == 0 }
  }
  // Only an objection keeps it marked once removers have seen each marking and link.
  claim if @presence.state is :marked {
    @presence.unseen_marks.size + @presence.unseen_links.size > 0 or @threads.size > 0
  }
  // A member has one check at most from each version.
  claim every later in 0..@checks.size {
    every earlier in 0..later {
      @checks[earlier].by != @checks[later].by or @checks[earlier].version != @checks[later].version
    }
  }

pub fn Said.new() -> Said { Said {} }

pub fn Said.is_marked(self) -> Bool { @presence.state is :marked }

pub fn Said.has_open_objection(self) -> Bool {
  claim result == any thread in @threads { thread.unseen.size > 0 }

  @threads.any(thread => thread.is_open())
}

// Takes in an entry that bears on `origin`. That's one that names it, or a link that's made to it.
pub fn Said.apply(edit self, origin: Span, entry: Entry) {
  proved require entry.passage == origin or entries.is_link_with(entry, origin)
  claim @kind == if entry.act is :mark(kind) { kind } else { old @kind }
  claim @name == if entry.act is :rename(name) { name } else { old @name }
  claim effects.on_presence(old @presence, origin, entry, @has_open_objection(), @presence)
  claim effects.on_links(old @links, origin, entry, @links)
  claim effects.on_discharges(old @discharges, entry, @discharges)
  claim effects.on_checks(old @checks, entry, @checks)
  claim effects.on_threads(old @threads, entry, @threads)
  claim effects.is_fair_to_threads(old @threads, entry, @threads)

  match entry.act {
    :mark(kind) => {
      @kind = kind
      @presence.note_marking(entry.id)
    }
    :unmark_seen(seen) => @presence.note_removal(seen, @has_open_objection())
    :rename(name) => @name = name
    :link(base) => if base != entry.passage {
      @presence.note_link(entry.id)
      if entry.passage == origin { @links.push(Link { id: entry.id, base }) }
    }
    :unlink_seen(base, seen) => @links.retain(link => link.base != base or not seen.has(link.id))
    :discharge(assumption) => if not @discharges.has(assumption) { @discharges.push(assumption) }
    :undischarge(assumption) => @discharges.retain(other => other != assumption)
    :check(basis) => {
      @checks.retain(check => check.by != entry.by or check.version > entry.version)
      @checks.push(Check { by: entry.by, basis, version: entry.version })
    }
    :uncheck => @checks.retain(check => check.by != entry.by or check.version > entry.version)
    :object(text) => {
      @threads.push(Thread { id: entry.id, objection: post_of(entry, text), unseen: [entry.id] })
      @presence.note_open_objection()
    }
    :reply(id, _) | :resolve_seen(id, _) | :reopen_seen(id, _) => @answer(id, entry)
    :revise | :place(_) => {}
    :old_unmark | :old_unlink(_) | :old_resolve(_) | :old_reopen(_) => @apply_old(entry)
  }
}

// An older build's act doesn't say what its author had seen, so it undoes all that's before it.
fn Said.apply_old(edit self, entry: Entry) {
  match entry.act {
    :old_unmark => @presence.note_old_removal(@has_open_objection())
    :old_unlink(base) => @links.retain(link => link.base != base)
    :old_resolve(id) | :old_reopen(id) => @answer(id, entry)
    else => panic("it isn't an older build's act")
  }
}

fn Said.answer(edit self, id: Str, entry: Entry) {
  if edit thread_named(edit @threads, id) is some(thread) {
    thread.answer(entry)
    if thread.is_open() { @presence.note_open_objection() }
  }
}

fn Thread.answer(edit self, entry: Entry) {
  require entry.thread() == @id
  claim @id == old @id
    and @objection == old @objection
    and effects.is_answered(old self, entry, self)

  // An old act can only have seen old resolutions, since its build couldn't read any others.
  @resolutions.retain(earlier => match entry.act {
    :resolve_seen(_, seen) | :reopen_seen(_, seen) => not seen.has(earlier.id)
    :old_resolve(_) | :old_reopen(_) => earlier.act is not :old_resolve(_)
    else => true
  })

  match entry.act {
    :reply(_, text) => {
      @replies.push(post_of(entry, text))
      @unseen.push(entry.id)
    }
    :reopen_seen(_, _) | :old_reopen(_) => @unseen.push(entry.id)
    :resolve_seen(_, seen) => {
      @unseen.retain(part => not seen.has(part))
      @resolutions.push(entry)
    }
    :old_resolve(_) => {
      @unseen.clear()
      @resolutions.push(entry)
    }
    else => {}
  }
}

fn thread_named(threads: [Thread], id: Str) -> edit Thread? {
  threads.first_where(thread => thread.id == id)
}

fn post_of(entry: Entry, text: Str) -> Post {
  Post { id: entry.id, by: entry.by, at: entry.at, version: entry.version, text }
}
