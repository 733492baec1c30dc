// All that the circle has said about one passage.
import ./effects
import ./entries { Basis, Entry, Span, is_link_with }
import ./kinds { Kind }

pub data Post { key id: Text, by: Text, at: Moment, version: Size, text: Text }

pub data Thread {
  key id: Text,
  objection: Post,
  replies: List<Post> = [],
  // The ids of the objection, the replies and the reopenings that no resolver has seen.
  unseen: List<Text>,
  // The resolutions that nobody has seen and then reopened, or resolved again.
  resolutions: List<Entry> = [],
}

pub data Check { by: Text, basis: Basis, version: Size }

// One making of a link, with its entry's id. Members who work apart may each make the same link.
pub data Link { id: Text, base: Span }

pub fn Thread.is_open(self) -> Bool { not @unseen.is_empty() }

// If the thread is open, these members resolved it without seeing all of it.
pub fn Thread.resolvers(self) -> List<Text> { Set.of(@resolutions.map(entry => entry.by)).keys() }

// One that's removed keeps what was said about it, for if it's marked again.
pub type Passage {
  pub readonly kind: Kind = :step,
  pub readonly name: Text = "",
  pub readonly is_removed: Bool = true,
  // It has never been marked, or an earlier build removed it. No link brings such a mark back.
  pub readonly is_bare: Bool = true,
  // The ids of its markings, and of the links made to or from it, that no remover has seen.
  pub readonly unseen_marks: List<Text> = [],
  pub readonly unseen_links: List<Text> = [],
  // The makings of its own links that no cutter has seen.
  pub readonly links: List<Link> = [],
  pub readonly discharges: List<Span> = [],
  pub readonly checks: List<Check> = [],
  pub readonly threads: List<Thread> = [],
}
  // Removing a mark can't hide an open objection.
  claim if @is_removed {
    every thread in @threads { thread.unseen.size == 0 }
  }
  // It's marked while any marking or link is unseen, and only an objection keeps it marked longer.
  claim if @is_bare {
    @is_removed
  } else if @unseen_marks.size + @unseen_links.size > 0 {
    not @is_removed
  } else {
    @is_removed or @threads.size > 0
  }
  // A member has one check at most from each version.
  claim every later in 0..@checks.size {
    every earlier in 0..later {
      @checks[earlier].by != @checks[later].by or @checks[earlier].version != @checks[later].version
    }
  }

pub fn Passage.new() -> Passage { Passage {} }

pub fn Passage.has_open_objection(self) -> Bool {
  claim result == any thread in @threads { thread.unseen.size > 0 }

  @threads.any(thread => thread.is_open())
}

pub fn Passage.apply(edit self, entry: Entry) {
  claim @kind == if entry.act is :mark(kind) { kind } else { old @kind }
  claim @name == if entry.act is :rename(name) { name } else { old @name }
  claim effects.on_links(old @links, entry, @links)
  claim effects.on_discharges(old @discharges, entry, @discharges)
  claim effects.on_checks(old @checks, entry, @checks)
  claim effects.on_threads(old @threads, entry, @threads)
  claim effects.is_fair_to_threads(old @threads, entry, @threads)

  // A removal undoes just what it has seen. An earlier build's undoes every marking before it.
  claim every id: Text {
    @unseen_marks.has(id)
      == ((id == entry.id and entry.act is :mark(_))
        or ((old @unseen_marks).has(id)
          and entry.act is not :old_unmark
          and not effects.lifts(entry.act, id)))
  }

  claim every id: Text {
    @unseen_links.has(id)
      == ((id == entry.id and is_link_with(entry, entry.passage))
        or ((old @unseen_links).has(id) and not effects.lifts(entry.act, id)))
  }

  claim @is_bare
    == (not @has_open_objection()
      and if entry.act is :old_unmark { true } else { old @is_bare and entry.act is not :mark(_) })

  // Only a removal removes it. One with no objection open does, if it leaves nothing unseen.
  claim if @is_removed {
    old @is_removed or entry.act is :unmark_seen(_) | :old_unmark
  }

  claim if entry.act is :unmark_seen(_) and not @has_open_objection() {
    @is_removed or @unseen_marks.size + @unseen_links.size > 0
  }

  match entry.act {
    :mark(kind) => {
      (@kind, @is_removed, @is_bare) = (kind, false, false)
      @unseen_marks.push(entry.id)
    }
    :unmark_seen(seen) => {
      @unseen_marks.retain(id => not seen.has(id))
      @unseen_links.retain(id => not seen.has(id))
      if @unseen_marks.is_empty() and @unseen_links.is_empty() { @is_removed = true }
    }
    :old_unmark => {
      (@is_removed, @is_bare) = (true, true)
      @unseen_marks.clear()
    }
    :rename(name) => @name = name
    :link(base) => if base != entry.passage {
      @keep_for_link(entry.id)
      @links.push(Link { id: entry.id, base })
    }
    :unlink_seen(base, seen) => @links.retain(link => link.base != base or not seen.has(link.id))
    :old_unlink(base) => @links.retain(link => link.base != base)
    :discharge(assumption) => if not @discharges.has(assumption) { @discharges.push(assumption) }
    :undischarge(assumption) => @discharges.retain(other => other != assumption)
    :check(basis) => {
      @checks.retain(check => check.by != entry.by or check.version > entry.version)
      @checks.push(Check { by: entry.by, basis, version: entry.version })
    }
    :uncheck => @checks.retain(check => check.by != entry.by or check.version > entry.version)
    :revise | :place(_) => {}
    :object(text) =>
      @threads.push(Thread { id: entry.id, objection: post_of(entry, text), unseen: [entry.id] })
    :reply(id, _)
        | :resolve_seen(id, _)
        | :reopen_seen(id, _)
        | :old_resolve(id)
        | :old_reopen(id) => {
      if edit thread_named(edit @threads, id) is some(thread) { thread.answer(entry) }
    }
  }

  // Someone may have objected at home to a passage that someone else removed.
  if @threads.any(thread => thread.is_open()) { (@is_removed, @is_bare) = (false, false) }
}

// A link keeps both of its ends marked until a remover has seen it, even once it has been cut.
pub fn Passage.keep_for_link(edit self, id: Text) {
  claim identical(self, Passage { ..old self, is_removed: @is_bare, unseen_links: @unseen_links })
  claim @unseen_links == old @unseen_links + [id]

  @unseen_links.push(id)
  @is_removed = @is_bare
}

fn Thread.answer(edit self, entry: Entry) {
  require entry.thread() == @id
  claim @id == old @id
    and @objection == old @objection
    and effects.is_answered(old self, entry, self)

  // An old act can only have seen old resolutions, since its build couldn't read any others.
  @resolutions.retain(earlier => match entry.act {
    :resolve_seen(_, seen) | :reopen_seen(_, seen) => not seen.has(earlier.id)
    :old_resolve(_) | :old_reopen(_) => earlier.act is not :old_resolve(_)
    else => true
  })

  match entry.act {
    :reply(_, text) => {
      @replies.push(post_of(entry, text))
      @unseen.push(entry.id)
    }
    :reopen_seen(_, _) | :old_reopen(_) => @unseen.push(entry.id)
    :resolve_seen(_, seen) => {
      @unseen.retain(part => not seen.has(part))
      @resolutions.push(entry)
    }
    :old_resolve(_) => {
      @unseen.clear()
      @resolutions.push(entry)
    }
    else => {}
  }
}

fn thread_named(threads: [Thread], id: Str) -> edit Thread? {
  threads.first_where(thread => thread.id == id)
}

fn post_of(entry: Entry, text: Str) -> Post {
  Post { id: entry.id, by: entry.by, at: entry.at, version: entry.version, text }
}
