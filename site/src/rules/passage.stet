// All that the circle has said about one passage.
import ./entries { Basis, Entry, Span }
import ./kinds { Kind }

pub data Post { key id: Text, by: Text, at: Moment, text: Text }

pub data Thread {
  key id: Text,
  objection: Post,
  replies: List<Post> = [],
  resolved_by: Text? = none,
}

pub data Check { key by: Text, basis: Basis }

pub fn Thread.is_open(self) -> Bool { @resolved_by is none }

// One that's removed keeps what was said about it, for if it's marked again.
pub type Passage {
  pub readonly kind: Kind = :step,
  pub readonly name: Text = "",
  pub readonly is_removed: Bool = true,
  pub readonly uses: List<Span> = [],
  pub readonly discharges: List<Span> = [],
  pub readonly checks: List<Check> = [],
  pub readonly threads: List<Thread> = [],
}
  // Removing a mark can't hide an open objection.
  claim if @is_removed {
    every thread in @threads { not thread.is_open() }
  }

pub fn Passage.new() -> Passage { Passage {} }

pub fn Passage.has_open_objection(self) -> Bool {
  claim result == any thread in @threads { thread.resolved_by is none }

  @threads.any(thread => thread.is_open())
}

// A check only counts while the passage has the kind and the links that its checker saw.
pub fn Passage.is_checked(self, basis: Basis) -> Bool { @checks.any(check => check.basis == basis) }

pub fn Passage.apply(edit self, entry: Entry) {
  // No objection is ever lost or reworded, and only resolving it closes it.
  claim @threads.size >= old @threads.size
  claim every i, thread in old @threads {
    @threads[i].objection == thread.objection
      and (@threads[i].is_open() or not thread.is_open() or entry.act == :resolve(thread.id))
  }

  claim if entry.act is :object(_) { @threads.any(thread => thread.is_open()) }

  // Nobody's check is made or withdrawn by anyone else.
  claim every check in @checks {
    if check.by != entry.by { (old @checks).has(check) }
  }

  claim every check in old @checks {
    if check.by != entry.by { @checks.has(check) }
  }

  match entry.act {
    :mark(kind) => (@kind, @is_removed) = (kind, false)
    :unmark => if not @has_open_objection() { @is_removed = true }
    :rename(name) => @name = name
    :link(base) => if base != entry.passage and not @uses.has(base) { @uses.push(base) }
    :unlink(base) => @uses.retain(other => other != base)
    :discharge(assumption) => if not @discharges.has(assumption) { @discharges.push(assumption) }
    :undischarge(assumption) => @discharges.retain(other => other != assumption)
    :check(basis) => {
      @checks.retain(check => check.by != entry.by)
      @checks.push(Check { by: entry.by, basis })
    }
    :uncheck => @checks.retain(check => check.by != entry.by)
    :object(text) => @threads.push(Thread { id: entry.id, objection: post_of(entry, text) })
    :reply(id, text) => if edit thread_named(edit @threads, id) is some(thread) {
      thread.replies.push(post_of(entry, text))
    }
    :resolve(id) => if edit thread_named(edit @threads, id) is some(thread) {
      thread.resolved_by = entry.by
    }
    :reopen(id) => if edit thread_named(edit @threads, id) is some(thread) {
      thread.resolved_by = none
    }
  }

  // Someone may have objected at home to a passage that someone else removed.
  if @threads.any(thread => thread.is_open()) { @is_removed = false }
}

fn thread_named(threads: [Thread], id: Str) -> edit Thread? {
  threads.first_where(thread => thread.id == id)
}

fn post_of(entry: Entry, text: Str) -> Post {
  Post { id: entry.id, by: entry.by, at: entry.at, text }
}
