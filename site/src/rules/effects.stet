// What one entry has to do to a passage, from `before` to `now`. This is only for claims. It's
// written apart from `Said.apply`, which it judges.
import ./entries { Act, Entry, Span, is_link_with }
import ./said { Check, Link, Post, Thread }
import ./presence { Presence }

// A removal undoes just what it has seen, and an older build's undoes every marking before it. Only
// those two unmark a passage, and neither does while an objection is open.
pub spec fn on_presence(
  before: Presence,
  origin: Span,
  entry: Entry,
  has_open_objection: Bool,
  now: Presence,
) -> Bool {
  (every id: Text {
    now.unseen_marks.has(id)
      == ((id == entry.id and entry.act is :mark(_))
        or (before.unseen_marks.has(id)
          and entry.act is not :old_unmark
          and not lifts(entry.act, id)))
  })
    and (every id: Text {
      now.unseen_links.has(id)
        == ((id == entry.id and is_link_with(entry, origin))
          or (before.unseen_links.has(id) and not lifts(entry.act, id)))
    })
    and now.state == match (entry.act, before.state) {
      _ if has_open_objection => :marked
      (:mark(_), _) => :marked
      (:link(_), :removed) if is_link_with(entry, origin) => :marked
      (:unmark_seen(_), :marked) if now.unseen_marks.size + now.unseen_links.size == 0 => :removed
      (:old_unmark, _) => :removed_by_older_build
      else => before.state
    }
}

pub spec fn on_links(before: [Link], origin: Span, entry: Entry, now: [Link]) -> Bool {
  every link: Link {
    now.has(link)
      == ((entry.passage == origin and makes(entry, link))
        or (before.has(link) and not cuts(entry.act, link)))
  }
}

pub spec fn on_discharges(before: [Span], entry: Entry, now: [Span]) -> Bool {
  every base: Span {
    now.has(base)
      == (entry.act == :discharge(base) or (entry.act != :undischarge(base) and before.has(base)))
  }
}

// A check is only made by checking, and withdrawn by unchecking or checking again, and never by
// anyone else, or from an earlier version.
pub spec fn on_checks(before: [Check], entry: Entry, now: [Check]) -> Bool {
  every check: Check {
    now.has(check)
      == if check.by == entry.by
          and check.version <= entry.version
          and entry.act is :check(_) | :uncheck {
            entry.act == :check(check.basis) and entry.version == check.version
          } else {
            before.has(check)
          }
  }
}

// An objection opens a thread of its own, and nothing else does. An act on a thread takes effect
// there, and leaves the other threads alone.
pub spec fn on_threads(before: [Thread], entry: Entry, now: [Thread]) -> Bool {
  now.size == before.size + Int(entry.act is :object(_))
    and (if entry.act is :object(text) {
      now[before.size] == Thread {
        id: entry.id,
        objection: signed(entry, text),
        replies: [],
        unseen: [entry.id],
        resolutions: [],
      }
    })
    and every i, thread in before {
      if every earlier in 0..i { before[earlier].id != thread.id } {
        is_answered(thread, entry, now[i])
      } else {
        now[i] == thread
      }
    }
}

// No objection is ever lost or reworded, and only resolving it closes it. Nobody is said to have
// resolved a thread unless they did.
pub spec fn is_fair_to_threads(before: [Thread], entry: Entry, now: [Thread]) -> Bool {
  now.size >= before.size and every i, thread in before {
    now[i].id == thread.id
      and now[i].objection == thread.objection
      and (now[i].is_open() or not thread.is_open() or resolves(entry.act, thread.id))
      and every resolution in now[i].resolutions {
        thread.resolutions.has(resolution)
          or (resolution == entry and resolves(entry.act, thread.id))
      }
  }
}

pub spec fn makes(entry: Entry, link: Link) -> Bool {
  entry.id == link.id and entry.act == :link(link.base) and link.base != entry.passage
}

// It's a cut whose author had seen this making, which is replayed before it.
pub spec fn cuts(act: Act, link: Link) -> Bool {
  act == :old_unlink(link.base)
    or (act is :unlink_seen(base, seen) and base == link.base and seen.has(link.id))
}

// It's a removal whose author had seen the marking or the link that has this id.
pub spec fn lifts(act: Act, id: Text) -> Bool { act is :unmark_seen(seen) and seen.has(id) }

// The post that an entry's author wrote.
pub spec fn signed(entry: Entry, text: Text) -> Post {
  Post { id: entry.id, by: entry.by, at: entry.at, version: entry.version, text }
}

pub spec fn resolves(act: Act, thread: Text) -> Bool {
  act is :resolve_seen(id, _) | :old_resolve(id) and id == thread
}

// It's a reply or a reopening, which a resolver has to see.
pub spec fn adds_to(act: Act, thread: Text) -> Bool {
  act is :reply(id, _) | :reopen_seen(id, _) | :old_reopen(id) and id == thread
}

// It's a resolution whose author had seen `part`, the id of an entry that's replayed before it.
pub spec fn closes(act: Act, thread: Text, part: Text) -> Bool {
  act == :old_resolve(thread)
    or (act is :resolve_seen(id, seen) and id == thread and seen.has(part))
}

// It resolves or reopens the thread, and its author had seen that earlier resolution.
pub spec fn replaces(act: Act, thread: Text, resolution: Entry) -> Bool {
  match act {
    :resolve_seen(id, seen) | :reopen_seen(id, seen) => id == thread and seen.has(resolution.id)
    :old_resolve(id) | :old_reopen(id) => id == thread and resolution.act is :old_resolve(_)
    else => false
  }
}

// `now` has the replies and the state that the entry gives to `thread`.
pub spec fn is_answered(thread: Thread, entry: Entry, now: Thread) -> Bool {
  (if entry.act is :reply(id, text) and id == thread.id {
    now.replies == thread.replies + [signed(entry, text)]
  } else {
    now.replies == thread.replies
  })
    and (every part: Text {
      now.unseen.has(part)
        == ((part == entry.id and adds_to(entry.act, thread.id))
          or (thread.unseen.has(part) and not closes(entry.act, thread.id, part)))
    })
    and every resolution: Entry {
      now.resolutions.has(resolution)
        == ((resolution == entry and resolves(entry.act, thread.id))
          or (thread.resolutions.has(resolution)
            and not replaces(entry.act, thread.id, resolution)))
    }
}
