// What a replay has to give for one passage. The last entry about its kind, a discharge or a check
// stands, and a removal, a cut or a resolution undoes just what it has seen.
// This is only for claims. It's written apart from `Said.apply`, which it judges.
import ./effects { adds_to, closes, cuts, lifts, makes, replaces, resolves, signed }
import ./entries { Entry, Span, have_distinct_ids, is_link_with }
import ./kinds { Kind }
import ./said { Check, Link, Said, Post }

part proofs/replaying

// Two entries with one id would muddle their threads, and a file that has such a pair is refused.
pub spec fn agrees_with(history: [Entry], span: Span, said: Said) -> Bool {
  has_marks_of(history, span, said)
    and has_objections_of(history, span, said)
    and if have_distinct_ids(history) { has_answers_of(history, span, said) }
}

// What would hurt a member is to lose their objection, or to have a check or a resolution put down
// to them that they never made. This holds whatever the entries' order and ids.
pub spec fn is_fair_to(entries: [Entry], span: Span, said: Said) -> Bool {
  (every entry in entries {
    if entry.passage == span and entry.act is :object(text) {
      any thread in said.threads {
        thread.id == entry.id and thread.objection == signed(entry, text)
      }
    }
  })
    and (every thread in said.threads {
      thread.unseen.size > 0
        or any entry in entries { entry.passage == span and resolves(entry.act, thread.id) }
    })
    and (every thread in said.threads {
      every entry in thread.resolutions {
        entries.has(entry) and entry.passage == span and resolves(entry.act, thread.id)
      }
    })
    and every check in said.checks {
      any entry in entries {
        entry.passage == span and entry.by == check.by and entry.act == :check(check.basis)
      }
    }
}

// The passages, in the order that they first come up.
pub spec fn spans_in(history: [Entry]) -> [Span] {
  last = history.last() else return []
  before = spans_in(history[..history.size - 1])
  if before.has(last.passage) { before } else { before + [last.passage] }
}

spec fn kind_in(history: [Entry], span: Span) -> Kind {
  last = history.last() else return :step
  if last.passage == span and last.act is :mark(kind) { return kind }
  kind_in(history[..history.size - 1], span)
}

// It has been marked, and no older build has removed it since.
pub spec fn was_marked_in(history: [Entry], span: Span) -> Bool {
  last = history.last() else return false
  if last.passage == span and last.act is :mark(_) | :old_unmark { return last.act is :mark(_) }
  was_marked_in(history[..history.size - 1], span)
}

pub spec fn is_unseen_mark_in(history: [Entry], span: Span, id: Text) -> Bool {
  last = history.last() else return false
  if last.passage == span and last.id == id and last.act is :mark(_) { return true }
  if last.passage == span and (last.act is :old_unmark or lifts(last.act, id)) { return false }
  is_unseen_mark_in(history[..history.size - 1], span, id)
}

pub spec fn is_unseen_link_in(history: [Entry], span: Span, id: Text) -> Bool {
  last = history.last() else return false
  if last.id == id and is_link_with(last, span) { return true }
  if last.passage == span and lifts(last.act, id) { return false }
  is_unseen_link_in(history[..history.size - 1], span, id)
}

pub spec fn is_linked_in(history: [Entry], span: Span, link: Link) -> Bool {
  last = history.last() else return false
  if last.passage == span and makes(last, link) { return true }
  if last.passage == span and cuts(last.act, link) { return false }
  is_linked_in(history[..history.size - 1], span, link)
}

pub spec fn is_discharged_in(history: [Entry], span: Span, base: Span) -> Bool {
  last = history.last() else return false
  if last.passage == span and last.act == :discharge(base) { return true }
  if last.passage == span and last.act == :undischarge(base) { return false }
  is_discharged_in(history[..history.size - 1], span, base)
}

pub spec fn is_checked_in(history: [Entry], span: Span, check: Check) -> Bool {
  last = history.last() else return false
  if last.passage == span
      and last.by == check.by
      and last.version >= check.version
      and last.act is :check(_) | :uncheck {
    return last.act == :check(check.basis) and last.version == check.version
  }

  is_checked_in(history[..history.size - 1], span, check)
}

// The passage has the mark, links, discharges and checks that the history leaves it with. Only an
// objection keeps a passage marked against an older build's removal. The claims on `Presence` and
// `Said` say from these whether it's marked.
pub spec fn has_marks_of(history: [Entry], span: Span, said: Said) -> Bool {
  said.kind == kind_in(history, span)
    and (if was_marked_in(history, span) {
      said.presence.state is :marked | :removed
    } else {
      said.presence.state is :never_marked | :removed_by_older_build or said.threads.size > 0
    })
    and (every id: Text {
      said.presence.unseen_marks.has(id) == is_unseen_mark_in(history, span, id)
    })
    and (every id: Text {
      said.presence.unseen_links.has(id) == is_unseen_link_in(history, span, id)
    })
    and (every link: Link { said.links.has(link) == is_linked_in(history, span, link) })
    and (every base: Span {
      said.discharges.has(base) == is_discharged_in(history, span, base)
    })
    and every check: Check {
      said.checks.has(check) == is_checked_in(history, span, check)
    }
}

// The objections that were raised to a passage, in order.
spec fn objections_in(history: [Entry], span: Span) -> [Post] {
  claim every post in result {
    any entry in history {
      entry.passage == span and entry.act == :object(post.text) and post == signed(entry, post.text)
    }
  }

  last = history.last() else return []
  before = objections_in(history[..history.size - 1], span)
  if last.passage == span and last.act is :object(text) {
    before + [signed(last, text)]
  } else {
    before
  }
}

spec fn replies_in(history: [Entry], span: Span, thread: Text) -> [Post] {
  last = history.last() else return []
  if last.passage == span and last.id == thread and last.act is :object(_) { return [] }
  before = replies_in(history[..history.size - 1], span, thread)
  if last.passage == span and last.act is :reply(id, text) and id == thread {
    before + [signed(last, text)]
  } else {
    before
  }
}

// `part` is the id of the objection, a reply or a reopening, and no resolution since has seen it.
pub spec fn is_unseen_in(history: [Entry], span: Span, thread: Text, part: Text) -> Bool {
  last = history.last() else return false
  if last.passage == span and last.id == thread and last.act is :object(_) { return part == thread }
  if last.passage == span and last.id == part and adds_to(last.act, thread) { return true }
  if last.passage == span and closes(last.act, thread, part) { return false }
  is_unseen_in(history[..history.size - 1], span, thread, part)
}

spec fn stands_in(history: [Entry], span: Span, thread: Text, resolution: Entry) -> Bool {
  last = history.last() else return false
  if last.passage == span and last.id == thread and last.act is :object(_) { return false }
  if last.passage == span and last == resolution and resolves(last.act, thread) { return true }
  if last.passage == span and replaces(last.act, thread, resolution) { return false }
  stands_in(history[..history.size - 1], span, thread, resolution)
}

// The passage has a thread for each objection, and no others.
pub spec fn has_objections_of(history: [Entry], span: Span, said: Said) -> Bool {
  said.threads.size == objections_in(history, span).size and every i, thread in said.threads {
    thread.objection == objections_in(history, span)[i] and thread.id == thread.objection.id
  }
}

// Each thread has the replies that came after its objection, and has just the unseen parts and
// the resolutions that the history leaves it with.
pub spec fn has_answers_of(history: [Entry], span: Span, said: Said) -> Bool {
  every thread in said.threads {
    thread.replies == replies_in(history, span, thread.id)
      and (every part: Text {
        thread.unseen.has(part) == is_unseen_in(history, span, thread.id, part)
      })
      and every resolution: Entry {
        thread.resolutions.has(resolution) == stands_in(history, span, thread.id, resolution)
      }
  }
}
