part of replaying

proof fn objections_are_distinct(history: [Entry], span: Span) {
  require have_distinct_ids(history)
  claim every later in 0..objections_in(history, span).size {
    every earlier in 0..later {
      objections_in(history, span)[earlier].id != objections_in(history, span)[later].id
    }
  }

  if history.size > 0 { objections_are_distinct(history[..history.size - 1], span) }
}

// An entry's id names one thread at most, so an answer can't go to the wrong one.
pub proof fn threads_are_distinct(history: [Entry], at: Int, span: Span, said: Said) {
  require 0 <= at < history.size
  require has_objections_of(history[..at], span, said)
  claim if have_distinct_ids(history) {
    every later, thread in said.threads {
      thread.id != history[at].id
        and every earlier in 0..later { said.threads[earlier].id != thread.id }
    }
  }

  if have_distinct_ids(history) { objections_are_distinct(history[..at], span) }
}

pub proof fn stays_unseen(history: [Entry], at: Int, thread: Text) {
  require 0 <= at < history.size and adds_to(history[at].act, thread)
  require every later in at + 1..history.size {
    history[later].id != thread and not closes(history[later].act, thread, history[at].id)
  }

  claim is_unseen_in(history, history[at].passage, thread, history[at].id)

  if at < history.size - 1 { stays_unseen(history[..history.size - 1], at, thread) }
}

pub proof fn stays_marked(history: [Entry], at: Int) {
  require 0 <= at < history.size and history[at].act is :mark(_)

  spec span = history[at].passage

  require every later in at + 1..history.size {
    history[later].passage != span or history[later].act is not :old_unmark
  }

  claim was_marked_in(history, span)
  claim if every entry in history { not lifts(entry.act, history[at].id) } {
    is_unseen_mark_in(history, span, history[at].id)
  }

  if at < history.size - 1 { stays_marked(history[..history.size - 1], at) }
}

pub proof fn link_stays_unseen(history: [Entry], span: Span, made: Entry) {
  require history.has(made) and is_link_with(made, span)
  require every entry in history { not lifts(entry.act, made.id) }
  claim is_unseen_link_in(history, span, made.id)

  if history.last() != made { link_stays_unseen(history[..history.size - 1], span, made) }
}

pub proof fn stays_linked(history: [Entry], at: Int, link: Link) {
  require 0 <= at < history.size and makes(history[at], link)
  require every later in at + 1..history.size {
    history[later].passage != history[at].passage or not cuts(history[later].act, link)
  }

  claim is_linked_in(history, history[at].passage, link)

  if at < history.size - 1 { stays_linked(history[..history.size - 1], at, link) }
}
