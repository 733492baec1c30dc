part of last_word

proof fn objections_are_distinct(history: [Entry], span: Span) {
  require have_distinct_ids(history)
  claim every later in 0..objections_in(history, span).size {
    every earlier in 0..later {
      objections_in(history, span)[earlier].id != objections_in(history, span)[later].id
    }
  }

  if history.size > 0 { objections_are_distinct(history[..history.size - 1], span) }
}

// An entry's id names one thread at most, so an answer can't go to the wrong one.
pub proof fn threads_are_distinct(history: [Entry], at: Int, passage: Passage) {
  require 0 <= at < history.size
  require has_objections_of(history[..at], history[at].passage, passage)
  claim if have_distinct_ids(history) {
    every later, thread in passage.threads {
      thread.id != history[at].id
        and every earlier in 0..later { passage.threads[earlier].id != thread.id }
    }
  }

  if have_distinct_ids(history) { objections_are_distinct(history[..at], history[at].passage) }
}

pub proof fn stays_unseen(history: [Entry], at: Int, thread: Text) {
  require 0 <= at < history.size and adds_to(history[at].act, thread)
  require every later in at + 1..history.size {
    history[later].id != thread and not closes(history[later].act, thread, history[at].id)
  }

  claim is_unseen_in(history, history[at].passage, thread, history[at].id)

  if at < history.size - 1 { stays_unseen(history[..history.size - 1], at, thread) }
}
