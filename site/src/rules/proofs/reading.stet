part of reading

// Members who have the same entries see the same passages, in whatever order they swapped files.
pub proof fn copies_agree(ours: Reading, theirs: Reading) {
  require have_distinct_ids(ours.entries) and have_distinct_ids(theirs.entries)
  require every entry in ours.entries { theirs.entries.has(entry) }
  require every entry in theirs.entries { ours.entries.has(entry) }
  claim ours.history() == theirs.history()
  claim ours.replay() == theirs.replay()

  same_members_sorted(ours.history(), theirs.history(), (a, b) => comes_before(a, b))
}

// What would hurt a member is to have their reply or reopening closed when no resolver had seen it.
// Only a resolution that an older build saved is judged by where it comes.
pub proof fn nothing_unseen_is_closed(reading: Reading, raised: Entry, answer: Entry) {
  require have_distinct_ids(reading.entries)
  require reading.entries.has(raised) and raised.act is :object(_)
  require reading.entries.has(answer) and adds_to(answer.act, raised.id)
  require answer.passage == raised.passage and answer.turn > raised.turn
  require every entry in reading.entries {
    (if entry.act is :resolve_seen(_, seen) { not seen.has(answer.id) })
      and if entry.act == :old_resolve(raised.id) { comes_before(entry, answer) }
  }

  claim reading.replay().get(raised.passage) is some(found)
    and any thread in found.threads { thread.id == raised.id and thread.is_open() }

  spec history = reading.history()
  prove every at in 0..history.size {
    if history[at] == answer {
      replaying.is_unseen_in(history, raised.passage, raised.id, answer.id)
    }
  } by {
    replaying.stays_unseen(history, at, raised.id)
  }
}

// It would also hurt them to lose a mark to a removal that hadn't seen their marking of it, or
// their link to or from it. `marking` is any one that no older build's removal comes after.
pub proof fn nothing_unseen_is_removed(reading: Reading, marking: Entry, work: Entry) {
  require reading.entries.has(marking) and marking.act is :mark(_)
  require reading.entries.has(work) and (work == marking or is_link_with(work, marking.passage))
  require every entry in reading.entries {
    (if entry.act is :unmark_seen(seen) { not seen.has(work.id) })
      and if entry.passage == marking.passage and entry.act is :old_unmark {
        comes_before(entry, marking)
      }
  }

  claim reading.replay().get(marking.passage) is some(found) and found.is_marked()

  spec history = reading.history()
  prove every at in 0..history.size {
    if history[at] == marking {
      replaying.was_marked_in(history, marking.passage)
        and if work == marking {
          replaying.is_unseen_mark_in(history, marking.passage, work.id)
        }
    }
  } by {
    replaying.stays_marked(history, at)
  }

  if work != marking { replaying.link_stays_unseen(history, marking.passage, work) }
}

// Or to lose a link to a cut that hadn't seen them make it.
pub proof fn nothing_unseen_is_cut(reading: Reading, making: Entry, link: Link) {
  require reading.entries.has(making) and effects.makes(making, link)
  require every entry in reading.entries {
    (if entry.act is :unlink_seen(_, seen) { not seen.has(making.id) })
      and if entry.passage == making.passage and entry.act == :old_unlink(link.base) {
        comes_before(entry, making)
      }
  }

  claim reading.replay().get(making.passage) is some(found) and found.links.has(link)

  spec history = reading.history()
  prove every at in 0..history.size {
    if history[at] == making { replaying.is_linked_in(history, making.passage, link) }
  } by {
    replaying.stays_linked(history, at, link)
  }
}

// A new entry leaves the passages in their order, and can only add one after them.
pub proof fn passages_keep_their_places(before: Reading, after: Reading, added: Entry) {
  require after.entries == before.entries + [added] and have_distinct_ids(after.entries)
  require every seen in before.entries { seen.turn < added.turn }
  claim after.replay().keys().starts_with(before.replay().keys())

  same_members_sorted(after.history(), before.history() + [added], (a, b) => comes_before(a, b))
}

proof fn no_fewer_up_to(version: Size, some_of: [Entry], all: [Entry]) {
  require have_distinct_ids(some_of) and every entry in some_of { all.has(entry) }
  claim count_up_to(version, some_of) <= count_up_to(version, all)

  pigeonhole(
    some_of.filter(entry => entry.version <= version),
    entry => entry,
    all.filter(entry => entry.version <= version),
  )
}
