// Whether a passage is marked. A member can only remove what they have seen, so this also keeps the
// work that no remover has.

pub type State =
  | never_marked
  | marked
  // A marking, an open objection or a link brings it back.
  | removed
  // Such a removal doesn't say which links it had seen, so no link brings it back.
  | removed_by_older_build

pub type Presence {
  pub readonly state: State = :never_marked,
  // The ids of its markings, and of the links made to or from it, that no remover has seen.
  pub readonly unseen_marks: List<Text> = [],
  pub readonly unseen_links: List<Text> = [],
}
  // Removals only take hold once they have seen all of those.
  claim if @state is :removed { @unseen_marks.size + @unseen_links.size == 0 }

pub fn Presence.new() -> Presence { Presence {} }

pub fn Presence.note_marking(edit self, id: Text) {
  @unseen_marks.push(id)
  @state = :marked
}

// A link keeps the passage marked until a remover has seen it, even once it has been cut.
pub fn Presence.note_link(edit self, id: Text) {
  @unseen_links.push(id)
  if @state is :removed { @state = :marked }
}

// Someone may have objected at home to a passage that someone else removed.
pub fn Presence.note_open_objection(edit self) { @state = :marked }

pub fn Presence.note_removal(edit self, seen: [Text], has_open_objection: Bool) {
  @unseen_marks.retain(id => not seen.has(id))
  @unseen_links.retain(id => not seen.has(id))
  is_all_seen = @unseen_marks.is_empty() and @unseen_links.is_empty()
  if @state is :marked and is_all_seen and not has_open_objection { @state = :removed }
}

// An older build's removal undoes every marking so far. The links stay unseen, in case the passage
// is marked again.
pub fn Presence.note_old_removal(edit self, has_open_objection: Bool) {
  @unseen_marks.clear()
  if not has_open_objection { @state = :removed_by_older_build }
}
