// Finds the passage that a member wants to link to, from what they've typed.
import text_search
import ./survey { Mark, Survey }
import ./text/versions { Versions }
import ./text/words

const most_offered = 40

pub data Results { offered: List<Mark> }

// What Enter links.
pub fn Results.first_choice(self) -> read Mark? { @offered.first() }

// An exact address comes first, and then the nearest passages, since a step mostly uses those.
pub fn results_for(query: Str, top: Mark, found: Survey, texts: Versions) -> Results {
  typed = query.trim()
  var offered = found.marks.filter(mark => {
    mark.span != top.span and not top.basis.uses.has(mark.span) and matches(mark, typed, texts)
  })

  offered.sort_by(mark => (mark.address != typed, (mark.number - top.number).abs()))
  offered.truncate(most_offered)
  Results { offered }
}

fn matches(mark: Mark, typed: Str, texts: Versions) -> Bool {
  if typed.is_empty() { return true }
  quote = words.plain(texts.words_in(mark.span))
  text_search.contains("{mark.address} {mark.title} {quote}", typed)
}
