// Finds the passage that a member wants to link to, from what they've typed.
import text_search
import ./survey { Mark, Survey }
import ./text/english { listed }
import ./text/versions { Versions }
import ./text/words

const most_offered = 40

// If some passages have exactly the typed address or name, and none can be linked, `notice` says
// why. The others are still offered, but the member has to choose one.
pub data Results { offered: List<Mark>, notice: Text? }

// What Enter links.
pub fn Results.first_choice(self) -> read Mark? {
  if @notice is none { @offered.first() } else { none }
}

// How a passage fits what was typed, best first.
type Fit = address | name | mention

// Among those that fit as well, the nearest come first, since a step mostly uses those.
pub fn results_for(query: Str, top: Mark, found: Survey, texts: Versions) -> Results {
  typed = query.trim()
  var offered = found.marks.filter(mark => can_link(top, mark) and matches(mark, typed, texts))
  offered.sort_by(mark => (Int(fit_of(mark, typed)), (mark.number - top.number).abs()))
  offered.truncate(most_offered)

  meant = found.marks.filter(mark => fit_of(mark, typed) is not :mention)
  is_refused = not meant.is_empty() and not meant.any(mark => can_link(top, mark))
  Results { offered, notice: if is_refused { notice_of(meant, top) } else { none } }
}

fn can_link(top: Mark, base: Mark) -> Bool {
  base.span != top.span and not top.basis.uses.has(base.span)
}

fn fit_of(mark: Mark, typed: Str) -> Fit {
  if text_search.equals_no_case(mark.address, typed) { return :address }
  if mark.is_named and text_search.equals_no_case(mark.title, typed) { :name } else { :mention }
}

fn matches(mark: Mark, typed: Str, texts: Versions) -> Bool {
  if typed.is_empty() { return true }
  quote = words.plain(texts.words_in(mark.span))
  text_search.find_all("{mark.address} {mark.title} {quote}", typed)
    .any(found => not is_inside_number(mark.address, found.start))
}

// "3a" isn't part of the address 13a.
fn is_inside_number(address: Str, at: Size) -> Bool {
  0 < at < address.size and address[at - 1].is_digit() and address[at].is_digit()
}

fn notice_of(meant: [Mark], top: Mark) -> Text {
  used = meant.filter(mark => mark.span != top.span).map(mark => mark.label())
  var sentences = List<Text>()
  if used.size < meant.size { sentences.push("{top.label()} is the selected passage.") }
  if not used.is_empty() {
    sentences.push("{listed(used)} {if used.size == 1 { "is" } else { "are" }} already used.")
  }

  sentences.join(" ")
}
