// A draft and its revisions. Their texts are laid end to end, so a span also says which version its
// words are from.
import ../rules/entries { Span }
import ./draft { Draft }
import ./wording { Wording }
import ./words { Word }

pub data Version { start: Size, text: Draft, wording: Wording }

// Versions count from 1.
pub type Versions { pub readonly all: List<Version> }
  claim @all.size > 0

pub fn Versions.of(first: Str, revisions: [Text] = []) -> Versions {
  claim result.all.size == 1 + revisions.size

  var all: List<Version> = [version_of(first, 0)], end = first.size
  for revision in revisions {
    all.push(version_of(revision, end + 1))
    end += 1 + revision.size
  }

  Versions { all }
}

fn version_of(source: Str, start: Size) -> Version {
  text = draft.parse(source, offset: start)
  Version { start, wording: Wording.of(text), text }
}

pub fn Versions.count(self) -> Size { @all.size }

pub fn Versions.latest(self) -> read Version { @all[@all.size - 1] }

// The one byte that parts a revision from the version before it.
pub fn Versions.gap_before(self, number: Int) -> Span {
  start = @all[number - 1].start
  Span { start: start - 1, end: start }
}

// The version that the words are from.
pub fn Versions.number_of(self, span: Span) -> Size {
  claim 1 <= result <= @all.size

  1 + @all[1..].count(version => version.start <= span.start)
}

pub fn Versions.is_earlier(self, span: Span) -> Bool { @number_of(span) < @all.size }

// The draft's order, in which an earlier version's words come last.
pub fn Versions.order_of(self, span: Span) -> (Bool, Span) { (@is_earlier(span), span) }

pub fn Versions.source_of(self, span: Span) -> read Version { @all[@number_of(span) - 1] }

pub fn Versions.words_in(self, span: Span) -> List<Word> { @source_of(span).text.words_in(span) }

// What's compared, to say that two passages have the same words.
pub fn Versions.wording_of(self, span: Span) -> [Text] { @source_of(span).wording.words_in(span) }

// Where some words of the version before stand in version `into`, if they're unchanged.
pub fn Versions.carry(self, span: Span, into: Int) -> Span? {
  claim if result is some(found) {
    @number_of(span) == into - 1
      and @number_of(found) == into
      and @wording_of(found) == @wording_of(span)
  }

  if @number_of(span) != into - 1 { return none }
  found = try @source_of(span).wording.carry(span, @all[into - 1].wording)
  if @number_of(found) != into { panic("a version's words are outside it") }
  found
}
