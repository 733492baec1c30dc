// Cuts a paragraph into runs of words that are drawn alike. Marks may overlap, and where they do,
// the words show the one that began last.
import ../rules/entries { Span, overlap }
import ./draft { Block }
import ./words { Word }

pub type Owner = passage(Span) | sentence(Span) | nobody

// `opens` has the marks that begin at the run's first word.
pub data Run { key start: Size, owner: Owner, opens: List<Span>, words: List<Word> }

pub fn runs_of(block: Block, marks: [Span]) -> List<Run> {
  var runs = List<Run>()
  for word in block.words {
    owner = owner_of(word, block, marks)
    opens = marks.filter(mark => word.span.start <= mark.start < word.span.end)
    if opens.is_empty() and edit runs.last() is some(run) and run.owner == owner {
      run.words.push(word)
    } else {
      runs.push(Run { start: word.span.start, owner, opens, words: [word] })
    }
  }

  runs
}

fn owner_of(word: Word, block: Block, marks: [Span]) -> Owner {
  covering = marks.filter(mark => overlap(mark, word.span))
  if covering.max_by(mark => (mark.start, -Int(mark.end))) is some(mark) { return :passage(mark) }
  if block.sentences.first_where(span => overlap(span, word.span)) is some(span) {
    return :sentence(span)
  }

  :nobody
}
