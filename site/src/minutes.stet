// Who did what on each day, so that a member can catch up after a week away or a merge.
import time
import ./rules/entries { Act, Entry, Span }

// The passages are named by their origins. Each placing has a line to itself, with its `words`.
pub data Line { by: Text, verb: Text, passages: List<Span>, words: Span? = none }
pub data Day { date: time.Date, lines: List<Line> }

table verb_of(act: Act) -> Str {
  :mark(_) or :rename(_)                 => "marked"
  :unmark_seen(_) or :old_unmark         => "removed"
  :link(_) or :unlink_seen(_, _) or :old_unlink(_) => "edited the links of"
  :discharge(_) or :undischarge(_)       => "edited the discharges of"
  :check(_)                              => "checked"
  :uncheck                               => "unchecked"
  :object(_)                             => "objected to"
  :reply(_, _)                           => "replied about"
  :resolve_seen(_, _) or :old_resolve(_) => "resolved an objection to"
  :reopen_seen(_, _) or :old_reopen(_)   => "reopened an objection to"
  :revise                                => "took in"
  :place(_)                              => "placed"
}

// The latest day comes first. `offset` is how far the reader's clocks are ahead of UTC.
pub fn by_day(history: [Entry], offset: Duration) -> List<Day> {
  var days = List<Day>()
  for entry in history.sorted_by(entry => entry.at) {
    date = time.date(entry.at + offset)
    if days.last()?.date != date { days.push(Day { date, lines: [] }) }
    days[days.size - 1].note(entry)
  }

  days.reversed()
}

fn Day.note(edit self, entry: Entry) {
  verb = verb_of(entry.act)
  if entry.act is :revise {
    @lines.push(Line { by: entry.by, verb: "{verb} version {entry.version}", passages: [] })
  } else if entry.act is :place(words) {
    @lines.push(Line { by: entry.by, verb, passages: [entry.passage], words })
  } else if edit @lines.first_where(line => line.by == entry.by and line.verb == verb)
      is some(line) {
    if not line.passages.has(entry.passage) { line.passages.push(entry.passage) }
  } else {
    @lines.push(Line { by: entry.by, verb, passages: [entry.passage] })
  }
}
