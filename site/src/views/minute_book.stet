import locale
import ../minutes { Line }
import ../state/shelf
import ./math { Words }
import ./tag { TagLink }

pub view MinuteBook() {
  var offset = 1m * Window.utc_offset_minutes()
  live days = minutes.by_day(shelf.reading.history(), @offset)

  if @days.is_empty() {
    <p class="empty">"What each member does will be listed here, day by day."</p>
  }
  for day in @days key "{day.date}" {
    <section class="day">
      <h3>{locale.date(day.date, style: :full)}</h3>
      for i, line in day.lines key i { <Minute line={line}/> }
    </section>
  }
}

view Minute(line: Line) {
  live spans = Set.of(line.passages.map(origin => shelf.survey.strands[origin].trail.span)).keys()

  <p>
    <b>{line.by}</b> " {line.verb}"
    for span in @spans.sorted_by(span => shelf.texts.order_of(span)) key span {
      " "
      if shelf.survey.find(span) is some(mark) {
        <TagLink mark={mark}/>
      } else {
        <s>{shelf.survey.address_at(span, shelf.texts)}</s>
      }
    }
    if line.words is some(span) {
      " on “" <Words list={shelf.texts.words_in(span)} is_inline={true}/>
      "” in version {shelf.texts.number_of(span)}"
    }
  </p>
}
