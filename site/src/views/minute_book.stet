import locale
import ../minutes
import ../state/shelf
import ./tag { TagLink }

pub view MinuteBook() {
  var offset = 1m * Window.utc_offset_minutes()
  live days = minutes.by_day(shelf.reading.history(), @offset)

  if @days.is_empty() {
    <p class="empty">"What each member does will be listed here, day by day."</p>
  }
  for day in @days key "{day.date}" {
    <section class="day">
      <h3>{locale.date(day.date, style: :full)}</h3>
      for line in day.lines key (line.by, line.verb) {
        <p>
          <b>{line.by}</b> " {line.verb}"
          for span in line.passages.sorted() key span {
            " "
            if shelf.survey.find(span) is some(mark) {
              <TagLink mark={mark}/>
            } else {
              <s>{shelf.survey.addresses[span]}</s>
            }
          }
        </p>
      }
    </section>
  }
}
