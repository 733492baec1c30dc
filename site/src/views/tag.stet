// The small label that stands for a passage, with its kind's icon and its standing's color.
import icons { Icon }
import ../rules/kinds { Kind }
import ../state/desk
import ../survey { Mark }

pub view Tag(mark: Mark, shows_name: Bool = false, tone: Str? = none) {
  <span
    class="tag"
    class.earlier={mark.passage.needs_place}
    data-tone={tone else mark.standing.name}
  >
    <KindIcon kind={mark.passage.kind}/>
    <span>
      if shows_name { "{mark.label()}" } else { "{mark.address}" }
    </span>
  </span>
}

// A tag that leads to its passage.
pub view TagLink(mark: Mark, shows_name: Bool = false) {
  <button class="plain" aria-label="Go to {mark.address}" on.click={desk.go_to(mark.span)}>
    <Tag mark={mark} shows_name={shows_name}/>
  </button>
}

pub view KindIcon(kind: Kind) {
  match kind {
    :assumption => <Icon name={icons.anchor}/>
    :temporary => <Icon name={icons.hourglass}/>
    :citation => <Icon name={icons.book_open}/>
    :step => <Icon name={icons.corner_down_right}/>
    :assertion => <Icon name={icons.flag}/>
  }
}
