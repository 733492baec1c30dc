// The whole argument as a picture, with each passage above the ones that it uses.
import extra/zoomable { Zoomable }
import ../map/layout { Point, Route }
import ../rules/argument { Standing }
import ../state/desk
import ../state/shelf
import ../state/tracing
import ../survey { Mark }
import ../text/words
import ../verdicts { standing_label }

const node_height = 22.0
const margin = 12.0

// These only change with the marks and the links, so a check or a reply doesn't lay it out again.
live links = shelf.survey.argument.links
live widths = shelf.survey.marks.map(width_of)
live drawing = layout.lay_out(@links, @widths)

fn caption_of(mark: Mark) -> Text {
  if not (mark.is_claim() and mark.is_named) { return mark.address }
  name = if mark.title.size <= 18 { mark.title } else { "{mark.title.first_bytes(16)}…" }
  if mark.passage.needs_place { "earlier {name}" } else { name }
}

fn width_of(mark: Mark) -> F64 { max(F64(caption_of(mark).char_count()) * 6.6 + 14.0, 32.0) }

pub view ProofMap() {
  <section class="map" class.tracing={tracing.traced is not none} aria-label="Map">
    <header>
      <h2>"Map"</h2><small class="muted">"Each passage rests on those below it."</small>
    </header>
    if shelf.survey.marks.is_empty() {
      <p class="empty">"The passages that you mark will appear here."</p>
    } else {
      <div class="frame">
        <Zoomable label="Map of the argument" fills={true} most={24.0} key={shelf.open_key}>
          <Picture/>
        </Zoomable>
      </div>
    }
    <Legend/>
  </section>
}

view Picture() {
  // A small argument is given room, so that it isn't blown up to fill the pane.
  live width = max(@drawing.width + margin * 2.0, 280.0)
  live height = max(@drawing.height + margin, 280.0)

  <svg
    viewBox="{(@drawing.width - @width) / 2.0} {-margin / 2.0} {@width} {@height}"
    width={@width * 4.0}
    height={@height * 4.0}
  >
    <defs>
      <marker
        id="arrow"
        viewBox="0 0 8 8"
        refX="7"
        refY="4"
        markerWidth="4"
        markerHeight="4"
        orient="auto"
      >
        <path d="M0 0L8 4L0 8z"/>
      </marker>
    </defs>
    for route in @drawing.routes key (route.top, route.base) { <Link route={route}/> }
    for mark in shelf.survey.marks { <Node mark={mark}/> }
  </svg>
}

view Link(route: Route) {
  live curve = curve_through(route.points)

  top = shelf.survey.marks.get(route.top) else return
  base = shelf.survey.marks.get(route.base) else return
  is_in_loop = shelf.survey.argument.needs(route.base, route.top)

  <path
    class="link"
    class.carries-doubt={tracing.tone_of(base) is "doubted" | "shaded"}
    class.in-loop={is_in_loop}
    class.near={desk.chosen == top.span or desk.chosen == base.span}
    data-link="{top.address} {base.address}"
    marker-end={if is_in_loop { "url(#arrow)" }}
    style.animation-delay="{tracing.delay_ms(base) + 60}ms"
    d={@curve}
  />
}

// A link that climbs is set to one side, so that it can't lie on the one that came down.
fn curve_through(points: [Point]) -> Text {
  climbs = points[1].y < points[0].y
  (shift, edge) = if climbs { (9.0, -node_height / 2.0) } else { (0.0, node_height / 2.0) }

  var path = "M{points[0].x + shift} {points[0].y + edge}"
  for i in 1..points.size {
    (from, to) = (points[i - 1], points[i])
    (from_x, to_x) = (
      from.x + if i == 1 { shift } else { 0.0 },
      to.x + if i + 1 == points.size { shift } else { 0.0 },
    )
    middle = (from.y + to.y) / 2.0
    path.add("C{from_x} {middle} {to_x} {middle} {to_x} {to.y - edge}")
    if i + 1 < points.size { path.add("V{to.y + edge}") }
  }

  path
}

view Node(mark: Mark) {
  live quote = words.plain(shelf.texts.words_in(mark.span))

  fn press() {
    if desk.linking is not none { desk.toggle_link(mark.span) } else { desk.go_to(mark.span) }
  }

  center = @drawing.centers.get(mark.number) else return
  width = width_of(mark)

  <g
    class="node"
    class.selected={desk.chosen == mark.span}
    class.earlier={mark.passage.needs_place}
    data-kind={mark.passage.kind.name}
    data-tone={tracing.tone_of(mark)}
    data-tip="{mark.passage.kind.label} {mark.address}. {@quote}"
    role="button"
    aria-label="{mark.address} on the map"
    transform="translate({center.x} {center.y})"
    tabindex="-1"
    on.click={press()}
    on.keydown.enter={press()}
  >
    <rect
      x={-width / 2.0}
      y={-node_height / 2.0}
      width={width}
      height={node_height}
      rx={match mark.passage.kind {
        :step => 11
        :assertion => 5
        else => 0
      }}
      style.animation-delay="{tracing.delay_ms(mark)}ms"
    />
    <text y="4">{caption_of(mark)}</text>
  </g>
}

view Legend() {
  <ul class="legend" aria-label="Passages by standing">
    for standing in Standing.all {
      <li data-tone={standing.name}>
        <b>"{shelf.survey.marks.count(mark => mark.standing == standing)}"</b>
        " {standing_label(standing)}"
      </li>
    }
  </ul>
}
