type Few = Int where 0 <= it < 9

const widths = [40.0, 90.0, 40.0, 40.0, 120.0, 40.0, 40.0, 60.0, 40.0]

fn links_of(pairs: [(Few, Few)]) -> Links {
  var uses = List.filled(widths.size, List<Int>())
  for (top, base) in pairs {
    if top != base and not uses[top].has(base) { uses[top].push(base) }
  }

  Links(uses)
}

test "passages stay in the picture, and never overlap" (pairs: List<(Few, Few)>) {
  layout = lay_out(links_of(pairs), widths)
  for i, center in layout.centers {
    expect center.x - widths[i] / 2.0 > -0.01 and center.x + widths[i] / 2.0 < layout.width + 0.01
    expect 0.0 < center.y < layout.height
    for j, other in layout.centers[..i] {
      expect center.y != other.y or (center.x - other.x).abs() > (widths[i] + widths[j]) / 2.0
    }
  }
}

test "each link is drawn between its ends, and only climbs in a loop" (pairs: List<(Few, Few)>) {
  links = links_of(pairs)
  layout = lay_out(links, widths)
  for top, bases in links.uses {
    expect layout.routes.filter(route => route.top == top).map(route => route.base) == bases
  }

  for route in layout.routes {
    (from, to) = (layout.centers[route.top], layout.centers[route.base])
    expect route.points.first() == from and route.points.last() == to and from.y != to.y
    expect to.y > from.y or links.spread(route.top, [])[route.base]
  }
}

expect lay_out(Links([]), []).centers.is_empty()
