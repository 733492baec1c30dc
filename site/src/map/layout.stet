// Lays an argument out in rows, so that what a passage uses is drawn beneath it.
import graph { Graph }
import ../rules/links { Links }
import ./rows { Slot }

pub const row_height = 42.0
const part_gap = 16.0

pub data Point { x: F64, y: F64 }

// A link's points run from the passage to the one that it uses. Only in a loop can they climb.
pub data Route { top: Int, base: Int, points: List<Point> }
pub data Layout { centers: List<Point>, routes: List<Route>, width: F64, height: F64 }

// The slots that a link passes through, in the same order as its points.
data Path { top: Int, base: Int, slots: List<Int> }

// Some slots that are linked to each other and to no others, and the room that they take.
data Part { slots: List<Int>, width: F64, height: F64 }

// `widths` has each passage's width. A passage's slot has the same number as the passage.
pub fn lay_out(links: Links, widths: [F64]) -> Layout {
  var slots = stack(links, widths)
  paths = thread_links(links, edit slots)

  var parts = List<Part>()
  for members in Graph.of_lists(slots.map(slot => slot.below)).connected_components().to_lists() {
    width = rows.arrange(edit slots, members)
    row_count = (members.map(member => slots[member].row).max() else 0) + 1
    parts.push(Part { slots: members, width, height: F64(row_count) * row_height })
  }

  parts.sort_by(part => -Int(part.slots.size))
  packing = best_packing(parts)
  var points = List.filled(slots.size, Point { x: 0.0, y: 0.0 })
  for i, part in parts {
    corner = packing.corners[i]
    for member in part.slots {
      y = (F64(slots[member].row) + 0.5) * row_height
      points[member] = Point { x: corner.x + slots[member].x, y: corner.y + y }
    }
  }

  routes = paths.map(path => {
    Route { top: path.top, base: path.base, points: path.slots.map(slot => points[slot]) }
  })

  Layout {
    centers: points[..widths.size].list(),
    routes,
    width: packing.width,
    height: packing.height,
  }
}

// Puts each passage one row below the lowest that uses it, leaving out the links that close loops.
fn stack(links: Links, widths: [F64]) -> List<Slot> {
  var starts = List.filled_by(widths.size, passage => passage)
  starts.sort_by(passage => not links.users[passage].is_empty())
  order = Graph.of_lists(links.uses).postorder(starts).map(passage => Int(passage))

  var slots = widths.map(width => Slot { width }), is_placed = List.filled(widths.size, false)
  for at, top in reverse order {
    is_placed[top] = true
    slots[top].x = F64(at)
    for base in links.uses[top] {
      if not is_placed[base] { slots[base].row = max(slots[base].row, slots[top].row + 1) }
    }
  }

  slots
}

// A link gets a narrow slot in each row that it crosses, so that it goes between the passages.
// Links that go down to the same passage share theirs.
fn thread_links(links: Links, edit slots: List<Slot>) -> List<Path> {
  var paths = List<Path>(), lanes = Map<(Int, Int, Int?), Int>()
  for top, bases in links.uses {
    for base in bases {
      climbs = slots[base].row < slots[top].row
      (upper, lower) = if climbs { (base, top) } else { (top, base) }
      var through: List<Int> = [upper]
      for row in slots[upper].row + 1..slots[lower].row {
        lane =
          lanes.get_or_insert((lower, row, if climbs { some(upper) } else { none }), slots.size)
        if lane == slots.size { slots.push(Slot { width: 0.0, row, x: slots[upper].x }) }
        through.push(lane)
      }

      through.push(lower)
      for i in 1..through.size { rows.join(edit slots, through[i - 1], through[i]) }
      paths.push(Path { top, base, slots: if climbs { through.reversed() } else { through } })
    }
  }

  paths
}

data Packing { corners: List<Point>, width: F64, height: F64 }

// Of a few ways to wrap the parts, the one that can be drawn largest in a tall pane.
fn best_packing(parts: [Part]) -> Packing {
  var best = pack(parts, 200.0), limit = 200.0
  for _ in 0..16 {
    limit *= 1.2
    other = pack(parts, limit)
    if max(other.width * 1.8, other.height) < max(best.width * 1.8, best.height) { best = other }
  }

  best
}

// Sets the parts side by side like words, and starts a new line at `limit`.
fn pack(parts: [Part], limit: F64) -> Packing {
  var packing = Packing { corners: [], width: 0.0, height: 0.0 }, next = Point { x: 0.0, y: 0.0 }
  for part in parts {
    if next.x > 0.0 and next.x + part.width > limit { next = Point { x: 0.0, y: packing.height } }
    packing.corners.push(next)
    packing.width = max(packing.width, next.x + part.width)
    packing.height = max(packing.height, next.y + part.height)
    next.x += part.width + part_gap
  }

  packing
}
