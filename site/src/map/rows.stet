// Moves the slots of each row sideways, toward the ones that they're joined to.

const gap = 9.0
const sweep_count = 10

// A place in a row, for a passage or for a link that's passing through. `x` is its middle.
pub data Slot {
  width: F64,
  row: Int = 0,
  x: F64 = 0.0,
  above: List<Int> = [],
  below: List<Int> = [],
}

pub fn join(edit slots: [Slot], upper: Int, lower: Int) {
  if slots[upper].below.has(lower) { return }
  slots[upper].below.push(lower)
  slots[lower].above.push(upper)
}

// Arranges `members` so that they begin at 0, and returns the width that they take.
pub fn arrange(edit slots: [Slot], members: [Int]) -> F64 {
  var rows = List.filled((members.map(member => slots[member].row).max() else 0) + 1, List<Int>())
  for member in members { rows[slots[member].row].push(member) }
  for edit row in rows { row.sort_with((a, b) => slots[a].x < slots[b].x) }

  for row in rows { place(edit slots, row.map(member => (member, 0.0))) }
  for sweep in 0..sweep_count {
    // The first sweeps only look up, which keeps each proof together beneath its claim.
    looks_down = sweep >= 2
    for row in rows { place(edit slots, wishes(slots, row, looks_down)) }
    if looks_down { rows.reverse() }
  }

  var left = slots[members[0]].x, right = left
  for member in members {
    left = min(left, slots[member].x - slots[member].width / 2.0)
    right = max(right, slots[member].x + slots[member].width / 2.0)
  }

  for member in members { slots[member].x -= left }
  right - left
}

// Where each slot would like to be, from left to right.
fn wishes(slots: [Slot], row: [Int], looks_down: Bool) -> List<(Int, F64)> {
  var wanted = row.map(member => {
    slot = slots[member]
    neighbors = if looks_down { slot.above + slot.below } else { slot.above }
    if neighbors.is_empty() { return (member, slot.x) }
    (member, neighbors.sum(neighbor => slots[neighbor].x) / F64(neighbors.size))
  })

  wanted.sort_with((a, b) => a.1 < b.1)
  wanted
}

// Slots that would overlap move as one group, to the average of where they wanted its start.
data Group { size: Int, total: F64 }

fn Group.start(self) -> F64 { @total / F64(@size) }

// Puts slots in the given order, as near to their wishes as they can be without touching.
fn place(edit slots: [Slot], wanted: [(Int, F64)]) {
  var groups = List<Group>(), offsets = List<F64>(), taken = 0.0
  for (member, x) in wanted {
    offset = taken + slots[member].width / 2.0
    offsets.push(offset)
    taken += slots[member].width + gap

    var group = Group { size: 1, total: x - offset }
    while groups.last() is some(last) and last.start() > group.start() {
      group = Group { size: last.size + group.size, total: last.total + group.total }
      _ = groups.pop()
    }

    groups.push(group)
  }

  starts = groups.flat_map(group => List.filled(group.size, group.start()))
  for i, (member, _) in wanted { slots[member].x = starts[i] + offsets[i] }
}
