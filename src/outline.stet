// Outlines a gap along the sides of its cells.
//
// A walker has the gap on its left, so it goes south along each run's western end, and north along
// its eastern one. On the line between two rows it crosses from one such end to another.
import ./gaps { Gap, Run }
import ./grid { Cell, Frame }

// The north-west corner of the cell at this column and row.
pub data Corner { column: Int, row: Int }

// The corners at which an outline turns. The last one joins the first.
pub type Ring = List<Corner>

// Run n's western end is number 2n, and its eastern end is 2n + 1.
type End = Int

inline fn is_eastern(end: End) -> Bool { (end & 1) == 1 }

// The cell that's just east of the end.
inline fn cell_after(runs: [Run], end: End) -> Cell {
  if is_eastern(end) { runs[end >> 1].end } else { runs[end >> 1].start }
}

// Returns the outer ring, which runs counterclockwise, and then a clockwise ring around each island
// in the gap. Rings may meet at a corner, but none touches itself, as a valid polygon requires.
pub fn outline(frame: Frame, gap: Gap) -> List<Ring> {
  next_ends = link_ends(gap.runs, frame.stride())

  // Every ring passes the western end of some run.
  var rings = List<Ring>(), is_passed = List.filled(gap.runs.size, false)
  for index in 0..gap.runs.size {
    if not is_passed[index] {
      rings.push(walk_ring(frame, gap.runs, next_ends, 2 * index, edit is_passed))
    }
  }

  rings
}

// Returns the end that the walker takes after each one. Going east along the line between two rows,
// the ends that touch it from above and below pair off: the first with the second, and so on.
fn link_ends(runs: [Run], stride: Int) -> List<End> {
  count = 2 * runs.size

  // Western ends go first, which keeps two rings apart where the gap meets itself at a corner.
  var order = List.filled(count + 1, 1 << 62)
  for end in 0..count { order[end] = 2 * cell_after(runs, end) + (end & 1) }

  var next_ends = List.filled(count, 0), above = 0, below = 0, arriving = 0, leaving = 0
  for _ in 0..count {
    for _ in 0..2 {
      is_above = order[above] + 2 * stride < order[below]
      end = if is_above { above } else { below }
      if is_above == is_eastern(end) { leaving = end } else { arriving = end }
      above += Int(is_above)
      below += Int(not is_above)
    }

    next_ends[arriving] = leaving
  }

  next_ends
}

fn walk_ring(
  frame: Frame,
  runs: [Run],
  next_ends: [End],
  first: End,
  edit is_passed: [Bool],
) -> Ring {
  var ring = Ring(), end = first
  ring.reserve(min(4 * runs.size, 128))
  loop {
    if not is_eastern(end) { is_passed[end >> 1] = true }

    // The walker crosses between two corners, unless it goes straight on.
    next = next_ends[end]
    from = cell_after(runs, end) + (if is_eastern(end) { 0 } else { frame.stride() })
    to = cell_after(runs, next) + (if is_eastern(next) { frame.stride() } else { 0 })
    if from != to {
      (column, row) = (frame.column_of(from), frame.row_of(from))
      ring.push(Corner { column, row })
      ring.push(Corner { column: column + to - from, row })
    }

    end = next
    if end == first { return ring }
  }
}
