// Outlines a gap along the sides of its cells.
import ./gaps { Gap }
import ./grid { Cell, Frame }

// The north-west corner of the cell at this column and row.
pub data Corner { column: Int, row: Int }

// The corners at which an outline turns. The last one joins the first.
pub type Ring = List<Corner>

// A walker has the gap on its left. `corner_*` give the corner of its cell that it's walking
// toward.
table Heading | east_step: Int | south_step: Int | corner_column: Int | corner_row: Int {
  south       | 0              | 1               | 0                  | 1
  east        | 1              | 0               | 1                  | 1
  north       | 0              | -1              | 1                  | 0
  west        | -1             | 0               | 0                  | 0
}

fn Heading.left(self) -> Heading { Heading.all[(Int(self) + 1) % 4] }
fn Heading.right(self) -> Heading { Heading.all[(Int(self) + 3) % 4] }
fn Heading.step(self, frame: Frame) -> Int { @east_step + @south_step * frame.stride() }

// Returns the outer ring, which runs counterclockwise, and then a clockwise ring around each island
// in the gap. Rings may meet at a corner, but none touches itself, as a valid polygon requires.
pub fn outline(frame: Frame, gap: Gap) -> List<Ring> {
  // Every ring passes the western end of some run.
  var rings = List<Ring>(), is_passed = List.filled(gap.runs.size, false)
  for index, run in gap.runs {
    if not is_passed[index] { rings.push(walk_ring(frame, gap, run.start, edit is_passed)) }
  }

  rings
}

fn walk_ring(frame: Frame, gap: Gap, start: Cell, edit is_passed: [Bool]) -> Ring {
  var ring = Ring(), cell = start, heading = Heading.south
  loop {
    if heading is :south {
      is_passed[run_at(gap, cell) else panic("the walker is in the gap")] = true
    }

    ahead = cell + heading.step(frame)
    ahead_right = ahead + heading.right().step(frame)
    corner = Corner {
      column: frame.column_of(cell) + heading.corner_column,
      row: frame.row_of(cell) + heading.corner_row,
    }

    // Turning right first keeps two rings apart where the gap meets itself at a corner.
    if run_at(gap, ahead_right) is not none {
      ring.push(corner)
      (cell, heading) = (ahead_right, heading.right())
    } else if run_at(gap, ahead) is not none {
      cell = ahead
    } else {
      ring.push(corner)
      heading = heading.left()
    }

    if cell == start and heading is :south { return ring }
  }
}

// The position of the gap's run that has this cell.
fn run_at(gap: Gap, cell: Cell) -> Int? {
  index = gap.runs.partition_point(run => run.end <= cell)
  if gap.runs.get(index) is some(run) and run.start <= cell { index } else { none }
}
