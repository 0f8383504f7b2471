import ./maps { Recipe, drawn, find_gaps, gap_places, places }

fn first_outline(picture: Str) -> List<List<(Int, Int)>> {
  map = drawn(picture)
  outline(map.frame, find_gaps(map, 500, 1)[0]).map(ring => ring.map(at => (at.column, at.row)))
}

test "a rectangle has four corners" {
  expect first_outline("000 000") == [[(0, 2), (3, 2), (3, 0), (0, 0)]]
}

test "an island has its own ring, even where it meets the outside at a corner" {
  expect first_outline("000 030 003")
    == [[(0, 3), (2, 3), (2, 2), (3, 2), (3, 0), (0, 0)], [(2, 2), (1, 2), (1, 1), (2, 1)]]
}

fn sides(ring: Ring) -> List<(Corner, Corner)> {
  List.filled_by(ring.size, n => (ring[n], ring[(n + 1) % ring.size]))
}

// The area in cells, which is negative if the ring runs clockwise.
fn signed_area(ring: Ring) -> Int { sides(ring).sum(((a, b)) => a.column * (a.row - b.row)) }

// Counts the sides that are due west of the cell's center.
fn is_enclosed(all_sides: [(Corner, Corner)], column: Int, row: Int) -> Bool {
  all_sides.count(((a, b)) => a.column <= column and (a.row <= row) != (b.row <= row)) % 2 == 1
}

test "an outline is a valid polygon that encloses exactly its gap" (recipe: Recipe, is_high: Bool) {
  map = recipe.map()
  for gap in find_gaps(map, if is_high { 4000 } else { 1001 }, 3) {
    rings = outline(map.frame, gap)
    all_sides = rings.flat_map(ring => sides(ring))
    expect places(map.frame).filter(((x, y)) => is_enclosed(all_sides, x, y))
      == gap_places(map.frame, gap)
    expect all_sides.all(((a, b)) => (a.column == b.column) != (a.row == b.row))
    expect rings.sum(ring => signed_area(ring)) == gap.cell_count
    for index, ring in rings {
      expect (signed_area(ring) > 0) == (index == 0)
      expect Set.of(ring.map(corner => (corner.column, corner.row))).size == ring.size
    }
  }
}

// A walker has the gap on its left. `corner_*` give the corner of its cell that it's walking
// toward.
table Heading | east_step: Int | south_step: Int | corner_column: Int | corner_row: Int {
  south       | 0              | 1               | 0                  | 1
  east        | 1              | 0               | 1                  | 1
  north       | 0              | -1              | 1                  | 0
  west        | -1             | 0               | 0                  | 0
}

fn Heading.left(self) -> Heading { Heading.all[(Int(self) + 1) % 4] }
fn Heading.right(self) -> Heading { Heading.all[(Int(self) + 3) % 4] }
fn Heading.step(self, frame: Frame) -> Int { @east_step + @south_step * frame.stride() }

// Walks around the gap a cell at a time.
fn plain_outline(frame: Frame, gap: Gap) -> List<Ring> {
  // Every ring passes the western end of some run.
  var rings = List<Ring>(), is_passed = List.filled(gap.runs.size, false)
  for index, run in gap.runs {
    if not is_passed[index] {
      rings.push(plain_ring(frame, gap, run.start, edit is_passed))
    }
  }

  rings
}

fn plain_ring(frame: Frame, gap: Gap, start: Cell, edit is_passed: [Bool]) -> Ring {
  var ring = Ring(), cell = start, heading = Heading.south
  loop {
    if heading is :south {
      is_passed[run_at(gap, cell) else panic("the walker is in the gap")] = true
    }

    ahead = cell + heading.step(frame)
    ahead_right = ahead + heading.right().step(frame)
    corner = Corner {
      column: frame.column_of(cell) + heading.corner_column,
      row: frame.row_of(cell) + heading.corner_row,
    }

    // Turning right first keeps two rings apart where the gap meets itself at a corner.
    if run_at(gap, ahead_right) is not none {
      ring.push(corner)
      (cell, heading) = (ahead_right, heading.right())
    } else if run_at(gap, ahead) is not none {
      cell = ahead
    } else {
      ring.push(corner)
      heading = heading.left()
    }

    if cell == start and heading is :south { return ring }
  }
}

// The position of the gap's run that has this cell.
fn run_at(gap: Gap, cell: Cell) -> Int? {
  index = gap.runs.partition_point(run => run.end <= cell)
  if gap.runs.get(index) is some(run) and run.start <= cell { index } else { none }
}

test "an outline matches a plain walk" (recipe: Recipe, is_high: Bool) {
  map = recipe.map()
  for gap in find_gaps(map, if is_high { 4000 } else { 1001 }, 1) {
    expect outline(map.frame, gap) == plain_outline(map.frame, gap)
  }
}
