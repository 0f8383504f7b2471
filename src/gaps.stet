// Finds the canopy gaps. A cell is open if it has data and is lower than the canopy, and a gap is
// open cells that are joined by their sides.
import graph { UnionFind }
import masks
import cpu/simd512
import ./grid { Cell, Grid, Height, Level, no_data }

// The cells `start..end`, which are all in one row.
pub data Run { start: Cell, end: Cell }

pub data Gap {
  runs: List<Run> = [],  // These are in reading order, and no two in a row touch.
  cell_count: Int = 0,
  is_at_edge: Bool = false,  // It touches the map's edge or missing data, so it may be larger.
}

// The middle of the gap's first widest run. Unlike the gap's mean position, it's always in the gap.
pub fn Gap.marker(self) -> Cell {
  widest = @runs.min_by(run => run.start - run.end) else panic("a gap has a cell")
  (widest.start + widest.end - 1) / 2
}

// Returns the gaps of at least `min_cells`, in the reading order of their first cells.
pub fn find_gaps(map: Grid, canopy_height: Level, min_cells: i128) -> List<Gap> {
  runs = runs_within(map, 0, i16(canopy_height - 1))
  var groups = join_touching(runs, map.frame.stride())

  // A group's root is its first run, so its gap exists by the time that a later run needs it.
  var gaps = List<Gap>(), gap_of_run = List.filled(runs.size, 0)
  for index, run in runs {
    root = groups.find(index)
    if root == index {
      gap_of_run[root] = gaps.size
      gaps.push(Gap {})
    }

    edit gap = gaps[gap_of_run[root]]
    gap.runs.push(run)
    gap.cell_count += run.end - run.start
    gap.is_at_edge = gap.is_at_edge or touches_no_data(map, run)
  }

  gaps.retain(gap => gap.cell_count >= min_cells)
  gaps
}

// Returns the runs of cells that have no data, in reading order.
pub fn missing_runs(map: Grid) -> List<Run> { runs_within(map, no_data, no_data) }

// Returns the runs of heights from `lowest` to `highest`, in reading order.
simd fn runs_within(map: Grid, lowest: Height, highest: Height) -> List<Run> {
  simd512.enable()
  var runs = List<Run>()
  for row in 0..map.frame.rows {
    (heights, first) = (map.row(row), map.frame.cell(0, row))
    var is_in_run = false, start = 0
    for at in 0..heights.size by 64 {
      var inside: u64 = 0
      if at + 64 <= heights.size {
        inside = masks.bitmask_x64(k => (lowest <= heights[at + k]) & (heights[at + k] <= highest))
      } else {
        for k, height in heights[at..] { inside |= u64(lowest <= height <= highest) << k }
      }

      var changes = inside ^ ((inside <<% 1) | u64(is_in_run))
      while changes != 0 {
        cell = first + at + masks.first_set_bit(changes)
        if is_in_run { runs.push(Run { start, end: cell }) }
        (is_in_run, start) = (not is_in_run, cell)
        changes = masks.clear_first_set_bit(changes)
      }
    }

    if is_in_run { runs.push(Run { start, end: first + heights.size }) }
  }

  runs
}

// Joins each run to those that are directly north of it.
fn join_touching(runs: [Run], stride: Int) -> UnionFind {
  var groups = UnionFind(), first = 0
  for index, run in runs {
    while runs[first].end <= run.start - stride { first += 1 }

    var north = first
    while runs[north].start < run.end - stride {
      _ = groups.union(north, index)
      north += 1
    }
  }

  groups
}

fn touches_no_data(map: Grid, run: Run) -> Bool {
  stride = map.frame.stride()
  [-stride, 0, stride].any(
    step => map.heights[run.start + step - 1..run.end + step + 1].has(no_data)
  )
}
