// Finds the peaks, which are the canopy cells that have no higher cell within their own window.
//
// A sliding maximum over a square that fits in every window rules out nearly all cells, 16 at a
// time. Each cell that's left is then compared with its whole window, a vector at a time.
import parallel
import ./grid { Cell, Grid, Level }
import ./sliding { SlidingSquare, find_at_maximum, has_higher }
import ./window { Window }

// A larger square takes longer to slide, and rules out few more cells.
const max_half_side = 8

// The rows that a core takes at once.
const band_rows = 8

// Returns the peaks in reading order. Cells lower than `canopy_height` aren't canopy.
pub fn find_peaks(map: Grid, window: Window, canopy_height: Level) -> List<Cell> {
  frame = map.frame
  half_side = min((window.reach(canopy_height) / 2).isqrt(), max_half_side)
  bands = parallel.filled_by(frame.rows.ceil_div(band_rows), band => {
    var square = SlidingSquare(frame.columns, half_side), peaks = List<Cell>()
    for row in band * band_rows..min((band + 1) * band_rows, frame.rows) {
      for column in find_at_maximum(map.row(row), square.slide(map, row), i16(canopy_height)) {
        reach = window.reach(map.at(column, row))
        if is_highest_within(map, column, row, reach) { peaks.push(frame.cell(column, row)) }
      }
    }

    peaks
  })

  bands.flatten()
}

// No cell of row y is both inside the circle and higher than the cell at its center.
spec fn is_row_clear(map: Grid, column: Int, row: Int, reach: Int, y: Int) -> Bool {
  every x in 0..map.frame.columns {
    if (x - column) * (x - column) + (y - row) * (y - row) <= reach {
      height_at(map, x, y) <= height_at(map, column, row)
    }
  }
}

spec fn height_at(map: Grid, x: Int, y: Int) -> Int {
  map.heights.get((y + 1) * (map.frame.columns + 2) + x + 1) else -1
}

// Tries the circle's rows from the middle outward, since a higher cell is most often close by.
simd fn is_highest_within(map: Grid, column: Int, row: Int, reach: Int) -> Bool {
  require 0 <= column < map.frame.columns, 0 <= row < map.frame.rows, reach >= 0
  require map.heights.size >= map.frame.padded_size()
  claim result == every y in 0..map.frame.rows { is_row_clear(map, column, row, reach, y) }

  frame = map.frame
  radius = reach.isqrt()
  for dy in 0..min(radius, max(row, frame.rows - 1 - row)) + 1 {
    invariant every y in 0..frame.rows {
      if row - dy < y < row + dy { is_row_clear(map, column, row, reach, y) }
    }

    if dy <= row and has_higher_in_row(map, column, row, reach, row - dy) { return false }
    if 0 < dy < frame.rows - row and has_higher_in_row(map, column, row, reach, row + dy) {
      return false
    }
  }

  prove every y in 0..frame.rows { is_row_clear(map, column, row, reach, y) } by {
    within_root(y - row, reach)
  }

  true
}

inline fn has_higher_in_row(map: Grid, column: Int, row: Int, reach: Int, y: Int) -> Bool {
  require 0 <= column < map.frame.columns, 0 <= row < map.frame.rows, 0 <= y < map.frame.rows
  require map.heights.size >= map.frame.padded_size(), (y - row) * (y - row) <= reach
  claim result == not is_row_clear(map, column, row, reach, y)

  room = reach - (y - row) * (y - row)
  half_width = room.isqrt()
  (west, east) = (max(column - half_width, 0), min(column + half_width + 1, map.frame.columns))
  first = map.frame.cell(0, y)
  prove every x in 0..map.frame.columns {
    ((x - column) * (x - column) <= room) == (west <= x < east)
  }

  prove every cell in first + west..first + east {
    (cell - first - column) * (cell - first - column) <= room
      and map.heights[cell] == height_at(map, cell - first, y)
  } by {
    within_root(cell - first - column, room)
  }

  has_higher(map.heights, first + west, first + east, map.at(column, row))
}

proof fn within_root(n: Int, limit: Int) {
  require limit >= 0
  claim (n * n <= limit) == (-limit.isqrt() <= n <= limit.isqrt())
}
