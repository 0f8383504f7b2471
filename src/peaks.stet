// Finds the peaks, which are the canopy cells that have no higher cell within their own window.
//
// A sliding maximum over a square that fits in every window rules out nearly all cells, 64 at a
// time. Each cell that's left is then compared with its whole window, a vector at a time.
part proofs/peaks

import masks
import ./grid { Grid, Height, Level, height_at }
import ./sliding { PlainSquare, SlidingSquare, has_higher, max_half_side }
import ./window { Window, taller_is_never_narrower }

// A canopy cell of the map, with no higher cell in its own window.
pub spec fn is_peak_at(
  map: Grid,
  window: Window,
  canopy_height: Level,
  column: Int,
  row: Int,
) -> Bool {
  height = height_at(map, column, row)
  0 <= column < map.frame.columns
    and 0 <= row < map.frame.rows
    and height >= canopy_height
    and every y in 0..map.frame.rows { is_row_clear(map, column, row, window.reach(height), y) }
}

// What a plain search of the row finds.
pub spec fn peak_columns(map: Grid, window: Window, canopy_height: Level, row: Int) -> [Int] {
  range_list(0, map.frame.columns)
    .filter(column => is_peak_at(map, window, canopy_height, column, row))
}

// Finds peaks a row at a time. Cells lower than `canopy_height` aren't canopy.
pub type PeakFinder {
  pub readonly window: Window,
  pub readonly canopy_height: Level,
  square: SlidingSquare,
}
  // The square's corners are inside the smallest window.
  claim 2 * @square.half_side * @square.half_side <= @window.reach(@canopy_height)

pub fn PeakFinder.new(window: Window, canopy_height: Level) -> PeakFinder {
  half_side = min((window.reach(canopy_height) / 2).isqrt(), max_half_side)
  PeakFinder { window, canopy_height, square: SlidingSquare(half_side) }
}

// Sets `columns` to the row's peaks, from west to east.
pub simd fn PeakFinder.find(edit self, map: Grid, row: Int, edit columns: List<Int>) {
  require 0 <= row < map.frame.rows
  claim columns == peak_columns(map, @window, @canopy_height, row)

  @square.find_highest(map, row, i16(@canopy_height), edit columns)
  spec candidates = columns
  proof no_peak_is_ruled_out(
    map, @window, @canopy_height, @square.half_side, row, map.frame.columns,
  )
  prove every column in candidates { height_at(map, column, row) >= @canopy_height }
  var count = 0
  for index in 0..columns.size {
    invariant 0 <= count <= index and columns.size == candidates.size
    invariant every i in index..columns.size { columns[i] == candidates[i] }
    invariant columns[..count]
      == candidates[..index].filter(column => is_peak_at(map, @window, @canopy_height, column, row))

    column = columns[index]
    columns[count] = column
    count += Int(is_peak(map, column, row, @window.reach(map.at(column, row))))
  }

  columns.truncate(count)
}

// Most windows end within this many cells of their center, and most higher cells are that close.
const near = 4

// Whether no cell within `reach` of this one is higher.
pub inline fn is_peak(map: Grid, column: Int, row: Int, reach: Int) -> Bool {
  require 0 <= column < map.frame.columns, 0 <= row < map.frame.rows, reach >= 0
  require map.heights.size >= map.frame.padded_size()
  claim result == every y in 0..map.frame.rows { is_row_clear(map, column, row, reach, y) }

  if not (8 <= column < map.frame.columns - 8 and near <= row < map.frame.rows - near) {
    return is_highest_within(map, column, row, reach)
  }

  is_clear = is_highest_nearby(map, column, row, reach)
  if (reach >= (near + 1) * (near + 1)) & is_clear {
    return is_highest_within(map, column, row, reach)
  }

  prove if is_clear {
    every y in 0..map.frame.rows { is_row_clear(map, column, row, reach, y) }
  } by {
    if is_clear { nearby_is_enough(map, column, row, reach) }
  }

  is_clear
}

const squares: [i16; 16] = [64, 49, 36, 25, 16, 9, 4, 1, 0, 1, 4, 9, 16, 25, 36, 49]

// Looks at the window's part of the nearest nine rows and 16 columns, without a branch.
inline fn is_highest_nearby(map: Grid, column: Int, row: Int, reach: Int) -> Bool {
  require 8 <= column < map.frame.columns - 8, near <= row < map.frame.rows - near, reach >= 0
  require map.heights.size >= map.frame.padded_size()
  claim result == every k in 0..16 { is_lane_clear(map, column, row, reach, k, near + 1) }

  var highest = [i16.min_value(); 16]
  height = map.at(column, row)
  for dy in 0..=near {
    invariant every k in 0..16 {
      (highest[k] <= height) == is_lane_clear(map, column, row, reach, k, dy)
    }

    highest = raised(map, column, row, reach, dy, highest)
  }

  masks.bitmask_x16(k => highest[k] > height) == 0
}

// Raises each lane to its cells `dy` rows to the north and south, if they're inside the circle.
inline fn raised(
  map: Grid,
  column: Int,
  row: Int,
  reach: Int,
  dy: Int,
  highest: [Height; 16],
) -> [Height; 16] {
  require 8 <= column < map.frame.columns - 8, near <= row < map.frame.rows - near, reach >= 0
  require map.heights.size >= map.frame.padded_size(), 0 <= dy <= near
  claim every k in 0..16 {
    (result[k] <= height_at(map, column, row))
      == (highest[k] <= height_at(map, column, row)
        and is_pair_clear(map, column, row, reach, k, dy))
  }

  (north, south) = (sixteen_at(map, column - 8, row - dy), sixteen_at(map, column - 8, row + dy))
  room = i16(min(reach, 1000) - dy * dy)
  var next = highest
  for k in 0..16 {
    next[k] = if squares[k] <= room { max(highest[k], max(north[k], south[k])) } else { highest[k] }
  }

  next
}

inline fn sixteen_at(map: Grid, column: Int, row: Int) -> [Height] {
  require 0 <= column <= map.frame.columns - 16, 0 <= row < map.frame.rows
  require map.heights.size >= map.frame.padded_size()
  claim result.size == 16, every k in 0..16 { result[k] == height_at(map, column + k, row) }

  first = map.frame.cell(column, row)
  map.heights[first..first + 16]
}

// In lane k's column, neither cell that's `dy` rows away is both inside the circle and higher.
spec fn is_pair_clear(map: Grid, column: Int, row: Int, reach: Int, k: Int, dy: Int) -> Bool {
  if (k - 8) * (k - 8) + dy * dy <= reach {
    height_at(map, column - 8 + k, row - dy) <= height_at(map, column, row)
      and height_at(map, column - 8 + k, row + dy) <= height_at(map, column, row)
  }
}

spec fn is_lane_clear(map: Grid, column: Int, row: Int, reach: Int, k: Int, rows: Int) -> Bool {
  every dy in 0..rows { is_pair_clear(map, column, row, reach, k, dy) }
}

// A window that small lies wholly inside the rows and columns that were looked at.
proof fn nearby_is_enough(map: Grid, column: Int, row: Int, reach: Int) {
  require 0 <= reach < (near + 1) * (near + 1)
  require every k in 0..16 { is_lane_clear(map, column, row, reach, k, near + 1) }
  claim every y in 0..map.frame.rows { is_row_clear(map, column, row, reach, y) }
}

// No cell of row y is both inside the circle and higher than the cell at its center.
pub spec fn is_row_clear(map: Grid, column: Int, row: Int, reach: Int, y: Int) -> Bool {
  every x in 0..map.frame.columns {
    if (x - column) * (x - column) + (y - row) * (y - row) <= reach {
      height_at(map, x, y) <= height_at(map, column, row)
    }
  }
}

// Tries the circle's rows from the middle outward, since a higher cell is most often close by.
simd fn is_highest_within(map: Grid, column: Int, row: Int, reach: Int) -> Bool {
  require 0 <= column < map.frame.columns, 0 <= row < map.frame.rows, reach >= 0
  require map.heights.size >= map.frame.padded_size()
  claim result == every y in 0..map.frame.rows { is_row_clear(map, column, row, reach, y) }

  frame = map.frame
  radius = reach.isqrt()
  for dy in 0..min(radius, max(row, frame.rows - 1 - row)) + 1 {
    invariant every y in 0..frame.rows {
      if row - dy < y < row + dy { is_row_clear(map, column, row, reach, y) }
    }

    if dy <= row and has_higher_in_row(map, column, row, reach, row - dy) { return false }
    if 0 < dy < frame.rows - row and has_higher_in_row(map, column, row, reach, row + dy) {
      return false
    }
  }

  prove every y in 0..frame.rows { is_row_clear(map, column, row, reach, y) } by {
    within_root(y - row, reach)
  }

  true
}

inline fn has_higher_in_row(map: Grid, column: Int, row: Int, reach: Int, y: Int) -> Bool {
  require 0 <= column < map.frame.columns, 0 <= row < map.frame.rows, 0 <= y < map.frame.rows
  require map.heights.size >= map.frame.padded_size(), (y - row) * (y - row) <= reach
  claim result == not is_row_clear(map, column, row, reach, y)

  room = reach - (y - row) * (y - row)
  half_width = room.isqrt()
  (west, east) = (max(column - half_width, 0), min(column + half_width + 1, map.frame.columns))
  first = map.frame.cell(0, y)
  prove every x in 0..map.frame.columns {
    ((x - column) * (x - column) <= room) == (west <= x < east)
  }

  prove every cell in first + west..first + east {
    (cell - first - column) * (cell - first - column) <= room
      and map.heights[cell] == height_at(map, cell - first, y)
  } by {
    within_root(cell - first - column, room)
  }

  has_higher(map.heights, first + west, first + east, map.at(column, row))
}

proof fn within_root(n: Int, limit: Int) {
  require limit >= 0
  claim (n * n <= limit) == (-limit.isqrt() <= n <= limit.isqrt())
}
