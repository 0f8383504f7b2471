// Finds the peaks, which are the canopy cells that have no higher cell within their own window.
//
// A sliding maximum over a square that fits in every window rules out nearly all cells, 16 at a
// time. Each cell that's left is then compared with its whole window, a vector at a time.
import parallel
import ./grid { Cell, Grid, Level }
import ./sliding { SlidingSquare, find_at_maximum, has_higher }
import ./window { Window }

// A larger square takes longer to slide, and rules out few more cells.
const max_half_side = 8

// The rows that a core takes at once.
const band_rows = 8

// Returns the peaks in reading order. Cells lower than `canopy_height` aren't canopy.
pub fn find_peaks(map: Grid, window: Window, canopy_height: Level) -> List<Cell> {
  frame = map.frame
  half_side = min((window.reach(canopy_height) / 2).isqrt(), max_half_side)
  bands = parallel.filled_by(frame.rows.ceil_div(band_rows), band => {
    var square = SlidingSquare(frame.columns, half_side), peaks = List<Cell>()
    for row in band * band_rows..min((band + 1) * band_rows, frame.rows) {
      for column in find_at_maximum(map.row(row), square.slide(map, row), i16(canopy_height)) {
        reach = window.reach(map.at(column, row))
        if is_highest_within(map, column, row, reach) { peaks.push(frame.cell(column, row)) }
      }
    }

    peaks
  })

  bands.flatten()
}

// Tries the circle's rows from the middle outward, since a higher cell is most often close by.
simd fn is_highest_within(map: Grid, column: Int, row: Int, reach: Int) -> Bool {
  frame = map.frame
  height = map.at(column, row)
  radius = reach.isqrt()
  var half_width = min(radius, frame.columns)
  for dy in 0..=min(radius, max(row, frame.rows - 1 - row)) {
    while half_width * half_width + dy * dy > reach { half_width -= 1 }
    start = frame.cell(max(column - half_width, 0), row)
    end = frame.cell(min(column + half_width + 1, frame.columns), row)
    step = dy * frame.stride()
    if dy <= row and has_higher(map.heights, start - step, end - step, height) { return false }
    if 0 < dy < frame.rows - row and has_higher(map.heights, start + step, end + step, height) {
      return false
    }
  }

  true
}
