// Smooths a map, so that a branch or a pit between the leaves doesn't look like a tree or a valley.
import masks
import cpu/simd512
import ./grid { Grid, Height, no_data }

// Each pass replaces every height with a weighted mean of the 3 by 3 cells around it:
//
//     1 2 1
//     2 4 2
//     1 2 1
//
// A neighbor with no data counts as level with the middle cell, so trees don't sag at an edge.
//
// This fills `out` with smoothed rows from `north` on, each with its two border cells.
pub fn smooth_into(map: Grid, passes: Size, north: Int, edit out: [Height]) {
  if passes == 0 {
    out.copy_from(map.heights[map.frame.cell(-1, north)..][..out.size])
  } else if passes == 1 {
    smooth_once(map, north, edit out)
  } else {
    var from = copy map, to = copy map
    for _ in 1..passes {
      smooth_once(
        from,
        0,
        edit to.heights[map.frame.cell(-1, 0)..map.frame.cell(-1, map.frame.rows)],
      )
      swap(edit from, edit to)
    }

    smooth_once(from, north, edit out)
  }
}

const lanes = 32

simd fn smooth_once(map: Grid, first_row: Int, edit out: [Height]) {
  simd512.enable()
  (stride, columns) = (map.frame.stride(), map.frame.columns)
  for line in 0..out.size / stride {
    rows = map.heights[map.frame.cell(-1, first_row + line - 1)..]
    (north, row, south) = (rows[..stride], rows[stride..2 * stride], rows[2 * stride..3 * stride])
    edit smoothed = out[line * stride..(line + 1) * stride]
    (smoothed[0], smoothed[stride - 1]) = (no_data, no_data)
    if columns < lanes {
      for x in 0..columns { smoothed[x + 1] = mean_around(north, row, south, x, true) }
    } else {
      smooth_row(north, row, south, edit smoothed[1..stride - 1])
    }
  }
}

// The three rows include their border cells, and `out` doesn't.
inline fn smooth_row(north: [Height], row: [Height], south: [Height], edit out: [Height]) {
  require north.size == out.size + 2, row.size == out.size + 2, south.size == out.size + 2
  require out.size >= lanes

  // The last vector overlaps the one before it.
  for next in 0..out.size by lanes {
    at = min(next, out.size - lanes)
    var means = [no_data; lanes]
    for k in 0..lanes { means[k] = mean_around(north, row, south, at + k, false) }
    holes =
      masks.bitmask_x32(k => (signs(north, at + k) | signs(row, at + k) | signs(south, at + k)) < 0)
    if holes != 0 {
      for k in 0..lanes { means[k] = mean_around(north, row, south, at + k, true) }
    }

    for k in 0..lanes { out[at + k] = means[k] }
  }
}

// This is negative if any of the three cells from `x` on has no data.
inline fn signs(row: [Height], x: Int) -> Height { row[x] | row[x + 1] | row[x + 2] }

// The mean around `row[x + 1]`. The whole sum needs 19 bits, but 16-bit lanes are twice as fast. So
// it's kept modulo 2^16, and a rough mean, made by halving, supplies the rest.
inline fn mean_around(
  north: [Height],
  row: [Height],
  south: [Height],
  x: Int,
  may_have_holes: Bool,
) -> Height {
  middle = row[x + 1]
  (north_sum, north_mean) = weigh(north, x, middle, may_have_holes)
  (row_sum, row_mean) = weigh(row, x, middle, may_have_holes)
  (south_sum, south_mean) = weigh(south, x, middle, may_have_holes)
  rough = halfway(halfway(north_mean, south_mean), row_mean)
  error = i16.wrap(north_sum +% south_sum +% 2 *% row_sum +% 8 -% 16 *% rough) >> 4
  if may_have_holes & (middle == no_data) { no_data } else { i16.wrap(rough) +% error }
}

// Returns a weighted sum of three cells modulo 2^16, and their weighted mean to within 1.
inline fn weigh(row: [Height], x: Int, middle: Height, may_have_holes: Bool) -> (u16, u16) {
  west = known_or(row[x], middle, may_have_holes)
  center = known_or(row[x + 1], middle, may_have_holes)
  east = known_or(row[x + 2], middle, may_have_holes)
  (west +% east +% 2 *% center, halfway(halfway(west, east), center))
}

inline fn known_or(height: Height, middle: Height, may_have_holes: Bool) -> u16 {
  u16.wrap(if may_have_holes & (height == no_data) { middle } else { height })
}

inline fn halfway(a: u16, b: u16) -> u16 { u16((u32(a) + u32(b) + 1) >> 1) }
