// Smooths a map, so that a branch or a pit between the leaves doesn't look like a tree or a valley.
import masks
import cpu/simd512
import ./grid { CellSize, Grid, Height, no_data }
import ./lengths { cells_that_fit }

// Finer cells show more bumps, which would fence a crown in. So there's a pass for each whole cell
// that fits in half a meter.
pub fn default_passes(cell_size: CellSize) -> Size { cells_that_fit(0.5, cell_size).clamp(1, 50) }

// Each pass replaces every height with a weighted mean of the 3 by 3 cells around it:
//
//     1 2 1
//     2 4 2
//     1 2 1
//
// A neighbor with no data counts as level with the middle cell, so trees don't sag at an edge.
//
// This fills `out` with smoothed rows from `north` on, each with its two border cells.
pub fn smooth_into(map: Grid, passes: Size, north: Int, edit out: [Height]) {
  if passes == 0 {
    out.copy_from(map.heights[map.frame.cell(-1, north)..][..out.size])
  } else if passes == 1 {
    smooth_once(map, north, edit out)
  } else {
    var from = copy map, to = copy map
    for _ in 1..passes {
      smooth_once(
        from,
        0,
        edit to.heights[map.frame.cell(-1, 0)..map.frame.cell(-1, map.frame.rows)],
      )
      swap(edit from, edit to)
    }

    smooth_once(from, north, edit out)
  }
}

const lanes = 32

simd fn smooth_once(map: Grid, first_row: Int, edit out: [Height]) {
  simd512.enable()
  stride = map.frame.stride()
  for line in 0..out.size / stride {
    rows = map.heights[map.frame.cell(-1, first_row + line - 1)..]
    (north, row, south) = (rows[..stride], rows[stride..2 * stride], rows[2 * stride..3 * stride])
    edit smoothed = out[line * stride..(line + 1) * stride]
    (smoothed[0], smoothed[stride - 1]) = (no_data, no_data)
    smooth_row(north, row, south, edit smoothed[1..stride - 1])
  }
}

// The three rows include their border cells, and `out` doesn't.
inline fn smooth_row(north: [Height], row: [Height], south: [Height], edit out: [Height]) {
  require north.size == out.size + 2, row.size == out.size + 2, south.size == out.size + 2

  if out.size < lanes {
    for x in 0..out.size { out[x] = mean_around(north, row, south, x) }
    return
  }

  // The last vector overlaps the one before it.
  for next in 0..out.size by lanes {
    at = min(next, out.size - lanes)
    var means = [no_data; lanes]
    if masks.bitmask_x32(
      k => (bits(north, at + k) | bits(row, at + k) | bits(south, at + k)) >= small_limit
    ) == 0 {
      for k in 0..lanes { means[k] = small_mean_around(north, row, south, at + k) }
    } else if masks.bitmask_x32(k => row[at + k + 1] != no_data) != 0 {
      for k in 0..lanes { means[k] = mean_around(north, row, south, at + k) }
    }

    for k in 0..lanes { out[at + k] = means[k] }
    out.prefetch(at + 16 * lanes)
  }
}

// The mean around `row[x + 1]`.
inline fn mean_around(north: [Height], row: [Height], south: [Height], x: Int) -> Height {
  middle = row[x + 1]
  sum = weigh(north, x, middle) + 2 * weigh(row, x, middle) + weigh(south, x, middle)
  if middle == no_data { no_data } else { i16((sum + 8) >> 4) }
}

inline fn weigh(row: [Height], x: Int, middle: Height) -> i32 {
  known_or(row[x], middle) + 2 * known_or(row[x + 1], middle) + known_or(row[x + 2], middle)
}

inline fn known_or(height: Height, middle: Height) -> i32 {
  if height == no_data { middle } else { height }
}

// Nearly all heights are below 81.92 m, and then half of a sum fits in a lane of 16 bits.
const small_limit = 1 << 13

// The bits of the three cells from `x` on. A cell with no data has them all.
inline fn bits(row: [Height], x: Int) -> u16 { u16.wrap(row[x] | row[x + 1] | row[x + 2]) }

// The same as `mean_around`, if all nine heights are small.
inline fn small_mean_around(north: [Height], row: [Height], south: [Height], x: Int) -> Height {
  (outer, inner) = (small_sum(north, x) +% small_sum(south, x), small_sum(row, x))
  half = u16((u32(outer) + u32(inner +% inner +% 7) + 1) >> 1)
  i16(half >> 3)
}

inline fn small_sum(row: [Height], x: Int) -> u16 {
  u16.wrap((row[x] +% row[x + 1]) +% (row[x + 1] +% row[x + 2]))
}
