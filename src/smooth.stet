// Smooths a map, so that a branch or a pit between the leaves doesn't look like a tree or a valley.
import ./grid { Grid, Height, no_data }

// Each pass replaces every height with a weighted mean of the 3 by 3 cells around it:
//
//     1 2 1
//     2 4 2
//     1 2 1
//
// A neighbor with no data counts as level with the middle cell, so trees don't sag at an edge.
pub fn smooth(map: Grid, passes: Size) -> Grid {
  if passes == 0 { return map }

  var smoothed = smooth_once(map)
  for _ in 1..passes { smoothed = smooth_once(smoothed) }
  smoothed
}

fn smooth_once(map: Grid) -> Grid {
  stride = map.frame.stride()
  Grid.by_rows(map.frame, (first, edit out) => {
    rows = map.heights[first - 1 - stride..]
    smooth_row(rows[..stride], rows[stride..2 * stride], rows[2 * stride..3 * stride], edit out)
  })
}

// The three rows include their border cells, and `out` doesn't.
simd fn smooth_row(north: [Height], row: [Height], south: [Height], edit out: [Height]) {
  require north.size == out.size + 2, row.size == out.size + 2, south.size == out.size + 2

  for x in 0..out.size {
    middle = row[x + 1]
    sum = weigh(north[x], north[x + 1], north[x + 2], middle)
      + 2 * weigh(row[x], middle, row[x + 2], middle)
      + weigh(south[x], south[x + 1], south[x + 2], middle)
    out[x] = if middle == no_data { no_data } else { i16((sum + 8) >> 4) }
  }
}

inline fn weigh(west: Height, center: Height, east: Height, middle: Height) -> i32 {
  known_or(west, middle) + 2 * known_or(center, middle) + known_or(east, middle)
}

inline fn known_or(height: Height, middle: Height) -> i32 {
  if height == no_data { middle } else { height }
}
