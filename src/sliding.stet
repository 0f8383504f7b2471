// Vector code for maximums over runs of heights.
import masks
import ./grid { Grid, Height, no_data }

const lanes = 16

// Sets each item of `out` to the higher of the items at that position in `a` and `b`.
simd fn higher_of(a: [Height], b: [Height], edit out: [Height]) {
  require a.size == out.size, b.size == out.size

  for x in 0..out.size { out[x] = max(a[x], b[x]) }
}

simd fn raise_to(edit out: [Height], other: [Height]) {
  require other.size == out.size

  for x in 0..out.size { out[x] = max(out[x], other[x]) }
}

// Slides a square along a map's rows. It keeps its two buffers from one row to the next.
pub type SlidingSquare { half_side: Size, maximums: List<Height>, spare: List<Height> }

// The square reaches `half_side` cells each way from its middle.
pub fn SlidingSquare.new(columns: Size, half_side: Size) -> SlidingSquare {
  blank = List.filled(columns + 2 * half_side, no_data)
  SlidingSquare { half_side, maximums: blank, spare: blank }
}

// Returns the greatest height in the square around each cell of the row.
pub fn SlidingSquare.slide(edit self, map: Grid, row: Int) -> edit [Height] {
  (columns, half, side) = (map.frame.columns, @half_side, 2 * @half_side + 1)
  @maximums.fill(no_data)
  for other in max(row - half, 0)..min(row + half + 1, map.frame.rows) {
    raise_to(edit @maximums[half..half + columns], map.row(other))
  }

  // Each item covers `width` columns, starting at its own, and a pass up to doubles that.
  var width = 1
  while width < side {
    shift = min(width, side - width)
    width += shift
    count = columns + side - width
    higher_of(@maximums[..count], @maximums[shift..shift + count], edit @spare[..count])
    swap(edit @maximums, edit @spare)
  }

  @maximums[..columns]
}

// Lists the positions at which a height equals its maximum, and is at least `lowest`.
pub simd fn find_at_maximum(heights: [Height], maximums: [Height], lowest: Height) -> List<Int> {
  require maximums.size == heights.size

  var found = List<Int>(), at: Size = 0
  while at + 32 <= heights.size {
    var mask: u64 = masks.bitmask_x32(k => heights[at + k] >= max(maximums[at + k], lowest))
    while mask != 0 {
      found.push(at + masks.first_set_bit(mask))
      mask = masks.clear_first_set_bit(mask)
    }

    at += 32
  }

  for x in at..heights.size {
    if heights[x] >= max(maximums[x], lowest) { found.push(x) }
  }

  found
}

// Whether any of `heights[start..end]` is above `limit`. Most runs are shorter than a vector, so
// this loads past the run's end wherever it can, and ignores the extra lanes.
pub inline fn has_higher(heights: [Height], start: Size, end: Size, limit: Height) -> Bool {
  require start <= end <= heights.size
  claim result == any x in start..end { heights[x] > limit }

  var at = start
  while at < end and at + lanes <= heights.size {
    higher = masks.bitmask_x16(k => heights[at + k] > limit)
    if higher != 0 { return at + masks.first_set_bit(higher) < end }
    at += lanes
  }

  for x in at..end {
    if heights[x] > limit { return true }
  }

  false
}

// Whether any of `heights[start..end]` has no data. It loads past the run's end in the same way.
pub inline fn has_no_data(heights: [Height], start: Size, end: Size) -> Bool {
  require start <= end <= heights.size

  var at = start
  while at < end and at + lanes <= heights.size {
    missing = masks.bitmask_x16(k => heights[at + k] == no_data)
    if missing != 0 { return at + masks.first_set_bit(missing) < end }
    at += lanes
  }

  at < end and heights[at..end].has(no_data)
}
