// Vector code for maximums over runs of heights.
import masks
import cpu/simd512
import ./grid { Grid, Height, no_data }

const lanes = 16

// A larger square takes longer to slide, and rules out few more cells.
pub const max_half_side = 8
pub type HalfSide = Int where 0 <= it <= max_half_side

// A row is taken in parts of this many columns, whose maximums stay in the fastest cache.
const part_size = 2048

const rows_ahead = 5

// Slides a square along a map's rows. It reaches `half_side` cells each way from its middle.
pub type SlidingSquare {
  half_side: HalfSide,
  by_column: [Height; part_size + 2 * max_half_side] = [0; part_size + 2 * max_half_side],
  found: [Int; part_size + 4] = [0; part_size + 4],
}

pub fn SlidingSquare.new(half_side: HalfSide) -> SlidingSquare { SlidingSquare { half_side } }

// Lists the row's columns whose height is the greatest in their square, and is at least `lowest`.
pub simd fn SlidingSquare.find_highest(
  edit self,
  map: Grid,
  row: Int,
  lowest: Height,
  edit columns: List<Int>,
) {
  simd512.enable()
  columns.clear()
  for west in 0..map.frame.columns by part_size {
    east = min(west + part_size, map.frame.columns)

    // The usual sizes get their loops unrolled.
    count = match @half_side {
      1 => @find_in_part(map, row, west, east, lowest, 1)
      2 => @find_in_part(map, row, west, east, lowest, 2)
      else => @find_in_part(map, row, west, east, lowest, @half_side)
    }

    columns.extend(@found[..count])
  }
}

inline fn SlidingSquare.find_in_part(
  edit self,
  map: Grid,
  row: Int,
  west: Int,
  east: Int,
  lowest: Height,
  half: HalfSide,
) -> Int {
  // First comes each column's maximum, from `half` columns west of the part to as far east of it.
  (first, end) = (max(west - half, 0), min(east + half, map.frame.columns))
  @by_column[..half].fill(no_data)
  @by_column[east - west + half..east - west + 2 * half].fill(no_data)
  edit maximums = @by_column[first - west + half..end - west + half]
  for dy in 1..=max(half, 1) {
    above = map.row(max(row - min(dy, half), 0))[first..end]
    below = map.row(min(row + min(dy, half), map.frame.rows - 1))[first..end]
    if dy == 1 {
      highest_of(map.row(row)[first..end], above, below, edit maximums)
    } else {
      raise_to(edit maximums, above, below)
    }
  }

  heights = map.row(row)[west..east]
  var count = 0
  for at in 0..heights.size by 64 {
    // The rows that the peaks' windows need next would otherwise come from memory one by one.
    for half_vector in [0, 32] {
      map.heights.prefetch(map.frame.cell(west + at + half_vector, row + rows_ahead))
    }

    var highest: u64 = 0
    if at + 64 <= heights.size {
      near = @by_column[at..at + 64 + 2 * half]
      var square = [lowest; 64]
      for dx in 0..=2 * half {
        for k in 0..64 { square[k] = max(square[k], near[k + dx]) }
      }

      highest = masks.bitmask_x64(k => heights[at + k] >= square[k])
    } else {
      for k, height in heights[at..] {
        is_highest =
          height >= lowest and @by_column[at + k..][..2 * half + 1].all(other => other <= height)
        highest |= u64(is_highest) << k
      }
    }

    // Storing three columns, even if some are junk, saves a branch that's hard to predict.
    var next = count
    count += highest.count_ones()
    loop {
      edit out = @found[next..next + 3]
      for k in 0..3 {
        out[k] = west + at + masks.first_set_bit(highest)
        highest = masks.clear_first_set_bit(highest)
      }

      next += 3
      if highest == 0 { break }
    }
  }

  count
}

inline fn highest_of(a: [Height], b: [Height], c: [Height], edit out: [Height]) {
  require a.size == out.size, b.size == out.size, c.size == out.size

  for x in 0..out.size { out[x] = max(a[x], max(b[x], c[x])) }
}

inline fn raise_to(edit out: [Height], a: [Height], b: [Height]) {
  require a.size == out.size, b.size == out.size

  for x in 0..out.size { out[x] = max(out[x], max(a[x], b[x])) }
}

// Whether any of `heights[start..end]` is above `limit`. Most runs are shorter than a vector, so
// this loads past the run's end wherever it can, and ignores the extra lanes.
pub inline fn has_higher(heights: [Height], start: Size, end: Size, limit: Height) -> Bool {
  require start <= end <= heights.size
  claim result == any x in start..end { heights[x] > limit }

  var at = start
  while at < end and at + lanes <= heights.size {
    higher = masks.bitmask_x16(k => heights[at + k] > limit)
    if higher != 0 { return at + masks.first_set_bit(higher) < end }
    at += lanes
  }

  for x in at..end {
    if heights[x] > limit { return true }
  }

  false
}

// Whether any of `heights[start..end]` has no data. It loads past the run's end in the same way.
pub inline fn has_no_data(heights: [Height], start: Size, end: Size) -> Bool {
  require start <= end <= heights.size

  var at = start
  while at < end and at + lanes <= heights.size {
    missing = masks.bitmask_x16(k => heights[at + k] == no_data)
    if missing != 0 { return at + masks.first_set_bit(missing) < end }
    at += lanes
  }

  at < end and heights[at..end].has(no_data)
}
