// Vector code for maximums over runs of heights.
import masks
import cpu/simd512
import ./grid { Grid, Height, no_data }

const lanes = 16
const wide_lanes = 32

// A larger square takes longer to slide, and rules out few more cells.
pub const max_half_side = 8
pub type HalfSide = Int where 0 <= it <= max_half_side

// A row is taken in parts of this many columns, whose maximums stay in the fastest cache.
const part_size = 2048

// Slides a square along a map's rows. It reaches `half_side` cells each way from its middle.
pub type SlidingSquare {
  half_side: HalfSide,
  by_column: [Height; part_size + 2 * max_half_side] = [0; part_size + 2 * max_half_side],
  found: [Int; part_size + 4] = [0; part_size + 4],
}

pub fn SlidingSquare.new(half_side: HalfSide) -> SlidingSquare { SlidingSquare { half_side } }

// Lists the row's columns whose height is the greatest in their square, and is at least `lowest`.
pub simd fn SlidingSquare.find_highest(
  edit self,
  map: Grid,
  row: Int,
  lowest: Height,
  edit columns: List<Int>,
) {
  simd512.enable()
  columns.clear()
  for west in 0..map.frame.columns by part_size {
    east = min(west + part_size, map.frame.columns)

    // The usual sizes get their loops unrolled.
    count = match @half_side {
      1 => @find_in_part(map, row, west, east, lowest, 1)
      2 => @find_in_part(map, row, west, east, lowest, 2)
      else => @find_in_part(map, row, west, east, lowest, @half_side)
    }

    columns.extend(@found[..count])
  }
}

inline fn SlidingSquare.find_in_part(
  edit self,
  map: Grid,
  row: Int,
  west: Int,
  east: Int,
  lowest: Height,
  half: HalfSide,
) -> Int {
  // First comes each column's maximum, from `half` columns west of the part to as far east of it.
  (first, end) = (max(west - half, 0), min(east + half, map.frame.columns))
  @by_column[..half].fill(no_data)
  @by_column[east - west + half..east - west + 2 * half].fill(no_data)
  column_maximums(map, row, first, half, edit @by_column[first - west + half..end - west + half])

  heights = map.row(row)[west..east]
  var count = 0
  for at in 0..heights.size by 64 {
    // The rows that the peaks' windows need next would otherwise come from memory one by one.
    for part in [0, wide_lanes] {
      map.heights.prefetch(map.frame.cell(west + at + part, row + 4 * half + 1))
    }

    var highest: u64 = 0
    if at + 64 <= heights.size {
      for part in [0, wide_lanes] {
        near = @by_column[at + part..at + part + wide_lanes + 2 * half]
        var square = [lowest; wide_lanes]
        for dx in 0..=2 * half {
          for k in 0..wide_lanes { square[k] = max(square[k], near[k + dx]) }
        }

        highest |= u64(masks.bitmask_x32(k => heights[at + part + k] >= square[k])) << part
      }
    } else {
      for k, height in heights[at..] {
        is_highest =
          height >= lowest and @by_column[at + k..][..2 * half + 1].all(other => other <= height)
        highest |= u64(is_highest) << k
      }
    }

    // Storing three columns, even if some are junk, saves a branch that's hard to predict.
    var next = count
    count += highest.count_ones()
    loop {
      edit out = @found[next..next + 3]
      for k in 0..3 {
        out[k] = west + at + masks.first_set_bit(highest)
        highest = masks.clear_first_set_bit(highest)
      }

      next += 3
      if highest == 0 { break }
    }
  }

  count
}

// Sets `out` to the greatest height within `half` rows of `row`, in the columns from `first` on.
inline fn column_maximums(map: Grid, row: Int, first: Int, half: HalfSide, edit out: [Height]) {
  // A row beyond the map's edge is its border, which is lower than any height.
  (north, south) = (max(row - half, -1), min(row + half, map.frame.rows))
  (start, stride) = (map.frame.cell(first, north), map.frame.stride())
  if out.size < wide_lanes or south - north < 2 * half {
    out.fill(no_data)
    for line in 0..=south - north {
      heights = map.heights[start + line * stride..][..out.size]
      for x in 0..out.size { out[x] = max(out[x], heights[x]) }
    }

    return
  }

  // The last vector overlaps the one before it.
  for next in 0..out.size by wide_lanes {
    at = min(next, out.size - wide_lanes)
    var highest = [no_data; wide_lanes]
    for line in 0..=2 * half {
      heights = map.heights[start + line * stride..][..out.size]
      for k in 0..wide_lanes { highest[k] = max(highest[k], heights[at + k]) }
    }

    for k in 0..wide_lanes { out[at + k] = highest[k] }
  }
}

// Whether any of `heights[start..end]` is above `limit`. Most runs are shorter than a vector, so
// this loads past the run's end wherever it can, and ignores the extra lanes.
pub inline fn has_higher(heights: [Height], start: Size, end: Size, limit: Height) -> Bool {
  require start <= end <= heights.size
  claim result == any x in start..end { heights[x] > limit }

  var at = start
  while at < end and at + lanes <= heights.size {
    higher = masks.bitmask_x16(k => heights[at + k] > limit)
    if higher != 0 { return at + masks.first_set_bit(higher) < end }
    at += lanes
  }

  for x in at..end {
    if heights[x] > limit { return true }
  }

  false
}

// Whether any of `heights[start..end]` has no data. It loads past the run's end in the same way.
pub inline fn has_no_data(heights: [Height], start: Size, end: Size) -> Bool {
  require start <= end <= heights.size

  var at = start
  while at < end and at + lanes <= heights.size {
    missing = masks.bitmask_x16(k => heights[at + k] == no_data)
    if missing != 0 { return at + masks.first_set_bit(missing) < end }
    at += lanes
  }

  at < end and heights[at..end].has(no_data)
}
