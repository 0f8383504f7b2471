// Vector code for maximums over runs of heights.
part proofs/sliding

import masks
import cpu/simd512
import ./grid { Grid, Height, height_at, no_data }

const lanes = 16
const wide_lanes = 32

// A larger square takes longer to slide, and rules out few more cells.
pub const max_half_side = 8
pub type HalfSide = Int where 0 <= it <= max_half_side

// A row is taken in parts of this many columns, whose maximums stay in the fastest cache.
const part_size = 2048

// Slides a square along a map's rows. It reaches `half_side` cells each way from its middle.
pub type SlidingSquare {
  pub readonly half_side: HalfSide,
  by_column: [Height; part_size + 2 * max_half_side] = [0; part_size + 2 * max_half_side],
  found: [Int; part_size + 4] = [0; part_size + 4],
}

pub fn SlidingSquare.new(half_side: HalfSide) -> SlidingSquare { SlidingSquare { half_side } }

// The greatest height in column x of the rows `north..south`.
spec fn column_maximum(map: Grid, x: Int, north: Int, south: Int) -> Int {
  decreases south - north
  claim result >= no_data
  claim result == no_data
    or (0 <= x < map.frame.columns and any y in north..south { result == height_at(map, x, y) })

  if south <= north or not (0 <= x < map.frame.columns) { return no_data }
  max(column_maximum(map, x, north, south - 1), height_at(map, x, south - 1))
}

// The same, of the map's rows that are within `half` of `row`.
spec fn side_maximum(map: Grid, x: Int, row: Int, half: Int) -> Int {
  column_maximum(map, x, max(row - half, 0), min(row + half + 1, map.frame.rows))
}

// What a plain search with the square finds in one row.
pub spec data PlainSquare { map: Grid, row: Int, half: Int, lowest: Int }

pub spec fn PlainSquare.is_highest(self, column: Int) -> Bool {
  height = height_at(@map, column, @row)
  height >= @lowest and every x in column - @half..column + @half + 1 {
    side_maximum(@map, x, @row, @half) <= height
  }
}

pub spec fn PlainSquare.columns(self, west: Int, east: Int) -> [Int] {
  range_list(west, east).filter(column => @is_highest(column))
}

// Lists the row's columns whose height is the greatest in their square, and is at least `lowest`.
pub simd fn SlidingSquare.find_highest(
  edit self,
  map: Grid,
  row: Int,
  lowest: Height,
  edit columns: List<Int>,
) {
  spec plain = PlainSquare { map, row, half: old @half_side, lowest }
  claim columns == plain.columns(0, map.frame.columns)

  simd512.enable()
  columns.clear()
  for part in 0..map.frame.columns.ceil_div(part_size) {
    invariant columns == plain.columns(0, min(part * part_size, map.frame.columns))

    west = part * part_size
    east = min(west + part_size, map.frame.columns)

    // The usual sizes get their loops unrolled.
    count = match @half_side {
      1 => @find_in_part(map, row, west, east, lowest, 1)
      2 => @find_in_part(map, row, west, east, lowest, 2)
      else => @find_in_part(map, row, west, east, lowest, @half_side)
    }

    columns.extend(@found[..count])
    proof parts_join(plain, 0, west, east)
  }
}

inline fn SlidingSquare.find_in_part(
  edit self,
  map: Grid,
  row: Int,
  west: Int,
  east: Int,
  lowest: Height,
  half: HalfSide,
) -> Int {
  proved require 0 <= west < east <= map.frame.columns, east - west <= part_size
  spec plain = PlainSquare { map, row, half, lowest }
  claim 0 <= result <= @found.size and @found[..result] == plain.columns(west, east)

  // First comes each column's maximum, from `half` columns west of the part to as far east of it.
  (first, end) = (max(west - half, 0), min(east + half, map.frame.columns))
  @by_column[..half].fill(no_data)
  @by_column[east - west + half..east - west + 2 * half].fill(no_data)
  column_maximums(map, row, first, half, edit @by_column[first - west + half..end - west + half])
  prove every i in 0..east - west + 2 * half {
    @by_column[i] == side_maximum(map, west - half + i, row, half)
  }

  heights = map.row(row)[west..east]
  var count = 0
  for block in 0..heights.size.ceil_div(64) {
    invariant @found[..count] == plain.columns(west, min(west + 64 * block, east))

    // The rows that the peaks' windows need next would otherwise come from memory one by one.
    at = 64 * block
    for part in [0, wide_lanes] {
      map.heights.prefetch(map.frame.cell(west + at + part, row + 4 * half + 1))
    }

    highest = highest_of_64(heights, @by_column, at, lowest, half)
    spec block_end = min(west + at + 64, east)
    prove every k in 0..64 {
      has_bit(highest, k) == (west + at + k < block_end and plain.is_highest(west + at + k))
    }

    proof bits_are_columns(plain, west + at, block_end, highest, west + at)
    proof parts_join(plain, west, west + at, block_end)
    count = store_bits(highest, west + at, edit @found, count)
  }

  count
}

// Has a bit for each of the 64 heights from `at` on that's the greatest in its square.
inline fn highest_of_64(
  heights: [Height],
  by_column: [Height],
  at: Size,
  lowest: Height,
  half: HalfSide,
) -> u64 {
  claim every k in 0..64 {
    has_bit(result, k) == is_highest_in_run(heights, by_column, at + k, lowest, half)
  }

  if at + 64 <= heights.size {
    west = highest_of_32(heights, by_column, at, lowest, half)
    east = highest_of_32(heights, by_column, at + wide_lanes, lowest, half)
    return u64(west) | (u64(east) << wide_lanes)
  }

  var highest: u64 = 0
  for k, height in heights[at..] {
    is_highest =
      height >= lowest and by_column[at + k..][..2 * half + 1].all(other => other <= height)
    highest |= u64(is_highest) << k
  }

  highest
}

inline fn highest_of_32(
  heights: [Height],
  by_column: [Height],
  at: Size,
  lowest: Height,
  half: HalfSide,
) -> u32 {
  require at + wide_lanes <= heights.size
  claim every k in 0..64 {
    has_bit(result, k)
      == (k < wide_lanes and is_highest_in_run(heights, by_column, at + k, lowest, half))
  }

  near = by_column[at..at + wide_lanes + 2 * half]
  var square = [lowest; wide_lanes]
  for dx in 0..2 * half + 1 {
    invariant every k in 0..wide_lanes {
      (square[k] <= heights[at + k])
        == (lowest <= heights[at + k]
          and every i in at + k..at + k + dx { by_column[i] <= heights[at + k] })
    }

    raise(edit square, near, dx)
  }

  masks.bitmask_x32(k => heights[at + k] >= square[k])
}

// Raises each lane to its height in the vector at `at`.
inline fn raise(edit highest: [Height; wide_lanes], heights: [Height], at: Size) {
  require at + wide_lanes <= heights.size
  claim every k in 0..wide_lanes { highest[k] == max((old highest)[k], heights[at + k]) }

  for k in 0..wide_lanes { highest[k] = max(highest[k], heights[at + k]) }
}

// Adds the positions of the mask's bits to `found[..count]`, and returns the new count.
inline fn store_bits(mask: u64, first: Int, edit found: [Int], count: Size) -> Int {
  proved require count <= found.size
  claim count <= result <= found.size
    and found[..result] == (old found)[..count] + set_bits(mask, first)

  var rest = mask, next = count
  loop {
    invariant found[..next] + set_bits(rest, first) == (old found)[..count] + set_bits(mask, first)

    store_three(edit rest, first, edit found[next..next + 3])
    next += 3
    if rest == 0 { return count + mask.count_ones() }
  }
}

// Storing three positions, even if some are junk, saves a branch that's hard to predict.
inline fn store_three(edit mask: u64, first: Int, edit out: [Int]) {
  require out.size == 3
  claim set_bits(old mask, first) == out[..min((old mask).count_ones(), 3)] + set_bits(mask, first)

  for k in 0..3 {
    invariant set_bits(old mask, first)
      == out[..min((old mask).count_ones(), k)] + set_bits(mask, first)

    out[k] = first + masks.first_set_bit(mask)
    mask = masks.clear_first_set_bit(mask)
  }
}

// Sets `out` to the greatest height within `half` rows of `row`, in the columns from `first` on.
inline fn column_maximums(map: Grid, row: Int, first: Int, half: HalfSide, edit out: [Height]) {
  proved require 0 <= first, first + out.size <= map.frame.columns
  claim every x in 0..out.size { out[x] == side_maximum(map, first + x, row, half) }

  (north, south) = (max(row - half, 0), min(row + half + 1, map.frame.rows))
  (start, stride) = (map.frame.cell(first, north), map.frame.stride())
  if out.size < wide_lanes or south - north <= 2 * half {
    out.fill(no_data)
    for line in 0..south - north {
      invariant every x in 0..out.size {
        out[x] == column_maximum(map, first + x, north, north + line)
      }

      heights = map.heights[start + line * stride..][..out.size]
      for x in 0..out.size { out[x] = max(out[x], heights[x]) }
    }

    return
  }

  // The last vector overlaps the one before it.
  for vector in 0..out.size.ceil_div(wide_lanes) {
    at = min(vector * wide_lanes, out.size - wide_lanes)
    var highest = [no_data; wide_lanes]
    for line in 0..2 * half + 1 {
      invariant every k in 0..wide_lanes {
        highest[k] == column_maximum(map, first + at + k, north, north + line)
      }

      heights = map.heights[start + line * stride..][..out.size]
      raise(edit highest, heights, at)
    }

    for k in 0..wide_lanes { out[at + k] = highest[k] }
  }
}

// Whether any of `heights[start..end]` is above `limit`. Most runs are shorter than a vector, so
// this loads past the run's end wherever it can, and ignores the extra lanes.
pub inline fn has_higher(heights: [Height], start: Size, end: Size, limit: Height) -> Bool {
  require start <= end <= heights.size
  claim result == any x in start..end { heights[x] > limit }

  var at = start
  while at < end and at + lanes <= heights.size {
    higher = masks.bitmask_x16(k => heights[at + k] > limit)
    if higher != 0 { return at + masks.first_set_bit(higher) < end }
    at += lanes
  }

  for x in at..end {
    if heights[x] > limit { return true }
  }

  false
}

// Whether any of `heights[start..end]` has no data. It loads past the run's end in the same way.
pub inline fn has_no_data(heights: [Height], start: Size, end: Size) -> Bool {
  require start <= end <= heights.size
  claim result or every cell in start..end { heights[cell] != no_data }

  var at = start
  while at < end and at + lanes <= heights.size {
    missing = masks.bitmask_x16(k => heights[at + k] == no_data)
    if missing != 0 { return at + masks.first_set_bit(missing) < end }
    at += lanes
  }

  at < end and heights[at..end].has(no_data)
}
