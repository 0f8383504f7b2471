// Grows a plot's crowns with vector code, 32 cells at a time.
//
// A cell ends up with the owner of its highest neighbor whose crown can take it. So this sweeps
// south and north, giving each cell that owner, until nothing changes. That's all there is to it,
// apart from the few cells whose fate depends on the order of equal heights, which ties.stet
// settles.
part proofs/sweep

import masks
import cpu/simd
import cpu/simd512
import ./grid { Grid, Height, Level, no_data }
import ./plot { Extent, Plot, Seed, Tile }

pub const lanes = 32

// A u64 has a bit for each of a row's vectors, and for one more on each side.
const max_columns = 62 * lanes
type Stride = Int where 2 * lanes <= it <= max_columns + lanes

// The stranger is 0, and the crowns follow in the order of their floors. So the owners that can
// take a cell are those below some limit, and testing a neighbor takes one comparison.
pub type Owner = i16
pub const stranger: Owner = 0
const max_seeds = 32_000

// The limit of a top, or of a cell of the stranger's or with no data. Its owner never changes.
pub const fixed: Owner = 0

// Each row starts with a spare vector, which holds the rim to its west, and that to the east of the
// row before. Only the active vectors are grown, and the stranger has the others.
pub data Field {
  area: Tile,
  stride: Stride,
  heights: List<Height>,
  limits: List<Owner>,
  owners: List<Owner>,
  active: List<u64>,  // This has an item for each row, and for the rim's two.
  seed_owners: List<Owner>,
  nobody: Owner,  // This is no lower than any limit.
} where heights.size == owners.size and limits.size == owners.size

// Whether the `count` cells from `at` on have all their neighbors in the field.
pub inline fn Field.is_inner(self, at: Int, count: Int) -> Bool {
  @stride < at and at < @owners.size - @stride - count
}

pub fn Field.index(self, column: Int, row: Int) -> Int {
  (row - @area.north + 1) * @stride + lanes + column - @area.west
}

// Only the cells within `margin` of a wanted seed are active. Returns none if the plot is too
// large.
pub fn Field.new(map: Grid, plot: Plot, margin: Size) -> Field? {
  proved require plot.has_no_floor_too_low()
  claim if result is some(field) { field.seed_owners.all_distinct(owner => owner) }

  area = plot.area
  if area.east - area.west > max_columns or plot.seeds.size > max_seeds { return none }

  stride = (area.east - area.west).round_up(lanes) + lanes
  size = (area.south - area.north + 2) * stride + 2 * lanes
  (seed_owners, limit_by_height) = rank_floors(plot)
  var field = Field {
    area,
    stride,
    heights: List.filled(size, Height(0)),
    limits: List.filled(size, fixed),
    owners: List.filled(size, stranger),
    active: near_wanted(plot, margin),
    seed_owners,
    nobody: i16(plot.seeds.size + 1),
  }

  field.load(map, limit_by_height)
  for index, seed in plot.seeds {
    if (field.active[seed.row - area.north + 1] >> ((seed.column - area.west) / lanes)) & 1 == 1 {
      at = field.index(seed.column, seed.row)
      (field.owners[at], field.limits[at]) = (field.seed_owners[index], fixed)
    }
  }

  field
}

// Returns each seed's owner, and the limit of each height from `no_data` to the highest floor.
fn rank_floors(plot: Plot) -> (List<Owner>, List<i32>) {
  proved require plot.has_no_floor_too_low()
  claim result.0.all_distinct(owner => owner)

  var highest = plot.lowest
  for seed in plot.seeds { highest = max(highest, seed.floor) }

  var limits = List.filled(highest + 2, i32(0)), next = i32(stranger + 1)
  for index, seed in plot.seeds {
    invariant every floor in 0..highest + 1 {
      limits[floor + 1] == count_at(plot.seeds[..index], floor)
    }

    limits[seed.floor + 1] += 1
  }

  for level in plot.lowest..highest + 1 {
    invariant next == 1 + count_below(plot.seeds, level)
    invariant every floor in plot.lowest..level {
      limits[floor + 1] == 1 + count_below(plot.seeds, floor)
    }

    (limits[level + 1], next) = (next, next + limits[level + 1])
  }

  // Each floor's first free owner ends up as its limit.
  var owners = List<Owner>()
  owners.reserve_exact(plot.seeds.size)
  for index, seed in plot.seeds {
    invariant owners.size == index and every i in 0..index { owners[i] == rank(plot.seeds, i) }
    invariant every floor in plot.lowest..highest + 1 {
      limits[floor + 1] == 1 + count_below(plot.seeds, floor) + count_at(plot.seeds[..index], floor)
    }

    owners.push(i16(limits[seed.floor + 1]))
    limits[seed.floor + 1] += 1
  }

  prove every j in 0..owners.size {
    every i in 0..j { owners[i] != owners[j] }
  } by {
    ranks_differ(plot.seeds, i, j)
  }

  limits[1..plot.lowest + 1].fill(-1)
  (owners, limits)
}

simd fn near_wanted(plot: Plot, margin: Size) -> List<u64> {
  area = plot.area
  var active = List.filled(area.south - area.north + 2, u64(0))
  for seed in plot.seeds {
    if not seed.is_wanted { continue }
    near = Tile {
      west: seed.column,
      east: seed.column + 1,
      north: seed.row,
      south: seed.row + 1,
    }.widened(margin, area)

    (first, last) = ((near.west - area.west) / lanes, (near.east - 1 - area.west) / lanes)
    vectors = (u64.max_value() <<% first) & (u64.max_value() >> (63 - last))
    for edit row in active[near.north - area.north + 1..near.south - area.north + 1] {
      row |= vectors
    }
  }

  active
}

// Copies the heights in and around the active vectors, and frees those vectors' cells.
simd fn Field.load(edit self, map: Grid, limit_by_height: [i32]) {
  require 1 <= limit_by_height.size <= 1 << 16

  simd512.enable()
  simd.enable_gathers()
  (area, nobody, last_height) = (@area, @nobody, i32(limit_by_height.size - 1))
  for line in 0..@active.size {
    needed = @active[max(line - 1, 0)] | @active[line] | @active[min(line + 1, @active.size - 1)]
    if needed == 0 { continue }

    row = area.north + line - 1
    west = area.west + lanes * needed.trailing_zeros() - 1
    east = min(area.west + lanes * needed.bit_width(), area.east) + 1
    @heights[@index(west, row)..@index(east, row)].copy_from(
      map.heights[map.frame.cell(west, row)..map.frame.cell(east, row)]
    )

    // The map's rows are far apart, so the processor wouldn't fetch the next ones by itself.
    for column in west..east by lanes { map.heights.prefetch(map.frame.cell(column, row + 2)) }

    each_vector(@active[line], @index(area.west, row), at => {
      heights = @heights[at..at + lanes]
      var limits = [fixed; lanes]
      for k in 0..lanes {
        limits[k] = i16.wrap(limit_by_height[(i32(heights[k]) - no_data).clamp(0, last_height)])
      }

      put(edit @limits, at, limits)
      for k in 0..lanes {
        limits[k] = if limits[k] == fixed { stranger } else { nobody }
      }

      put(edit @owners, at, limits)
    })

    // The last vector may reach beyond the area.
    (beyond, end) = (@index(area.east, row), (line + 1) * @stride)
    @limits[beyond..end].fill(fixed)
    @owners[beyond..end].fill(stranger)
  }
}

// Visits the first cell of each of a row's chosen vectors.
inline fn each_vector(chosen: u64, row_start: Int, visit: fn(Int)) {
  var rest = chosen
  while rest != 0 {
    visit(row_start + lanes * masks.first_set_bit(rest))
    rest = masks.clear_first_set_bit(rest)
  }
}

inline fn vector_at(cells: [i16], at: Int) -> [i16; lanes] {
  place = cells[at..at + lanes]
  var vector = [i16(0); lanes]
  for k in 0..lanes { vector[k] = place[k] }
  vector
}

inline fn put(edit cells: [i16], at: Int, vector: [i16; lanes]) {
  edit place = cells[at..at + lanes]
  for k in 0..lanes { place[k] = vector[k] }
}

// Visits each of the eight vectors that are one cell away from the one at `at`, in reading order.
// If `lines` is 1, it stops after the three to the north.
inline fn Field.each_neighbor(self, at: Int, lines: Int, visit: fn([Height], [Owner])) {
  require @is_inner(at, lanes)

  @visit_three(at - @stride, true, visit)
  if lines > 1 {
    @visit_three(at, false, visit)
    @visit_three(at + @stride, true, visit)
  }
}

inline fn Field.visit_three(self, at: Int, has_middle: Bool, visit: fn([Height], [Owner])) {
  require 1 <= at < @owners.size - lanes

  visit(@heights[at - 1..at + lanes - 1], @owners[at - 1..at + lanes - 1])
  if has_middle { visit(@heights[at..at + lanes], @owners[at..at + lanes]) }
  visit(@heights[at + 1..at + lanes + 1], @owners[at + 1..at + lanes + 1])
}

// Each cell's first highest neighbor that's above it and can take it gives it its owner.
inline fn Field.next_owners(self, at: Int, lines: Int) -> [Owner; lanes] {
  require @is_inner(at, lanes)

  (limits, nobody) = (vector_at(@limits, at), @nobody)
  var best = vector_at(@heights, at), next = vector_at(@owners, at)
  for k in 0..lanes {
    next[k] = if limits[k] == fixed { next[k] } else { nobody }
  }

  @each_neighbor(at, lines, (heights, owners) => {
    for k in 0..lanes {
      is_better = (owners[k] < limits[k]) & (heights[k] > best[k])
      best[k] = if is_better { heights[k] } else { best[k] }
      next[k] = if is_better { owners[k] } else { next[k] }
    }
  })

  next
}

// A flood takes about as long as this many passes over every vector.
const max_passes = 40

// Sweeps until no owner changes. Returns false if that would be slower than a flood.
pub simd fn Field.sweep(edit self) -> Bool {
  simd512.enable()
  rows = @active.size - 2

  // At first there's little to the south of a cell, so the first sweep doesn't look there.
  for line in 1..=rows { _ = @sweep_row(line, @active[line], 1) }
  var stale = copy @active, is_southward = false
  var budget = max_passes * (rows + @active.sum(row => row.count_ones()))
  loop {
    var any_changed: u64 = 0
    for step in 0..rows {
      line = if is_southward { 1 + step } else { rows - step }
      chosen = replace(edit stale[line], 0) & @active[line]
      if chosen == 0 { continue }

      budget -= chosen.count_ones()
      changed = @sweep_row(line, chosen, 3)
      for near in line - 1..=line + 1 { stale[near] |= changed }
      any_changed |= changed
    }

    if any_changed == 0 { return true }
    budget -= rows / 16
    if budget < 0 { return false }
    is_southward = not is_southward
  }
}

// Returns the vectors that have a changed cell in them or beside them.
inline fn Field.sweep_row(edit self, line: Int, chosen: u64, lines: Int) -> u64 {
  // Each vector is stored only after the next is loaded, since a load that overlaps a recent store
  // has to wait for it. The first store goes to the spare cells at the field's end.
  var held = [stranger; lanes], held_at = @owners.size - lanes, changed: u64 = 0, rest = chosen
  row_start = line * @stride + lanes
  while rest != 0 {
    vector = masks.first_set_bit(rest)
    at = row_start + lanes * vector
    next = @next_owners(at, lines)
    old_owners = vector_at(@owners, at)
    cells = masks.bitmask_x32(k => next[k] != old_owners[k])
    put(edit @owners, held_at, held)
    (held, held_at) = (next, at)

    changed |= with_sides(cells, vector)
    rest = masks.clear_first_set_bit(rest)
  }

  put(edit @owners, held_at, held)
  changed >> 1
}

// Given some of a vector's cells, sets bit n + 1 for each vector n that has one in it or beside it.
inline fn with_sides(cells: u32, vector: Int) -> u64 {
  (u64(cells & 1) + 2 * u64(cells != 0) + 4 * u64(cells >> 31)) <<% vector
}

// Lists the cells that another crown could take from a neighbor as high as their own crown's, and
// the free ones that a crown could take from a level neighbor.
pub simd fn Field.tied_cells(self) -> List<Int> {
  simd512.enable()
  var tied = List<Int>()
  for line, chosen in @active {
    each_vector(chosen, line * @stride + lanes, at => {
      (limits, own) = (@limits[at..at + lanes], @owners[at..at + lanes])
      own_heights = @heights[at..at + lanes]
      var best = [Height(0); lanes], best_rival = [no_data - 1; lanes]
      for k in 0..lanes { best[k] = own_heights[k] }
      @each_neighbor(at, 3, (heights, owners) => {
        for k in 0..lanes {
          can_take = owners[k] < limits[k]
          best[k] = if can_take { max(best[k], heights[k]) } else { best[k] }
          best_rival[k] = if can_take & (owners[k] != own[k]) {
            max(best_rival[k], heights[k])
          } else {
            best_rival[k]
          }
        }
      })

      var found: u64 = masks.bitmask_x32(k => best_rival[k] == best[k])
      while found != 0 {
        tied.push(at + masks.first_set_bit(found))
        found = masks.clear_first_set_bit(found)
      }
    })
  }

  tied
}

// Returns each seed's extent. Those that aren't wanted only get their counts.
pub fn Field.measure(self, plot: Plot) -> List<Extent> {
  // No cell is counted twice: each crown has its own number, and counts only cells that have it.
  proved require @seed_owners.all_distinct(owner => owner)
  claim result.size == @seed_owners.size
  claim every index, extent in result { extent.cell_count <= @owners.count_of(@seed_owners[index]) }

  var extents = @count_cells().map(cell_count => Extent { cell_count })
  var floors = List<Level?>.filled(extents.size, none)
  for index, seed in plot.seeds {
    if seed.is_wanted { floors[@seed_owners[index]] = seed.floor }
  }

  @meet_stranger(floors, edit extents)
  @seed_owners.map(owner => extents[owner])
}

// Counts each owner's cells, a run at a time.
simd fn Field.count_cells(self) -> List<Int> {
  claim count_only(result, @owners)

  simd512.enable()
  var counts = List.filled(@nobody + 1, 0), start = 0
  for block in 0..(@owners.size - 1) / 64 {
    // The runs up to `start` have been counted, and no cell after it has.
    invariant count_only(counts, @owners.first_items(start + 1))

    at = 64 * block
    owners = @owners[at..at + 65]
    var ends = masks.bitmask_x64(k => owners[k] != owners[k + 1])
    spec var from = 0
    while ends != 0 {
      invariant 0 <= from <= 64
        and 0 <= start <= at + from
        and is_one_run(@owners, start + 1, at + from)
      invariant every k in 0..64 {
        has_bit(ends, k) == (k >= from and owners[k] != owners[k + 1])
      }

      last = masks.first_set_bit(ends)

      spec earlier = counts
      counts[owners[last]] += at + last - start
      proof run_is_counted(earlier, counts, @owners, start, at + last)
      start = at + last
      ends = masks.clear_first_set_bit(ends)
      spec from = last + 1
    }
  }

  counts
}

// Has a bit for each of the row's vectors that has one of the stranger's cells in it or beside it.
inline fn Field.beside_stranger(self, line: Int) -> u64 {
  (chosen, row_start) = (@active[line], line * @stride + lanes)
  var found = ~(chosen & (chosen <<% 1) & (chosen >> 1)), rest = chosen
  while rest != 0 {
    vector = masks.first_set_bit(rest)
    owners = @owners[row_start + lanes * vector..][..lanes]
    found |= with_sides(masks.bitmask_x32(k => owners[k] == stranger), vector) >> 1
    rest = masks.clear_first_set_bit(rest)
  }

  found
}

// A cell with no data counts as the stranger's, so one search finds both.
simd fn Field.meet_stranger(self, floors: [Level?], edit extents: [Extent]) {
  claim every owner, extent in extents { extent.cell_count == (old extents)[owner].cell_count }

  simd512.enable()
  steps = @neighbor_steps()
  var above = u64.max_value(), level = @beside_stranger(1)
  for line in 1..@active.size - 1 {
    below = @beside_stranger(line + 1)
    chosen = @active[line] & (above | level | below)
    (above, level) = (level, below)
    each_vector(chosen, line * @stride + lanes, at => {
      var least = [@nobody; lanes]
      @each_neighbor(at, 3, (_, owners) => {
        for k in 0..lanes { least[k] = min(least[k], owners[k]) }
      })

      own = @owners[at..at + lanes]
      var found: u64 =
        masks.bitmask_x32(k => (least[k] == stranger) & (own[k] != stranger) & (own[k] != @nobody))
      while found != 0 {
        cell = at + masks.first_set_bit(found)
        found = masks.clear_first_set_bit(found)
        owner = @owners[cell]
        floor = floors[owner] else continue
        for step in steps {
          if @owners[cell + step] == stranger {
            extents[owner].meet(floor, @heights[cell], @heights[cell + step])
          }
        }
      }
    })
  }
}

// What to add to a cell to get each of its neighbors, in reading order.
pub inline fn Field.neighbor_steps(self) -> [Int; 8] {
  south = @stride
  [-south - 1, -south, -south + 1, -1, 1, south - 1, south, south + 1]
}
