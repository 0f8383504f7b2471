// Turns peaks into treetops, so that a flat top counts as one tree.
//
// A flat is all the cells of one height that touch, at a side or a corner. A flat that has any
// peaks gets one treetop: the peak that's nearest its middle, or the first of those that tie.
part proofs/tops

import parallel
import ./flats { are_joined, are_level, flat_of, is_listed_up_to }
import ./grid { Cell, Frame, Grid, Level, TooFewRows, cell_at, height_at, max_height, x_of, y_of }
import ./peaks { PeakFinder, is_peak, is_peak_at }
import ./window { Window, taller_is_never_narrower }

pub data Top { column: Int, height: Level }

// If the map goes on to the north or the south, the search may only look from row `north_limit`, or
// up to `south_limit`. It fails with `TooFewRows` if a large flat leads it beyond those.
pub data Search {
  map: read Grid,
  window: Window,
  canopy_height: Level,
  north_limit: Int? = none,
  south_limit: Int? = none,
}

pub spec fn Search.is_in_sight(self, row: Int) -> Bool {
  (if @north_limit is some(north) { north <= row })
    and (if @south_limit is some(south) { row < south })
}

spec fn Search.sees(self, row: Int, radius: Int) -> Bool {
  @is_in_sight(row - radius) and @is_in_sight(row + radius)
}

fn Search.can_see(self, row: Int, radius: Size) -> Bool {
  claim result == @sees(row, radius)

  not (@north_limit is some(north) and row - radius < north)
    and not (@south_limit is some(south) and row + radius >= south)
}

// How far from a row the search for its tops has to see, apart from large flats.
pub fn rows_around(window: Window) -> Int {
  claim every height: Level { window.reach(height).isqrt() + small_flat <= result }

  prove every height: Level { window.reach(height) <= window.reach(max_height) } by {
    taller_is_never_narrower(window, height, max_height)
  }

  window.reach(max_height).isqrt() + small_flat
}

// The rows that a core takes at once have up to about this many cells.
const band_cells = 1 << 20

// A core settles a flat of up to this many cells by itself. Larger ones may cross many bands.
const small_flat = 8

// The window of any cell in the rows `north..south` is all in sight.
spec fn Search.sees_around(self, north: Int, south: Int) -> Bool {
  every row in north..south {
    every height: Level { @sees(row, @window.reach(height).isqrt()) }
  }
}

spec fn Search.has_no_limits(self) -> Bool { @north_limit is none and @south_limit is none }

// ## What a plain search finds

pub spec fn Search.is_peak_cell(self, cell: Int) -> Bool {
  opaque

  claim if result { 0 <= cell < @map.heights.size }

  0 <= cell < @map.heights.size
    and is_peak_at(@map, @window, @canopy_height, x_of(@map, cell), y_of(@map, cell))
}

// The square of a cell's distance from the middle of some cells, times that of their number.
spec fn remoteness(map: Grid, cells: [Int], cell: Int) -> Int {
  opaque
  east = cells.size * x_of(map, cell) - cells.sum(other => x_of(map, other))
  south = cells.size * y_of(map, cell) - cells.sum(other => y_of(map, other))
  east * east + south * south
}

spec fn is_no_farther(map: Grid, cells: [Int], a: Int, b: Int) -> Bool {
  remoteness(map, cells, a) < remoteness(map, cells, b)
    or (remoteness(map, cells, a) == remoteness(map, cells, b) and a <= b)
}

// Of the peaks on its flat, this is the nearest to the middle, or the first of those that tie.
pub spec fn Search.is_top(self, cell: Int) -> Bool {
  opaque

  claim if result { @is_peak_cell(cell) }

  flat = flat_of(@map, cell)
  @is_peak_cell(cell) and every other in flat {
    if @is_peak_cell(other) { is_no_farther(@map, flat, cell, other) }
  }
}

// So a flat top is never counted twice, and never lost.
pub proof fn a_flat_is_one_tree(search: Search, peak: Cell) {
  require search.is_peak_cell(peak)
  claim flat_of(search.map, peak).count(cell => search.is_top(cell)) == 1

  flat_has_one_top(search, peak)
}

// The list has each of the row's tops once, from west to east, and nothing else.
pub spec fn Search.lists_tops(self, tops: [Top], row: Int) -> Bool {
  is_in_order(tops) and are_on_map(@map, tops, row) and every column in 0..@map.frame.columns {
    times_listed(tops, column) == Int(@is_top(cell_at(@map, column, row)))
  }
}

spec fn is_in_order(tops: [Top]) -> Bool {
  every i in 1..tops.size { tops[i - 1].column <= tops[i].column }
}

spec fn are_on_map(map: Grid, tops: [Top], row: Int) -> Bool {
  every top in tops {
    0 <= top.column < map.frame.columns and top.height == height_at(map, top.column, row)
  }
}

spec fn times_listed(tops: [Top], column: Int) -> Int { tops.count(top => top.column == column) }

// ## The search

// Returns the treetops of each of the rows `north..south`, from west to east.
pub fn Search.tops(self, north: Int, south: Int) -> List<List<Top>> {
  require @can_see(north, rows_around(@window)), @can_see(south - 1, rows_around(@window))
  require 0 <= north <= south <= @map.frame.rows, @map.heights.size >= @map.frame.padded_size()
  claim if @has_no_limits() { succeeds }
  claim if succeeds {
    result.size == south - north and every line, tops in result { @lists_tops(tops, north + line) }
  }

  // A multiple of eight bands keeps the usual numbers of cores busy to the end.
  rows = south - north
  count = min((rows * @map.frame.stride() / band_cells + 1).round_up(8), rows.ceil_div(16))
  bounds = List.filled_by(count + 1, n => north + rows * n / max(count, 1))

  var all = BandTops {}
  for n, band in take @search_bands(bounds) {
    invariant all.tops.size == bounds[n] - north

    proof bands_join(self, all.tops, all.flat_peaks, band.tops, band.flat_peaks, north)
    all.tops.append(take band.tops)
    all.flat_peaks.append(take band.flat_peaks)
  }

  if all.flat_peaks.is_empty() {
    proof no_large_flats(self, all.tops, all.flat_peaks, north)
  } else {
    @add_large_flats(edit all.tops, all.flat_peaks, north)
  }

  take all.tops
}

// Adds the top of each of the peaks' flats, if it's in one of these rows.
fn Search.add_large_flats(self, edit by_row: [List<Top>], peaks: [Cell], north: Int) {
  proved require @is_searched(by_row, peaks, north), 0 <= north
  claim if @has_no_limits() { succeeds }
  claim if succeeds {
    every line, tops in by_row { @lists_tops(tops, north + line) }
  }

  var visited = Marks(@map.frame), is_changed = List.filled(by_row.size, false)
  proof none_is_visited(self, by_row, peaks, north, visited)
  for index, peak in peaks {
    invariant has_whole_flats(@map, visited) and every i in 0..index { visited.is_marked(peaks[i]) }
    invariant every line, tops in by_row { @has_tops_so_far(tops, north + line, visited) }
    invariant every line, tops in by_row { is_changed[line] or is_in_order(tops) }

    if visited.has(peak) { continue }
    spec (earlier_rows, earlier_marks) = (by_row, visited)
    flat = @large_flat(peak, edit visited)
    top = @top_of(flat, peak)
    proof flat_is_visited(@map, earlier_marks, visited, peak, flat)
    (column, row) = @map.frame.place_of(top)
    found = Top { column, height: @map.heights[top] }
    if north <= row < north + by_row.size {
      by_row[row - north].push(found)
      is_changed[row - north] = true
    }

    prove every line, tops in by_row { @has_tops_so_far(tops, north + line, visited) } by {
      top_is_added(
        self,
        earlier_rows[line],
        tops,
        north + line,
        earlier_marks,
        visited,
        peak,
        top,
        found,
      )
    }
  }

  proof all_are_visited(self, old by_row, peaks, north, visited)
  for line in 0..by_row.size {
    if is_changed[line] { by_row[line].sort_by(top => top.column) }
  }
}

// `flat_peaks` has at least one peak of each large flat that has any in the band.
data BandTops { tops: List<List<Top>> = [], flat_peaks: List<Cell> = [] }

// Searches the bands between each of these rows and the next, on all cores.
fn Search.search_bands(self, bounds: [Int]) -> List<BandTops> {
  proved require every n in 1..bounds.size { @sees_around(bounds[n - 1], bounds[n]) }
  claim if @has_no_limits() { succeeds }
  claim if succeeds {
    result.size == bounds.size - 1 and every n, band in result {
      band.tops.size == bounds[n + 1] - bounds[n]
        and @is_searched(band.tops, band.flat_peaks, bounds[n])
    }
  }

  parallel.filled_by(bounds.size - 1, n => @search_band(bounds[n], bounds[n + 1]))
}

fn Search.search_band(self, north: Int, south: Int) -> BandTops {
  proved require @sees_around(north, south)
  claim before PeakFinder.find(_, _, row, _) { @sees_around(row, row + 1) }
  require 0 <= north <= south <= @map.frame.rows, @map.heights.size >= @map.frame.padded_size()
  claim if @has_no_limits() { succeeds }
  claim if succeeds {
    result.tops.size == south - north and @is_searched(result.tops, result.flat_peaks, north)
  }

  var finder = PeakFinder(@window, @canopy_height), columns = List<Int>()
  var band = BandTops {}, flat = List<Cell>()
  for row in north..south {
    invariant band.tops.size == row - north and @is_searched(band.tops, band.flat_peaks, north)

    finder.find(@map, row, edit columns)
    proof peaks_are_listed(self, row, columns)
    (tops, flat_peaks) = @search_row(row, columns, edit flat)
    proof bands_join(self, band.tops, band.flat_peaks, [tops], flat_peaks, north)
    band.tops.push(tops)
    band.flat_peaks.append(flat_peaks)
  }

  band
}

// Given the columns of a row's peaks, returns its tops that aren't on large flats, and a peak of
// each flat that is large. `flat` is scratch space.
inline fn Search.search_row(
  self,
  row: Int,
  columns: [Int],
  edit flat: List<Cell>,
) -> (List<Top>, List<Cell>) {
  proved require 0 <= row, @are_peak_columns(columns, row)
  claim if @has_no_limits() { succeeds }
  claim if succeeds { @is_searched([result.0], result.1, row) }

  var tops = List<Top>(), flat_peaks = List<Cell>(), beside_large_flat = -1
  tops.reserve_exact(min(columns.size, 1024))
  for index, column in columns {
    invariant @is_searched_up_to(tops, flat_peaks, row, end_of(columns, index))
    invariant beside_large_flat == -1
      or @is_large_peak(flat_peaks, cell_at(@map, beside_large_flat - 1, row))

    peak = @map.frame.cell(column, row)
    prove peak == cell_at(@map, column, row) and @is_peak_cell(peak)
    found = Top { column, height: @map.heights[peak] }
    if not has_level_neighbor(@map, peak) {
      proof lone_peak_is_top(self, peak)
      tops.push(found)
    } else if column == beside_large_flat {
      proof next_peak_is_level(self, flat_peaks, peak)
      beside_large_flat += 1  // Two peaks side by side are level.
    } else if @list_small_flat(peak, edit flat) {
      top = @top_of(flat, peak)
      proof if @is_top(peak) { only_one_top(self, peak, top) }
      if top == peak { tops.push(found) }
    } else {
      flat_peaks.push(peak)
      proof flats.joined_to_itself(@map, peak)
      beside_large_flat = column + 1
    }
  }

  (tops, flat_peaks)
}

inline fn has_level_neighbor(map: Grid, cell: Cell) -> Bool {
  claim if not result {
    every other in 0..map.heights.size { not are_level(map, cell, other) }
  }

  var count = 0
  steps = map.frame.neighbor_steps()
  for step in steps { count += Int(map.heights[cell + step] == map.heights[cell]) }

  count > 0
}

// Lists the cells of the peak's flat, or returns false if it's large.
fn Search.list_small_flat(self, peak: Cell, edit flat: List<Cell>) -> Bool {
  require 0 <= peak < @map.heights.size
  claim result == @is_small(peak)
  claim if result { is_listed_up_to(@map, peak, flat, flat.size) }

  flat.clear()
  flat.push(peak)
  var done = 0
  while flat.get(done) is some(cell) {
    invariant is_listed_up_to(@map, peak, flat, done) and flat.size <= small_flat

    proof flats.one_flat(@map, peak, cell)
    steps = @map.frame.neighbor_steps()
    for k, step in steps {
      invariant every j in 0..k {
        if are_level(@map, cell, cell + steps[j]) { flat.has(cell + steps[j]) }
      }

      if @map.heights[cell + step] == @map.heights[peak] {
        proof flats.joined_to_next(@map, peak, cell, cell + step)
        _ = flat.push_unique(cell + step)
      }
    }

    proof flats.listing_is_part(@map, peak, flat, done)
    if flat.size > small_flat { return false }
    done += 1
  }

  proof flats.listing_is_whole(@map, peak, flat)
  true
}

// Lists the cells of the peak's flat, and marks them.
fn Search.large_flat(self, peak: Cell, edit visited: Marks) -> List<Cell> {
  require 0 <= peak < @map.heights.size
  proved require every cell in 0..@map.heights.size {
    if are_joined(@map, peak, cell) { not visited.is_marked(cell) }
  }

  claim if @has_no_limits() { succeeds }
  claim if succeeds {
    every cell in result { @sees(y_of(@map, cell), 1) }
  }

  claim if succeeds {
    is_listed_up_to(@map, peak, result, result.size) and every cell in 0..@map.heights.size {
      visited.is_marked(cell) == ((old visited).is_marked(cell) or result.has(cell))
    }
  }

  var flat = [peak].list(), done = 0
  visited.add(peak)
  while flat.get(done) is some(cell) {
    invariant is_listed_up_to(@map, peak, flat, done)

    // Within this flat, the marks are just the cells that have been listed.
    invariant every other in 0..@map.heights.size {
      visited.is_marked(other) == ((old visited).is_marked(other) or flat.has(other))
    }

    if not @can_see(@map.frame.row_of(cell), 1) { fail TooFewRows {} }
    proof flats.one_flat(@map, peak, cell)
    spec earlier = flat
    steps = @map.frame.neighbor_steps()
    for k, step in steps {
      invariant is_listed_up_to(@map, peak, flat, done) and earlier.is_prefix_of(flat)
      invariant every j in 0..k {
        if are_level(@map, cell, cell + steps[j]) { flat.has(cell + steps[j]) }
      }

      if @map.heights[cell + step] != @map.heights[peak] { continue }
      proof flats.joined_to_next(@map, peak, cell, cell + step)
      if not visited.has(cell + step) {
        visited.add(cell + step)
        flat.push(cell + step)
      }
    }

    done += 1
  }

  flat
}

// Returns the treetop of a flat, given any of its peaks.
fn Search.top_of(self, flat: [Cell], known_peak: Cell) -> Cell {
  proved require @is_peak_cell(known_peak), is_listed_up_to(@map, known_peak, flat, flat.size)
  claim if @has_no_limits() { succeeds }
  claim if succeeds { are_joined(@map, known_peak, result) and @is_top(result) }
  claim before is_peak(_, _, row, radius_squared) { @sees(row, radius_squared.isqrt()) }

  (frame, reach) = (@map.frame, @window.reach(@map.heights[known_peak]))
  middle = Middle.of(@map, flat)
  proof middle_gives_remoteness(@map, middle, flat)
  var best = (middle.remoteness(@map, known_peak), known_peak)
  for index, cell in flat {
    invariant flat.has(best.1)
      and @is_peak_cell(best.1)
      and best.0 == remoteness(@map, flat, best.1)
    invariant every i in 0..index {
      if @is_peak_cell(flat[i]) { is_no_farther(@map, flat, best.1, flat[i]) }
    }

    rank = (middle.remoteness(@map, cell), cell)
    (column, row) = frame.place_of(cell)
    if rank >= best { continue }
    if not @can_see(row, reach.isqrt()) { fail TooFewRows {} }
    is_better = is_peak(@map, column, row, reach)
    proof peak_on_flat(self, known_peak, cell)
    if is_better { best = rank }
  }

  proof nearest_peak_is_top(self, flat, known_peak, best.1)
  best.1
}

// A bit for each cell.
type Marks { words: List<u64> }

fn Marks.new(frame: Frame) -> Marks {
  claim every cell: Size { not result.is_marked(cell) }

  Marks { words: List.filled(frame.padded_size() / 64 + 1, u64(0)) }
}

spec fn Marks.is_marked(self, cell: Int) -> Bool {
  opaque
  cell >= 0 and has_bit(@words.get(cell / 64) else 0, cell % 64)
}

fn Marks.has(self, cell: Size) -> Bool {
  claim result == @is_marked(cell)

  (@words[cell / 64] >> (cell % 64)) & 1 == 1
}

fn Marks.add(edit self, cell: Size) {
  claim every other: Size {
    @is_marked(other) == ((old self).is_marked(other) or other == cell)
  }

  @words[cell / 64] |= u64(1) << (cell % 64)
}

// The mean position of some cells. It's kept as sums, so that ties are exact.
type Middle { count: i128 = 0, column_sum: i128 = 0, row_sum: i128 = 0 }

inline fn Middle.of(map: Grid, cells: [Cell]) -> Middle {
  proved require every cell in cells { cell >= 0 }
  claim result.is_of(map, cells)

  var middle = Middle {}
  for cell in cells {
    middle.count += 1
    middle.column_sum += map.frame.column_of(cell)
    middle.row_sum += map.frame.row_of(cell)
  }

  middle
}

// The square of the cell's distance from the middle, in units of 1 / count of a cell.
fn Middle.remoteness(self, map: Grid, cell: Size) -> i128 {
  claim result == @exact_remoteness(map, cell)

  east = @count * map.frame.column_of(cell) - @column_sum
  south = @count * map.frame.row_of(cell) - @row_sum
  east * east + south * south
}
