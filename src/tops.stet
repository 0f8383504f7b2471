// Turns peaks into treetops, so that a flat top counts as one tree.
//
// A flat is all the cells of one height that touch, at a side or a corner. A flat that has any
// peaks gets one treetop: the peak that's nearest its middle, or the first of those that tie.
import parallel
import ./grid { Cell, Frame, Grid, Level, TooFewRows, max_height }
import ./peaks { PeakFinder, is_peak }
import ./window { Window }

pub data Top { column: Int, height: Level }

// If the map goes on to the north or the south, the search may only look from row `north_limit`, or
// up to `south_limit`. It fails with `TooFewRows` if a large flat leads it beyond those.
pub data Search {
  map: read Grid,
  window: Window,
  canopy_height: Level,
  north_limit: Int? = none,
  south_limit: Int? = none,
}

pub spec fn Search.is_in_sight(self, row: Int) -> Bool {
  (if @north_limit is some(north) { north <= row })
    and (if @south_limit is some(south) { row < south })
}

fn Search.can_see(self, row: Int, radius: Size) -> Bool {
  claim result == (@is_in_sight(row - radius) and @is_in_sight(row + radius))

  not (@north_limit is some(north) and row - radius < north)
    and not (@south_limit is some(south) and row + radius >= south)
}

// How far from a row the search for its tops has to see, apart from large flats.
pub fn rows_around(window: Window) -> Int { window.reach(max_height).isqrt() + small_flat }

// The rows that a core takes at once have up to about this many cells.
const band_cells = 1 << 20

// A core settles a flat of up to this many cells by itself. Larger ones may cross many bands.
const small_flat = 8

// Returns the treetops of each of the rows `north..south`, from west to east.
pub fn Search.tops(self, north: Int, south: Int) -> List<List<Top>> {
  require @can_see(north, rows_around(@window)), @can_see(south - 1, rows_around(@window))
  claim if @north_limit is none and @south_limit is none { succeeds }

  // A multiple of eight bands keeps the usual numbers of cores busy to the end.
  rows = south - north
  count = min((rows * @map.frame.stride() / band_cells + 1).round_up(8), rows.ceil_div(16))
  bands = parallel.filled_by(count, band => {
    @search_band(north + rows * band / count, north + rows * (band + 1) / count)
  })

  var by_row = List<List<Top>>(), flat_peaks = List<List<Cell>>()
  for band in take bands {
    by_row.append(take band.tops)
    if not band.flat_peaks.is_empty() { flat_peaks.push(take band.flat_peaks) }
  }

  if flat_peaks.is_empty() { return by_row }

  var visited = Marks(@map.frame), changed_rows = Set<Int>()
  for peaks in flat_peaks {
    for peak in peaks {
      if visited.has(peak) { continue }
      top = @top_of(@large_flat(peak, edit visited), peak)
      (column, row) = @map.frame.place_of(top)
      if north <= row < south {
        by_row[row - north].push(Top { column, height: @map.heights[top] })
        _ = changed_rows.add(row)
      }
    }
  }

  for row in changed_rows { by_row[row - north].sort_by(top => top.column) }
  by_row
}

// `flat_peaks` has at least one peak of each large flat that has any in the band.
data BandTops { tops: List<List<Top>> = [], flat_peaks: List<Cell> = [] }

fn Search.search_band(self, north: Int, south: Int) -> BandTops {
  (map, steps) = (@map, @map.frame.neighbor_steps())
  var finder = PeakFinder(@window, @canopy_height), columns = List<Int>()
  var band = BandTops {}, flat = List<Cell>()
  for row in north..south {
    finder.find(map, row, edit columns)
    var tops = List<Top>(), beside_large_flat = -1
    tops.reserve_exact(min(columns.size, 1024))
    for column in columns {
      peak = map.frame.cell(column, row)
      height = map.heights[peak]
      var level_neighbors = 0
      for step in steps { level_neighbors += Int(map.heights[peak + step] == height) }
      if level_neighbors == 0 {
        tops.push(Top { column, height })
      } else if column == beside_large_flat {
        beside_large_flat += 1  // Two peaks side by side are level.
      } else if @list_small_flat(peak, edit flat) {
        if @top_of(flat, peak) == peak { tops.push(Top { column, height }) }
      } else {
        band.flat_peaks.push(peak)
        beside_large_flat = column + 1
      }
    }

    band.tops.push(tops)
  }

  band
}

// Lists the cells of the peak's flat, or returns false if it's large.
fn Search.list_small_flat(self, peak: Cell, edit flat: List<Cell>) -> Bool {
  flat.clear()
  flat.push(peak)
  var done = 0
  while flat.get(done) is some(cell) {
    for step in @map.frame.neighbor_steps() {
      if @map.heights[cell + step] == @map.heights[peak] { _ = flat.push_unique(cell + step) }
    }

    if flat.size > small_flat { return false }
    done += 1
  }

  true
}

// Lists the cells of the peak's flat, and marks them.
fn Search.large_flat(self, peak: Cell, edit visited: Marks) -> List<Cell> {
  var flat = [peak].list(), done = 0
  visited.add(peak)
  while flat.get(done) is some(cell) {
    if not @can_see(@map.frame.row_of(cell), 1) { fail TooFewRows {} }
    for step in @map.frame.neighbor_steps() {
      if @map.heights[cell + step] == @map.heights[peak] and not visited.has(cell + step) {
        visited.add(cell + step)
        flat.push(cell + step)
      }
    }

    done += 1
  }

  flat
}

// Returns the treetop of a flat, given any of its peaks.
fn Search.top_of(self, flat: [Cell], known_peak: Cell) -> Cell {
  (frame, reach) = (@map.frame, @window.reach(@map.heights[known_peak]))
  var middle = Middle {}
  for cell in flat { middle.add(frame, cell) }

  var best = (middle.remoteness(frame, known_peak), known_peak)
  for cell in flat {
    rank = (middle.remoteness(frame, cell), cell)
    (column, row) = frame.place_of(cell)
    if rank >= best { continue }
    if not @can_see(row, reach.isqrt()) { fail TooFewRows {} }
    if is_peak(@map, column, row, reach) { best = rank }
  }

  best.1
}

// A bit for each cell.
type Marks { words: List<u64> }

fn Marks.new(frame: Frame) -> Marks {
  Marks { words: List.filled(frame.padded_size() / 64 + 1, u64(0)) }
}

fn Marks.has(self, cell: Size) -> Bool { (@words[cell / 64] >> (cell % 64)) & 1 == 1 }
fn Marks.add(edit self, cell: Size) { @words[cell / 64] |= u64(1) << (cell % 64) }

// The mean position of some cells. It's kept as sums, so that ties are exact.
type Middle { count: i128 = 0, column_sum: i128 = 0, row_sum: i128 = 0 }

fn Middle.add(edit self, frame: Frame, cell: Cell) {
  @count += 1
  @column_sum += frame.column_of(cell)
  @row_sum += frame.row_of(cell)
}

// The square of the cell's distance from the middle, in units of 1 / count of a cell.
fn Middle.remoteness(self, frame: Frame, cell: Cell) -> i128 {
  east = @count * frame.column_of(cell) - @column_sum
  south = @count * frame.row_of(cell) - @row_sum
  east * east + south * south
}
