// Fills the specks of missing data. A speck is a cell with no data that has measured heights in at
// least six of its eight neighbors, and it's given their mean.
import ./gaps { Band, Run }
import ./grid { Cell, Grid, Height, cell_at, no_data }
import ./sliding

// `specks` has the cells that were filled, in reading order.
pub data Filled { grid: Grid, specks: List<Cell> }

// Most blocks of this many cells have no missing data, which vector code can tell at once.
const block = 16

pub simd fn fill_specks(map: Grid) -> Filled {
  // No measured height changes, and nothing but a speck is given one.
  claim keeps_all_but_specks(map, result.grid.heights)

  // Every speck on the map is given the mean of its measured neighbors.
  claim has_means(
    map,
    result.grid.heights,
    cell_at(map, 0, 0),
    cell_at(map, map.frame.columns, map.frame.rows - 1),
  )

  var heights = copy map.heights, specks = List<Cell>()
  (first, end) = (map.frame.cell(0, 0), map.frame.cell(map.frame.columns, map.frame.rows - 1))

  // This passes over the border's cells too, but those have at most three measured neighbors.
  for start in first..end by block {
    block_end = min(start + block, end)
    if not sliding.has_no_data(map.heights, start, block_end) { continue }
    for cell in start..block_end {
      invariant has_means(map, heights, first, cell)

      heights[cell] = speck_height(map, cell) else continue
      specks.push(cell)
    }
  }

  Filled { grid: Grid { frame: map.frame, heights }, specks }
}

inline fn speck_height(map: Grid, cell: Cell) -> Height? {
  claim (result is not none) == is_speck(map, cell)
  claim if result is some(height) { is_mean(map, cell, height) }

  if map.heights[cell] != no_data { return none }

  var count = 0, sum = 0
  for index, step in map.frame.neighbor_steps() {
    invariant count == measured_count(neighbors(map, cell)[..index])
    invariant sum == measured_sum(neighbors(map, cell)[..index])

    height = map.heights[cell + step]
    if height != no_data { (count, sum) = (count + 1, sum + height) }
  }

  if count < 6 { none } else { i16((2 * sum + count).floor_div(2 * count)) }
}

// ## The specks of a band

// A cell of the whole map, and the height that it was filled with.
pub data Speck { cell: Cell, height: Height }

// Returns the band's grid with its specks filled, and those of the band's own rows in reading
// order.
pub fn fill_band(band: Band) -> (Grid, List<Speck>) {
  filled = fill_specks(band.grid)
  (start, end) = (band.grid.frame.cell(0, band.north), band.grid.frame.cell(0, band.south))
  specks = filled.specks.filter(cell => start <= cell < end).map(cell => {
    Speck { cell: cell + band.offset, height: filled.grid.heights[cell] }
  })

  (take filled.grid, specks)
}

// Cuts the specks out of the runs that have them. Both are in reading order.
pub fn without_specks(take runs: List<Run>, specks: [Speck]) -> List<Run> {
  if specks.is_empty() { return runs }

  var rest = List<Run>(), next = 0
  for run in runs {
    var start = run.start
    while specks.get(next) is some(speck) and speck.cell < run.end {
      if start < speck.cell { rest.push(Run { start, end: speck.cell }) }
      start = speck.cell + 1
      next += 1
    }

    if start < run.end { rest.push(Run { start, end: run.end }) }
  }

  rest
}

// ## The claims' terms

// The heights of a cell's eight neighbors. The border has no data, so it stands for what's off the
// map.
spec fn neighbors(map: Grid, cell: Int) -> [Int] {
  (north, south) = (cell - map.frame.columns - 2, cell + map.frame.columns + 2)
  cells = [north - 1, north, north + 1, cell - 1, cell + 1, south - 1, south, south + 1]
  cells.map(near => Int(map.heights.get(near) else -1))
}

spec fn measured_count(heights: [Int]) -> Int {
  heights.sum(height => if height == -1 { 0 } else { 1 })
}

spec fn measured_sum(heights: [Int]) -> Int {
  heights.sum(height => if height == -1 { 0 } else { height })
}

spec fn is_speck(map: Grid, cell: Int) -> Bool {
  map.heights.get(cell) == -1 and measured_count(neighbors(map, cell)) >= 6
}

// The height is less than half a centimeter below the exact mean, or at most that above it.
spec fn is_mean(map: Grid, cell: Int, height: Int) -> Bool {
  count = measured_count(neighbors(map, cell))
  -count < 2 * (height * count - measured_sum(neighbors(map, cell))) <= count
}

spec fn keeps_all_but_specks(map: Grid, heights: [Height]) -> Bool {
  heights.size == map.heights.size
    and every cell in 0..heights.size { is_speck(map, cell) or heights[cell] == map.heights[cell] }
}

spec fn has_means(map: Grid, heights: [Height], start: Int, end: Int) -> Bool {
  every cell in 0..heights.size {
    if start <= cell < end and is_speck(map, cell) { is_mean(map, cell, heights[cell]) }
  }
}
