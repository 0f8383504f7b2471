// Fills the specks of missing data. A speck is a cell with no data that has measured heights in at
// least six of its eight neighbors, and it's given their mean.
import ./grid { Cell, Grid, Height, no_data }
import ./sliding

// `specks` has the cells that were filled, in reading order.
pub data Filled { grid: Grid, specks: List<Cell> }

// Most blocks of this many cells have no missing data, which vector code can tell at once.
const block = 16

pub simd fn fill_specks(map: Grid) -> Filled {
  var heights = copy map.heights, specks = List<Cell>()
  (stride, first) = (map.frame.stride(), map.frame.cell(0, 0))
  end = map.frame.cell(map.frame.columns, map.frame.rows - 1)

  // This passes over the border's cells too, but those have at most three measured neighbors.
  for start in first..end by block {
    block_end = min(start + block, end)
    if not sliding.has_no_data(map.heights, start, block_end) { continue }
    for cell in start..block_end {
      heights[cell] = speck_height(map.heights, stride, cell) else continue
      specks.push(cell)
    }
  }

  Filled { grid: Grid { frame: map.frame, heights }, specks }
}

// This is none if the cell isn't a speck. Half a centimeter rounds up.
inline fn speck_height(heights: [Height], stride: Int, cell: Cell) -> Height? {
  if heights[cell] != no_data { return none }

  var count = 0, sum = 0
  for step in [-stride - 1, -stride, -stride + 1, -1, 1, stride - 1, stride, stride + 1] {
    height = heights[cell + step]
    if height != no_data { (count, sum) = (count + 1, sum + height) }
  }

  if count < 6 { none } else { i16((2 * sum + count) / (2 * count)) }
}
