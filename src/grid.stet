// A map of canopy heights, in square cells.

// A height in centimeters, or `no_data`. At 16 bits, a 32-byte vector holds 16 of them.
pub type Height = i16

// This is lower than any real height, so a maximum ignores it.
pub const no_data: Height = -1
pub const max_height = 32_767

// A height in centimeters that can't be `no_data`.
pub type Level = Int where 0 <= it <= max_height

// A cell's position in `Grid.heights`. Cells are in reading order, from the north-west corner.
pub type Cell = Int

// A place in the map's own coordinates, in meters east and north.
pub data Point { x: F64, y: F64 }

// A cell's side in meters. The range turns away a map whose coordinates are in degrees.
pub type CellSize = F64 where 0.001 <= it <= 1_000_000.0

// Tests against a cell's size use whole numbers, since a float can't hold a size such as 0.1 m.
pub type Micrometers = Int where 1000 <= it <= 1_000_000_000_000

pub fn in_micrometers(size: CellSize) -> Micrometers {
  (size * 1e6).round().to_int() else panic("a cell's size is finite")
}

// Where a grid lies on the ground, and how its cells are numbered. A border one cell wide surrounds
// the map, so that every cell of the map has eight neighbors, and no loop has to test for an edge.
pub data Frame { columns: Size, rows: Size, south_west: Point, cell_size: CellSize }
  where columns >= 1 and rows >= 1

// The distance from a cell to the one south of it.
pub fn Frame.stride(self) -> Int { @columns + 2 }

// The number of cells, including the border's.
pub fn Frame.padded_size(self) -> Int { @stride() * (@rows + 2) }

// Row 0 is the northern one. The border is at -1, `columns` and `rows`.
pub fn Frame.cell(self, column: Int, row: Int) -> Cell { (row + 1) * @stride() + column + 1 }

pub fn Frame.column_of(self, cell: Cell) -> Int { cell % @stride() - 1 }
pub fn Frame.row_of(self, cell: Cell) -> Int { cell / @stride() - 1 }

pub fn Frame.place_of(self, cell: Cell) -> (Int, Int) { (@column_of(cell), @row_of(cell)) }

// A place on the ground, given in cells east and south of the map's north-west corner.
pub fn Frame.point(self, columns: F64, rows: F64) -> Point {
  Point {
    x: @south_west.x + columns * @cell_size,
    y: @south_west.y + (F64(@rows) - rows) * @cell_size,
  }
}

pub fn Frame.center(self, cell: Cell) -> Point {
  @point(F64(@column_of(cell)) + 0.5, F64(@row_of(cell)) + 0.5)
}

// In square meters.
pub fn Frame.area(self, cell_count: Int) -> F64 { F64(cell_count) * @cell_size * @cell_size }

// What to add to a cell to get each of its neighbors, in reading order.
pub fn Frame.neighbor_steps(self) -> [Int; 8] {
  south = @stride()
  [-south - 1, -south, -south + 1, -1, 1, south - 1, south, south + 1]
}

// The border's cells hold `no_data`. There may be spare heights after them.
pub data Grid { frame: Frame, heights: List<Height> }

pub fn Grid.at(self, column: Int, row: Int) -> Height { @heights[@frame.cell(column, row)] }

// These are for claims, and are like `Frame.cell`, `column_of`, `row_of` and `Grid.at`.
pub spec fn cell_at(map: Grid, x: Int, y: Int) -> Int { (y + 1) * (map.frame.columns + 2) + x + 1 }
pub spec fn x_of(map: Grid, cell: Int) -> Int { cell % (map.frame.columns + 2) - 1 }
pub spec fn y_of(map: Grid, cell: Int) -> Int { cell / (map.frame.columns + 2) - 1 }

pub spec fn height_at(map: Grid, x: Int, y: Int) -> Int {
  map.heights.get((y + 1) * (map.frame.columns + 2) + x + 1) else -1
}

// One row of the map, without its border.
pub fn Grid.row(self, row: Int) -> [Height] {
  @heights[@frame.cell(0, row)..@frame.cell(@frame.columns, row)]
}

// A grid has only some of the map's rows, and an answer depends on one that it doesn't have.
pub data TooFewRows {}
