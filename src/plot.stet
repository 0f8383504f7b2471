// A plot is a part of the map in which crowns are grown, without looking beyond its rim.
//
// All the crowns grow together, like a falling waterline. The highest cell that hasn't had its turn
// takes every free neighbor that's no higher than itself, and no lower than its crown's floor. So
// two crowns meet in the valley between them. Cells of one height go in the order they were taken.
//
// Any crown might come in from outside, so the cells around a plot belong to a *stranger*, who has
// the lowest floor and goes first at each height. That takes all that such a crown could, and no
// later. So a cell that a real crown still gets is one that it gets in the whole map.
import ./grid { Frame, Height, Level }

// The columns `west..east` of the rows `north..south`.
pub data Tile { west: Int, east: Int, north: Int, south: Int }

pub fn Tile.whole(frame: Frame) -> Tile {
  Tile { west: 0, east: frame.columns, north: 0, south: frame.rows }
}

pub fn Tile.of_cell(column: Int, row: Int) -> Tile {
  Tile { west: column, east: column + 1, north: row, south: row + 1 }
}

pub fn Tile.has(self, column: Int, row: Int) -> Bool {
  @west <= column < @east and @north <= row < @south
}

// The least tile that holds both.
pub fn Tile.joined(self, other: Tile) -> Tile {
  Tile {
    west: min(@west, other.west),
    east: max(@east, other.east),
    north: min(@north, other.north),
    south: max(@south, other.south),
  }
}

// Widens the tile by `margin` on each side, and cuts it to `bounds`.
pub fn Tile.widened(self, margin: Size, bounds: Tile) -> Tile {
  Tile {
    west: max(@west - margin, bounds.west),
    east: min(@east + margin, bounds.east),
    north: max(@north - margin, bounds.north),
    south: min(@south + margin, bounds.south),
  }
}

// A treetop. Its crown has no cell that's lower than `floor`.
pub data Seed { column: Int, row: Int, floor: Level, is_wanted: Bool }

// `seeds` has every top in the area, in reading order, and no floor is below `lowest`.
pub data Plot { area: Tile, seeds: List<Seed>, lowest: Level }

pub spec fn Plot.has_no_floor_too_low(self) -> Bool {
  every seed in @seeds { seed.floor >= @lowest }
}

// What one crown got. If the stranger has a cell that it could have taken, it's cut off, and has to
// be grown again in a larger plot.
pub data Extent { cell_count: Int = 0, is_at_edge: Bool = false, is_cut_off: Bool = false }

// Notes that the crown has a cell of height `own` beside one that's the stranger's, or has no data.
pub inline fn Extent.meet(edit self, floor: Level, own: Height, other: Height) {
  @is_at_edge = @is_at_edge or other < 0
  @is_cut_off = @is_cut_off or floor <= other <= own
}
