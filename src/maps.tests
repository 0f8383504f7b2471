// Maps for the other modules' tests.
import random
import ./backlog { Backlog }
import ./forest { Forest, Pace, Scan, Settings }
import ./gaps { Gap }
import ./grid { CellSize, Frame, Grid, Height, Level, Point, max_height, no_data }
import ./lines { Line }
import ./strips { Strips }
import ./surface
import ./tops { Search, Top }
import ./window { Window }

pub fn map_by(columns: Size, rows: Size, cell_size: CellSize, at: fn(Int, Int) -> Int) -> Grid {
  frame = Frame { columns, rows, south_west: Point { x: 0.0, y: 0.0 }, cell_size }
  var heights = List.filled(frame.padded_size(), no_data)
  for row in 0..rows {
    for column in 0..columns { heights[frame.cell(column, row)] = i16(at(column, row)) }
  }

  Grid { frame, heights }
}

// A map of 1 m cells, with a word for each row. A digit is a height in tens of meters, and a ? is a
// cell with no data.
pub fn drawn(picture: Str) -> Grid {
  rows = picture.words().list()
  map_by(rows[0].size, rows.size, 1.0, (column, row) => {
    if rows[row][column].to_digit(10) is some(digit) { 1000 * Int(digit) } else { no_data }
  })
}

// Every (column, row) of the map, in reading order.
pub fn places(frame: Frame) -> List<(Int, Int)> {
  List.filled_by(frame.columns * frame.rows, n => (n % frame.columns, n / frame.columns))
}

pub type Terrain = noise | terraces | domes | extremes

// The recipe for a generated map. Its rows may be shorter than a vector, or longer than two.
pub data Recipe { terrain: Terrain, seed: u32, has_holes: Bool }

pub fn Recipe.map(self) -> Grid {
  var rng = random.new(@seed)
  (columns, rows) = (rng.between(1, 40), rng.between(1, 14))
  cell_size = [0.25, 0.3, 0.5, 1.0, 2.0, 30.0][rng.below(6)]
  domes = List.filled_by(6, _ => (rng.below(columns), rng.below(rows), rng.below(6000)))
  map_by(columns, rows, cell_size, (column, row) => {
    if @has_holes and rng.chance(0.1) { return no_data }
    match @terrain {
      :noise => rng.below(6000)
      :terraces => 500 * rng.below(4)  // These have many ties.
      :extremes => [0, 1, 499, 500, max_height - 1, max_height][rng.below(6)]
      :domes => {
        var highest = 0
        for (x, y, top) in domes {
          highest = max(highest, top - 60 * ((x - column).pow(2) + (y - row).pow(2)))
        }

        highest / 200 * 200
      }
    }
  })
}

pub fn gap_places(frame: Frame, gap: Gap) -> List<(Int, Int)> {
  gap.runs.flat_map(run => List.filled_by(run.end - run.start, n => frame.place_of(run.start + n)))
}

pub const usual_settings = Settings {
  smoothing_passes: 1,
  window_base: 100,
  window_slope: 10,
  canopy_height: 500,
  tall_height: 3000,
  crown_floor: 50,
  min_gap_area: 1,
}

// Scans the map a row at a time. With no lines, it finds every tree.
pub fn scan(
  map: Grid,
  settings: Settings,
  pace: Pace,
  lines: [Line] = [],
  distance: F64 = 1.0,
  nests: [Point] = [],
) -> Forest {
  var strips = Strips(map.frame, lines.list(), distance)
  var scanning = Scan(strips, settings, pace, nests)
  for row in 0..map.frame.rows { scanning.add([map.row(row).list()], edit strips) }
  scanning.finish()
}

pub fn forest_of(map: Grid, settings: Settings, lines: [Line] = [], distance: F64 = 1.0) -> Forest {
  scan(
    map,
    settings,
    Pace(map.frame, settings).with_spare_rows(map.frame.rows, map.frame),
    lines,
    distance,
  )
}

pub fn backlog_of(map: Grid) -> Backlog {
  var backlog = Backlog(map.frame)
  backlog.add(List.filled_by(map.frame.rows, row => map.row(row).list()))
  backlog
}

// The whole map's surface and its gaps, made in bands of `band_rows`.
pub fn surface_of(
  map: Grid,
  passes: Size,
  canopy_height: Level,
  min_cells: Int,
  band_rows: Size = 3,
  fills_specks: Bool = false,
) -> (Grid, List<Gap>) {
  rules = surface.Rules {
    passes,
    canopy_height,
    min_gap_cells: min_cells,
    lists_missing: false,
    fills_specks,
  }

  var made = surface.Surface(map.frame, rules)
  made.extend(backlog_of(map), map.frame.rows, band_rows)
  (copy made.grid, made.finish().0)
}

pub fn find_gaps(
  map: Grid,
  canopy_height: Level,
  min_cells: Int,
  band_rows: Size = 3,
) -> List<Gap> {
  surface_of(map, 0, canopy_height, min_cells, band_rows).1
}

pub fn find_tops(map: Grid, window: Window, canopy_height: Level) -> List<List<Top>> {
  Search { map, window, canopy_height }.tops(0, map.frame.rows)
}
