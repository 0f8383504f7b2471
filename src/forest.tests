import random
import ./grid { Grid, TooFewRows, max_height, no_data }
import ./lines { Line }
import ./maps { Recipe, drawn, forest_of, gap_places, map_by, places, scan, usual_settings }
import ./plain { Place, Quarters }

test "smoothing doesn't shrink a gap, but closes a pit" {
  map = drawn("4444444 4004444 4004404 4444444")
  forest = forest_of(map, Settings { ..usual_settings, min_gap_area: 4 })
  expect forest.gaps.map(gap => gap.cell_count) == [4]
  surface = maps.surface_of(map, 1, 500, 4).0
  expect surface.at(1, 1) == 0 and surface.at(5, 2) == 3000
}

test "a gap of exactly the smallest area counts" {
  map = map_by(10, 10, 0.1, (_, _) => 0)
  expect forest_of(map, usual_settings).gaps.size == 1
  expect forest_of(map_by(9, 11, 0.1, (_, _) => 0), usual_settings).gaps.size == 0
}

test "no tree stands in a gap, and together they cover no more than the map" (recipe: Recipe) {
  map = recipe.map()
  forest = forest_of(map, Settings { ..usual_settings, crown_floor: 0 })
  open = Set.of(forest.gaps.flat_map(gap => gap_places(map.frame, gap)))
  expect forest.trees.all(tree => not open.has(map.frame.place_of(tree.top)))
  expect forest.trees.sum(tree => tree.cell_count) + open.size
    <= places(map.frame).count(((x, y)) => map.at(x, y) >= 0)
}

// A tall map of 30 m cells, whose windows are small enough for rows to be dropped.
fn tall_map(edit rng: random.Rng) -> Grid {
  (levels, stretch) = (rng.between(2, 40), rng.between(1, 12))
  columns = rng.between(1, 9)
  patches = List.filled_by(columns * 90, _ => if rng.chance(0.05) {
    -1
  } else {
    3000 / levels * rng.below(levels)
  })

  map_by(columns, 90, 30.0, (column, row) => patches[row / stretch * columns + column])
}

fn small_pace(edit rng: random.Rng) -> Pace {
  Pace {
    band_rows: rng.between(1, 5),
    slab_rows: rng.between(1, 20),
    spare_rows: rng.between(1, 16),
    tiling: Tiling {
      columns: rng.between(2, 9),
      rows: rng.between(3, 9),
      margin: rng.between(1, 4),
    },
  }
}

test "a scan in slabs finds what one of the whole map does, or says that it can't" (seed: u32) {
  var rng = random.new(seed)
  map = tall_map(edit rng)
  settings = Settings {
    ..usual_settings,
    smoothing_passes: rng.below(3),
    window_slope: rng.below(2) * 100,
    canopy_height: rng.between(0, 1500),
    crown_floor: rng.below(100),
    min_gap_area: 900 * rng.below(30),
  }

  found = scan(map, settings, small_pace(edit rng)) catch TooFewRows(_) { return }
  expect found == forest_of(map, settings)
}

const brisk_pace = Pace {
  band_rows: 2,
  slab_rows: 8,
  spare_rows: 6,
  tiling: Tiling { columns: 8, rows: 8, margin: 2 },
}

test "small crowns need only a few rows" {
  map = map_by(5, 100, 30.0, (column, row) => 3000 - 100 * ((row % 5 - 2).abs() + column))
  expect scan(map, usual_settings, brisk_pace) == forest_of(map, usual_settings)
}

test "a long slope or a long flat needs more" {
  slope = each(0, 1, -1)
  map = map_by(2, 100, 30.0, (_, row) => 3000 + slope * 10 * row)
  expect scan(map, usual_settings, brisk_pace) fails TooFewRows {}
}

// ## The seams between slabs

// A slab is one row, so whatever is drawn on the map meets a seam in every way that it can.
const creeping_pace = Pace { ..brisk_pace, band_rows: 1, slab_rows: 1, spare_rows: 3 }

// Starts again with more rows whenever it has to, as the command does.
fn scan_to_the_end(
  map: Grid,
  settings: Settings,
  first_pace: Pace = creeping_pace,
  lines: [Line] = [],
  distance: F64 = 1.0,
  nests: [Point] = [],
) -> Forest {
  var pace = first_pace
  loop {
    return scan(map, settings, pace, lines, distance, nests) catch TooFewRows(_) {
      pace = pace.after_failure(map.frame)
      continue
    }
  }
}

fn Forest.top_places(self) -> List<Place> { @trees.map(tree => @frame.place_of(tree.top)) }

// A window's radius is its cell's height, which is up to 32 cells of 10 m.
const wide_windows = Settings {
  ..usual_settings,
  smoothing_passes: 0,
  window_base: 0,
  window_slope: 100,
}

// A map of one column, with no data where `at` gives none.
fn column_by(rows: Size, at: fn(Int) -> Int?) -> Grid {
  map_by(1, rows, 10.0, (_, row) => at(row) else no_data)
}

test "the widest window reaches across seams, to its rim and no farther" {
  step = each(-33, -32, 32, 33)
  for row in 60..76 {
    map = column_by(150, at => if at == row {
      32_000
    } else if at == row + step {
      32_001
    } else {
      none
    })

    rows = scan(map, wide_windows, creeping_pace).top_places().map(place => place.1)
    expect rows == if step.abs() == 32 { [row + step].list() } else { [row, row + step].sorted() }
  }
}

// The flat's only peak is at one end. The next 15 cells are overshadowed from the side, and the
// rest from 48 rows away, which is farther than the rows that are kept around the peak.
test "a long flat keeps its one tree when it's overshadowed from beyond a seam" {
  (length, step) = (each(9, 34, 39, 45), each(1, -1))
  for peak in 70..100 by 3 {
    shadows = [(31, peak + 8 * step), (0, peak + 48 * step)]
    map = map_by(32, 160, 10.0, (column, row) => {
      if shadows.has((column, row)) { return 32_001 }
      if column == 0 and 0 <= (row - peak) * step < length { 32_000 } else { no_data }
    })

    expect scan_to_the_end(map, wide_windows).top_places().sorted()
      == [(0, peak), shadows[0], shadows[1]].sorted()
  }
}

// Smoothing lifts a thin gap to the canopy, until enough of it has been read to know that it's one.
test "no crown takes the cells of a long gap before it's known to be one" {
  map = map_by(3, 80, 30.0, (column, row) => {
    if column == 1 and 10 <= row < 70 { 0 } else { 3000 - 100 * (row % 5 - 2).abs() }
  })

  gap_cells = each(60, 61)
  settings = Settings { ..usual_settings, crown_floor: 0, min_gap_area: 900 * gap_cells }
  forest = scan(map, settings, Pace { ..creeping_pace, spare_rows: 12 })
  expect forest.gaps.size == Int(gap_cells == 60)
  expect forest.trees.sum(tree => tree.cell_count) == 3 * 80 - 60 * forest.gaps.size
  expect forest == forest_of(map, settings)
}

// Strokes run south over a low canopy or missing data. They make long flats, slopes and thin gaps,
// and trees whose windows are as wide as any can be.
fn stroked_map(edit rng: random.Rng) -> Grid {
  (columns, rows, has_canopy) = (rng.between(1, 5), 120, rng.chance(0.5))
  var map = map_by(columns, rows, [15.0, 30.0, 100.0][rng.below(3)], (_, _) => {
    if has_canopy { 1000 + rng.below(2000) } else { no_data }
  })

  for _ in 0..rng.between(2, 12) {
    (column, north) = (rng.below(columns), rng.below(rows))
    length = rng.between(1, [1, 10, 50][rng.below(3)])
    height = if rng.chance(0.3) { 0 } else { max_height - 50 - rng.below(4) }
    slope = if height > 0 and rng.chance(0.2) { rng.between(-1, 1) } else { 0 }
    for row in north..min(north + length, rows) {
      map.heights[map.frame.cell(column, row)] = i16(height + slope * (row - north))
    }
  }

  map
}

test "slabs give a plain search's tops, and the whole map's crowns and gaps" (seed: u32) {
  var rng = random.new(seed)
  map = stroked_map(edit rng)
  gap_cells = rng.below(40)
  settings = Settings {
    ..wide_windows,
    smoothing_passes: max(rng.between(-2, 3), 0),
    crown_floor: rng.below(100),
    min_gap_area: map.frame.area(gap_cells).to_int() else panic("the area is small"),
  }

  pace = Pace {
    ..small_pace(edit rng),
    slab_rows: rng.between(1, 6),
    spare_rows: rng.between(4, 24),
  }

  forest = scan_to_the_end(map, settings, pace)
  surface = maps.surface_of(map, settings.smoothing_passes, 500, gap_cells, map.frame.rows).0
  expect forest.top_places() == plain.tops(surface, Window(0, 100, map.frame.cell_size), 500)
  expect forest == forest_of(map, settings)

  // A line runs from the west edge to the east one, and only the trees near it are kept.
  (west, east) =
    (map.frame.point(0.0, 120.0 * rng.float()), map.frame.point(5.0, 120.0 * rng.float()))
  (lines, distance) = ([Line("a", [west, east])], 9.0 * map.frame.cell_size * rng.float())
  expect scan_to_the_end(map, settings, pace, lines, distance)
    == forest_of(map, settings, lines, distance)
}

// ## Nests

test "nests have their plain places and the whole map's trees, and change nothing else" (
  seed: u32,
) {
  var rng = random.new(seed)
  map = if rng.chance(0.5) { tall_map(edit rng) } else { stroked_map(edit rng) }
  (frame, gap_cells, reach) = (map.frame, rng.below(12), rng.below([6, 40][rng.below(2)]))
  settings = Settings {
    ..usual_settings,
    smoothing_passes: rng.below(2),
    window_slope: rng.below(2) * 100,
    crown_floor: rng.below(100),
    min_gap_area: frame.area(gap_cells).to_int() else panic("the area is small"),
    nest_reach: F64(reach) / 4.0 * frame.cell_size,
  }

  nests: List<Quarters> = List.filled_by(rng.between(1, 60), _ => {
    (rng.between(-1, 4 * frame.columns), rng.between(-1, 4 * frame.rows))
  })

  whole = forest_of(map, settings)
  surface = maps.surface_of(map, settings.smoothing_passes, 500, gap_cells, frame.rows).0
  crown_at = plain.crown_cells(surface, whole.trees, settings.crown_floor)
  in_gaps = Set.of(whole.gaps.flat_map(gap => gap_places(frame, gap)))
  nest_places = nests.map(at => plain.nest_place(map, crown_at, in_gaps, at, reach))

  points = nests.map(((x, y)) => frame.point(F64(x) / 4.0, F64(y) / 4.0))
  line = Line("a", [frame.point(0.0, 90.0 * rng.float()), frame.point(5.0, 90.0 * rng.float())])
  (lines, distance) = ([line].first_items(rng.below(2)).list(), 9.0 * frame.cell_size * rng.float())
  expect scan_to_the_end(map, settings, small_pace(edit rng), lines, distance, points)
    == Forest { ..forest_of(map, settings, lines, distance), nest_places }
}

test "a nest reaches a crown across many seams, without a second reading" {
  step = each(-10, 10)
  settings = Settings { ..usual_settings, smoothing_passes: 0, nest_reach: 100.0 }
  pace = Pace { ..creeping_pace, spare_rows: 6 }
  for row in 60..70 {
    map = column_by(150, at => if at == 5 or at == row + step { 2000 } else { 0 })
    nests = [0.5, 0.5 - F64(step) / 1000.0].map(south => map.frame.point(0.5, F64(row) + south))
    forest = scan(map, settings, pace, nests: nests)
    expect forest.nest_places == [:near_crown(forest.trees[1]), :in_gap]
  }
}

test "a nest at the foot of a long slope needs more rows, even if no line is near its tree" {
  (slope, row) = each((1, 0.5), (-1, 99.5))
  map = map_by(2, 100, 30.0, (_, at) => 3000 + slope * 10 * at)
  lines = [Line("a", [map.frame.point(50.0, 0.0), map.frame.point(51.0, 0.0)])]
  nests = [map.frame.point(0.5, row)]
  settings = Settings { ..usual_settings, smoothing_passes: 0 }
  expect scan(map, settings, brisk_pace, lines).trees.is_empty()
  expect scan(map, settings, brisk_pace, lines, nests: nests) fails TooFewRows {}
  expect scan_to_the_end(map, settings, brisk_pace, lines, nests: nests).nest_places
    == [:in_crown(forest_of(map, settings).trees[0])]
}

// ## Specks

const filling = Settings { ..usual_settings, fills_specks: true }

// Blanks about one cell in eight, so that many have just six measured neighbors, or just five.
fn peppered(map: Grid, edit rng: random.Rng) -> Grid {
  map_by(map.frame.columns, map.frame.rows, map.frame.cell_size, (column, row) => {
    if rng.chance(0.12) { no_data } else { map.at(column, row) }
  })
}

test "where there are no gaps, a filled speck is just like a measured cell" (recipe: Recipe) {
  var rng = random.new(recipe.seed)
  map = peppered(recipe.map(), edit rng)
  frame = map.frame
  settings = Settings { ..filling, smoothing_passes: rng.below(4), min_gap_area: 1_000_000 }
  line = Line("a", [frame.point(0.0, 0.0), frame.point(40.0, 14.0)])
  (lines, distance) = ([line].first_items(rng.below(2)).list(), 5.0 * frame.cell_size)
  nests = List.filled_by(10, _ => {
    frame.point(F64(frame.columns) * rng.float(), F64(frame.rows) * rng.float())
  })

  (by_hand, pace) = (plain.filled(map), small_pace(edit rng))
  speck_count = places(frame).count(((x, y)) => by_hand.at(x, y) != map.at(x, y))
  unfilled = Settings { ..settings, fills_specks: false }
  expect scan_to_the_end(map, settings, pace, lines, distance, nests)
    == Forest { ..scan_to_the_end(by_hand, unfilled, pace, lines, distance, nests), speck_count }
}

test "filling changes no gap, and gives the same in slabs as on the whole map" (seed: u32) {
  var rng = random.new(seed)
  map = peppered(tall_map(edit rng), edit rng)
  settings = Settings {
    ..filling,
    smoothing_passes: rng.below(4),
    canopy_height: rng.between(0, 1500),
    crown_floor: rng.below(100),
    min_gap_area: 900 * rng.below(30),
  }

  forest = scan_to_the_end(map, settings, small_pace(edit rng))
  expect forest == forest_of(map, settings)
  expect forest.gaps == forest_of(map, Settings { ..settings, fills_specks: false }).gaps
}

test "a speck neither joins two pits into a gap, nor makes one large enough" {
  map = drawn(each("44444 40004 40?04 40004 44444", "4444444 4004004 400?004 4004004 4444444"))
  forest = forest_of(map, Settings { ..filling, canopy_height: 2000, min_gap_area: 9 })
  expect forest.speck_count == 1 and forest.gaps.is_empty()
}

test "smoothing doesn't raise a speck in a clearing into a tree" {
  map = drawn("4444444 4444444 4400044 440?044 4400044 4444444 4444444")
  settings = Settings { ..filling, smoothing_passes: each(0..5) }
  expect not scan_to_the_end(map, settings).top_places().has((3, 3))
}
