import random
import ./grid { Grid, TooFewRows }
import ./maps {
  Recipe, drawn, forest_of, gap_places, map_by, place_of, places, scan, usual_settings,
}

test "smoothing doesn't shrink a gap, but closes a pit" {
  map = drawn("4444444 4004444 4004404 4444444")
  forest = forest_of(map, Settings { ..usual_settings, min_gap_area: 4 })
  expect forest.gaps.map(gap => gap.cell_count) == [4]
  surface = maps.surface_of(map, 1, 500, 4).0
  expect surface.at(1, 1) == 0 and surface.at(5, 2) == 3000
}

test "a gap of exactly the smallest area counts" {
  map = map_by(10, 10, 0.1, (_, _) => 0)
  expect forest_of(map, usual_settings).gaps.size == 1
  expect forest_of(map_by(9, 11, 0.1, (_, _) => 0), usual_settings).gaps.size == 0
}

test "no tree stands in a gap, and together they cover no more than the map" (recipe: Recipe) {
  map = recipe.map()
  forest = forest_of(map, Settings { ..usual_settings, crown_floor: 0 })
  open = Set.of(forest.gaps.flat_map(gap => gap_places(map.frame, gap)))
  expect forest.trees.all(tree => not open.has(place_of(map.frame, tree.top)))
  expect forest.trees.sum(tree => tree.cell_count) + open.size
    <= places(map.frame).count(((x, y)) => map.at(x, y) >= 0)
}

// A tall map of 30 m cells, whose windows are small enough for rows to be dropped.
fn tall_map(edit rng: random.Rng) -> Grid {
  (levels, stretch) = (rng.between(2, 40), rng.between(1, 12))
  columns = rng.between(1, 9)
  patches = List.filled_by(columns * 90, _ => if rng.chance(0.05) {
    -1
  } else {
    3000 / levels * rng.below(levels)
  })

  map_by(columns, 90, 30.0, (column, row) => patches[row / stretch * columns + column])
}

fn small_pace(edit rng: random.Rng) -> Pace {
  Pace {
    band_rows: rng.between(1, 5),
    strip_rows: rng.between(1, 20),
    spare_rows: rng.between(1, 16),
    tiling: Tiling {
      columns: rng.between(2, 9),
      rows: rng.between(3, 9),
      margin: rng.between(1, 4),
    },
  }
}

test "a scan in strips finds what one of the whole map does, or says that it can't" (seed: u32) {
  var rng = random.new(seed)
  map = tall_map(edit rng)
  settings = Settings {
    ..usual_settings,
    smoothing_passes: rng.below(3),
    window_slope: rng.below(2) * 100,
    canopy_height: rng.between(0, 1500),
    crown_floor: rng.below(100),
    min_gap_area: 900 * rng.below(30),
  }

  found = scan(map, settings, small_pace(edit rng)) catch TooFewRows(_) { return }
  expect found == forest_of(map, settings)
}

const brisk_pace = Pace {
  band_rows: 2,
  strip_rows: 8,
  spare_rows: 6,
  tiling: Tiling { columns: 8, rows: 8, margin: 2 },
}

test "small crowns need only a few rows" {
  map = map_by(5, 100, 30.0, (column, row) => 3000 - 100 * ((row % 5 - 2).abs() + column))
  expect scan(map, usual_settings, brisk_pace) == forest_of(map, usual_settings)
}

test "a long slope or a long flat needs more" {
  slope = each(0, 1, -1)
  map = map_by(2, 100, 30.0, (_, row) => 3000 + slope * 10 * row)
  expect scan(map, usual_settings, brisk_pace) fails TooFewRows {}
}
