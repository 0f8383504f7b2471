import random
import ./grid { Grid }
import ./maps { Recipe, drawn, map_by }
import ./plain { Quarters }
import ./window { Percent, Window }

// The places of nests that are on the map, and every crown.
fn places_of(
  map: Grid,
  points: [Point],
  reach: F64,
  floor_percent: Percent = 50,
  margin: Size = 2,
) -> (List<NestPlace>, List<Crown>) {
  tops = maps.find_tops(map, Window(0, 0, map.frame.cell_size), 500)
  canopy = Canopy { map, tops, lowest: 500, floor_percent, bounds: Tile.whole(map.frame) }
  tiling = Tiling { columns: 9, rows: 6, margin }
  spots = points.map(point => spot_of(map.frame, point) else panic("the nest is on the map"))
  crowns = canopy.grow(0, map.frame.rows, 1, tiling, _ => true, (_, _) => true)
  (find_places(canopy, spots, reach, 1, tiling), crowns)
}

fn place_in(map: Grid, x: F64, y: F64, reach: F64) -> Text {
  match places_of(map, [Point { x, y }], reach).0[0] {
    :in_crown(tree) => "in {tree.number}"
    :near_crown(tree) => "near {tree.number}"
    :no_data => "no data"
    else => "none"
  }
}

test "a point on a border, or under a micrometer from it, is in the cell east or south of it" {
  frame = Frame {
    columns: 7,
    rows: 7,
    south_west: Point { x: 588_000.1, y: 9_900_000.3 },
    cell_size: 0.1,
  }

  for border in 0..=7 {
    for (short, cell) in [(0.0, border), (9e-7, border), (11e-7, border - 1)] {
      expected = if 0 <= cell < 7 { cell } else { none }
      x = F64(5_880_001 + border) / 10.0 - short
      y = F64(99_000_010 - border) / 10.0 + short
      expect spot_of(frame, Point { x, y: 9_900_000.55 })?.column == expected
      expect spot_of(frame, Point { x: 588_000.55, y })?.row == expected
    }
  }
}

test "a nest is in the crown that has its cell, and not with the nearest top" {
  expect place_in(drawn("9876567"), 3.9, 0.5, 3.0) == "in 1"
  expect place_in(drawn("9876567"), 5.0, 0.5, 0.0) == "in 2"
  expect place_in(drawn("3?3"), 1.5, 0.5, 3.0) == "no data"
}

test "the reach is inclusive, and a tie goes to the lower number, to within a micrometer" {
  map = drawn("20003000")
  expect place_in(map, 7.0 + 9e-7, 0.5, 2.5) == "near 2"
  expect place_in(map, 7.0 + 11e-7, 0.5, 2.5) == "none"
  expect place_in(map, 2.5 + 4e-7, 0.5, 3.0) == "near 1"
  expect place_in(map, 2.5 + 6e-7, 0.5, 3.0) == "near 2"

  // The first tree's cell comes later in reading order than the second's.
  expect place_in(drawn("0009 8008 0007"), 1.0, 0.5, 9.0) == "near 2"
  expect place_in(drawn("00009 00008 70007"), 2.5, 0.5, 9.0) == "near 1"
}

test "a nest's tree may be far up a slope, which goes on below the crown's floor" {
  map = map_by(300, 2, 1.0, (column, _) => 3000 - 8 * column)
  expect place_in(map, 187.5, 0.5, 0.0) == "in 1"
  expect place_in(map, 188.5, 0.5, 0.0) == "none"
  expect place_in(map, 287.5, 0.5, 100.0) == "near 1"
  expect place_in(map, 287.5, 0.5, 99.99) == "none"
}

test "nests have the places that a plain look at every cell gives" (
  recipe: Recipe,
  floor_percent: Percent,
  seed: u32,
) {
  var rng = random.new(seed), map = recipe.map()
  map.frame.south_west = Point { x: 588_000.1, y: 9_547_000.3 }
  frame = map.frame
  nests: List<Quarters> = List.filled_by(rng.between(1, 40), _ => {
    (rng.below(4 * frame.columns), rng.below(4 * frame.rows))
  })

  reach = rng.below([6, 20, 200][rng.below(3)])
  (found, crowns) = places_of(
    map,
    nests.map(((x, y)) => frame.point(F64(x) / 4.0, F64(y) / 4.0)),
    F64(reach) / 4.0 * frame.cell_size,
    floor_percent,
    rng.between(1, 6),
  )

  crown_at = plain.crown_cells(map, crowns, floor_percent)
  expect found == nests.map(at => plain.nest_place(map, crown_at, Set(), at, reach))
}

test "a cell of exactly the canopy's height can be the one that a nest reaches" {
  map = map_by(40, 1, 1.0, (column, _) => if column == 30 { 500 } else { 499 })
  expect place_in(map, 0.5, 0.5, 30.0) == "near 1"
  expect place_in(map, 30.5, 0.5, 0.0) == "in 1"
}

test "a tree far up a slope still wins its tie with one that's found in a smaller plot" {
  map = map_by(105, 1, 1.0, (column, _) => if 100 < column < 104 { 0 } else { 3000 - column })
  expect place_in(map, 102.5, 0.5, 3.0) == "near 1"
}
