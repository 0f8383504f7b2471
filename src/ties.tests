import random
import ./crowns { Canopy }
import ./flood { Flood }
import ./grid { Grid }
import ./maps { Recipe, find_tops, map_by }
import ./plot { Plot, Seed, Tile }
import ./window { Percent, Window }

fn plot_of(map: Grid, area: Tile, base: u8, floor_percent: Percent) -> Plot {
  tops = find_tops(map, Window(2 * Int(base), 0, 1.0), 500)
  var plot =
    Canopy { map, tops, lowest: 500, floor_percent, bounds: Tile.whole(map.frame) }.plot(area, [])
  for edit seed in plot.seeds { seed.is_wanted = true }
  plot
}

// Returns false if the sweep gives up, and otherwise checks each cell against a flood.
fn matches_flood(map: Grid, plot: Plot) -> Bool {
  var field = Field(map, plot, 1000) else panic("the plot is small")
  if not field.sweep() { return false }
  settle_ties(edit field) catch TooManyTies(_) { return false }
  if plot.seeds.is_empty() { return true }

  flood = Flood(map, plot)
  for row in plot.area.north..plot.area.south {
    for column in plot.area.west..plot.area.east {
      expected = if flood.owner(column, row) is some(seed) {
        field.seed_owners.get(seed) else stranger
      } else if map.at(column, row) < 0 {
        stranger
      } else {
        field.nobody
      }

      expect field.owners[field.index(column, row)] == expected
    }
  }

  expect field.measure(plot) == flood.measure(map, plot)
  true
}

test "a sweep gives each cell the flood's owner" (recipe: Recipe, base: u8, floor: Percent) {
  map = recipe.map()
  whole = Tile.whole(map.frame)
  _ = matches_flood(map, plot_of(map, whole, base, floor))
  if min(whole.east, whole.south) > 3 {
    _ = matches_flood(
      map,
      plot_of(map, Tile { ..whole, west: 2, south: whole.south - 1 }, base, floor),
    )
  }
}

// Rough slopes, with `levels` different heights in their roughness. The fewer, the more ties.
fn rough_map(seed: u32, levels: Int) -> Grid {
  var rng = random.new(seed)
  slope = rng.below(levels)
  map_by(70, 16, 1.0, (column, row) => {
    600 + rng.below(levels) + slope * ((column % 14 - 7).abs() + (row % 10 - 5).abs())
  })
}

test "so it does with any amount of ties" (seed: u32, levels: u8, base: u8, floor: Percent) {
  map = rough_map(seed, Int(levels % 24) + 2)
  area = Tile { west: 1, east: 69, north: Int(seed % 2), south: 16 }
  _ = matches_flood(map, plot_of(map, area, base, max(floor, 90)))
}

test "a sweep finishes an ordinary canopy itself" {
  map = rough_map(u32(each(0..8)), 20)
  expect matches_flood(map, plot_of(map, Tile.whole(map.frame), 150, 50))
}

test "a sweep leaves a wide flat to the flood" {
  map = map_by(70, 70, 1.0, (_, _) => 2000)
  seed = Seed { column: 35, row: 35, floor: 1000, is_wanted: true }
  expect not matches_flood(map, Plot { area: Tile.whole(map.frame), seeds: [seed], lowest: 500 })
}
