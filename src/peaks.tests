import ./maps { Recipe, drawn, map_by }
import ./plain
import ./window { Percent }

fn peak_places(map: Grid, window: Window, canopy_height: Level = 500) -> List<(Int, Int)> {
  var finder = PeakFinder(window, canopy_height), columns = List<Int>(), found = List<(Int, Int)>()
  for row in 0..map.frame.rows {
    finder.find(map, row, edit columns)
    found.append(columns.map(column => (column, row)))
  }

  found
}

test "the peaks match a plain search" (recipe: Recipe, base: Level, slope: Percent, lowest: Level) {
  map = recipe.map()

  // Most drawn windows cover the whole map, so this tries an ordinary one too.
  for (window, canopy_height) in [
    (Window(base, slope, map.frame.cell_size), lowest),
    (Window(base % 300, slope % 15, map.frame.cell_size), 500),
  ] {
    expect peak_places(map, window, canopy_height) == plain.peaks(map, window, canopy_height)
  }
}

test "a taller tree has a wider window" {
  window = Window(100, 10, 1.0)
  expect peak_places(drawn("200009"), window) == [(0, 0), (5, 0)]
  expect peak_places(drawn("400009"), window) == [(5, 0)]
}

test "a window is a circle, and includes its rim" {
  for x in 0..13 {
    for y in 0..13 {
      if (x, y) == (6, 6) { continue }
      map = map_by(13, 13, 1.0, (column, row) => {
        if (column, row) == (6, 6) { 4000 } else if (column, row) == (x, y) { 4001 } else { 0 }
      })

      is_outside = (x - 6).pow(2) + (y - 6).pow(2) > 25
      expect peak_places(map, Window(100, 10, 1.0)).has((6, 6)) == is_outside
    }
  }
}

test "a window doesn't wrap around to the next row" {
  expect peak_places(drawn("0000004 9000000"), Window(100, 10, 1.0)) == [(6, 0), (0, 1)]
}

test "open ground and missing data have no peaks" {
  expect peak_places(drawn("000 ??? 0?0"), Window(100, 10, 1.0)) == []
  expect peak_places(drawn("??"), Window(0, 0, 1.0), 0) == []
}

test "a window is a circle far from the map's edges too" {
  reach = each(2, 4, 13, 24, 25, 26, 50)
  var map = map_by(19, 19, 1.0, (_, _) => 1000)
  for (x, y) in maps.places(map.frame) {
    map.heights[map.frame.cell(x, y)] = 1001
    is_outside = (x - 9).pow(2) + (y - 9).pow(2) > reach
    expect is_peak(map, 9, 9, reach) == (is_outside or (x, y) == (9, 9))
    map.heights[map.frame.cell(x, y)] = 1000
  }
}
