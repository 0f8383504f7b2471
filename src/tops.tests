import random
import ./maps { Recipe, drawn, find_tops, map_by }
import ./plain { Place }

fn top_places(map: Grid, window: Window = Window(100, 0, 1.0)) -> List<Place> {
  var places = List<Place>()
  for row, tops in find_tops(map, window, 500) {
    for top in tops {
      expect top.height == map.at(top.column, row)
      places.push((top.column, row))
    }
  }

  places
}

test "the tops match a plain search" (recipe: Recipe, base: u8, slope: u8) {
  map = recipe.map()
  window = Window(base, slope % 15, map.frame.cell_size)
  expect top_places(map, window) == plain.tops(map, window, 500)
}

test "no flat is counted twice, and the highest tree is never missed" (recipe: Recipe, base: u8) {
  map = recipe.map()
  tops = top_places(map, Window(base, 10, map.frame.cell_size))
  for top in tops {
    expect plain.flat_around(map, top).count(place => tops.has(place)) == 1
  }

  highest = map.heights.max() else 0
  expect tops.any(top => map.at(top.0, top.1) == highest) == (highest >= 500)
}

test "a flat top is one tree, at its middle" {
  expect top_places(drawn("11111 13331 13331 13331 11111")) == [(2, 2)]
  expect top_places(drawn("33 33")) == [(0, 0)]
  expect top_places(drawn("300 030 003")) == [(1, 1)]
}

test "a flat whose arms only meet farther south is one tree, and its top is on it" {
  expect top_places(drawn("30003 30003 33333")) == [(2, 2)]
}

test "a flat that's overshadowed in its middle is still one tree" {
  expect top_places(drawn("3333333 0004000")) == [(1, 0), (3, 1)]
}

test "a flat that's overshadowed all over is no tree" {
  expect top_places(drawn("333 343")) == [(1, 1)]
}

test "equal peaks with a dip between them are two trees" {
  expect top_places(drawn("323"), Window(500, 0, 1.0)) == [(0, 0), (2, 0)]
}

test "the rows beyond a search's limits never change its tops" (seed: u32) {
  var rng = random.new(seed)
  (columns, stretch) = (rng.between(1, 6), rng.between(1, 16))
  patches = List.filled_by(columns * 50, _ => 500 * rng.below(4))
  map = map_by(columns, 50, 1.0, (column, row) => {
    patches[(row + 3 * column) / stretch % 50 * columns + column]
  })

  (north_limit, south_limit) = (rng.below(10), 50 - rng.below(10))
  scrambled = map_by(columns, 50, 1.0, (column, row) => {
    if north_limit <= row < south_limit { map.at(column, row) } else { 500 * rng.below(5) }
  })

  window = Window(rng.below(500), 0, 1.0)
  (north, south) = (north_limit + rows_around(window), south_limit - rows_around(window))
  search = Search { map: scrambled, window, canopy_height: 500, north_limit, south_limit }
  found = search.tops(north, south) catch TooFewRows(_) { return }
  expect found == find_tops(map, window, 500)[north..south]
}
