import ./maps { Recipe, drawn, forest_of, gap_places, map_by, place_of, places, usual_settings }

test "smoothing doesn't shrink a gap, but closes a pit" {
  map = drawn("4444444 4004444 4004404 4444444")
  forest = forest_of(map, Settings { ..usual_settings, min_gap_area: 4 })
  expect forest.gaps.map(gap => gap.cell_count) == [4]
  surface = maps.surface_of(map, 1, 500, 4).0
  expect surface.at(1, 1) == 0 and surface.at(5, 2) == 3000
}

test "a gap of exactly the smallest area counts" {
  map = map_by(10, 10, 0.1, (_, _) => 0)
  expect forest_of(map, usual_settings).gaps.size == 1
  expect forest_of(map_by(9, 11, 0.1, (_, _) => 0), usual_settings).gaps.size == 0
}

test "no tree stands in a gap, and together they cover no more than the map" (recipe: Recipe) {
  map = recipe.map()
  forest = forest_of(map, Settings { ..usual_settings, crown_floor: 0 })
  open = Set.of(forest.gaps.flat_map(gap => gap_places(map.frame, gap)))
  expect forest.trees.all(tree => not open.has(place_of(map.frame, tree.top)))
  expect forest.trees.sum(tree => tree.cell_count) + open.size
    <= places(map.frame).count(((x, y)) => map.at(x, y) >= 0)
}
