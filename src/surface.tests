import ./maps { Recipe, backlog_of, surface_of }

test "a row that's called settled has its final heights" (recipe: Recipe, min_cells: u8, band: u8) {
  map = recipe.map()
  (canopy_height, band_rows) = (each(600, 2500), Int(band % 3) + 1)
  fills_specks = each(false, true)
  finished = surface_of(map, 1, canopy_height, min_cells % 40, map.frame.rows, fills_specks).0
  rules = Rules {
    passes: 1,
    canopy_height,
    min_gap_cells: min_cells % 40,
    lists_missing: false,
    fills_specks,
  }

  var surface = Surface(map.frame, rules)
  while surface.end_row < map.frame.rows {
    surface.extend(backlog_of(map), min(surface.end_row + band_rows, map.frame.rows), band_rows)
    for row in 0..surface.settled_rows() { expect surface.grid.row(row) == finished.row(row) }
  }

  expect surface.settled_rows() == map.frame.rows
}
