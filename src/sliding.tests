import ./maps { Recipe, places }

test "a sliding square gives the plain maximum of each square" (recipe: Recipe, size: u8) {
  map = recipe.map()
  half = Int(size % 9)
  var square = SlidingSquare(map.frame.columns, half)
  for row in 0..map.frame.rows {
    rows = places(map.frame).filter(((_, y)) => (y - row).abs() <= half)
    var by_column = List.filled(map.frame.columns, no_data)
    for (x, y) in rows { by_column[x] = max(by_column[x], map.at(x, y)) }
    for column, maximum in square.slide(map, row) {
      expect maximum
        == by_column[max(column - half, 0)..].first_items(min(column, half) + half + 1).max()
    }
  }
}

test "a higher cell is seen just when it's inside the run" {
  for higher in 0..40 {
    heights = List.filled_by(40, x => if x == higher { Height(8) } else { Height(7) })
    for start in 0..=40 {
      for end in start..=40 {
        expect has_higher(heights, start, end, 7) == (start <= higher < end)
      }
    }
  }
}
