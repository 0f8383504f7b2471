import random
import ./maps { Recipe, places }

fn check_square(map: Grid, half: HalfSide, lowest: Height) {
  var square = SlidingSquare(half), found = List<Int>()
  for row in 0..map.frame.rows {
    rows = places(map.frame).filter(((_, y)) => (y - row).abs() <= half)
    var by_column = List.filled(map.frame.columns, no_data), expected = List<Int>()
    for (x, y) in rows { by_column[x] = max(by_column[x], map.at(x, y)) }
    for column, height in map.row(row) {
      maximum = by_column[max(column - half, 0)..].first_items(min(column, half) + half + 1).max()
      if height == maximum and height >= lowest { expected.push(column) }
    }

    square.find_highest(map, row, lowest, edit found)
    expect found == expected
  }
}

test "a sliding square finds the cells at the plain maximum of their square" (
  recipe: Recipe,
  size: u8,
) {
  for lowest in [no_data, 500] { check_square(recipe.map(), size % 9, lowest) }
}

test "so it does in rows of several vectors, or several parts" {
  var rng = random.new(1)
  (columns, half, levels) = (each(64, 131, part_size + 70), each(1, 2, 3, 8), each(1, 50))
  check_square(maps.map_by(columns, 3, 1.0, (_, _) => 1 + rng.below(levels)), half, 1)
}

test "a higher cell is seen just when it's inside the run" {
  for higher in 0..40 {
    heights = List.filled_by(40, x => if x == higher { Height(8) } else { Height(7) })
    for start in 0..=40 {
      for end in start..=40 {
        expect has_higher(heights, start, end, 7) == (start <= higher < end)
      }
    }
  }
}
