import ./maps { Recipe, drawn, map_by, places }

fn plain_smooth(map: Grid) -> Grid {
  map_by(map.frame.columns, map.frame.rows, map.frame.cell_size, (column, row) => {
    own = map.at(column, row)
    if own == no_data { return no_data }

    var sum = 0
    for dy in -1..=1 {
      for dx in -1..=1 {
        near = map.at(column + dx, row + dy)
        sum += (2 - dx.abs()) * (2 - dy.abs()) * Int(if near == no_data { own } else { near })
      }
    }

    (F64(sum) / 16.0).round().to_int() else panic("a mean of heights is small")
  })
}

test "smoothing matches a plain weighted mean" (recipe: Recipe) {
  map = recipe.map()
  expect smooth(map, 0) == map
  expect smooth(map, 1) == plain_smooth(map)
  expect smooth(map, 2) == plain_smooth(plain_smooth(map))
}

test "smoothing invents no height, and neither fills nor makes a hole" (recipe: Recipe) {
  map = recipe.map()
  smoothed = smooth(map, 3)
  known = map.heights.filter(height => height != no_data)
  (lowest, highest) = (known.min() else 0, known.max() else 0)
  for (column, row) in places(map.frame) {
    height = smoothed.at(column, row)
    expect if map.at(column, row) == no_data {
      height == no_data
    } else {
      lowest <= height <= highest
    }
  }
}

test "a spike is spread over its neighbors" {
  map = smooth(drawn("000 080 000"), 1)
  expect [map.at(0, 0), map.at(1, 0), map.at(1, 1)] == [500, 1000, 2000]
}

test "a level canopy stays level at edges and holes" {
  expect smooth(drawn("333 3?3 33?"), 5) == drawn("333 3?3 33?")
}
