import random
import ./maps { Recipe, drawn, gap_places, map_by, places, surface_of }
import ./plain

// With no canopy height, there are no gaps.
fn smooth(map: Grid, passes: Size) -> Grid { surface_of(map, passes, 0, 0).0 }

fn plain_smooth(map: Grid) -> Grid {
  map_by(map.frame.columns, map.frame.rows, map.frame.cell_size, (column, row) => {
    own = map.at(column, row)
    if own == no_data { return no_data }

    var sum = 0
    for dy in -1..=1 {
      for dx in -1..=1 {
        near = map.at(column + dx, row + dy)
        sum += (2 - dx.abs()) * (2 - dy.abs()) * Int(if near == no_data { own } else { near })
      }
    }

    (F64(sum) / 16.0).round().to_int() else panic("a mean of heights is small")
  })
}

test "smoothing matches a plain weighted mean" (recipe: Recipe) {
  map = recipe.map()
  expect smooth(map, 0) == map
  expect smooth(map, 1) == plain_smooth(map)
  expect smooth(map, 2) == plain_smooth(plain_smooth(map))
}

test "smoothing invents no height, and neither fills nor makes a hole" (recipe: Recipe) {
  map = recipe.map()
  smoothed = smooth(map, 3)
  known = map.heights.filter(height => height != no_data)
  (lowest, highest) = (known.min() else 0, known.max() else 0)
  for (column, row) in places(map.frame) {
    height = smoothed.at(column, row)
    expect if map.at(column, row) == no_data {
      height == no_data
    } else {
      lowest <= height <= highest
    }
  }
}

test "a spike is spread over its neighbors" {
  map = smooth(drawn("000 080 000"), 1)
  expect [map.at(0, 0), map.at(1, 0), map.at(1, 1)] == [500, 1000, 2000]
}

test "a level canopy stays level at edges and holes" {
  expect smooth(drawn("333 3?3 33?"), 5) == drawn("333 3?3 33?")
}

test "a gap keeps its heights, whichever bands it's in" (recipe: Recipe, min_cells: u8, band: u8) {
  map = recipe.map()
  (surface, gaps) = surface_of(map, 1, 1500, min_cells % 30, Int(band % 5) + 1)
  var expected = plain_smooth(map)
  for (x, y) in gaps.flat_map(gap => gap_places(map.frame, gap)) {
    expected.heights[map.frame.cell(x, y)] = map.at(x, y)
  }

  expect surface == expected
}

test "the largest heights that fit in narrow lanes don't overflow them" {
  highest = each(small_limit - 1, small_limit)
  map = map_by(100, 4, 1.0, (column, row) => highest - Int((column * row) % 7 == 1))
  expect smooth(map, 1) == plain_smooth(map)
}

test "wide rows match a plain mean too" (seed: u32) {
  var rng = random.new(seed)
  map = map_by(rng.between(64, 130), 3, 1.0, (_, _) => if rng.chance(0.003) {
    no_data
  } else {
    rng.below(8200)
  })

  expect smooth(map, 1) == plain_smooth(map)
}

test "specks are smoothed like other cells, except for a low one beside a gap" (recipe: Recipe) {
  var rng = random.new(recipe.seed)
  map = Recipe { ..recipe, has_holes: true }.map()
  (passes, min_cells, by_hand) = (rng.below(4), rng.below(30), plain.filled(map))
  (surface, gaps) = surface_of(map, passes, 2500, min_cells, rng.between(1, 5), fills_specks: true)
  in_gaps = Set.of(gaps.flat_map(gap => gap_places(map.frame, gap)))

  var expected = copy by_hand
  for _ in 0..passes { expected = plain_smooth(expected) }
  for (x, y) in places(map.frame) {
    is_low_speck = map.at(x, y) == no_data and by_hand.at(x, y) < 2500
    is_beside_gap = [(x, y - 1), (x - 1, y), (x + 1, y), (x, y + 1)].any(side => in_gaps.has(side))
    if in_gaps.has((x, y)) or (is_low_speck and is_beside_gap) {
      expected.heights[map.frame.cell(x, y)] = by_hand.at(x, y)
    }
  }

  expect surface == expected
}
