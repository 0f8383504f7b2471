import ./grid { max_height }
import ./maps { Recipe, drawn, map_by, places }
import ./plain

fn filled(picture: Str) -> Grid { fill_specks(drawn(picture)).grid }

test "a lone cell or a row is filled" {
  expect filled("111 1?1 111") == drawn("111 111 111")
  expect filled("22222 2???2 22222") == drawn("22222 22222 22222")
  expect filled("333333 ?????? 333333") == drawn("333333 ?3333? 333333")
}

test "a block of 2 by 2, or a cell on the rim, isn't" {
  picture = each("1111 1??1 1??1 1111", "1?1 111 111", "111 ?1? 111", "111 111 1?1", "?", "1?1")
  expect fill_specks(drawn(picture)) == Filled { grid: drawn(picture), specks: [] }
}

test "a filled speck doesn't count as measured for the next" {
  expect filled("11111 1???1 11?11 11111") == drawn("11111 11?11 11?11 11111")
}

test "open ground is measured, and the mean is only of what is" {
  expect filled("?00 0?0 ?06") == drawn("?00 010 ?06")
}

test "half a centimeter rounds up, even at the greatest height" {
  (low, higher_count) = (each(0, 2000, max_height - 1), each(3, 4))
  map = map_by(3, 3, 1.0, (x, y) => {
    if (x, y) == (1, 1) { no_data } else { low + Int(3 * y + x < higher_count) }
  })

  expect fill_specks(map).grid.at(1, 1) == low + Int(higher_count == 4)
}

test "filling matches a plain look at each cell" (recipe: Recipe) {
  map = Recipe { ..recipe, has_holes: true }.map()
  expected = plain.filled(map)
  specks = places(map.frame)
    .filter(((x, y)) => expected.at(x, y) != map.at(x, y))
    .map(((x, y)) => map.frame.cell(x, y))
  expect fill_specks(map) == Filled { grid: expected, specks }
}
