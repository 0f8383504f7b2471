import ./maps { Recipe, drawn, find_gaps, gap_places, places }
import ./plain { Place }

fn sizes_in(picture: Str, min_cells: Int = 1) -> List<Int> {
  find_gaps(drawn(picture), 500, min_cells).map(gap => gap.cell_count)
}

expect sizes_in("333") == []
expect sizes_in("030 030 000") == [7]  // The arms join farther south.
expect sizes_in("03 30") == [1, 1]     // A corner doesn't join two gaps,
expect sizes_in("330 033") == [1, 1]   // and nor does the end of a row.
expect sizes_in("0?0 ???") == [1, 1]
expect sizes_in("0300300003", 2) == [2, 4]

test "a run may cross or end with a vector" {
  (start, end) = (each(0, 1, 63, 64), each(65, 127, 128))
  map = maps.map_by(each(128, 130), 2, 1.0, (column, row) => {
    if start <= column < end { -row } else { 900 }
  })

  runs = Band { grid: map, north: 0, south: 2, offset: 0 }.low_runs(500)
  expect runs.open == [Run { start: map.frame.cell(start, 0), end: map.frame.cell(end, 0) }]
  expect runs.missing == [Run { start: map.frame.cell(start, 1), end: map.frame.cell(end, 1) }]
}

test "the gaps match a plain flood" (recipe: Recipe, canopy_height: Level, min_cells: u8) {
  map = recipe.map()
  lowest = each(500, canopy_height)
  var expected = List<List<Place>>(), seen = Set<Place>()
  for (x, y) in places(map.frame) {
    if seen.has((x, y)) or not (0 <= map.at(x, y) < lowest) { continue }
    cells = plain.reachable(map, (x, y), (from, to) => {
      (from.0 == to.0 or from.1 == to.1) and 0 <= map.at(to.0, to.1) < lowest
    })

    seen.extend(cells)
    if cells.size >= min_cells % 5 { expected.push(cells.sorted_by(cell => (cell.1, cell.0))) }
  }

  gaps = find_gaps(map, lowest, min_cells % 5, Int(min_cells / 5 % 6) + 1)
  expect gaps.map(gap => gap_places(map.frame, gap)) == expected
  unknown = Set.of(places(map.frame).filter(((x, y)) => {
    [-1, 0, 1].any(dx => [-1, 0, 1].any(dy => map.at(x + dx, y + dy) == no_data))
  }))

  for index, gap in gaps {
    expect gap.cell_count == expected[index].size
    expect gap.is_at_edge == expected[index].any(place => unknown.has(place))
  }
}
