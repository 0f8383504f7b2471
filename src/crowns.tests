import ./grid { no_data }
import ./maps { Recipe, drawn, find_tops, places }
import ./plain { Place }
import ./window { Window }

// The crowns, and the one that each cell belongs to when the whole map is a single plot.
data Grown { tops: List<List<Top>>, crowns: List<Crown>, whole: Flood }

fn grow(map: Grid, floor_percent: Percent, base: Level = 100, tile_side: Size = 6) -> Grown {
  tops = find_tops(map, Window(base, 0, map.frame.cell_size), 500)
  canopy = Canopy { map, tops, lowest: 500, floor_percent, bounds: Tile.whole(map.frame) }
  tiling = Tiling { columns: tile_side, rows: tile_side, margin: tile_side.ceil_div(2) }
  crowns = canopy.grow(0, map.frame.rows, 1, tiling, _ => true, (_, _) => true)
  whole = Flood(map, canopy.plot(Tile.whole(map.frame), []))
  Grown { tops, crowns, whole }
}

fn Grown.owner(self, place: Place) -> Int? { @whole.owner(place.0, place.1) }

// Draws each crown with a letter.
fn crowns_in(picture: Str, floor_percent: Percent = 0, base: Level = 100) -> Text {
  map = drawn(picture)
  canopy = grow(map, floor_percent, base)
  var letters = ""
  for place in places(map.frame) {
    if place.0 == 0 and place.1 > 0 { letters.add(" ") }
    letters.push_char(if canopy.owner(place) is some(n) { Char(u8('a' + n)) } else { '.' })
  }

  letters
}

expect crowns_in("9754231") == "aaaaabb"                 // The valley goes to its higher side.
expect crowns_in("52222225", base: 300) == "aaaabbbb"    // A level valley is shared.
expect crowns_in("87654321", 50) == "aaaaa..."           // A crown stops at its floor,
expect crowns_in("54021", base: 900) == "aa..."          // at open ground,
expect crowns_in("54?21", base: 900) == "aa..."          // and at missing data.
expect crowns_in("9341 3321", base: 900) == "aa.a aaaa"  // It goes around a bump.
expect crowns_in("932345", 50) == "a..bbb"
expect crowns_in("000") == "..."

test "a crown at the map's edge or at missing data is marked" {
  expect not grow(drawn("00000 02320 00000"), 0).crowns[0].is_at_edge
  expect grow(drawn("00000 12320 00000"), 0).crowns[0].is_at_edge
  expect grow(drawn("?0000 02320 00000"), 0).crowns[0].is_at_edge
}

test "the crowns match a plain flood" (recipe: Recipe, floor_percent: Percent, base: u8) {
  map = recipe.map()
  canopy = grow(map, floor_percent, base)
  expected =
    plain.owners(map, canopy.crowns.map(crown => map.frame.place_of(crown.top)), floor_percent)
  for place in places(map.frame) { expect canopy.owner(place) == expected.get(place) }
}

test "no ground is counted twice, and each crown runs downhill from its top" (
  recipe: Recipe,
  floor_percent: Percent,
) {
  map = recipe.map()
  canopy = grow(map, floor_percent)
  var counted = Set<Place>()
  for index, crown in canopy.crowns {
    cells = plain.reachable(map, map.frame.place_of(crown.top), (from, to) => {
      canopy.owner(to) == index and map.at(to.0, to.1) <= map.at(from.0, from.1)
    })

    expect cells.size == crown.cell_count
    expect cells.all(((x, y)) => map.at(x, y) >= 500 and not counted.has((x, y)))
    counted.extend(cells)
  }

  expect counted.size == places(map.frame).count(place => canopy.owner(place) is not none)
}

test "tiles of any size give the same crowns" (recipe: Recipe, floor_percent: Percent, side: u8) {
  map = recipe.map()
  canopy = grow(map, floor_percent, tile_side: Int(side % 16) + 1)
  var counts = List.filled(canopy.crowns.size, 0), at_edge = Set<Int>()
  for (x, y) in places(map.frame) {
    id = canopy.owner((x, y)) else continue
    counts[id] += 1
    if [-1, 0, 1].any(dx => [-1, 0, 1].any(dy => map.at(x + dx, y + dy) == no_data)) {
      at_edge.add(id)
    }
  }

  for id, crown in canopy.crowns {
    expect (crown.cell_count, crown.is_at_edge) == (counts[id], at_edge.has(id))
  }
}

test "a cell that the stranger doesn't get has the owner that it has in the whole map" (
  recipe: Recipe,
  corner: u16,
  side: u8,
) {
  map = recipe.map()
  grown = grow(map, 30)
  (x, y) = places(map.frame)[Int(corner) % (map.frame.columns * map.frame.rows)]
  area =
    Tile { west: x, east: x + 1, north: y, south: y + 1 }.widened(side % 7, Tile.whole(map.frame))
  plot = Canopy {
    map,
    tops: grown.tops,
    lowest: 500,
    floor_percent: 30,
    bounds: Tile.whole(map.frame),
  }.plot(area, [])

  flood = Flood(map, plot)
  for row in area.north..area.south {
    for column in area.west..area.east {
      owner = flood.owner(column, row)
      if owner == plot.seeds.size { continue }
      expect owner.map(index => map.frame.cell(plot.seeds[index].column, plot.seeds[index].row))
        == grown.owner((column, row)).map(index => grown.crowns[index].top)
    }
  }
}

test "a crown is the same whichever others are wanted" (recipe: Recipe, choice: u64) {
  map = recipe.map()
  grown = grow(map, 30)
  canopy = Canopy {
    map,
    tops: grown.tops,
    lowest: 500,
    floor_percent: 30,
    bounds: Tile.whole(map.frame),
  }

  tiling = Tiling { columns: 20, rows: 9, margin: 2 }
  expect canopy.grow(
    0,
    map.frame.rows,
    1,
    tiling,
    _ => true,
    (column, row) => (choice >> (map.frame.cell(column, row) % 64)) & 1 == 1,
  ) == grown.crowns.filter(crown => (choice >> (crown.top % 64)) & 1 == 1)
}

test "a crown follows a slope that's much longer than a tile" {
  map = maps.map_by(100, 2, 1.0, (column, _) => 3000 - column)
  expect grow(map, 50, tile_side: 2).crowns.map(crown => crown.cell_count) == [200]
}

// Each crown's area has to be the number of cells that the whole map's flood gives it.
fn check_areas(map: Grid, tile_side: Size) {
  grown = grow(map, 0, tile_side: tile_side)
  var counts = List.filled(grown.crowns.size, 0)
  for place in places(map.frame) {
    if grown.owner(place) is some(crown) { counts[crown] += 1 }
  }

  expect counts.size > 1 and grown.crowns.map(crown => crown.cell_count) == counts
  expect counts.sum() == places(map.frame).count(((x, y)) => map.at(x, y) >= 500)
}

test "no top is missed when a row's tops are bunched at one end" {
  west = each(0, 120)
  map = maps.map_by(200, 1, 1.0, (column, _) => {
    if west <= column < west + 80 { 1000 + 100 * (column % 2) } else { 0 }
  })

  check_areas(map, 6)
}

test "crowns may be wider than a sweep's field" {
  check_areas(maps.map_by(2100, 1, 1.0, (column, _) => 1000 + (column - 1000).abs()), 4000)
}

test "a crown may wind too much for a sweep" {
  // A path falls along each even row, eastward and westward by turns. Another tree is in the
  // corner.
  map = maps.map_by(320, 27, 1.0, (column, row) => {
    walked = if row / 2 % 2 == 0 { column } else { 319 - column }
    if row > 24 {
      return if (column, row) == (0, 26) { 600 } else { 0 }
    }

    if row % 2 == 0 or walked == 319 { 9000 - 320 * row - walked * (1 - row % 2) } else { 0 }
  })

  check_areas(map, 1000)
}

test "two crowns may be tied all the way down a long slope" {
  map = maps.map_by(7, 150, 1.0, (column, row) => {
    if column == 3 and row < 149 { 0 } else { 3000 - row }
  })

  check_areas(map, 400)
}
