import ./maps { Recipe, drawn, place_of, places }
import ./plain { Place }
import ./tops { find_tops }
import ./window { Window }

fn grow(map: Grid, floor_percent: Percent, base: Level = 100) -> Canopy {
  grow_crowns(map, find_tops(map, Window(base, 0, map.frame.cell_size), 500), 500, floor_percent)
}

fn Canopy.owner(self, map: Grid, place: Place) -> Int? {
  slot = @slots[map.frame.cell(place.0, place.1)]
  if slot < no_data { owner_in(slot) } else { none }
}

// Draws each crown with a letter.
fn crowns_in(picture: Str, floor_percent: Percent = 0, base: Level = 100) -> Text {
  map = drawn(picture)
  canopy = grow(map, floor_percent, base)
  var letters = ""
  for place in places(map.frame) {
    if place.0 == 0 and place.1 > 0 { letters.add(" ") }
    letters.push_char(if canopy.owner(map, place) is some(n) { Char(u8('a' + n)) } else { '.' })
  }

  letters
}

expect crowns_in("9754231") == "aaaaabb"                 // The valley goes to its higher side.
expect crowns_in("52222225", base: 300) == "aaaabbbb"    // A level valley is shared.
expect crowns_in("87654321", 50) == "aaaaa..."           // A crown stops at its floor,
expect crowns_in("54021", base: 900) == "aa..."          // at open ground,
expect crowns_in("54?21", base: 900) == "aa..."          // and at missing data.
expect crowns_in("9341 3321", base: 900) == "aa.a aaaa"  // It goes around a bump.
expect crowns_in("932345", 50) == "a..bbb"
expect crowns_in("000") == "..."

test "a crown at the map's edge or at missing data is marked" {
  expect not grow(drawn("00000 02320 00000"), 0).crowns[0].is_at_edge
  expect grow(drawn("00000 12320 00000"), 0).crowns[0].is_at_edge
  expect grow(drawn("?0000 02320 00000"), 0).crowns[0].is_at_edge
}

// Keeps one list of waiting cells, and searches it for the highest at each turn.
fn plain_owners(map: Grid, tops: [Place], floor_percent: Percent) -> Map<Place, Int> {
  var owners = Map<Place, Int>(), waiting = tops.list()
  for index, top in tops { owners[top] = index }
  while waiting.find_min_by(place => -map.at(place.0, place.1)) is some(first_highest) {
    (x, y) = waiting.remove(first_highest)
    owner = owners[(x, y)]
    for row in y - 1..=y + 1 {
      for column in x - 1..=x + 1 {
        height = Int(map.at(column, row))
        if owners.has((column, row)) or height < 500 or height > map.at(x, y) { continue }
        if 100 * height < floor_percent * map.at(tops[owner].0, tops[owner].1) { continue }
        owners[(column, row)] = owner
        waiting.push((column, row))
      }
    }
  }

  owners
}

test "the crowns match a plain flood" (recipe: Recipe, floor_percent: Percent, base: u8) {
  map = recipe.map()
  canopy = grow(map, floor_percent, base)
  expected =
    plain_owners(map, canopy.crowns.map(crown => place_of(map.frame, crown.top)), floor_percent)
  for place in places(map.frame) { expect canopy.owner(map, place) == expected.get(place) }
}

test "no ground is counted twice, and each crown runs downhill from its top" (
  recipe: Recipe,
  floor_percent: Percent,
) {
  map = recipe.map()
  canopy = grow(map, floor_percent)
  var counted = Set<Place>()
  for index, crown in canopy.crowns {
    cells = plain.reachable(map, place_of(map.frame, crown.top), (from, to) => {
      canopy.owner(map, to) == index and map.at(to.0, to.1) <= map.at(from.0, from.1)
    })

    expect cells.size == crown.cell_count
    expect cells.all(((x, y)) => map.at(x, y) >= 500 and not counted.has((x, y)))
    counted.extend(cells)
  }

  expect counted.size == places(map.frame).count(place => canopy.owner(map, place) is not none)
}
