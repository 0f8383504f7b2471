// Slow and obvious versions of the searches, which share no logic with the real ones.
import ./crowns { Crown }
import ./grid { Grid, Level }
import ./maps { map_by, places }
import ./nest_places { NestPlace }
import ./window { Percent, Window }

pub type Place = (Int, Int)

pub fn are_neighbors(a: Place, b: Place) -> Bool { max((a.0 - b.0).abs(), (a.1 - b.1).abs()) == 1 }

fn is_in_window(window: Window, height: Int, a: Place, b: Place) -> Bool {
  radius: i128 = window.base * 10_000 + height * window.slope * 100
  east: i128 = (a.0 - b.0) * window.cell_size
  south: i128 = (a.1 - b.1) * window.cell_size
  east * east + south * south <= radius * radius or are_neighbors(a, b)
}

// Compares every cell with every other.
pub fn peaks(map: Grid, window: Window, canopy_height: Level) -> List<Place> {
  cells = places(map.frame).map(place => (place, map.at(place.0, place.1)))
  cells.filter_map(((place, height)) => {
    is_peak = height >= canopy_height
      and not cells.any(other => other.1 > height and is_in_window(window, height, place, other.0))
    if is_peak { place } else { none }
  })
}

// The cells that can be reached from `start`, by steps to neighbors that `can_step` allows.
pub fn reachable(map: Grid, start: Place, can_step: fn(Place, Place) -> Bool) -> List<Place> {
  var found = [start].list(), seen = Set.of([start]), done = 0
  while done < found.size {
    here = found[done]
    done += 1
    for row in max(here.1 - 1, 0)..min(here.1 + 2, map.frame.rows) {
      for column in max(here.0 - 1, 0)..min(here.0 + 2, map.frame.columns) {
        if seen.has((column, row)) or not can_step(here, (column, row)) { continue }
        seen.add((column, row))
        found.push((column, row))
      }
    }
  }

  found
}

pub fn flat_around(map: Grid, start: Place) -> List<Place> {
  reachable(map, start, (_, to) => map.at(to.0, to.1) == map.at(start.0, start.1))
}

// One top for each flat that has a peak: the peak that's nearest to all of the flat's cells.
pub fn tops(map: Grid, window: Window, canopy_height: Level) -> List<Place> {
  all_peaks = peaks(map, window, canopy_height)
  var chosen = Set<Place>(), counted = Set<Place>()
  for peak in all_peaks {
    if counted.has(peak) { continue }
    flat = Set.of(flat_around(map, peak))
    counted.add_all(flat)
    rivals = all_peaks.filter(rival => flat.has(rival))
    best =
      rivals.min_by(((x, y)) => flat.keys().sum(cell => (cell.0 - x).pow(2) + (cell.1 - y).pow(2)))
    chosen.add(best else panic("the peak is in its own flat"))
  }

  all_peaks.filter(peak => chosen.has(peak))
}

// Keeps one list of waiting cells, and searches it for the highest at each turn.
pub fn owners(map: Grid, tops: [Place], floor_percent: Percent) -> Map<Place, Int> {
  var taken = Map<Place, Int>(), waiting = tops.list()
  for index, top in tops { taken[top] = index }
  while waiting.find_min_by(place => -map.at(place.0, place.1)) is some(first_highest) {
    (x, y) = waiting.remove(first_highest)
    owner = taken[(x, y)]
    for row in y - 1..=y + 1 {
      for column in x - 1..=x + 1 {
        height = Int(map.at(column, row))
        if taken.has((column, row)) or height < 500 or height > map.at(x, y) { continue }
        if 100 * height < floor_percent * map.at(tops[owner].0, tops[owner].1) { continue }
        taken[(column, row)] = owner
        waiting.push((column, row))
      }
    }
  }

  taken
}

// A point in quarters of a cell, east and south of the map's north-west corner. Many such points
// are on a border, at a whole distance from a cell's center, or equally far from two.
pub type Quarters = (Int, Int)

pub fn cell_holding(map: Grid, at: Quarters) -> Place? {
  if 0 <= at.0 < 4 * map.frame.columns and 0 <= at.1 < 4 * map.frame.rows {
    (at.0 / 4, at.1 / 4)
  } else {
    none
  }
}

// Where a nest is, by a look at every crown cell. `crown_at` has each crown cell's tree.
pub fn nest_place(
  map: Grid,
  crown_at: Map<Place, Crown>,
  in_gaps: Set<Place>,
  at: Quarters,
  reach_in_quarters: Int,
) -> NestPlace {
  cell = cell_holding(map, at) else return :off_map
  if map.at(cell.0, cell.1) < 0 { return :no_data }
  if crown_at.get(cell) is some(crown) { return :in_crown(crown) }

  squares = crown_at.map(((x, y), crown) => {
    ((4 * x + 2 - at.0).pow(2) + (4 * y + 2 - at.1).pow(2), crown)
  })

  if squares.min_by(((square, crown)) => (square, crown.number)) is some((square, crown))
      and square <= reach_in_quarters.pow(2) {
    return :near_crown(crown)
  }

  if in_gaps.has(cell) { :in_gap } else { :no_crown }
}

// The tree of each crown cell. `crowns` has to be all the map's.
pub fn crown_cells(map: Grid, crowns: [Crown], floor_percent: Percent) -> Map<Place, Crown> {
  taken = owners(map, crowns.map(crown => map.frame.place_of(crown.top)), floor_percent)
  Map.of_pairs(taken.map((place, index) => (place, crowns[index])))
}

// The map with its specks filled, by a look at each cell's neighbors.
pub fn filled(map: Grid) -> Grid {
  (columns, rows) = (map.frame.columns, map.frame.rows)
  map_by(columns, rows, map.frame.cell_size, (column, row) => {
    var measured = List<Int>()
    for y in max(row - 1, 0)..min(row + 2, rows) {
      for x in max(column - 1, 0)..min(column + 2, columns) {
        if map.at(x, y) >= 0 { measured.push(map.at(x, y)) }
      }
    }

    if map.at(column, row) >= 0 or measured.size < 6 { return map.at(column, row) }
    (F64(measured.sum()) / F64(measured.size)).round().to_int() else panic("a mean is small")
  })
}
