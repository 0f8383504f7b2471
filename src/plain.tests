// Slow and obvious versions of the searches, which share no logic with the real ones.
import ./grid { Grid, Level }
import ./maps { places }
import ./window { Window }

pub type Place = (Int, Int)

pub fn are_neighbors(a: Place, b: Place) -> Bool { max((a.0 - b.0).abs(), (a.1 - b.1).abs()) == 1 }

fn is_in_window(window: Window, height: Int, a: Place, b: Place) -> Bool {
  radius: i128 = window.base * 10_000 + height * window.slope * 100
  east: i128 = (a.0 - b.0) * window.cell_size
  south: i128 = (a.1 - b.1) * window.cell_size
  east * east + south * south <= radius * radius or are_neighbors(a, b)
}

// Compares every cell with every other.
pub fn peaks(map: Grid, window: Window, canopy_height: Level) -> List<Place> {
  cells = places(map.frame).map(place => (place, map.at(place.0, place.1)))
  cells.filter_map(((place, height)) => {
    is_peak = height >= canopy_height
      and not cells.any(other => other.1 > height and is_in_window(window, height, place, other.0))
    if is_peak { place } else { none }
  })
}

// The cells that can be reached from `start`, by steps to neighbors that `can_step` allows.
pub fn reachable(map: Grid, start: Place, can_step: fn(Place, Place) -> Bool) -> List<Place> {
  var found = [start].list(), seen = Set.of([start]), done = 0
  while done < found.size {
    here = found[done]
    done += 1
    for row in max(here.1 - 1, 0)..min(here.1 + 2, map.frame.rows) {
      for column in max(here.0 - 1, 0)..min(here.0 + 2, map.frame.columns) {
        if seen.has((column, row)) or not can_step(here, (column, row)) { continue }
        seen.add((column, row))
        found.push((column, row))
      }
    }
  }

  found
}

pub fn flat_around(map: Grid, start: Place) -> List<Place> {
  reachable(map, start, (_, to) => map.at(to.0, to.1) == map.at(start.0, start.1))
}

// One top for each flat that has a peak: the peak that's nearest to all of the flat's cells.
pub fn tops(map: Grid, window: Window, canopy_height: Level) -> List<Place> {
  all_peaks = peaks(map, window, canopy_height)
  var chosen = Set<Place>(), counted = Set<Place>()
  for peak in all_peaks {
    if counted.has(peak) { continue }
    flat = Set.of(flat_around(map, peak))
    counted.add_all(flat)
    rivals = all_peaks.filter(rival => flat.has(rival))
    best =
      rivals.min_by(((x, y)) => flat.keys().sum(cell => (cell.0 - x).pow(2) + (cell.1 - y).pow(2)))
    chosen.add(best else panic("the peak is in its own flat"))
  }

  all_peaks.filter(peak => chosen.has(peak))
}
