// Slow and obvious versions of the searches, which share no logic with the real ones.
import ./grid { Grid, Level }
import ./maps { places }
import ./window { Window }

pub type Place = (Int, Int)

pub fn are_neighbors(a: Place, b: Place) -> Bool { max((a.0 - b.0).abs(), (a.1 - b.1).abs()) == 1 }

fn is_in_window(window: Window, height: Int, a: Place, b: Place) -> Bool {
  radius: i128 = window.base * 10_000 + height * window.slope * 100
  east: i128 = (a.0 - b.0) * window.cell_size
  south: i128 = (a.1 - b.1) * window.cell_size
  east * east + south * south <= radius * radius or are_neighbors(a, b)
}

// Compares every cell with every other.
pub fn peaks(map: Grid, window: Window, canopy_height: Level) -> List<Place> {
  cells = places(map.frame).map(place => (place, map.at(place.0, place.1)))
  cells.filter_map(((place, height)) => {
    is_peak = height >= canopy_height
      and not cells.any(other => other.1 > height and is_in_window(window, height, place, other.0))
    if is_peak { place } else { none }
  })
}
