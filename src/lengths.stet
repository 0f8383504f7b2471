// Compares lengths on the ground, where less than a micrometer is no difference.
import ./grid { CellSize }

// Two lengths that are within this many meters are equal. That's more than a float's error in any
// coordinates on Earth, so rounding can't move a cell off a strip's rim, or break a tie.
pub const slack = 1e-6

// The position of the first distance that ties with the least.
pub fn first_nearest(distances: [F64]) -> Int? {
  claim if result is some(first) {
    0 <= first < distances.size
      and every distance in distances { distances[first] <= distance + slack }
  }

  // Each one before it loses to another by more than the slack.
  claim if result is some(first) {
    every earlier in distances[..first] {
      any distance in distances { earlier > distance + slack }
    }
  }

  least = try distances.min()
  distances.find_where(distance => distance <= least + slack)
}

// How many whole cells fit in a length, or overshoot it by less than the slack. It divides whole
// numbers, so that cells which overshoot by exactly the slack never fit.
pub fn cells_that_fit(meters: F64, cell_size: CellSize) -> Int {
  (in_picometers(meters + slack) - 1) / in_picometers(cell_size)
}

fn in_picometers(meters: F64) -> Int {
  (meters * 1e12).round().to_int() else panic("no length here is over 1,000 km")
}
