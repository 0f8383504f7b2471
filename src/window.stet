// The circle around a cell in which a higher cell stops it from being a treetop.
import ./grid { CellSize, Level, Micrometers, in_micrometers }

pub type Percent = Int where 0 <= it <= 100

// A window's radius is `base` centimeters, plus `slope` percent of the cell's height. Lengths are
// whole numbers, so rounding can't move a cell that's exactly on the circle out of it.
pub data Window { base: Level, slope: Percent, cell_size: Micrometers }

pub fn Window.new(base: Level, slope: Percent, cell_size: CellSize) -> Window {
  Window { base, slope, cell_size: in_micrometers(cell_size) }
}

// The square of the radius, in cells. A cell that's dx columns and dy rows away is in the window if
// dx * dx + dy * dy is at most this. Even the smallest window has the eight neighbors.
pub fn Window.reach(self, height: Level) -> Int {
  claim result >= 2

  radius = 10_000 * @base + 100 * @slope * height
  max(radius * radius / @cell_size / @cell_size, 2)
}

// In micrometers, the window is just the circle, with its rim, and the eight neighbors.
pub proof fn reach_is_a_circle(window: Window, height: Level, dx: Int, dy: Int) {
  spec radius = 10_000 * window.base + 10_000 * height * window.slope / 100
  spec (east, south) = (dx * window.cell_size, dy * window.cell_size)
  claim (dx * dx + dy * dy <= window.reach(height))
    == (east * east + south * south <= radius * radius or (-1 <= dx <= 1 and -1 <= dy <= 1))
}

pub proof fn taller_is_never_narrower(window: Window, shorter: Level, taller: Level) {
  require shorter <= taller
  claim window.reach(shorter) <= window.reach(taller)
}

expect Window(100, 10, 1.0).reach(4000) == 25
expect Window(100, 10, 1.0).reach(3999) == 24
expect Window(300, 0, 0.3).reach(0) == 100
expect Window(100, 10, 30.0).reach(4000) == 2
