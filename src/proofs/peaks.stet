// Why the sliding square never rules out a peak.
part of peaks

proof fn no_peak_is_ruled_out(
  map: Grid,
  window: Window,
  canopy_height: Level,
  half: Int,
  row: Int,
  east: Int,
) {
  require 0 <= half, 2 * half * half <= window.reach(canopy_height), 0 <= east
  decreases east

  spec square = PlainSquare { map, row, half, lowest: canopy_height }
  claim square.columns(0, east)
      .filter(column => is_peak_at(map, window, canopy_height, column, row))
    == range_list(0, east).filter(column => is_peak_at(map, window, canopy_height, column, row))

  if east > 0 {
    no_peak_is_ruled_out(map, window, canopy_height, half, row, east - 1)
    if is_peak_at(map, window, canopy_height, east - 1, row) {
      square_is_in_window(square, window, canopy_height, east - 1)
    }
  }
}

proof fn square_is_in_window(
  square: PlainSquare,
  window: Window,
  canopy_height: Level,
  column: Int,
) {
  spec (map, row, half) = (square.map, square.row, square.half)

  require 0 <= half, 2 * half * half <= window.reach(canopy_height), square.lowest == canopy_height
  require is_peak_at(map, window, canopy_height, column, row)

  claim square.is_highest(column)

  height = height_at(map, column, row)
  taller_is_never_narrower(window, canopy_height, height)
  prove every x in column - half..column + half + 1 {
    every y in row - half..row + half + 1 {
      (x - column) * (x - column) + (y - row) * (y - row) <= window.reach(height)
    }
  }
}
