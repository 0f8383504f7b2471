// Runs the steps that turn a map of heights into trees and gaps.
import ./backlog { Backlog }
import ./crowns { Canopy, Crown, Tiling }
import ./gaps { Gap, Run }
import ./grid { Frame, Level, in_micrometers }
import ./strips { Strips }
import ./surface { Rules, Surface }
import ./tops { Search }
import ./window { Percent, Window }

pub data Settings {
  smoothing_passes: Size,
  window_base: Level,
  window_slope: Percent,
  canopy_height: Level,
  tall_height: Level,
  crown_floor: Percent,
  min_gap_area: Size,  // This is in square meters.
}

// The trees, the gaps and the runs of missing data are each in reading order. If there are survey
// lines, `trees` has only those that are near one, but the counts are of the whole map.
pub data Forest {
  frame: Frame,
  tree_count: Int,
  tall_count: Int,
  trees: List<Crown>,
  gaps: List<Gap>,
  missing: List<Run>,
}

pub fn find_forest(backlog: Backlog, settings: Settings, strips: Strips) -> Forest {
  frame = strips.frame
  var surface = Surface(frame, Rules {
    passes: settings.smoothing_passes,
    canopy_height: settings.canopy_height,
    min_gap_cells: cells_to_cover(frame, settings.min_gap_area),
    lists_missing: true,
  })

  surface.extend(backlog, frame.rows, max(16, 4 * settings.smoothing_passes))
  window = Window(settings.window_base, settings.window_slope, frame.cell_size)
  tops =
    Search { map: surface.grid, window, canopy_height: settings.canopy_height }.tops(0, frame.rows)
  canopy = Canopy {
    map: surface.grid,
    tops,
    lowest: settings.canopy_height,
    floor_percent: settings.crown_floor,
  }

  trees = canopy.grow(
    tiling_for(frame),
    (column, row) => strips.lines.is_empty() or strips.has(column, row),
  )
  (gaps, missing) = surface.finish()
  Forest {
    frame,
    tree_count: tops.sum(row => Int(row.size)),
    tall_count: tops.sum(row => row.count(top => top.height >= settings.tall_height)),
    trees,
    gaps,
    missing,
  }
}

// A crown seldom depends on anything that's more than 24 m from its top.
fn tiling_for(frame: Frame) -> Tiling {
  margin = (24.0 / frame.cell_size).to_int_clamped(8, 128)
  Tiling { columns: 512, rows: 512, margin }
}

fn cells_to_cover(frame: Frame, square_meters: Size) -> i128 {
  side: i128 = in_micrometers(frame.cell_size)
  (i128(square_meters) * 1_000_000_000_000 + side * side - 1) / (side * side)
}
