// Runs the steps that turn a map of heights into trees and gaps.
import ./crowns { Crown, grow_crowns }
import ./gaps { Gap, Run, find_gaps, missing_runs }
import ./grid { Frame, Grid, Level, in_micrometers }
import ./smooth { smooth }
import ./tops { find_tops }
import ./window { Percent, Window }

pub data Settings {
  smoothing_passes: Size,
  window_base: Level,
  window_slope: Percent,
  canopy_height: Level,
  crown_floor: Percent,
  min_gap_area: Size,  // This is in square meters.
}

// The trees and the gaps are each in reading order.
pub data Forest { surface: Grid, trees: List<Crown>, gaps: List<Gap>, missing: List<Run> }

pub fn Forest.frame(self) -> Frame { @surface.frame }

pub fn find_forest(map: Grid, settings: Settings) -> Forest {
  frame = map.frame

  // Smoothing would blur the tall trees around a gap into it, so a gap is found in the measured
  // heights, and keeps them. That also keeps treetops and crowns out of it.
  gaps = find_gaps(map, settings.canopy_height, cells_to_cover(frame, settings.min_gap_area))
  var surface = smooth(map, settings.smoothing_passes)
  for gap in gaps {
    for run in gap.runs {
      surface.heights[run.start..run.end].copy_from(map.heights[run.start..run.end])
    }
  }

  window = Window(settings.window_base, settings.window_slope, frame.cell_size)
  tops = find_tops(surface, window, settings.canopy_height)
  trees = grow_crowns(surface, tops, settings.canopy_height, settings.crown_floor)
  Forest { surface, trees, gaps, missing: missing_runs(map) }
}

fn cells_to_cover(frame: Frame, square_meters: Size) -> i128 {
  side: i128 = in_micrometers(frame.cell_size)
  (i128(square_meters) * 1_000_000_000_000 + side * side - 1) / (side * side)
}
