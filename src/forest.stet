// Runs the steps that turn a map of heights into trees and gaps, and place the nests among them.
//
// The steps follow each other southward, a slab of rows at a time, and the rows behind them are
// dropped. If a flat or a crown turns out to need rows that aren't there, the scan fails with
// `TooFewRows`, and has to start again with more.
import ./backlog { Backlog }
import ./crowns { Canopy, Crown, Tiling }
import ./gaps { Gap, Run }
import ./grid { Frame, Height, Level, Point, in_micrometers }
import ./nest_places { Locator, NestPlace }
import ./plot { Tile }
import ./strips { Strips }
import ./surface { Rules, Surface }
import ./tops { Search, Top, rows_around }
import ./window { Percent, Window }

pub data Settings {
  smoothing_passes: Size,
  window_base: Level,
  window_slope: Percent,
  canopy_height: Level,
  tall_height: Level,
  crown_floor: Percent,
  min_gap_area: Size,     // This is in square meters.
  nest_reach: F64 = 0.0,  // This is in meters.
  fills_specks: Bool = false,
}

// The trees, the gaps and the runs of missing data are each in reading order. If there are survey
// lines, `trees` has only those that are near one, but the counts are of the whole map.
pub data Forest {
  frame: Frame,
  tree_count: Int,
  tall_count: Int,
  trees: List<Crown>,
  gaps: List<Gap>,
  missing: List<Run>,
  nest_places: List<NestPlace>,  // These are in the nests' own order, and hold their trees.
  speck_count: Int? = none,      // This is none unless specks are filled.
}

// How a scan divides its work, which changes no answer. `spare_rows` are kept for crowns on each
// side of a slab.
pub data Pace { band_rows: Size, slab_rows: Size, spare_rows: Size, tiling: Tiling }
  where band_rows >= 1 and slab_rows >= 1 and spare_rows >= 1

pub fn Pace.new(frame: Frame, settings: Settings) -> Pace {
  // A band fits in a core's cache, unless the rows that smoothing needs around it would outweigh
  // it.
  passes = min(settings.smoothing_passes, frame.rows)
  band_rows = min(max((1 << 18).ceil_div(frame.stride()), max(16, 4 * passes)), frame.rows)

  // A crown seldom depends on anything that's more than 24 m from its top.
  margin = (24.0 / frame.cell_size).to_int_clamped(8, 128)
  Pace {
    band_rows,
    slab_rows: min(32 * band_rows, frame.rows),
    spare_rows: max(3 * margin, 64),
    tiling: Tiling { columns: 512, rows: 512, margin },
  }
}

pub fn Pace.keeps_all_rows(self, frame: Frame) -> Bool { @spare_rows >= frame.rows }

pub fn Pace.with_spare_rows(self, rows: Int, frame: Frame) -> Pace {
  Pace { ..self, spare_rows: min(rows, frame.rows) }
}

// Keeps many more rows, or all of them if that would take little more memory.
pub fn Pace.after_failure(self, frame: Frame) -> Pace {
  claim result.keeps_all_rows(frame) or result.spare_rows >= 16 * @spare_rows

  rows = 16 * @spare_rows
  @with_spare_rows(if 8 * rows < frame.rows { rows } else { frame.rows }, frame)
}

// Each step has finished the rows before its own count. `tops` has those of the surface's rows.
pub type Scan {
  settings: Settings,
  pace: Pace,
  window: Window,
  backlog: Backlog,
  surface: Surface,
  locator: Locator,
  tops: List<List<Top>> = [],
  slab_start: Int = 0,
  searched_rows: Int = 0,
  grown_rows: Int = 0,
  tree_count: Int = 0,
  tall_count: Int = 0,
  trees: List<Crown> = [],
}
  claim 0 <= @grown_rows
  // A scan that keeps all the rows takes the whole map as one slab.
  claim if @pace.keeps_all_rows(@surface.frame) {
    @surface.first_row == 0
      and @grown_rows <= @searched_rows
      and (@searched_rows == 0 or @searched_rows == @surface.frame.rows)
  }

pub fn Scan.keeps_all_rows(self) -> Bool { @pace.keeps_all_rows(@surface.frame) }

pub fn Scan.new(strips: Strips, settings: Settings, pace: Pace, nests: [Point]) -> Scan {
  claim result.keeps_all_rows() == pace.keeps_all_rows(strips.frame)

  frame = strips.frame
  rules = Rules {
    passes: settings.smoothing_passes,
    canopy_height: settings.canopy_height,
    min_gap_cells: cells_to_cover(frame, settings.min_gap_area),
    lists_missing: not strips.lines.is_empty(),
    fills_specks: settings.fills_specks,
  }

  window = Window(settings.window_base, settings.window_slope, frame.cell_size)
  locator = Locator(frame, nests, settings.nest_reach)
  Scan { settings, pace, window, backlog: Backlog(frame), surface: Surface(frame, rules), locator }
}

fn cells_to_cover(frame: Frame, square_meters: Size) -> i128 {
  side: i128 = in_micrometers(frame.cell_size)
  (i128(square_meters) * 1_000_000_000_000 + side * side - 1) / (side * side)
}

const bands_at_once = 16

// Takes the map's next heights, and works through each slab that's now whole.
pub fn Scan.add(edit self, take pieces: List<List<Height>>, edit strips: Strips) {
  claim @keeps_all_rows() == (old self).keeps_all_rows()
  claim if @keeps_all_rows() { succeeds }

  @backlog.add(pieces)
  rows = @surface.frame.rows
  while @surface.end_row < rows {
    // Smoothing a part of a slab at a time keeps fewer measured heights waiting.
    slab_end = min(@slab_start + @pace.slab_rows, rows)
    end_row = min(@surface.end_row + bands_at_once * @pace.band_rows, slab_end)
    if @backlog.rows() < min(end_row + @surface.halo(), rows) { return }

    @surface.extend(@backlog, end_row, @pace.band_rows)
    @backlog.drop_before(end_row - @surface.halo())
    if end_row < slab_end { continue }

    @slab_start = end_row
    @find_tops()
    @grow_crowns(edit strips)
    @drop_rows()
  }
}

// The rows that are kept around those that are searched for tops.
fn Scan.search_margin(self) -> Int { rows_around(@window) + @pace.spare_rows / 4 }

// The rows that are kept around those whose crowns are grown, and whose nests are placed.
fn Scan.crown_margin(self) -> Int { @pace.spare_rows + @locator.rows_in_reach() }

fn Scan.find_tops(edit self) {
  claim if @keeps_all_rows() { succeeds }

  // The search never takes a row of the map for known if it's been dropped, or may yet change.
  claim before Search.tops(search, _, _) { sees_only_settled_rows(search, old @surface) }

  (rows, first_row, settled) = (@surface.frame.rows, @surface.first_row, @surface.settled_rows())
  end_row = if settled == rows { rows } else { settled - @search_margin() }
  if end_row <= @searched_rows or (settled != rows and @keeps_all_rows()) { return }

  search = Search {
    map: @surface.grid,
    window: @window,
    canopy_height: @settings.canopy_height,
    north_limit: if first_row == 0 { none } else { 0 },
    south_limit: if settled == rows { none } else { settled - first_row },
  }

  @tops.append(search.tops(@searched_rows - first_row, end_row - first_row))
  @searched_rows = end_row
}

spec fn sees_only_settled_rows(search: Search, surface: Surface) -> Bool {
  every row in 0..surface.frame.rows {
    if search.is_in_sight(row - surface.first_row) {
      surface.first_row <= row < surface.settled_rows()
    }
  }
}

fn Scan.grow_crowns(edit self, edit strips: Strips) {
  claim if @keeps_all_rows() { succeeds }

  (frame, first_row) = (@surface.frame, @surface.first_row)
  end_row = if @searched_rows == frame.rows { frame.rows } else { @searched_rows - @crown_margin() }

  if end_row <= @grown_rows { return }

  // A plot's rim has to be on the grid, which only has a true border where the map ends.
  canopy = Canopy {
    map: @surface.grid,
    tops: @tops,
    lowest: @settings.canopy_height,
    floor_percent: @settings.crown_floor,
    bounds: Tile { ..Tile.whole(frame), north: min(first_row, 1), south: @tops.size },
    is_whole_map: first_row == 0 and @searched_rows == frame.rows,
    first_row,
  }

  (north, south) = (@grown_rows - first_row, end_row - first_row)
  wants_all = strips.lines.is_empty()
  if not wants_all { strips.cover(end_row) }
  @trees.extend(
    canopy.grow(
      north,
      south,
      @tree_count + 1,
      @pace.tiling,
      tile => wants_all
        or strips.may_reach(tile.west, tile.east, first_row + tile.north, first_row + tile.south),
      (column, row) => wants_all or strips.has(column, first_row + row),
    )
  )

  // A nest's tree may be in any of the rows that are kept.
  first_number = @tree_count + 1 - @tops[canopy.bounds.north..north].sum(tops => tops.size)
  @locator.place_rows(canopy, north, south, first_number, @pace.tiling)

  for tops in @tops[north..south] {
    @tree_count += tops.size
    @tall_count += tops.count(top => top.height >= @settings.tall_height)
  }

  @grown_rows = end_row
}

fn Scan.drop_rows(edit self) {
  first_row = min(@grown_rows - @crown_margin(), @searched_rows - @search_margin())
  count = first_row - @surface.first_row

  // The rows that stay have to be moved, so it isn't worth dropping just a few.
  if 4 * count < @surface.end_row - first_row or @surface.end_row == @backlog.frame.rows { return }
  @tops.remove_range(0, count)
  @surface.drop_before(first_row)
}

// All the map's heights have to have been added.
pub fn Scan.finish(take self) -> Forest {
  require @grown_rows == @backlog.frame.rows

  speck_count = if @settings.fills_specks { @surface.speck_count } else { none }
  (gaps, missing) = (take @surface).finish()
  Forest {
    frame: @backlog.frame,
    tree_count: @tree_count,
    tall_count: @tall_count,
    trees: take @trees,
    nest_places: (take @locator).finish(gaps),
    gaps,
    missing,
    speck_count,
  }
}
