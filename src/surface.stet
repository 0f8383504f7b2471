// The heights that trees are found in, which are smoothed outside the gaps. Smoothing would blur
// the tall trees around a gap into it, so a gap is found in the measured heights, and keeps them.
// That also keeps treetops and crowns out of it.
//
// If specks are filled, that comes before smoothing. Gaps are still found in the measured heights,
// since ground with no data is never called a gap. low_specks.stet has the rule for a speck that's
// beside one.
//
// Rows are added in the south and dropped in the north, so the whole map needn't be in memory.
import parallel
import ./backlog { Backlog }
import ./gaps { Band, Gap, Joiner, Patches, Run }
import ./grid { Cell, Frame, Grid, Height, Level, no_data }
import ./low_specks { LowSpecks, first_unsettled_row }
import ./smooth { smooth_into }
import ./specks { Speck, fill_band, without_specks }

pub data Rules {
  passes: Size,
  canopy_height: Level,
  min_gap_cells: i128,
  lists_missing: Bool,
  fills_specks: Bool = false,
}

fn Rules.low_specks(self, specks: [Speck]) -> LowSpecks? {
  if @fills_specks { LowSpecks(specks, @canopy_height) } else { none }
}

// `grid` holds the map's rows from `first_row` up to `end_row`, and has spare heights after those.
pub type Surface {
  pub readonly frame: Frame,
  rules: Rules,
  joiner: Joiner,
  pub readonly grid: Grid,
  pub readonly first_row: Int = 0,
  pub readonly end_row: Int = 0,
  pub readonly speck_count: Int = 0,
  missing: List<Run> = [],
  low_specks: LowSpecks?,  // This is none unless specks are filled.
}

pub fn Surface.new(frame: Frame, rules: Rules) -> Surface {
  joiner = Joiner(frame.stride(), rules.min_gap_cells)
  low_specks = rules.low_specks([])
  Surface { frame, rules, joiner, grid: Grid { frame, heights: [] }, low_specks }
}

// How many measured rows a row depends on, to its north and to its south.
pub fn Surface.halo(self) -> Int { max(@rules.passes + Int(@rules.fills_specks), 1) }

// Adds the rows up to `end_row`. A core takes `band_rows` of them at once.
pub fn Surface.extend(edit self, backlog: Backlog, end_row: Int, band_rows: Size) {
  (frame, rules, halo, old_end) = (@frame, @rules, @halo(), @end_row)
  @make_room(end_row)

  bands = (end_row - old_end).ceil_div(band_rows)
  rows = List.filled_by(bands + 1, n => min(old_end + n * band_rows, end_row))
  bounds = rows.map(row => frame.cell(-1, row) - @offset())
  by_band = parallel.map_parts(edit @grid.heights, bounds, (n, edit out) => {
    make_band(band_of(backlog, rows[n], rows[n + 1], halo), rules, edit out)
  })

  for findings in take by_band { @join(findings) }

  (offset, row_in_doubt) = (@offset(), @row_in_doubt())
  if edit @low_specks is some(low_specks) {
    low_specks.restore(frame, edit @grid.heights, offset)
    low_specks.drop_settled(frame, row_in_doubt, end_row)
  }
}

// Adding this to a cell of the grid gives that of the whole map.
fn Surface.offset(self) -> Cell { @first_row * @frame.stride() }

// The measured rows `north..south`, with up to `halo` more on each side.
fn band_of(backlog: Backlog, north: Int, south: Int, halo: Int) -> Band {
  first = max(north - halo, 0)
  grid = backlog.grid(first, min(south + halo, backlog.frame.rows))
  Band { grid, north: north - first, south: south - first, offset: first * grid.frame.stride() }
}

// What a core found in its band.
data Findings { patches: Patches, missing: List<Run>, speck_count: Int, low_specks: LowSpecks? }

// Fills `out` with the band's rows of the surface, as far as the band alone can tell.
fn make_band(band: Band, rules: Rules, edit out: [Height]) -> Findings {
  specks = smooth_band(band, rules, edit out)
  runs = band.low_runs(rules.canopy_height)
  offset = band.grid.frame.cell(-1, band.north) + band.offset
  var low_specks = rules.low_specks(specks)
  patches = band.patches(runs.open, rules.min_gap_cells, (run, measured) => {
    restore_gap(run, measured, edit out, offset, edit low_specks)
  })

  missing = if rules.lists_missing { without_specks(take runs.missing, specks) } else { [] }
  Findings { patches, missing, speck_count: specks.size, low_specks }
}

// Fills `out` with the band's smoothed rows, and returns the specks that were filled in them.
fn smooth_band(band: Band, rules: Rules, edit out: [Height]) -> List<Speck> {
  if not rules.fills_specks {
    smooth_into(band.grid, rules.passes, band.north, edit out)
    return []
  }

  (filled, specks) = fill_band(band)
  smooth_into(filled, rules.passes, band.north, edit out)
  specks
}

// Takes the bands from north to south. A patch may only be a gap once it's joined to the next.
fn Surface.join(edit self, take band: Findings) {
  @missing.append(take band.missing)
  @speck_count += band.speck_count
  if edit @low_specks is some(all) and take band.low_specks is some(more) { all.append(more) }

  offset = @offset()
  @joiner.add(take band.patches, (run, measured) => {
    restore_gap(run, measured, edit @grid.heights, offset, edit @low_specks)
  })
}

// Undoes the smoothing of a run that's now known to be in a gap. `smoothed` has the map's cells
// from `offset` on.
inline fn restore_gap(
  run: Run,
  measured: [Height],
  edit smoothed: [Height],
  offset: Cell,
  edit low_specks: LowSpecks?,
) {
  smoothed[run.start - offset..run.end - offset].copy_from(measured)
  if edit low_specks is some(waiting) { waiting.add_gap_run(run) }
}

fn Surface.make_room(edit self, end_row: Int) {
  @end_row = end_row
  @grid.frame = Frame { ..@frame, rows: end_row - @first_row }
  (size, stride) = (@grid.frame.padded_size(), @frame.stride())
  @grid.heights.grow_to(size, 0)
  @grid.heights[..stride].fill(no_data)
  @grid.heights[size - stride..size].fill(no_data)
}

// The rows before this one won't change.
pub fn Surface.settled_rows(self) -> Int {
  if @end_row == @frame.rows { return @end_row }
  if @rules.fills_specks { first_unsettled_row(@row_in_doubt()) } else { @row_in_doubt() }
}

// The first row in which a gap may yet be found.
fn Surface.row_in_doubt(self) -> Int {
  if @joiner.first_in_doubt() is some(cell) { @frame.row_of(cell) } else { @end_row }
}

// Drops the rows before `first_row`, which have to be settled.
pub fn Surface.drop_before(edit self, first_row: Int) {
  shift = (first_row - @first_row) * @frame.stride()
  if shift <= 0 { return }

  @first_row = first_row
  @grid.frame = Frame { ..@frame, rows: @end_row - first_row }
  end = @grid.frame.padded_size()
  for at in @frame.stride()..end by shift {
    size = min(shift, end - at)
    @grid.heights[at..].edit_split(shift, (edit to, edit from) => {
      to[..size].parallel_chunks(1 << 16, (start, edit chunk) => {
        chunk.copy_from(from[start..start + chunk.size])
      })
    })
  }
}

// Returns the gaps, and the runs of missing data if the rules list them.
pub fn Surface.finish(take self) -> (List<Gap>, List<Run>) {
  ((take @joiner).finish(), take @missing)
}
