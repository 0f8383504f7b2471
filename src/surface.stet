// The heights that trees are found in, which are smoothed outside the gaps. Smoothing would blur
// the tall trees around a gap into it, so a gap is found in the measured heights, and keeps them.
// That also keeps treetops and crowns out of it.
//
// If specks are filled, that comes before smoothing. Gaps are still found in the measured heights,
// since ground with no data is never called a gap. But a low speck beside a gap keeps its height as
// the gap does, or smoothing could leave it standing there as a tree.
//
// Rows are added in the south and dropped in the north, so the whole map needn't be in memory.
import parallel
import ./backlog { Backlog }
import ./gaps { Band, Gap, Joiner, Run }
import ./grid { Cell, Frame, Grid, Height, Level, no_data }
import ./smooth { smooth_into }
import ./specks { fill_specks }

pub data Rules {
  passes: Size,
  canopy_height: Level,
  min_gap_cells: i128,
  lists_missing: Bool,
  fills_specks: Bool = false,
}

// A cell of the whole map, and the height that it was filled with.
data Speck { cell: Cell, height: Height }

// `grid` holds the map's rows from `first_row` up to `end_row`, and has spare heights after those.
pub type Surface {
  pub readonly frame: Frame,
  rules: Rules,
  joiner: Joiner,
  pub readonly grid: Grid,
  pub readonly first_row: Int = 0,
  pub readonly end_row: Int = 0,
  pub readonly speck_count: Int = 0,
  missing: List<Run> = [],
  low_specks: List<Speck> = [],  // These are in the rows that aren't settled, in reading order.
  gap_runs: List<Run> = [],      // These may have specks beside them that are still smoothed.
}

pub fn Surface.new(frame: Frame, rules: Rules) -> Surface {
  joiner = Joiner(frame.stride(), rules.min_gap_cells)
  Surface { frame, rules, joiner, grid: Grid { frame, heights: [] } }
}

// How many measured rows a row depends on, to its north and to its south.
pub fn Surface.halo(self) -> Int { max(@rules.passes + Int(@rules.fills_specks), 1) }

// Adds the rows up to `end_row`. A core takes `band_rows` of them at once.
pub fn Surface.extend(edit self, backlog: Backlog, end_row: Int, band_rows: Size) {
  (frame, rules, halo, stride) = (@frame, @rules, @halo(), @frame.stride())
  (old_end, offset) = (@end_row, @first_row * stride)
  @make_room(end_row)

  bands = (end_row - old_end).ceil_div(band_rows)
  bounds =
    List.filled_by(bands + 1, n => frame.cell(-1, min(old_end + n * band_rows, end_row)) - offset)
  found = parallel.map_parts(edit @grid.heights, bounds, (number, edit out) => {
    north = old_end + number * band_rows
    south = north + out.size / stride
    first = max(north - halo, 0)
    grid = backlog.grid(first, min(south + halo, frame.rows))
    band = Band { grid, north: north - first, south: south - first, offset: first * stride }
    specks = smooth_band(band, rules, edit out)
    runs = band.low_runs(rules.canopy_height)
    var gap_runs = List<Run>()
    patches = band.patches(runs.open, rules.min_gap_cells, (run, heights) => {
      out[run.start - frame.cell(-1, north)..][..heights.size].copy_from(heights)
      if rules.fills_specks { gap_runs.push(run) }
    })

    missing = if rules.lists_missing { without(take runs.missing, specks) } else { [] }
    (patches, missing, specks, gap_runs)
  })

  for (patches, missing, specks, gap_runs) in take found {
    @missing.extend(missing)
    @speck_count += specks.size
    @low_specks.extend(specks.filter(speck => speck.height < rules.canopy_height))
    @gap_runs.extend(gap_runs)
    @joiner.add(patches, (run, heights) => {
      @grid.heights[run.start - offset..run.end - offset].copy_from(heights)
      if rules.fills_specks { @gap_runs.push(run) }
    })
  }

  @restore_low_specks()
}

// Undoes the smoothing of each low speck that shares a side with one of `gap_runs`.
fn Surface.restore_low_specks(edit self) {
  stride = @frame.stride()
  for run in @gap_runs {
    for (step, beyond) in [(-stride, 0), (0, 1), (stride, 0)] {
      (start, end) = (run.start + step - beyond, run.end + step + beyond)
      for speck in @low_specks[@low_specks.partition_point(speck => speck.cell < start)..] {
        if speck.cell >= end { break }
        @grid.heights[speck.cell - @first_row * stride] = speck.height
      }
    }
  }

  // The specks to the south of the last row haven't been found yet.
  (last_row, unsettled) = (@frame.cell(0, @end_row - 1), @frame.cell(0, @settled_rows()))
  @gap_runs.retain(run => run.start >= last_row)
  @low_specks.remove_range(0, @low_specks.partition_point(speck => speck.cell < unsettled))
}

// Fills `out` with the band's smoothed rows, and returns the specks that were filled in them.
fn smooth_band(band: Band, rules: Rules, edit out: [Height]) -> List<Speck> {
  if not rules.fills_specks {
    smooth_into(band.grid, rules.passes, band.north, edit out)
    return []
  }

  filled = fill_specks(band.grid)
  smooth_into(filled.grid, rules.passes, band.north, edit out)
  (start, end) = (band.grid.frame.cell(0, band.north), band.grid.frame.cell(0, band.south))
  filled.specks.filter(cell => start <= cell < end).map(cell => {
    Speck { cell: cell + band.offset, height: filled.grid.heights[cell] }
  })
}

// Cuts the specks out of the runs that have them. Both are in reading order.
fn without(take runs: List<Run>, specks: [Speck]) -> List<Run> {
  if specks.is_empty() { return runs }

  var rest = List<Run>(), next = 0
  for run in runs {
    var start = run.start
    while specks.get(next) is some(speck) and speck.cell < run.end {
      if start < speck.cell { rest.push(Run { start, end: speck.cell }) }
      start = speck.cell + 1
      next += 1
    }

    if start < run.end { rest.push(Run { start, end: run.end }) }
  }

  rest
}

fn Surface.make_room(edit self, end_row: Int) {
  @end_row = end_row
  @grid.frame = Frame { ..@frame, rows: end_row - @first_row }
  (size, stride) = (@grid.frame.padded_size(), @frame.stride())
  @grid.heights.grow_to(size, 0)
  @grid.heights[..stride].fill(no_data)
  @grid.heights[size - stride..size].fill(no_data)
}

// The rows before this one won't change.
pub fn Surface.settled_rows(self) -> Int {
  if @end_row == @frame.rows { return @end_row }

  // A gap that's found later may have a low speck just north of it.
  row = if @joiner.first_in_doubt() is some(cell) { @frame.row_of(cell) } else { @end_row }
  if @rules.fills_specks { max(row - 1, 0) } else { row }
}

// Drops the rows before `first_row`, which have to be settled.
pub fn Surface.drop_before(edit self, first_row: Int) {
  shift = (first_row - @first_row) * @frame.stride()
  if shift <= 0 { return }

  @first_row = first_row
  @grid.frame = Frame { ..@frame, rows: @end_row - first_row }
  end = @grid.frame.padded_size()
  for at in @frame.stride()..end by shift {
    size = min(shift, end - at)
    @grid.heights[at..].edit_split(shift, (edit to, edit from) => {
      to[..size].parallel_chunks(1 << 16, (start, edit chunk) => {
        chunk.copy_from(from[start..start + chunk.size])
      })
    })
  }
}

// Returns the gaps, and the runs of missing data if the rules list them.
pub fn Surface.finish(take self) -> (List<Gap>, List<Run>) {
  ((take @joiner).finish(), take @missing)
}
