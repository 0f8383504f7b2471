// The heights that trees are found in, which are smoothed outside the gaps. Smoothing would blur
// the tall trees around a gap into it, so a gap is found in the measured heights, and keeps them.
// That also keeps treetops and crowns out of it.
//
// If specks are filled, that comes before smoothing. Gaps are still found in the measured heights,
// since ground with no data is never called a gap.
//
// Rows are added in the south and dropped in the north, so the whole map needn't be in memory.
import parallel
import ./backlog { Backlog }
import ./gaps { Band, Gap, Joiner, Run }
import ./grid { Cell, Frame, Grid, Height, Level, no_data }
import ./smooth { smooth_into }
import ./specks { fill_specks }

pub data Rules {
  passes: Size,
  canopy_height: Level,
  min_gap_cells: i128,
  lists_missing: Bool,
  fills_specks: Bool = false,
}

// `grid` holds the map's rows from `first_row` up to `end_row`, and has spare heights after those.
pub type Surface {
  pub readonly frame: Frame,
  rules: Rules,
  joiner: Joiner,
  pub readonly grid: Grid,
  pub readonly first_row: Int = 0,
  pub readonly end_row: Int = 0,
  pub readonly speck_count: Int = 0,
  missing: List<Run> = [],
}

pub fn Surface.new(frame: Frame, rules: Rules) -> Surface {
  joiner = Joiner(frame.stride(), rules.min_gap_cells)
  Surface { frame, rules, joiner, grid: Grid { frame, heights: [] } }
}

// How many measured rows a row depends on, to its north and to its south.
pub fn Surface.halo(self) -> Int { max(@rules.passes + Int(@rules.fills_specks), 1) }

// Adds the rows up to `end_row`. A core takes `band_rows` of them at once.
pub fn Surface.extend(edit self, backlog: Backlog, end_row: Int, band_rows: Size) {
  (frame, rules, halo, stride) = (@frame, @rules, @halo(), @frame.stride())
  (old_end, offset) = (@end_row, @first_row * stride)
  @make_room(end_row)

  bands = (end_row - old_end).ceil_div(band_rows)
  bounds =
    List.filled_by(bands + 1, n => frame.cell(-1, min(old_end + n * band_rows, end_row)) - offset)
  found = parallel.map_parts(edit @grid.heights, bounds, (number, edit out) => {
    north = old_end + number * band_rows
    south = north + out.size / stride
    first = max(north - halo, 0)
    grid = backlog.grid(first, min(south + halo, frame.rows))
    band = Band { grid, north: north - first, south: south - first, offset: first * stride }
    specks = smooth_band(band, rules, edit out)
    runs = band.low_runs(rules.canopy_height)
    patches = band.patches(runs.open, rules.min_gap_cells, (run, heights) => {
      out[run.start - frame.cell(-1, north)..][..heights.size].copy_from(heights)
    })

    (patches, if rules.lists_missing { without(take runs.missing, specks) } else { [] }, specks)
  })

  for (patches, missing, specks) in take found {
    @missing.extend(missing)
    @speck_count += specks.size
    @joiner.add(patches, (run, heights) => {
      @grid.heights[run.start - offset..run.end - offset].copy_from(heights)
    })
  }
}

// Fills `out` with the band's smoothed rows. Returns the specks that were filled in those rows, as
// cells of the whole map.
fn smooth_band(band: Band, rules: Rules, edit out: [Height]) -> List<Cell> {
  if not rules.fills_specks {
    smooth_into(band.grid, rules.passes, band.north, edit out)
    return []
  }

  filled = fill_specks(band.grid)
  smooth_into(filled.grid, rules.passes, band.north, edit out)
  (start, end) = (band.grid.frame.cell(0, band.north), band.grid.frame.cell(0, band.south))
  filled.specks.filter(cell => start <= cell < end).map(cell => cell + band.offset)
}

// Cuts the cells out of the runs that have them. Both are in reading order.
fn without(take runs: List<Run>, cells: [Cell]) -> List<Run> {
  if cells.is_empty() { return runs }

  var rest = List<Run>(), next = 0
  for run in runs {
    var start = run.start
    while next < cells.size and cells[next] < run.end {
      if start < cells[next] { rest.push(Run { start, end: cells[next] }) }
      start = cells[next] + 1
      next += 1
    }

    if start < run.end { rest.push(Run { start, end: run.end }) }
  }

  rest
}

fn Surface.make_room(edit self, end_row: Int) {
  @end_row = end_row
  @grid.frame = Frame { ..@frame, rows: end_row - @first_row }
  (size, stride) = (@grid.frame.padded_size(), @frame.stride())
  @grid.heights.grow_to(size, 0)
  @grid.heights[..stride].fill(no_data)
  @grid.heights[size - stride..size].fill(no_data)
}

// The rows before this one won't change.
pub fn Surface.settled_rows(self) -> Int {
  if @end_row < @frame.rows and @joiner.first_in_doubt() is some(cell) {
    @frame.row_of(cell)
  } else {
    @end_row
  }
}

// Drops the rows before `first_row`, which have to be settled.
pub fn Surface.drop_before(edit self, first_row: Int) {
  shift = (first_row - @first_row) * @frame.stride()
  if shift <= 0 { return }

  @first_row = first_row
  @grid.frame = Frame { ..@frame, rows: @end_row - first_row }
  end = @grid.frame.padded_size()
  for at in @frame.stride()..end by shift {
    size = min(shift, end - at)
    @grid.heights[at..].edit_split(shift, (edit to, edit from) => {
      to[..size].parallel_chunks(1 << 16, (start, edit chunk) => {
        chunk.copy_from(from[start..start + chunk.size])
      })
    })
  }
}

// Returns the gaps, and the runs of missing data if the rules list them.
pub fn Surface.finish(take self) -> (List<Gap>, List<Run>) {
  ((take @joiner).finish(), take @missing)
}
