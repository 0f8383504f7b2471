// A speck that's filled lower than the canopy, and shares a side with a gap, keeps that height
// through smoothing, as the gap does. Otherwise smoothing could leave it standing there as a tree.
//
// The speck and the gap may be found in different bands, in either order. So each waits here for as
// long as the other could still turn up, and the speck's smoothing is undone afterward.
import ./gaps { Run }
import ./grid { Cell, Frame, Height, Level }
import ./specks { Speck }

// `specks` are in reading order.
pub type LowSpecks { specks: List<Speck> = [], gap_runs: List<Run> = [] }

pub fn LowSpecks.new(specks: [Speck], canopy_height: Level) -> LowSpecks {
  LowSpecks { specks: specks.filter(speck => speck.height < canopy_height) }
}

pub fn LowSpecks.add_gap_run(edit self, run: Run) { @gap_runs.push(run) }

// Adds what was found in the next band to the south.
pub fn LowSpecks.append(edit self, take band: LowSpecks) {
  @specks.append(take band.specks)
  @gap_runs.append(take band.gap_runs)
}

// Gives its own height back to each speck that's beside a gap's run. `smoothed` has the map's cells
// from `offset` on.
pub fn LowSpecks.restore(self, frame: Frame, edit smoothed: [Height], offset: Cell) {
  stride = frame.stride()
  for run in @gap_runs {
    for (step, beyond) in [(-stride, 0), (0, 1), (stride, 0)] {
      (start, end) = (run.start + step - beyond, run.end + step + beyond)
      for speck in @specks[@count_before(start)..] {
        if speck.cell >= end { break }
        smoothed[speck.cell - offset] = speck.height
      }
    }
  }
}

// No speck before this row will be restored, if the gaps are all known before `row_in_doubt`. A gap
// that's found later may have one just north of it.
pub fn first_unsettled_row(row_in_doubt: Int) -> Int { max(row_in_doubt - 1, 0) }

// Keeps only the specks that may yet have a gap beside them, and the runs that may yet have a speck
// to their south. The specks are all known before `end_row`.
pub fn LowSpecks.drop_settled(edit self, frame: Frame, row_in_doubt: Int, end_row: Int) {
  @specks.remove_range(0, @count_before(frame.cell(0, first_unsettled_row(row_in_doubt))))
  last_row = frame.cell(0, end_row - 1)
  @gap_runs.retain(run => run.start >= last_row)
}

fn LowSpecks.count_before(self, cell: Cell) -> Size {
  @specks.partition_point(speck => speck.cell < cell)
}
