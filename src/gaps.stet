// Finds the canopy gaps. A cell is open if it has data and is lower than the canopy, and a gap is
// open cells that are joined by their sides.
//
// The cores find the patches of open cells in separate bands of rows, and a `Joiner` then joins
// those that cross from one band to the next.
import graph { UnionFind }
import masks
import cpu/simd512
import ./grid { Cell, Grid, Height, Level, no_data }
import ./sliding

// The cells `start..end`, which are all in one row.
pub data Run { start: Cell, end: Cell }

pub data Gap {
  runs: List<Run> = [],  // These are in reading order, and no two in a row touch.
  cell_count: Int = 0,
  is_at_edge: Bool = false,  // It touches the map's edge or missing data, so it may be larger.
}

// The middle of the gap's first widest run. Unlike the gap's mean position, it's always in the gap.
pub fn Gap.marker(self) -> Cell {
  widest = @runs.min_by(run => run.start - run.end) else panic("a gap has a cell")
  (widest.start + widest.end - 1) / 2
}

// Some rows of the measured heights, with at least one more on each side unless the map ends there.
// Adding `offset` to a cell of the grid gives that of the whole map.
pub data Band { grid: Grid, north: Int, south: Int, offset: Int }

fn Band.heights(self, run: Run) -> [Height] {
  @grid.heights[run.start - @offset..run.end - @offset]
}

// Open cells that may go on in another band. Until they're known to be enough for a gap, `heights`
// has their measured heights.
data Patch { gap: Gap, first_cell: Cell, heights: List<Height> = [] }

data Contact { run: Run, patch: Int }

// The gaps that are all inside a band, and the patches that reach its first or last row.
pub type Patches {
  gaps: List<Gap> = [],
  patches: List<Patch> = [],
  north: List<Contact> = [],
  south: List<Contact> = [],
}

// Groups the band's open runs. Gives `keep` each that's now known to be in a gap of at least
// `min_cells`, with its heights.
pub fn Band.patches(self, runs: [Run], min_cells: i128, keep: fn(Run, [Height])) -> Patches {
  frame = @grid.frame
  (second_row, last_row) =
    (frame.cell(0, @north + 1) + @offset, frame.cell(0, @south - 1) + @offset)
  groups = group_runs(runs, frame.stride(), run => run.start < second_row or run.start >= last_row)

  // Most groups are pits, which get no patch.
  var found = Patches {}, all = List<Patch>(), patch_of_run = List.filled(runs.size, 0)
  for index, run in runs {
    group = groups[groups[index].first_run]
    if group.cell_count < min_cells and not group.may_go_on { continue }
    if group.first_run == index {
      patch_of_run[index] = all.size
      all.push(Patch { gap: Gap { cell_count: group.cell_count }, first_cell: run.start })
      all[all.size - 1].gap.runs.reserve_exact(group.run_count)
    }

    edit patch = all[patch_of_run[group.first_run]]
    patch.gap.runs.push(run)
    patch.gap.is_at_edge = patch.gap.is_at_edge or @touches_no_data(run)
    if group.cell_count < min_cells {
      patch.heights.extend(@heights(run))
    } else {
      keep(run, @heights(run))
    }
  }

  for patch in take all {
    var may_go_on = false
    for run in patch.gap.runs {
      contact = Contact { run, patch: found.patches.size }
      if run.start < second_row { found.north.push(contact) }
      if run.start >= last_row { found.south.push(contact) }
      may_go_on = may_go_on or run.start < second_row or run.start >= last_row
    }

    if may_go_on { found.patches.push(patch) } else { found.gaps.push(take patch.gap) }
  }

  found.north.sort_by(contact => contact.run.start)
  found.south.sort_by(contact => contact.run.start)
  found
}

// Each run has one, but only a group's first run has its totals.
data Group { first_run: Int, run_count: Int = 0, cell_count: Int = 0, may_go_on: Bool = false }

fn group_runs(runs: [Run], stride: Int, may_go_on: fn(Run) -> Bool) -> List<Group> {
  var sets = UnionFind()
  each_touching(runs, runs, stride, (north, south) => { _ = sets.union(north, south) })

  // A set's root is its first run.
  var groups = List.filled_by(runs.size, index => Group { first_run: sets.find(index) })
  for index, run in runs {
    edit group = groups[groups[index].first_run]
    group.run_count += 1
    group.cell_count += run.end - run.start
    group.may_go_on = group.may_go_on or may_go_on(run)
  }

  groups
}

// Visits each pair in which a run of `northern` is directly north of one of `southern`.
inline fn each_touching(northern: [Run], southern: [Run], stride: Int, visit: fn(Int, Int)) {
  var first = 0
  for south, run in southern {
    while first < northern.size and northern[first].end <= run.start - stride { first += 1 }
    for north in first..northern.size {
      if northern[north].start >= run.end - stride { break }
      visit(north, south)
    }
  }
}

// The runs of open cells, and those of cells with no data, each in reading order.
pub data LowRuns { open: List<Run>, missing: List<Run> }

pub simd fn Band.low_runs(self, canopy_height: Level) -> LowRuns {
  simd512.enable()
  var open = RunList {}, missing = RunList {}
  canopy = i16(canopy_height)
  for row in @north..@south {
    (heights, first) = (@grid.row(row), @grid.frame.cell(0, row) + @offset)
    var at: Size = 0
    while at + 64 <= heights.size {
      low = masks.bitmask_x64(k => heights[at + k] < canopy)
      if (low | open.is_in_run | missing.is_in_run) != 0 {
        holes = masks.bitmask_x64(k => heights[at + k] == no_data)
        open.add(first + at, low & ~holes)
        missing.add(first + at, holes)
      }

      at += 64
    }

    // Fewer than 64 cells are left, so this ends any run.
    var low: u64 = 0, holes: u64 = 0
    for k, height in heights[at..] {
      low |= u64(height < canopy) << k
      holes |= u64(height == no_data) << k
    }

    open.add(first + at, low & ~holes)
    missing.add(first + at, holes)
  }

  LowRuns { open: take open.runs, missing: take missing.runs }
}

// `is_in_run` is 1 if the last cell was in a run, which then began at `start`.
type RunList { runs: List<Run> = [], is_in_run: u64 = 0, start: Cell = 0 }

// Adds the 64 cells from `first` on, given a bit for each that's in a run.
inline fn RunList.add(edit self, first: Cell, inside: u64) {
  var changes = inside ^ ((inside <<% 1) | @is_in_run)
  while changes != 0 {
    cell = first + masks.first_set_bit(changes)
    if @is_in_run == 1 { @runs.push(Run { start: @start, end: cell }) }
    (@is_in_run, @start) = (@is_in_run ^ 1, cell)
    changes = masks.clear_first_set_bit(changes)
  }
}

simd fn Band.touches_no_data(self, run: Run) -> Bool {
  stride = @grid.frame.stride()
  for step in [-stride, 0, stride] {
    (start, end) = (run.start - @offset + step - 1, run.end - @offset + step + 1)
    if sliding.has_no_data(@grid.heights, start, end) { return true }
  }

  false
}

// Takes the bands from north to south. `open` has the patches that reach the last band's last row.
pub type Joiner {
  stride: Int,
  min_cells: i128,
  gaps: List<Gap> = [],
  open: List<Patch> = [],
  contacts: List<Contact> = [],
}

pub fn Joiner.new(stride: Int, min_cells: i128) -> Joiner { Joiner { stride, min_cells } }

// Gives `keep` each run that's only now known to be in a gap, with its heights.
pub fn Joiner.add(edit self, take band: Patches, keep: fn(Run, [Height])) {
  @gaps.append(take band.gaps)
  var patches = @open.take(), sets = UnionFind()
  old_count = patches.size
  patches.append(take band.patches)
  each_touching(
    @contacts.map(at => at.run),
    band.north.map(at => at.run),
    @stride,
    (north, south) => {
      _ = sets.union(@contacts[north].patch, old_count + band.north[south].patch)
    },
  )

  // A set's root is its first patch.
  var joined = List<Patch>(), places = List<Int>(), index = 0
  for patch in take patches {
    root = sets.find(index)
    places.push(if root == index { joined.size } else { places[root] })
    if root == index {
      joined.push(patch)
    } else {
      joined[places[root]].absorb(patch, @min_cells, keep)
    }

    index += 1
  }

  var is_open = List.filled(joined.size, false), open_places = List<Int>()
  for contact in band.south { is_open[places[old_count + contact.patch]] = true }
  for patch in take joined {
    open_places.push(@open.size)
    if is_open[open_places.size - 1] { @open.push(patch) } else { @close(patch) }
  }

  @contacts =
    band.south.map(at => Contact { ..at, patch: open_places[places[old_count + at.patch]] })
}

fn Patch.absorb(edit self, take other: Patch, min_cells: i128, keep: fn(Run, [Height])) {
  // A clearing may grow in every band, so the shorter list is the one that's copied.
  if @gap.runs.size < other.gap.runs.size { swap(edit self, edit other) }
  @gap.cell_count += other.gap.cell_count
  if @gap.cell_count >= min_cells {
    @give_heights(keep)
    other.give_heights(keep)
  }

  @gap.is_at_edge = @gap.is_at_edge or other.gap.is_at_edge
  @first_cell = min(@first_cell, other.first_cell)
  @gap.runs.extend(other.gap.runs)
  @heights.extend(other.heights)
}

fn Patch.give_heights(edit self, keep: fn(Run, [Height])) {
  if @heights.is_empty() { return }

  var at = 0
  for run in @gap.runs {
    keep(run, @heights[at..at + run.end - run.start])
    at += run.end - run.start
  }

  @heights = []
}

fn Joiner.close(edit self, take patch: Patch) {
  if patch.gap.cell_count >= @min_cells { @gaps.push(take patch.gap) }
}

// The first cell that may yet turn out to be in a gap.
pub fn Joiner.first_in_doubt(self) -> Cell? {
  @open.filter_map(patch => if patch.heights.is_empty() { none } else { patch.first_cell }).min()
}

// Returns the gaps in the reading order of their first cells.
pub fn Joiner.finish(take self) -> List<Gap> {
  for patch in take @open.take() { @close(patch) }
  @gaps.parallel_each((_, edit gap) => {
    if not gap.runs.is_sorted_by(run => run.start) { gap.runs.sort_by(run => run.start) }
  })

  @gaps.sort_by_int(gap => gap.runs[0].start)
  take @gaps
}
