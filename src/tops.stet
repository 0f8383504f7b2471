// Turns peaks into treetops, so that a flat top counts as one tree.
//
// A flat is all the cells of one height that touch, at a side or a corner. A flat that has any
// peaks gets one treetop: the peak that's nearest its middle, or the first of those that tie.
import ./grid { Cell, Frame, Grid, Level }
import ./peaks { find_peaks }
import ./window { Window }

type Mark = unmarked | peak | visited

pub data Top { column: Int, height: Level }

// Returns each row's treetops, from west to east.
pub fn find_tops(map: Grid, window: Window, canopy_height: Level) -> List<List<Top>> {
  steps = map.frame.neighbor_steps()
  var tops = List<Cell>(), flat_peaks = List<Cell>()
  for peak in find_peaks(map, window, canopy_height) {
    is_flat = steps.any(step => map.heights[peak + step] == map.heights[peak])
    if is_flat { flat_peaks.push(peak) } else { tops.push(peak) }
  }

  var marks = List.filled(map.heights.size, Mark.unmarked)
  for peak in flat_peaks { marks[peak] = :peak }
  for peak in flat_peaks {
    if marks[peak] is :peak { tops.push(top_of_flat(map, peak, edit marks)) }
  }

  var by_row = List.filled(map.frame.rows, List<Top>())
  for cell in tops.sorted() {
    (column, row) = map.frame.place_of(cell)
    by_row[row].push(Top { column, height: map.heights[cell] })
  }

  by_row
}

// Visits the whole flat that has `first_peak`, and returns its treetop.
fn top_of_flat(map: Grid, first_peak: Cell, edit marks: [Mark]) -> Cell {
  var flat_peaks = [first_peak].list(), waiting = Deque<Cell>(), middle = Middle {}
  waiting.push_back(first_peak)
  marks[first_peak] = :visited
  while waiting.pop_front() is some(cell) {
    middle.add(map.frame, cell)
    for step in map.frame.neighbor_steps() {
      next = cell + step
      if map.heights[next] != map.heights[cell] or marks[next] is :visited { continue }
      if marks[next] is :peak { flat_peaks.push(next) }
      marks[next] = :visited
      waiting.push_back(next)
    }
  }

  flat_peaks.min_by(peak => (middle.remoteness(map.frame, peak), peak))
    else panic("the flat has its first peak")
}

// The mean position of some cells. It's kept as sums, so that ties are exact.
type Middle { count: i128 = 0, column_sum: i128 = 0, row_sum: i128 = 0 }

fn Middle.add(edit self, frame: Frame, cell: Cell) {
  @count += 1
  @column_sum += frame.column_of(cell)
  @row_sum += frame.row_of(cell)
}

// The square of the cell's distance from the middle, in units of 1 / count of a cell.
fn Middle.remoteness(self, frame: Frame, cell: Cell) -> i128 {
  east = @count * frame.column_of(cell) - @column_sum
  south = @count * frame.row_of(cell) - @row_sum
  east * east + south * south
}
