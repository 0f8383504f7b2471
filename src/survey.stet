// Lists the trees and gaps near each survey line. A cell is near a line if its center is.
import parallel
import ./forest { Forest }
import ./gaps { Run }
import ./grid { Cell, Frame, Point, no_data }
import ./lines { Leg, Line, Position }

// `tree` and `gap` are positions in the forest's lists.
pub data NearTree { tree: Int, position: Position }

// `from` and `to` are how far along the line the gap's near cells begin and end.
pub data NearGap { gap: Int, nearest: Position, from: F64, to: F64 }

// The trees and the gaps are each in walking order. The last two fields say where the map can't
// tell what's near the line, so that nobody takes an unmapped stretch for an empty one.
pub data Survey {
  line: Line,
  trees: List<NearTree>,
  gaps: List<NearGap>,
  runs_off_map: Bool,
  missing_cells: Int,
}

// Says why the survey may have missed something.
pub fn Survey.warnings(self, frame: Frame) -> List<Text> {
  var warnings = List<Text>()
  if @runs_off_map {
    warnings.push("the strip along this line isn't all on the map")
  }

  if @missing_cells > 0 {
    warnings.push(
      "the map has no data for {frame.area(@missing_cells).to_fixed(2)} m² near this line"
    )
  }

  warnings
}

data GapRun { run: Run, gap: Int }

// Surveys a strip that reaches `distance` meters from each line.
pub fn survey_lines(forest: Forest, lines: [Line], distance: F64) -> List<Survey> {
  var gap_runs = List<GapRun>()
  for index, gap in forest.gaps {
    for run in gap.runs { gap_runs.push(GapRun { run, gap: index }) }
  }

  gap_runs.sort_by_int(each_run => each_run.run.start)
  parallel.map(lines, line => survey_line(forest, gap_runs, line, distance))
}

// Keeps the nearest position of each thing that's in the strip. If legs tie, the first one wins.
type Sightings<K: Key + Copy> { distance: F64, nearest: Map<K, Position> = Map() }

fn Sightings.note(edit self, take key: K, position: Position) {
  if position.offset > @distance { return }
  edit best = @nearest.get_or_insert(key, position)
  if position.offset < best.offset { best = position }
}

fn survey_line(forest: Forest, gap_runs: [GapRun], line: Line, distance: F64) -> Survey {
  frame = forest.surface.frame
  var trees = Sightings<Int> { distance }, gap_cells = Sightings<(Int, Cell)> { distance }
  var missing = Sightings<Cell> { distance }
  for leg in line.legs {
    each_span_near(frame, leg, distance, span => {
      for tree in forest.trees.partition_point(tree => tree.top < span.start)..forest.trees.size {
        top = forest.trees[tree].top
        if top >= span.end { break }
        trees.note(tree, leg.position_of(frame.center(top)))
      }

      for found in gap_runs[gap_runs.partition_point(found => found.run.end <= span.start)..] {
        if found.run.start >= span.end { break }
        for cell in max(found.run.start, span.start)..min(found.run.end, span.end) {
          gap_cells.note((found.gap, cell), leg.position_of(frame.center(cell)))
        }
      }

      for cell in span.start..span.end {
        if forest.surface.heights[cell] == no_data {
          missing.note(cell, leg.position_of(frame.center(cell)))
        }
      }
    })
  }

  near_trees = trees.nearest.map((tree, position) => NearTree { tree, position })
  Survey {
    line,
    trees: near_trees.sorted_by(near => (near.position.along, near.tree)),
    gaps: gather_gaps(gap_cells.nearest).sorted_by(near => (near.from, near.gap)),
    runs_off_map: line.legs.any(
      leg => not (is_inside(frame, leg.start, distance) and is_inside(frame, leg.end, distance))
    ),
    missing_cells: missing.nearest.size,
  }
}

fn gather_gaps(cells: Map<(Int, Cell), Position>) -> List<NearGap> {
  var gaps = Map<Int, NearGap>()
  for (gap, _), position in cells {
    along = position.along
    edit near = gaps.get_or_insert(gap, NearGap { gap, nearest: position, from: along, to: along })
    (near.from, near.to) = (min(near.from, along), max(near.to, along))
    if position.offset < near.nearest.offset { near.nearest = position }
  }

  gaps.values()
}

// Whether the point is on the map, with `margin` meters to spare on every side.
fn is_inside(frame: Frame, point: Point, margin: F64) -> Bool {
  north_east = frame.point(F64(frame.columns), 0.0)
  frame.south_west.x + margin <= point.x <= north_east.x - margin
    and frame.south_west.y + margin <= point.y <= north_east.y - margin
}

// Visits one span of cells in each row, which has all that are near the leg and a few that aren't.
fn each_span_near(frame: Frame, leg: Leg, distance: F64, visit: fn(Run)) {
  // Lengths here are in cells from the north-west corner. The extra cell covers any rounding.
  corner = frame.point(0.0, 0.0)
  reach = distance / frame.cell_size + 1.0
  (x0, x1) = ((leg.start.x - corner.x) / frame.cell_size, (leg.end.x - corner.x) / frame.cell_size)
  (y0, y1) = ((corner.y - leg.start.y) / frame.cell_size, (corner.y - leg.end.y) / frame.cell_size)

  first_row = (min(y0, y1) - reach).to_int_clamped(0, frame.rows)
  end_row = (max(y0, y1) + reach + 1.0).to_int_clamped(0, frame.rows)
  for row in first_row..end_row {
    // Only the part of the leg that's within reach to the north or south can be near this row.
    y = F64(row) + 0.5
    (a, b) = if y0 == y1 {
      (x0, x1)
    } else {
      (
        x0 + (x1 - x0) * ((y - reach - y0) / (y1 - y0)).clamp(0.0, 1.0),
        x0 + (x1 - x0) * ((y + reach - y0) / (y1 - y0)).clamp(0.0, 1.0),
      )
    }

    first_column = (min(a, b) - reach).to_int_clamped(0, frame.columns)
    end_column = (max(a, b) + reach + 1.0).to_int_clamped(0, frame.columns)
    visit(Run { start: frame.cell(first_column, row), end: frame.cell(end_column, row) })
  }
}
