// The report for a spreadsheet or a GIS, with a row for each tree, gap and nest near each line. The
// last column holds a point or a gap's outline, as well-known text in the map's coordinates.
import parallel
import ./census { Census }
import ./crowns { Crown }
import ./csv_rows { Layout, PointText, Row, Rows }
import ./forest { Forest }
import ./grid { Frame, Level, Point }
import ./lines { Position }
import ./outline { Corner, outline }
import ./survey { Survey }

// `nest_counts` has the number of nests of each tree that has any.
type Report { forest: read Forest, layout: Layout, tall_height: Level, nest_counts: Map<Int, Int> }

// With no surveys, it lists everything on the map, and leaves the columns about a line empty.
// Rows go to `add` as they're made, since one outline can take many megabytes.
pub fn write_report(
  forest: Forest,
  surveys: [Survey],
  census: Census?,
  tall_height: Level,
  add: nonblocking fn([u8]),
) {
  layout = Layout { frame: forest.frame, has_nest_columns: census is not none }
  nest_counts = census.map(all => all.counts_by_tree()) else Map()
  report = Report { forest, layout, tall_height, nest_counts }
  add(layout.headings())
  if surveys.is_empty() {
    report.write_whole_map(add)
  } else {
    report.write_surveys(surveys, census, add)
  }

  if census is some(all) {
    for nest in all.rest { add(report.nest_text(all, nest, "", none)) }
  }
}

fn Report.write_whole_map(self, add: nonblocking fn([u8])) {
  rows = @layout.map_rows("")
  write_in_batches(@forest.trees.size, 1024, add, (edit out, start, end) => {
    var point = PointText()
    for tree in start..end { @add_tree(edit out, rows, edit point, tree, none) }
  })

  write_in_batches(@forest.gaps.size, 128, add, (edit out, start, end) => {
    var marker = PointText(), corner = PointText()
    for gap in start..end {
      marker.move_to(@marker_of(gap))
      rows.add_polygon(edit out, @gap_row(gap, marker), (edit cell) => {
        @add_outline(edit cell, edit corner, gap)
      })
    }
  })
}

// Writes `count` rows. A core makes `batch_size` of them at a time, and each round of batches is
// written while the next is made.
fn write_in_batches(
  count: Size,
  batch_size: Size,
  add: nonblocking fn([u8]),
  add_batch: pure fn(edit Text, Int, Int),
) {
  round_size = 24 * batch_size
  var ready = List<Text>()
  for first in 0..count + round_size by round_size {
    batch_count = (count - first).clamp(0, round_size).ceil_div(batch_size)
    (_, made) = parallel.both_complete(
      () => for text in ready { add(text) },
      () => parallel.filled_by(batch_count, batch => {
        start = first + batch * batch_size
        var out = ""
        out.reserve(128 * min(count - start, batch_size))
        add_batch(edit out, start, min(start + batch_size, count))
        out
      }),
    )

    ready = made
  }
}

fn Report.write_surveys(self, surveys: [Survey], census: Census?, add: fn([u8])) {
  // A river or a clearing may be near every line, and is slow to outline.
  near_gaps = Set.of(surveys.flat_map(survey => survey.gaps.map(near => near.gap))).keys()
  shapes = Map.of_pairs(parallel.map(near_gaps, gap => (gap, @shape_of(gap))))

  for first in 0..surveys.size by 32 {
    batch = surveys[first..].first_items(32)
    tree_texts = parallel.map(batch, survey => @trees_text(survey))
    for index, survey in batch {
      add(tree_texts[index])
      @write_gaps(survey, shapes, add)
      if census is some(all) {
        for near in all.by_line[first + index] {
          add(@nest_text(all, near.nest, survey.name, near.position))
        }
      }
    }
  }
}

// ## Trees and nests

fn Report.trees_text(self, survey: Survey) -> Text {
  rows = @layout.map_rows(survey.name)
  var out = "", point = PointText()
  for near in survey.trees {
    @add_tree(edit out, rows, edit point, near.tree, near.position)
  }

  out
}

inline fn Report.add_tree(
  self,
  edit out: Text,
  rows: Rows,
  edit point: PointText,
  index: Int,
  position: Position?,
) {
  tree = @forest.trees[index]
  point.move_to(@forest.frame.center(tree.top))
  row = Row {
    along: position?.along,
    nearest: position,
    kind: "tree",
    id: :number(tree.number),
    point,
    nest_count: @nest_counts.get(tree.number) else 0,
  }

  rows.add_point(edit out, @with_crown(row, tree))
}

fn Report.nest_text(self, census: Census, index: Int, line: Str, position: Position?) -> Text {
  (nest, place) = (census.nests[index], census.places[index])
  var out = "", point = PointText()
  point.move_to(nest.point)
  var row = Row {
    along: position?.along,
    nearest: position,
    kind: "nest",
    id: :name(nest.name),
    point,
    place: place.label(),
  }

  if place.tree() is some(tree) { row = Row { ..@with_crown(row, tree), tree_id: tree.number } }
  @layout.nest_rows(line).add_point(edit out, row)
  out
}

inline fn Report.with_crown(self, row: Row, tree: Crown) -> Row {
  Row {
    ..row,
    height: tree.height,
    area: @forest.frame.area(tree.cell_count),
    is_tall: tree.is_tall(@tall_height),
    is_at_edge: tree.is_at_edge,
  }
}

// ## Gaps

fn Report.write_gaps(self, survey: Survey, shapes: Map<Int, GapShape>, add: fn([u8])) {
  rows = @layout.map_rows(survey.name)
  var out = ""
  for near in survey.gaps {
    shape = shapes[near.gap]
    row = Row {
      ..@gap_row(near.gap, shape.marker),
      along: near.from,
      along_end: near.to,
      nearest: near.nearest,
    }

    rows.add_polygon(edit out, row, (edit cell) => cell.add(shape.outline))
    if out.size >= 1 << 16 {
      add(out)
      out.clear()
    }
  }

  add(out)
}

inline fn Report.gap_row(self, index: Int, marker: PointText) -> Row {
  gap = @forest.gaps[index]
  Row {
    kind: "gap",
    id: :number(index + 1),
    point: marker,
    area: @forest.frame.area(gap.cell_count),
    is_at_edge: gap.is_at_edge,
  }
}

fn Report.marker_of(self, gap: Int) -> Point { @forest.frame.center(@forest.gaps[gap].marker()) }

// The parts of a gap's row that take longer for a larger gap.
data GapShape { marker: PointText, outline: Text }

fn Report.shape_of(self, gap: Int) -> GapShape {
  var shape = GapShape { marker: PointText(), outline: "" }, corner = PointText()
  shape.marker.move_to(@marker_of(gap))
  @add_outline(edit shape.outline, edit corner, gap)
  shape
}

fn Report.add_outline(self, edit out: Text, edit point: PointText, gap: Int) {
  frame = @forest.frame
  out.add("POLYGON (")
  for number, ring in outline(frame, @forest.gaps[gap]) {
    out.add(if number == 0 { "(" } else { ", (" })
    for corner in ring {
      point.move_to(point_of(frame, corner))
      out.add("{point.x} {point.y}, ")
    }

    // A ring's text ends by repeating its first corner.
    point.move_to(point_of(frame, ring[0]))
    out.add("{point.x} {point.y})")
  }

  out.push(')')
}

inline fn point_of(frame: Frame, corner: Corner) -> Point {
  frame.point(F64(corner.column), F64(corner.row))
}
