// The report for a spreadsheet or a GIS, with a row for each tree, gap and nest near each line. The
// last column holds a point or a gap's outline, as well-known text in the map's coordinates.
import csv
import parallel
import ./census { Census }
import ./crowns { Crown }
import ./digits { add_coordinate, add_fixed, add_meters }
import ./forest { Forest }
import ./grid { Frame, Level, Point }
import ./lines { Position }
import ./outline { Corner, outline }
import ./survey { Survey }

const headings =
  "line,along_m,along_end_m,offset_m,side,kind,id,x,y,height_m,area_m2,is_tall,is_at_edge,"

// Each tree's number of nests. Without a file of nests, it's none, and they have no columns.
type NestCounts = Map<Int, Int>?

// With no surveys, it lists everything on the map, and leaves the columns about a line empty.
// Rows go to `add` as they're made, since one outline can take many megabytes.
pub fn write_report(
  forest: Forest,
  surveys: [Survey],
  census: Census?,
  tall_height: Level,
  add: nonblocking fn([u8]),
) {
  nest_counts = census.map(all => all.counts_by_tree())
  add(headings)
  add(if census is none { "wkt\n" } else { "tree_id,place,nest_count,wkt\n" })
  if surveys.is_empty() {
    write_unplaced(forest.frame, forest.trees.size, 1024, add, (edit out, edit spot, index) => {
      add_tree(edit out, edit spot, forest, index, tall_height, nest_counts)
    })

    write_unplaced(forest.frame, forest.gaps.size, 128, add, (edit out, edit spot, index) => {
      add_gap(edit out, edit spot, forest, index, census is not none)
    })
  } else {
    write_surveys(forest, surveys, census, nest_counts, tall_height, add)
  }

  if census is some(all) {
    for nest in all.rest { add(nest_row(all, nest, "", none, tall_height)) }
  }
}

// Writes `count` rows that belong to no line. A core makes `batch_size` of them at a time, and each
// round of batches is written while the next is made.
fn write_unplaced(
  frame: Frame,
  count: Size,
  batch_size: Size,
  add: nonblocking fn([u8]),
  add_feature: pure fn(edit Text, edit Spot, Int),
) {
  rows = Rows(frame, "")
  round_size = 24 * batch_size
  var ready = List<Text>()
  for first in 0..count + round_size by round_size {
    batch_count = (count - first).clamp(0, round_size).ceil_div(batch_size)
    (_, made) = parallel.both_complete(
      () => for text in ready { add(text) },
      () => parallel.filled_by(batch_count, batch => {
        start = first + batch * batch_size
        var out = "", spot = Spot {}
        out.reserve(128 * min(count - start, batch_size))
        for index in start..min(start + batch_size, count) {
          rows.add(edit out, (edit row) => {
            row.add(",,,,")
            add_feature(edit row, edit spot, index)
          })
        }

        out
      }),
    )

    ready = made
  }
}

fn write_surveys(
  forest: Forest,
  surveys: [Survey],
  census: Census?,
  nest_counts: NestCounts,
  tall_height: Level,
  add: fn([u8]),
) {
  // A river or a clearing may be near every line, and is slow to outline.
  near_gaps = Set.of(surveys.flat_map(survey => survey.gaps.map(near => near.gap))).keys().sorted()
  gap_cells = parallel.map(near_gaps, gap => {
    var out = "", spot = Spot {}
    add_gap(edit out, edit spot, forest, gap, census is not none)
    out
  })

  for first in 0..surveys.size by 32 {
    batch = surveys[first..].first_items(32)
    tree_rows = parallel.map(batch, survey => tree_rows(forest, survey, tall_height, nest_counts))
    for index, survey in batch {
      add(tree_rows[index])
      rows = Rows(forest.frame, survey.name)
      var out = ""
      for near in survey.gaps {
        out.clear()
        rows.add(edit out, (edit row) => {
          add_place(edit row, near.from, near.to, near.nearest)
          row.add(gap_cells[near_gaps.partition_point(gap => gap < near.gap)])
        })

        add(out)
      }

      if census is some(all) {
        for near in all.by_line[first + index] {
          add(nest_row(all, near.nest, survey.name, near.position, tall_height))
        }
      }
    }
  }
}

fn tree_rows(forest: Forest, survey: Survey, tall_height: Level, nest_counts: NestCounts) -> Text {
  rows = Rows(forest.frame, survey.name)
  var out = "", spot = Spot {}
  for near in survey.trees {
    rows.add(edit out, (edit row) => {
      add_place(edit row, near.position.along, none, near.position)
      add_tree(edit row, edit spot, forest, near.tree, tall_height, nest_counts)
    })
  }

  out
}

// Makes the rows of one line. Most need no escaping, but an odd name or a negative coordinate can
// look like a formula, and then the library writes the row.
type Rows { line: Text, is_plain: Bool }

fn Rows.new(frame: Frame, line: Str) -> Rows {
  is_positive = frame.south_west.x >= 0.0 and frame.south_west.y >= 0.0
  Rows {
    line,
    is_plain: is_positive and escaped_row(line, "1,\"(1, 1)\"") == "{line},1,\"(1, 1)\"\n",
  }
}

// `add_cells` adds all but the first cell, with commas between them. Only the last may be quoted.
inline fn Rows.add(self, edit out: Text, add_cells: fn(edit Text)) {
  start = out.size
  if @is_plain {
    out.add(@line)
    out.push(',')
  }

  add_cells(edit out)
  if @is_plain {
    out.push('\n')
  } else {
    row = escaped_row(@line, out[start..])
    out.truncate(start)
    out.add(row)
  }
}

fn escaped_row(line: Str, cells: Str) -> Text {
  var out = csv.Writer.for_people(',', line_ending: :lf)
  out.write_cell(line)
  (unquoted, quoted) = cells.cut('"')
  for cell in unquoted.trim_suffix(",").split(',') { out.write_cell(cell) }
  if quoted is some(last) { out.write_cell(last.trim_suffix("\"")) }
  out.take_text()
}

fn add_place(edit out: Text, from: F64, to: F64?, nearest: Position) {
  add_fixed(edit out, from, 2)
  out.push(',')
  if to is some(end) { add_fixed(edit out, end, 2) }
  out.push(',')
  add_fixed(edit out, nearest.offset, 2)
  out.add(
    if out.ends_with(",0.00") { ",," } else if nearest.side is :left { ",left," } else { ",right," }
  )
}

fn add_tree(
  edit out: Text,
  edit spot: Spot,
  forest: Forest,
  index: Int,
  tall_height: Level,
  nest_counts: NestCounts,
) {
  (frame, tree) = (forest.frame, forest.trees[index])
  spot.move_to(frame.center(tree.top))
  out.add("tree,{tree.number},{spot.x},{spot.y},")
  add_crown(edit out, frame, tree, tall_height)
  if nest_counts is some(counts) { out.add(",,{counts.get(tree.number) else 0},") }
  out.add("POINT ({spot.x} {spot.y})")
}

inline fn add_crown(edit out: Text, frame: Frame, tree: Crown, tall_height: Level) {
  add_meters(edit out, tree.height)
  out.push(',')
  add_fixed(edit out, frame.area(tree.cell_count), 2)
  out.add(",{tree.is_tall(tall_height)},{tree.is_at_edge},")
}

// The library always writes this row, since a nest may have any name, and any point on any map.
fn nest_row(
  census: Census,
  index: Int,
  line: Str,
  position: Position?,
  tall_height: Level,
) -> Text {
  (nest, place) = (census.nests[index], census.places[index])
  var before = "", after = "", spot = Spot {}
  if position is some(at) { add_place(edit before, at.along, none, at) } else { before.add(",,,,") }
  before.add("nest")

  spot.move_to(nest.point)
  after.add("{spot.x},{spot.y},")
  if place.tree() is some(tree) {
    add_crown(edit after, census.frame, tree, tall_height)
    after.add_int(tree.number)
  } else {
    after.add(",,,,")
  }

  after.add(",{place.label()},,POINT ({spot.x} {spot.y})")

  var out = csv.Writer.for_people(',', line_ending: :lf)
  out.write_cell(line)
  for cell in before.split(',') { out.write_cell(cell) }
  out.write_cell(nest.name)
  for cell in after.split(',') { out.write_cell(cell) }
  out.take_text()
}

fn add_gap(edit out: Text, edit spot: Spot, forest: Forest, index: Int, has_nest_columns: Bool) {
  (frame, gap) = (forest.frame, forest.gaps[index])
  spot.move_to(frame.center(gap.marker()))
  out.add("gap,{index + 1},{spot.x},{spot.y},,")
  add_fixed(edit out, frame.area(gap.cell_count), 2)
  out.add(",,{gap.is_at_edge},")
  if has_nest_columns { out.add(",,,") }
  out.add("\"POLYGON (")
  for number, ring in outline(frame, gap) {
    out.add(if number == 0 { "(" } else { ", (" })
    for corner in ring {
      spot.move_to(point_of(frame, corner))
      out.add("{spot.x} {spot.y}, ")
    }

    // A ring's text ends by repeating its first corner.
    spot.move_to(point_of(frame, ring[0]))
    out.add("{spot.x} {spot.y})")
  }

  out.add(")\"")
}

inline fn point_of(frame: Frame, corner: Corner) -> Point {
  frame.point(F64(corner.column), F64(corner.row))
}

// The last point that was written, as text. The next one usually shares a coordinate with it.
type Spot { point: Point = Point { x: 0.0, y: 0.0 }, x: Text = "0", y: Text = "0" }

inline fn Spot.move_to(edit self, point: Point) {
  if point.x != @point.x {
    @x.clear()
    add_coordinate(edit @x, point.x)
  }

  if point.y != @point.y {
    @y.clear()
    add_coordinate(edit @y, point.y)
  }

  @point = point
}
