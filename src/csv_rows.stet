// The CSV report's columns, and how a row is written.
//
// A name or a negative coordinate can look like a formula, so the library escapes any row that
// might need it. Most rows can't, and it's much faster to write those plainly.
import csv
import ./digits { add_coordinate, add_fixed, add_meters }
import ./grid { Frame, Level, Point }
import ./lines { Position }

pub type Id = number(Int) | name(Str)

// The cells between the line's name and the shape. Whatever a row leaves out is blank.
pub data Row {
  along: F64? = none,
  along_end: F64? = none,
  nearest: Position? = none,
  kind: Str,
  id: Id,
  point: read PointText,
  height: Level? = none,
  area: F64? = none,
  is_tall: Bool? = none,
  is_at_edge: Bool? = none,
  tree_id: Int? = none,
  place: Str = "",
  nest_count: Int? = none,
}

// Adds each cell to `out` in turn, and then gives `end_cell` its heading.
inline fn Row.add_cells(
  self,
  edit out: Text,
  has_nest_columns: Bool,
  end_cell: fn(edit Text, Str),
) {
  if @along is some(meters) { add_fixed(edit out, meters, 2) }
  end_cell(edit out, "along_m")
  if @along_end is some(meters) { add_fixed(edit out, meters, 2) }
  end_cell(edit out, "along_end_m")

  start = out.size
  if @nearest is some(position) { add_fixed(edit out, position.offset, 2) }
  is_on_line = out[start..] == "0.00"
  end_cell(edit out, "offset_m")
  if @nearest is some(position) and not is_on_line { out.add(position.side.name) }
  end_cell(edit out, "side")

  out.add(@kind)
  end_cell(edit out, "kind")
  match @id {
    :number(number) => out.add_int(number)
    :name(name) => out.add(name)
  }

  end_cell(edit out, "id")
  out.add(@point.x)
  end_cell(edit out, "x")
  out.add(@point.y)
  end_cell(edit out, "y")

  if @height is some(height) { add_meters(edit out, height) }
  end_cell(edit out, "height_m")
  if @area is some(area) { add_fixed(edit out, area, 2) }
  end_cell(edit out, "area_m2")
  if @is_tall is some(is_tall) { add_flag(edit out, is_tall) }
  end_cell(edit out, "is_tall")
  if @is_at_edge is some(is_at_edge) { add_flag(edit out, is_at_edge) }
  end_cell(edit out, "is_at_edge")
  if not has_nest_columns { return }

  if @tree_id is some(number) { out.add_int(number) }
  end_cell(edit out, "tree_id")
  out.add(@place)
  end_cell(edit out, "place")
  if @nest_count is some(count) { out.add_int(count) }
  end_cell(edit out, "nest_count")
}

inline fn add_flag(edit out: Text, flag: Bool) {
  if flag { out.add("true") } else { out.add("false") }
}

// What all of a report's rows have in common.
pub data Layout { frame: Frame, has_nest_columns: Bool }

pub fn Layout.headings(self) -> Text {
  var headings = "line,", unused_cells = ""
  point = PointText {}
  any_row = Row { kind: "", id: :name(""), point }
  any_row.add_cells(edit unused_cells, @has_nest_columns, (edit _, heading) => {
    headings.add("{heading},")
  })

  headings + "wkt\n"
}

// Writes the rows of one line.
pub type Rows { layout: Layout, line: Str, is_plain: Bool }

// These are for trees and gaps, whose cells are all numbers, fixed words and shapes.
//
// The library leaves such a cell as it is, unless it's negative or comes after one that was
// escaped. Only a coordinate can be negative, and none is less than the map's corner. That leaves
// the line's name, and one sample row shows whether it's changed, or changes the cells after it.
pub fn Layout.map_rows(self, line: Str) -> Rows {
  var sample = new_writer()
  for cell in [line, "1", "(1, 1)"] { sample.write_cell(cell) }
  has_plain_name = sample.take_text() == "{line},1,\"(1, 1)\"\n"
  is_positive = @frame.south_west.x >= 0.0 and @frame.south_west.y >= 0.0
  Rows { layout: self, line, is_plain: has_plain_name and is_positive }
}

// A nest may have any name, and any point on any map.
pub fn Layout.nest_rows(self, line: Str) -> Rows { Rows { layout: self, line, is_plain: false } }

fn new_writer() -> csv.Writer { csv.Writer.for_people(',', line_ending: :lf) }

// Adds a row whose shape is its own point.
pub inline fn Rows.add_point(self, edit out: Text, row: Row) {
  @add(edit out, row, "", (edit cell) => cell.add("POINT ({row.point.x} {row.point.y})"))
}

// A polygon has commas, so it's always in quotes.
pub inline fn Rows.add_polygon(self, edit out: Text, row: Row, add_shape: fn(edit Text)) {
  @add(edit out, row, "\"", add_shape)
}

inline fn Rows.add(self, edit out: Text, row: Row, quote: Str, add_shape: fn(edit Text)) {
  if not @is_plain { return out.add(@escaped(row, add_shape)) }

  out.add("{@line},")
  row.add_cells(edit out, @layout.has_nest_columns, (edit text, _) => text.push(','))
  out.add(quote)
  add_shape(edit out)
  out.add("{quote}\n")
}

fn Rows.escaped(self, row: Row, add_shape: fn(edit Text)) -> Text {
  var writer = new_writer(), cell = ""
  writer.write_cell(@line)
  row.add_cells(edit cell, @layout.has_nest_columns, (edit text, _) => {
    writer.write_cell(text)
    text.clear()
  })

  add_shape(edit cell)
  writer.write_cell(cell)
  writer.take_text()
}

// The last point that was written, as text. The next one usually shares a coordinate with it.
pub type PointText {
  point: Point = Point { x: 0.0, y: 0.0 },
  pub readonly x: Text = "0",
  pub readonly y: Text = "0",
}

pub fn PointText.new() -> PointText { PointText {} }

pub inline fn PointText.move_to(edit self, point: Point) {
  if point.x != @point.x {
    @x.clear()
    add_coordinate(edit @x, point.x)
  }

  if point.y != @point.y {
    @y.clear()
    add_coordinate(edit @y, point.y)
  }

  @point = point
}
