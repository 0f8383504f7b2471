fn library_row(cells: [Text]) -> Text {
  var out = csv.Writer.for_people(',', line_ending: :lf)
  for cell in cells { out.write_cell(cell) }
  out.take_text()
}

fn check_row(name: Str, west: F64) {
  frame = Frame { columns: 1, rows: 1, south_west: Point { x: west, y: 0.0 }, cell_size: 1.0 }
  rows = Layout { frame, has_nest_columns: false }.map_rows(name)
  var out = "before\n", point = PointText()
  point.move_to(frame.south_west)
  row = Row { along: 1.0, kind: "gap", id: :number(7), point, is_at_edge: false }
  polygon = "POLYGON (({west} 0, {west} 1))"
  rows.add_point(edit out, row)
  rows.add_polygon(edit out, row, (edit cell) => cell.add(polygon))

  cells: List<Text> = [name, "1.00", "", "", "", "gap", "7", "{west}", "0", "", "", "", "false"]
  expect out
    == "before\n" + library_row(cells + ["POINT ({west} 0)"]) + library_row(cells + [polygon])
}

test "a row is what the library would write" {
  for name in ["", "A", "T-1", "-1", "=A", "a,b", "a;@b", "a\"b", "a\nb", " é ", "true"] {
    for west in [0.0, 588_000.5, -5.0] { check_row(name, west) }
  }
}

test "so is a row with any name" (name: Text) { check_row(name, 1.0) }
