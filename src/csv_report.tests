fn library_row(cells: [Text]) -> Text {
  var out = csv.Writer.for_people(',', line_ending: :lf)
  for cell in cells { out.write_cell(cell) }
  out.take_text()
}

fn check_row(name: Str, west: F64) {
  frame = Frame { columns: 1, rows: 1, south_west: Point { x: west, y: 0.0 }, cell_size: 1.0 }
  polygon = "POLYGON (({west} 0, {west} 1))"
  for (cell, written) in [("POINT ({west} 0)", "POINT ({west} 0)"), (polygon, "\"{polygon}\"")] {
    var out = "before\n"
    Rows(frame, name).add(edit out, (edit row) => row.add("1.00,,{west},false,{written}"))
    expect out == "before\n" + library_row([name, "1.00", "", "{west}", "false", cell])
  }
}

test "a row is what the library would write" {
  for name in ["", "A", "T-1", "-1", "=A", "a,b", "a;@b", "a\"b", "a\nb", " é ", "true"] {
    for west in [0.0, 588_000.5, -5.0] { check_row(name, west) }
  }
}

test "so is a row with any name" (name: Text) { check_row(name, 1.0) }
