import unicode

test "a table is laid out as the library does it" (numbers: List<(u32, u8, Bool)>) {
  var rows: List<List<Text>> = [["n", "area m²", "notes"]]
  var lined_up = Table(rows[0]), out = ""
  for (large, small, has_note) in numbers {
    row: List<Text> = ["{large}", "{small}", if has_note { "tall, edge" } else { "" }]
    for cell in row { lined_up.add((edit text) => text.add(cell)) }
    rows.push(row)
  }

  lined_up.add_to(edit out)
  expected = "\n" + unicode.format_table(rows, [unicode.Align.right, unicode.Align.right])
  expect out == if numbers.is_empty() { "" } else { expected }
}
