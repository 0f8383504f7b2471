test "nests are read as a spreadsheet saves them" {
  expect parse_nests(
    "\u{feff}Y, age,Nest ,X\r\n2,old, K 1 ,-1.5\r\n,,,\r\n\r\n 2,,\"a, b\",-1.5\r\n"
  )
    == [
      Nest { name: "K 1", point: Point { x: -1.5, y: 2.0 } },
      Nest { name: "a, b", point: Point { x: -1.5, y: 2.0 } },
    ]
}

test "a heading alone means no nests" {
  expect parse_nests(each("nest,x,y", "nest,x,y\n", "X,Y,age,Nest\n,,,\n")).is_empty()
}

test "a damaged file of nests is refused" {
  expect parse_nests([0xff]) fails csv_input.NotUtf8 {}
  expect parse_nests(each("", "\n", "line,x,y\n", "K1,5,6\n")) fails Problem.no_column("nest")
  expect parse_nests("nest,x\n") fails Problem.no_column("y")
  expect parse_nests("nest,x,y\nK1,1,1\nk1,1,1\n K1 ,2,2\n") fails Problem.repeated("K1")
  expect parse_nests("nest,x,y\nA,1\n") fails csv.ParseError { line: 2, .. }
  expect parse_nests("nest,x\nA,1\n") fails csv.RecordError { column: "y", .. }
  expect parse_nests("nest,x,y\n ,1,1\n") fails csv.RecordError { column: "nest", .. }
  x = each("", "east", "nan", "inf", "1e300")
  expect parse_nests("nest,x,y\nA,0,0\nB,{x},1\n") fails csv.RecordError {
    column: "x",
    line: 3,
    ..,
  }
}
