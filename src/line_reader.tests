test "lines are read as a spreadsheet saves them" {
  lines = parse_lines(
    "\u{feff}X, Y,Line,note\r\n0,0,A,\r\n0,0,A,rest\r\n5,5,B,\r\n,,,\r\n3, 4,A ,\r\n5,7,B,\r\n"
  )
  expect lines.map(line => (line.name, line.legs.size, line.length))
    == [("A", 1, 5.0), ("B", 1, 2.0)]
}

test "a damaged file of lines is refused" {
  expect parse_lines([0xff]) fails csv_input.NotUtf8 {}
  expect parse_lines(each("", "line,x,y\n")) fails Problem.no_lines
  expect parse_lines(each("line,x,y\nA,1,1\n", "line,x,y\nA,1,1\nA,1,1\n")) fails Problem.no_length(
    "A"
  )
  expect parse_lines("line,x,y\nA,1\n") fails csv.ParseError { line: 2, .. }
  expect parse_lines("line,x\nA,1\n") fails csv.RecordError { column: "y", .. }
  expect parse_lines("line,x,y\n ,1,1\n") fails csv.RecordError { column: "line", .. }
  expect parse_lines(
    "line,x,y\nA,0,0\nA,{each("", "east", "nan", "inf", "1e300")},1\n"
  ) fails csv.RecordError { column: "x", line: 3, .. }
}

fn outcome(text: [u8], part_size: Size) -> Text {
  lines = parse_lines(text, part_size) catch e { return "{e}" }
  lines.map(line => "{line.name} {line.legs.map(leg => (leg.start.x, leg.end.y))}").join("\n")
}

test "a file reads the same in parts" (size: u8, changes: List<(u8, u8)>) {
  var text = copy "line,x,y\r\nA,0,0\r\nB,5,5\n\nA,3,4\n,,\nB,5,7\nA,1,1\nB,2,2".bytes
  for (at, kind) in changes.first_items(3) { text[Int(at) % text.size] = "\n\r,\" 7x"[kind % 7] }
  expect outcome(text, size % 20) == outcome(text, 1000)
}

type Place = a | b | c

// Each place has two spellings, and shares a coordinate with another place.
fn Place.row(self, line: Str, number: Int) -> Text {
  spellings = [["0,0", "-0,0.0"], ["0,4", "0e0,4.00"], ["3,4", "+3,0.4e1"]]
  "{line},{spellings[Int(self)][number % 2]}\n"
}

test "no line is made longer by giving its rows again" (
  rows: List<(Bool, Place)>,
  copies: (u8, u8),
  part_size: u8,
) {
  // Each of two lines has its own number of copies.
  var once = "line,x,y\n", again = "line,x,y\n"
  for copy_number in 0..7 {
    for number, (is_ridge, place) in rows {
      row = place.row(if is_ridge { "Ridge" } else { "River" }, number + copy_number)
      if copy_number == 0 { once.add(row) }
      if copy_number <= (if is_ridge { copies.0 } else { copies.1 }) % 7 { again.add(row) }
    }
  }

  lines = parse_lines(again, part_size) catch Problem(_) { return }
  expect lines.map(line => line.length) == parse_lines(once).map(line => line.length)
}

test "a short line is refused only if it has no length or is all copies of one run" {
  for size in 1..=8 {
    for code in 0..3.pow(size) {
      places = List.filled_by(size, n => Place.all[code / 3.pow(n) % 3])
      var text = "line,x,y\n"
      for number, place in places { text.add(place.row("Ridge", number)) }
      found = outcome(text, 1000)

      // Only such copies are the same when some rows are moved from the start to the end.
      word = places.map(place => place.name).join("")
      if places.all(place => place == places[0]) {
        expect found == "line Ridge needs at least two different points"
      } else if word.repeat(2)[1..2 * size - 1].contains(word) {
        expect found.starts_with("line Ridge is repeated")
      } else {
        expect found.starts_with("Ridge [")
      }
    }
  }
}
