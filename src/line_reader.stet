// Reads the file of survey lines.
import csv
import parallel
import ./csv_input { Coordinate, Name, next_row, reader_of, text_of }
import ./grid { Point }
import ./lines { Line, NoLength }

pub type Problem = no_lines | no_length(Text) | repeated(Text)

pub Problem is Shown {
  fn text(self) -> Text {
    match self {
      :no_lines => "there are no survey lines"
      :no_length(name) => "line {name} needs at least two different points"
      :repeated(name) => "line {name} is repeated: its rows give the same walk more than once"
    }
  }
}

data Row { line: Name, x: Coordinate, y: Coordinate }
Row is csv.Csv

// Reads CSV with the columns line, x and y. A line's points are in the order that they're walked.
// A long file is read on all cores, in parts of about `part_size` bytes.
pub fn parse_lines(bytes: [u8], part_size: Size = 1 << 15) -> List<Line> {
  text = text_of(bytes)
  points = points_in_parts(text, part_size) else points_in(text)
  if points.is_empty() { fail Problem.no_lines }
  parallel.map(points.entry_list(), rows => {
    line = Line(rows.key, rows.value) catch NoLength(_) { fail Problem.no_length(rows.key) }
    if is_repeated(rows.value) { fail Problem.repeated(rows.key) }
    line
  })
}

// Whether the points are one run that's given two or more times. Joining the copies would add a leg
// that nobody walked.
fn is_repeated(points: [Point]) -> Bool {
  // Six copies are also two of a longer run, so only the size's prime factors have to be tried.
  var rest: Int = points.size
  for copies in 2..=points.size {
    if rest < copies { break }
    if rest % copies != 0 { continue }
    run = points.size / copies
    if points[run..] == points[..points.size - run] { return true }
    while rest % copies == 0 { rest /= copies }
  }

  false
}

fn points_in(text: Str) -> Map<Text, List<Point>> {
  var reader = reader_of(text), points = Map<Text, List<Point>>()
  while next_row(edit reader) {
    row = reader.decode<Row>()
    points.get_or_insert(row.line.trim(), []).push(Point { x: row.x, y: row.y })
  }

  points
}

// Gives each part the file's heading. It returns none if there's a mistake, since only the whole
// file gives its line number, or if a quoted cell might hold a newline.
fn points_in_parts(text: Str, part_size: Size) -> Map<Text, List<Point>>? {
  (heading, body) = text.cut('\n')
  var rest = try body, parts = List<Str>()
  if rest.size <= part_size or text.has('"') or not heading.has(',') { return none }
  if heading.trim_suffix("\r").has('\r') { return none }

  while not rest.is_empty() {
    skipped = min(part_size, rest.size)
    end = min(skipped + rest.bytes[skipped..].find_or_end('\n') + 1, rest.size)
    parts.push(rest[..end])
    rest = rest[end..]
  }

  by_part = parallel.map(parts, part => points_in("{heading}\n{part}")) catch _ { return none }
  var points = Map<Text, List<Point>>()
  for part in by_part {
    for name, more in part { points.get_or_insert(name, []).extend(more) }
  }

  points
}
