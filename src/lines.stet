// Survey lines, and where a point lies beside one.
import csv
import parallel
import ./grid { Point }
import ./lengths { slack }

pub type Side = left | right

// `along` is how far one walks from the line's start to be nearest a point, and `offset` is how far
// away the point is then. Both are in meters.
pub data Position { along: F64, offset: F64, side: Side }

pub data Direction { east: F64, north: F64 }

// This is positive if the step by `east` and `north` leads to the left.
fn Direction.leftward(self, east: F64, north: F64) -> F64 { @east * north - @north * east }

fn Direction.forward(self, east: F64, north: F64) -> F64 { @east * east + @north * north }

fn Direction.plus(self, other: Direction) -> Direction {
  Direction { east: @east + other.east, north: @north + other.north }
}

// A straight part of a line.
pub type Leg {
  pub readonly start: Point,
  pub readonly end: Point,
  start_along: F64,
  pub readonly length: F64,
  pub readonly direction: Direction,  // This is 1 m long.
  // Halfway through the turn at each end. Past a sharp bend, only these tell left from right.
  // Turning straight back is a turn neither way, so there they're the direction of the way out.
  start_direction: Direction,
  end_direction: Direction,
  turns_back: Bool,  // It goes straight back along the leg before it.
}

pub fn Leg.position_of(self, point: Point) -> Position {
  (east, north) = (point.x - @start.x, point.y - @start.y)
  ahead = @direction.forward(east, north)
  across = @direction.leftward(east, north)
  walked = ahead.clamp(0.0, @length)
  leftward = if ahead <= 0.0 {
    @start_direction.leftward(east, north)
  } else if ahead >= @length {
    @end_direction.leftward(point.x - @end.x, point.y - @end.y)
  } else {
    across
  }

  Position {
    along: @start_along + walked,
    offset: if ahead == walked { across.abs() } else { across.hypot(ahead - walked) },
    side: if leftward > 0.0 { :left } else { :right },
  }
}

// Whether this leg's position for a point is nearer than an earlier leg's, which wins a tie.
pub fn Leg.is_nearer(self, position: Position, earlier: Position) -> Bool {
  // Just past a bend, the bend itself is almost as near, but that's no tie.
  is_at_bend = earlier.along == @start_along and not @turns_back
  position.offset < earlier.offset - (if is_at_bend { 0.0 } else { slack })
}

// Whether a walk of `length` meters from this leg's end goes straight back along it.
fn Leg.is_retraced_by(self, walk: Direction, length: F64) -> Bool {
  apart = @direction.leftward(walk.east, walk.north).abs() * min(@length, length)
  @direction.forward(walk.east, walk.north) < 0.0 and apart <= slack
}

pub type Line { pub readonly name: Text, pub readonly legs: List<Leg>, pub readonly length: F64 }

pub type Problem = not_utf8 | no_lines | no_length(Text) | repeated(Text)

pub Problem is Shown {
  fn text(self) -> Text {
    match self {
      :not_utf8 => "the file isn't UTF-8 text"
      :no_lines => "there are no survey lines"
      :no_length(name) => "line {name} needs at least two different points"
      :repeated(name) => "line {name} is repeated: its rows give the same walk more than once"
    }
  }
}

// A point that repeats the one before it is left out, as happens when a GPS stands still.
pub fn Line.new(name: Str, points: [Point]) -> Line {
  var legs = List<Leg>(), walked = 0.0
  for index in 1..points.size {
    (start, end) = (points[index - 1], points[index])
    length = (end.x - start.x).hypot(end.y - start.y)
    if length == 0.0 { continue }

    direction = Direction { east: (end.x - start.x) / length, north: (end.y - start.y) / length }
    var start_direction = direction, turns_back = false
    if edit legs.last() is some(previous) {
      turns_back = previous.is_retraced_by(direction, length)
      start_direction = if turns_back {
        previous.direction
      } else {
        direction.plus(previous.direction)
      }

      previous.end_direction = start_direction
    }

    legs.push(Leg {
      start,
      end,
      start_along: walked,
      length,
      direction,
      start_direction,
      end_direction: direction,
      turns_back,
    })

    walked += length
  }

  if legs.is_empty() { fail Problem.no_length(name) }
  Line { name, legs, length: walked }
}

// The range is far beyond any map of the Earth, and keeps every distance finite.
pub type Coordinate = F64 where -1e9 <= it <= 1e9, "must be in meters, from -1e9 to 1e9"

pub type Name = Text where not it.is_blank(), "can't be blank"
data Row { line: Name, x: Coordinate, y: Coordinate }
Row is csv.Csv

// Reads CSV with the columns line, x and y. A line's points are in the order that they're walked.
// A long file is read on all cores, in parts of about `part_size` bytes.
pub fn parse_lines(bytes: [u8], part_size: Size = 1 << 15) -> List<Line> {
  text = bytes.utf8() else fail Problem.not_utf8
  points = points_in_parts(text, part_size) else points_in(text)
  if points.is_empty() { fail Problem.no_lines }
  parallel.map(points.entry_list(), rows => {
    line = Line(rows.key, rows.value)
    if is_repeated(rows.value) { fail Problem.repeated(rows.key) }
    line
  })
}

// Whether the points are one run that's given two or more times. Joining the copies would add a leg
// that nobody walked.
fn is_repeated(points: [Point]) -> Bool {
  // Six copies are also two of a longer run, so only the size's prime factors have to be tried.
  var rest: Int = points.size
  for copies in 2..=points.size {
    if rest < copies { break }
    if rest % copies != 0 { continue }
    run = points.size / copies
    if points[run..] == points[..points.size - run] { return true }
    while rest % copies == 0 { rest /= copies }
  }

  false
}

// A heading's capitals and the spaces around it don't matter.
pub fn reader_of(text: Str) -> csv.Reader {
  var reader = csv.named_reader(text, ',')
  reader.rename_columns(name => name.trim().lower_ascii())
  reader
}

// Moves to the next row that isn't blank, if there is one.
pub fn next_row(edit reader: csv.Reader) -> Bool {
  while reader.next() {
    if not reader.row.all(cell => cell.is_blank()) { return true }
  }

  false
}

fn points_in(text: Str) -> Map<Text, List<Point>> {
  var reader = reader_of(text), points = Map<Text, List<Point>>()
  while next_row(edit reader) {
    row = reader.decode<Row>()
    points.get_or_insert(row.line.trim(), []).push(Point { x: row.x, y: row.y })
  }

  points
}

// Gives each part the file's heading. It returns none if there's a mistake, since only the whole
// file gives its line number, or if a quoted cell might hold a newline.
fn points_in_parts(text: Str, part_size: Size) -> Map<Text, List<Point>>? {
  (heading, body) = text.cut('\n')
  var rest = try body, parts = List<Str>()
  if rest.size <= part_size or text.has('"') or not heading.has(',') { return none }
  if heading.trim_suffix("\r").has('\r') { return none }

  while not rest.is_empty() {
    skipped = min(part_size, rest.size)
    end = min(skipped + rest.bytes[skipped..].find_or_end('\n') + 1, rest.size)
    parts.push(rest[..end])
    rest = rest[end..]
  }

  by_part = parallel.map(parts, part => points_in("{heading}\n{part}")) catch _ { return none }
  var points = Map<Text, List<Point>>()
  for part in by_part {
    for name, more in part { points.get_or_insert(name, []).extend(more) }
  }

  points
}
