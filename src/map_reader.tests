import system { FakeDisk, FakeStdin }
import tasks
import ./backlog { Backlog }
import ./grid { Grid, Level }

with Fs, Disk, FileInfo, FileControl = FakeDisk.new(), Stdin = FakeStdin.new("")

fn header(columns: Int) -> Text {
  "ncols {columns} nrows 2 xllcorner 0 yllcorner 0 cellsize 1\n"
}

fn read_all(take reader: MapReader) -> Grid {
  var backlog = Backlog(reader.frame())
  while reader.next() is some(pieces) { backlog.add(pieces) }
  backlog.grid(0, backlog.rows())
}

type Outcome = accepted(Grid) | refused(ascii_grid.Problem)

fn outcome_of(open: fn() -> MapReader fails ascii_grid.Problem | io.Error) -> Outcome {
  Outcome.accepted(read_all(open())) catch ascii_grid.Problem(problem) { :refused(problem) }
}

// Reads the text as a file and as a stream, which have to give the same map or the same problem.
fn read_text(text: Str, sizes: Sizes) -> Grid {
  Fs.files["map.asc"] = copy text.bytes
  outcome = outcome_of(() => MapReader.open("map.asc", sizes))
  expect outcome_of(() => from_stream(io.reader("map.asc"), sizes)) == outcome
  match outcome {
    :accepted(map) => map
    :refused(problem) => fail problem
  }
}

test "what's written is read back, however it's cut" (row: List<Level>, cut: u8, piece: u8) {
  if row.is_empty() { return }
  line = row.map(height => "{height / 100}.{(height % 100).zero_pad(2)}").join(" ")
  size = Int(piece % 16) + 1
  sizes = Sizes { piece: size, job: size + cut % 20, round: size + cut }
  map = read_text("{header(row.size)}{line}\r\n {line}", sizes)
  expect map.heights.size == map.frame.padded_size()
  for column, height in row {
    expect map.at(column, 0) == height and map.at(column, 1) == height
  }
}

const small = Sizes { piece: 8, job: 16, round: 64 }

test "a word or a space may be longer than a round" {
  (zeros, blanks) = ("0".repeat(3000), " ".repeat(3000))
  map = read_text("{blanks}{header(1)}1.5{zeros}{blanks}\n{zeros}7", small)
  expect [map.at(0, 0), map.at(0, 1)] == [150, 700]
}

test "a mistake is placed by the heights of all the rounds before it" {
  expect read_text(header(50) + "1 ".repeat(70) + "x 1 y", small) fails :bad_height(2, 21)
  expect read_text(header(50) + "1 ".repeat(99), small) fails :too_few_heights
  expect read_text(header(50) + "1 ".repeat(101), small) fails :too_many_heights
}

test "a map that's overwritten while it's read is refused" {
  Fs.files["map.asc"] = copy (header(50) + "1 ".repeat(100)).bytes
  var reader = MapReader.open("map.asc", small)
  expect reader.next() is not none
  _ = tasks.sleep(1s)
  Fs.write_file("map.asc", header(50) + "2 ".repeat(100))
  expect read_all(reader) fails io.Error { reason: :changed, .. }
}

type Side = Int where 1 <= it <= 6

// `padding` goes wherever a space may, and `lead` comes between the header and the first height.
data Layout { ending: u8, padding: u8, lead: u8, has_last_ending: Bool }

fn Layout.text(self, columns: Side, rows: Side, per_line: Size) -> Text {
  ending = ["\n", "\r\n", "\r"][@ending % 3]
  padding = ["", " ", "\t", " ".repeat(100)][@padding % 4]
  lead = [ending, " ", "{ending} {ending}", "{ending}NODATA_value -1{ending}"][@lead % 4]
  words = List.filled_by(columns * rows, n => ["nan", "7", "-9999", "23.45"][n % 4])
  lines = words.chunks(per_line).map(line => "{padding}{line.join(" {padding}")}{padding}")
  "ncols {columns}{ending}nrows {rows} xllcorner 0 yllcorner 0 cellsize 1{lead}{lines.join(ending)}"
    + if @has_last_ending { ending } else { "" }
}

test "a map is refused if its lines are rows of the other shape, and only then" (
  columns: Side,
  rows: Side,
  layout: Layout,
  piece: u8,
) {
  size = Int(piece % 16) + 1
  sizes = Sizes { piece: size, job: size, round: 2 * size }
  for per_line in [columns, rows, rows + 1, max(rows - 1, 1), columns * rows] {
    text = layout.text(columns, rows, per_line)
    if columns != rows and min(per_line, columns * rows) == rows {
      expect read_text(text, sizes) fails :swapped_sides
    } else {
      expect read_text(text, sizes) succeeds
    }
  }
}

test "a first line may be longer than any read" {
  (start, line) =
    ("ncols 2 nrows 40000 xllcorner 0 yllcorner 0 cellsize 1\n", "1.5 ".repeat(39_999))
  sizes = Sizes { piece: 1000, job: 1000, round: 4000 }
  expect read_text("{start}{line}1\n{line}1", sizes) fails :swapped_sides
  expect read_text("{start}{line}\n1 {line}1", sizes) succeeds
  expect read_text("{start}{line}1 1\n{line}", sizes) succeeds
}

test "a wrong word is named first only if it's on the first line" {
  sizes = each(small, Sizes { piece: 1, job: 1, round: 1 }, Sizes {})
  expect read_text(header(3) + "1 x" + " ".repeat(99) + "\n1 1\n1 1", sizes) fails :bad_height(1, 2)
  expect read_text(header(3) + "1 1\nx 1\n1 1", sizes) fails :swapped_sides
}
