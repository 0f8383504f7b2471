import system { FakeDisk, FakeStdin }
import tasks
import ./backlog { Backlog }
import ./grid { Grid, Level }

with Fs, Disk, FileInfo, FileControl = FakeDisk.new(), Stdin = FakeStdin.new("")

fn header(columns: Int) -> Text {
  "ncols {columns} nrows 2 xllcorner 0 yllcorner 0 cellsize 1\n"
}

fn read_all(take reader: MapReader) -> Grid {
  var backlog = Backlog(reader.frame())
  while reader.next() is some(pieces) { backlog.add(pieces) }
  backlog.grid(0, backlog.rows())
}

// Reads the text as a file and as a stream, which have to agree.
fn read_text(text: Str, sizes: Sizes) -> Grid {
  Fs.files["map.asc"] = copy text.bytes
  map = read_all(MapReader.open("map.asc", sizes))
  expect read_all(from_stream(io.reader("map.asc"), sizes)) == map
  map
}

test "what's written is read back, however it's cut" (row: List<Level>, cut: u8, piece: u8) {
  if row.is_empty() { return }
  line = row.map(height => "{height / 100}.{(height % 100).zero_pad(2)}").join(" ")
  size = Int(piece % 16) + 1
  sizes = Sizes { piece: size, job: size + cut % 20, round: size + cut }
  map = read_text("{header(row.size)}{line}\r\n {line}", sizes)
  expect map.heights.size == map.frame.padded_size()
  for column, height in row {
    expect map.at(column, 0) == height and map.at(column, 1) == height
  }
}

const small = Sizes { piece: 8, job: 16, round: 64 }

test "a word or a space may be longer than a round" {
  (zeros, blanks) = ("0".repeat(3000), " ".repeat(3000))
  map = read_text("{blanks}{header(1)}1.5{zeros}{blanks}{zeros}7", small)
  expect [map.at(0, 0), map.at(0, 1)] == [150, 700]
}

test "a mistake is placed by the heights of all the rounds before it" {
  expect read_text(header(50) + "1 ".repeat(70) + "x 1 y", small) fails :bad_height(2, 21)
  expect read_text(header(50) + "1 ".repeat(99), small) fails :too_few_heights
  expect read_text(header(50) + "1 ".repeat(101), small) fails :too_many_heights
}

test "a map that's overwritten while it's read is refused" {
  Fs.files["map.asc"] = copy (header(50) + "1 ".repeat(100)).bytes
  var reader = MapReader.open("map.asc", small)
  expect reader.next() is not none
  _ = tasks.sleep(1s)
  Fs.write_file("map.asc", header(50) + "2 ".repeat(100))
  expect read_all(reader) fails io.Error { reason: :changed, .. }
}
