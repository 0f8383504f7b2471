// Reads a map's heights a round at a time, so that its whole text is never in memory. The cores
// read and parse a file side by side. A pipe is read in order, and then parsed on all cores.
import cores
import io
import parallel
import ./ascii_grid { Body, has_whole_header, split_pieces, whole_words_size }
import ./grid { Frame, Height }
import ./heights { HeightParser, Piece, spaces }

// A piece's text stays in a core's cache while it's parsed. A job is some pieces in a row.
pub data Sizes { piece: Size = 1 << 17, job: Size = 1 << 19, round: Size = 1 << 25 }
  where 1 <= piece <= job <= round

// The heights are in the bytes `start..end`, and those before `at` have been read. `opened` is how
// the file was before its header was read.
type Region { file: io.File, opened: io.Stat, start: Int, end: Int, at: Int }

type Input = file(Region) | stream(io.Reader)

pub type MapReader { input: Input, body: Body, sizes: Sizes }

// Reads the header of the file, or of standard input if there's no path.
pub fn MapReader.open(path: Path?, sizes: Sizes = Sizes {}) -> MapReader {
  opened = if path is some(name) { io.open(name) } else { io.open_stdin() }
  some(file) = take opened else return from_stream(io.stdin(), sizes)
  stat = file.stat()
  if stat.kind is not :file or stat.size == 0 { return from_stream(file.into_reader(), sizes) }

  (body, start) = read_start(file) catch e {
    check_unchanged(file, stat)
    fail e
  }

  region = Region { file, opened: stat, start, end: stat.size, at: start }
  MapReader { input: :file(region), body, sizes }
}

// A file's heights are read out of order, so its first line is scanned along with its header.
fn read_start(file: io.File) -> (Body, Size) {
  var reader = file.reader()
  var (body, size) = read_header(edit reader)
  reader.skip(size)
  while body.wants_first_line() and reader.next() is some(text) { body.scan_first_line(text) }
  (body, size)
}

// What's read from a file that's overwritten could be partly one map and partly another.
fn check_unchanged(file: io.File, opened: io.Stat) {
  now = file.stat()
  if now.size != opened.size or now.modified != opened.modified { fail file.error(:changed) }
}

fn from_stream(take reader: io.Reader, sizes: Sizes) -> MapReader {
  (body, size) = read_header(edit reader)
  reader.skip(size)
  MapReader { input: :stream(reader), body, sizes }
}

fn read_header(edit reader: io.Reader) -> (Body, Size) {
  var wanted = 1024
  while reader.fill(wanted) >= wanted and not has_whole_header(reader.buffered()) { wanted *= 2 }
  Body.after_header(reader.buffered())
}

pub fn MapReader.frame(self) -> Frame { @body.frame }

// A pipe can't be read again.
pub fn MapReader.can_rewind(self) -> Bool { @input is :file(_) }

pub fn MapReader.rewind(edit self) {
  proved require @can_rewind()

  if edit @input is :file(region) {
    region.at = region.start
  } else {
    panic("only a file is rewound")
  }

  @body.restart()
}

// Returns the next heights in reading order, or none once the whole map has been read.
pub fn MapReader.next(edit self) -> List<List<Height>>? {
  pieces = match edit @input {
    :file(region) => region.read_round(@body.missing, @sizes)
    :stream(reader) => read_block(edit reader, edit @body, @sizes)
  }

  if pieces.is_empty() {
    @body.finish()
    return none
  }

  var heights = List<List<Height>>()
  for piece in take pieces {
    @body.count(piece)
    heights.push(take piece.heights)
  }

  heights
}

fn read_block(edit reader: io.Reader, edit body: Body, sizes: Sizes) -> List<Piece> {
  // A block ends between words.
  var wanted = 8 * sizes.job, size = 0
  while size == 0 {
    is_last = reader.fill(wanted) < wanted
    size = if is_last { reader.buffered().size } else { whole_words_size(reader.buffered()) }
    if is_last and size == 0 { return [] }
    wanted *= 2
  }

  block = reader.buffered()[..size]
  body.scan_first_line(block)
  pieces = parallel.map(split_pieces(block, sizes.piece), text => {
    var parser = HeightParser(body.missing)
    parser.parse(text)
  })

  reader.skip(size)
  pieces
}

fn Region.read_round(edit self, missing: F64, sizes: Sizes) -> List<Piece> {
  (first, end) = (@at, min(@at + sizes.round, @end))
  starts = List.filled_by((end - first).ceil_div(sizes.job), job => first + job * sizes.job)
  by_job = cores.map(starts, start => {
    var parser = HeightParser(missing), buffer = List<u8>(), pieces = List<Piece>()
    job_end = min(start + sizes.job, end)
    for at in start..job_end by sizes.piece {
      (from, to) = @read_words(at, min(sizes.piece, job_end - at), edit buffer)
      pieces.push(parser.parse(buffer[from..to]))
    }

    pieces
  })

  check_unchanged(@file, @opened)
  @at = end
  var pieces = List<Piece>()
  for some_pieces in take by_job { pieces.append(some_pieces) }
  pieces
}

// Reads the words that follow a space in the `size` bytes at `at`, and returns where they are in
// the buffer. The last of them usually ends beyond those bytes.
fn Region.read_words(self, at: Int, size: Size, edit buffer: List<u8>) -> (Int, Int) {
  var extra = 64
  loop {
    wanted = min(size + extra, @end - at)
    buffer.grow_to(wanted, 0)
    if @file.read_at(at, edit buffer[..wanted]) < wanted { fail @file.error(:changed) }

    from = buffer[..size].find_in(spaces) else return (0, 0)
    to = size + buffer[size..wanted].find_in_or_end(spaces)
    if to < wanted or at + wanted == @end { return (from, to) }
    extra *= 4
  }
}
