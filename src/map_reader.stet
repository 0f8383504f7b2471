// Reads a map's heights a round at a time, so that its whole text is never in memory. The cores
// read and parse a file side by side. A pipe is read in order, and then parsed on all cores.
import cores
import io
import parallel
import ./ascii_grid { Body, has_whole_header, split_pieces, whole_words_size }
import ./first_line { FirstLine }
import ./grid { Frame, Height }
import ./heights { HeightParser, Piece, spaces }

// A piece's text stays in a core's cache while it's parsed. A job is some pieces in a row.
pub data Sizes { piece: Size = 1 << 17, job: Size = 1 << 19, round: Size = 1 << 25 }
  where 1 <= piece <= job <= round

// The heights are in the bytes `start..end`, and those before `at` have been read. `opened` is how
// the file was before its header was read.
type Region { file: io.File, opened: io.Stat, start: Int, end: Int, at: Int, first_line: FirstLine }

// The text after the header, read in order. `first_line` has seen all that's been read.
type Stream { reader: io.Reader, first_line: FirstLine }

type Input = file(Region) | stream(Stream)

pub type MapReader { input: Input, body: Body, sizes: Sizes }

// Reads the header of the file, or of standard input if there's no path.
pub fn MapReader.open(path: Path?, sizes: Sizes = Sizes {}) -> MapReader {
  opened = if path is some(name) { io.open(name) } else { io.open_stdin() }
  some(file) = take opened else return from_stream(io.stdin(), sizes)
  stat = file.stat()
  if stat.kind is not :file or stat.size == 0 { return from_stream(file.into_reader(), sizes) }

  (body, start, first_line) = read_start(file, sizes) catch e {
    check_unchanged(file, stat)
    fail e
  }

  region = Region { file, opened: stat, start, end: stat.size, at: start, first_line }
  MapReader { input: :file(region), body, sizes }
}

// A file's heights are read out of order, so it's first read as a stream, as far as its first line.
fn read_start(file: io.File, sizes: Sizes) -> (Body, Int, FirstLine) {
  var (body, stream) = read_header(file.reader())
  start = stream.reader.position()
  while not stream.first_line.is_settled() {
    stream.read_block(sizes.piece, _ => {})
  }

  (body, start, stream.first_line)
}

// What's read from a file that's overwritten could be partly one map and partly another.
fn check_unchanged(file: io.File, opened: io.Stat) {
  now = file.stat()
  if now.size != opened.size or now.modified != opened.modified { fail file.error(:changed) }
}

fn from_stream(take reader: io.Reader, sizes: Sizes) -> MapReader {
  (body, stream) = read_header(reader)
  MapReader { input: :stream(stream), body, sizes }
}

fn read_header(take reader: io.Reader) -> (Body, Stream) {
  var wanted = 1024
  while reader.fill(wanted) >= wanted and not has_whole_header(reader.buffered()) { wanted *= 2 }
  (body, size) = Body.after_header(reader.buffered())
  reader.skip(size)
  (body, Stream { reader, first_line: FirstLine(body.frame) })
}

pub fn MapReader.frame(self) -> Frame { @body.frame }

// A pipe can't be read again.
pub fn MapReader.can_rewind(self) -> Bool { @input is :file(_) }

pub fn MapReader.rewind(edit self) {
  proved require @can_rewind()

  if edit @input is :file(region) {
    region.at = region.start
  } else {
    panic("only a file is rewound")
  }

  @body.restart()
}

// Returns the next heights in reading order, or none once the whole map has been read.
pub fn MapReader.next(edit self) -> List<List<Height>>? {
  (pieces, first_line) = match edit @input {
    :file(region) => (region.read_round(@body.missing, @sizes), region.first_line)
    :stream(stream) => (stream.read_round(@body.missing, @sizes), stream.first_line)
  }

  @body.count(pieces, first_line.seems_swapped())
  if pieces.is_empty() {
    @body.finish()
    return none
  }

  var heights = List<List<Height>>()
  for piece in take pieces { heights.push(take piece.heights) }
  heights
}

fn Stream.read_round(edit self, missing: F64, sizes: Sizes) -> List<Piece> {
  var pieces = List<Piece>()
  @read_block(8 * sizes.job, block => {
    pieces = parallel.map(split_pieces(block, sizes.piece), text => {
      var parser = HeightParser(missing)
      parser.parse(text)
    })
  })

  pieces
}

// Gives `use` the next whole words, in about `block_size` bytes, unless the text has ended.
fn Stream.read_block(edit self, block_size: Size, use: fn([u8])) {
  var wanted = block_size, size = 0
  while size == 0 {
    is_last = @reader.fill(wanted) < wanted
    size = if is_last { @reader.buffered().size } else { whole_words_size(@reader.buffered()) }
    if is_last and size == 0 { return @first_line.end() }
    wanted *= 2
  }

  block = @reader.buffered()[..size]
  @first_line.add(block)
  use(block)
  @reader.skip(size)
}

fn Region.read_round(edit self, missing: F64, sizes: Sizes) -> List<Piece> {
  (first, end) = (@at, min(@at + sizes.round, @end))
  starts = List.filled_by((end - first).ceil_div(sizes.job), job => first + job * sizes.job)
  by_job = cores.map(starts, start => {
    var parser = HeightParser(missing), buffer = List<u8>(), pieces = List<Piece>()
    job_end = min(start + sizes.job, end)
    for at in start..job_end by sizes.piece {
      (from, to) = @read_words(at, min(sizes.piece, job_end - at), edit buffer)
      pieces.push(parser.parse(buffer[from..to]))
    }

    pieces
  })

  check_unchanged(@file, @opened)
  @at = end
  var pieces = List<Piece>()
  for some_pieces in take by_job { pieces.append(some_pieces) }
  pieces
}

// Reads the words that follow a space in the `size` bytes at `at`, and returns where they are in
// the buffer. The last of them usually ends beyond those bytes.
fn Region.read_words(self, at: Int, size: Size, edit buffer: List<u8>) -> (Int, Int) {
  var extra = 64
  loop {
    wanted = min(size + extra, @end - at)
    buffer.grow_to(wanted, 0)
    if @file.read_at(at, edit buffer[..wanted]) < wanted { fail @file.error(:changed) }

    from = buffer[..size].find_in(spaces) else return (0, 0)
    to = size + buffer[size..wanted].find_in_or_end(spaces)
    if to < wanted or at + wanted == @end { return (from, to) }
    extra *= 4
  }
}
