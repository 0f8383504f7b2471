// Reads an Esri ASCII grid: a header of names and values, and then the heights in meters, row by
// row from the north. Words may be separated by any white space.
import parallel
import ./grid { CellSize, Frame, Grid, Height, Point, no_data }
import ./heights { HeightParser, parse_number, spaces }

pub type Problem =
  | not_a_grid
  | unknown_key(Text)
  | repeated_key(Text)
  | missing_key(Text)
  | bad_value(Text)
  | bad_cell_size
  | bad_height(row: Int, column: Int)  // These count from 1.
  | too_few_heights
  | too_many_heights

pub fn Problem.message(self) -> Text {
  match self {
    :not_a_grid => "this isn't an Esri ASCII grid, which starts with a line such as \"ncols 100\""
    :unknown_key(key) => "the header has {key}, which isn't supported"
    :repeated_key(key) => "the header gives {key} twice"
    :missing_key(key) => "the header has no {key}"
    :bad_value(key) => "the header's {key} isn't valid"
    :bad_cell_size => "cellsize must be in meters, from 0.001 to 1000000. Is the map in degrees?"
    :bad_height(row, column) =>
      "row {row}, column {column} isn't a height in meters from -327.67 to 327.67"
    :too_few_heights => "there are fewer heights than ncols times nrows"
    :too_many_heights => "there are more heights than ncols times nrows"
  }
}

// ## The header

type Key = ncols | nrows | xllcorner | yllcorner | xllcenter | yllcenter | cellsize | nodata_value

type Header { values: Map<Key, F64> = Map() }

// Reads the header, and returns it with the text that follows it.
fn split_header(text: [u8]) -> (Header, [u8]) {
  var header = Header {}, rest = text.strip_prefix("\u{feff}") else text
  loop {
    (word, after_word) = split_word(rest)
    if word.is_empty() or not word[0].is_letter() or parse_number(word) is not none { break }

    name = word.first_items(32).lower_ascii().utf8_lossy()
    key = Key.from_name(name) else {
      fail if header.values.is_empty() { Problem.not_a_grid } else { Problem.unknown_key(name) }
    }

    if header.values.has(key) { fail Problem.repeated_key(name) }
    (value, after_value) = split_word(after_word)
    header.values[key] = parse_number(value) else fail Problem.bad_value(name)
    rest = after_value
  }

  if header.values.is_empty() { fail Problem.not_a_grid }
  (header, rest)
}

fn split_word(text: [u8]) -> ([u8], [u8]) {
  rest = text[text.skip(0, spaces)..]
  end = rest.find_in_or_end(spaces)
  (rest[..end], rest[end..])
}

fn Header.number(self, key: Key) -> F64 {
  value = @values.get(key) else fail Problem.missing_key(key.name)
  if not value.is_finite() { fail Problem.bad_value(key.name) }
  value
}

fn Header.count(self, key: Key) -> Size {
  value = @number(key)
  if value.floor() != value { fail Problem.bad_value(key.name) }
  value.to_int(1, 1 << 56) else fail Problem.bad_value(key.name)
}

// The map's western or southern edge, which the header gives by a cell's corner or by its center.
fn Header.edge(self, corner: Key, center: Key, cell_size: F64) -> F64 {
  if not @values.has(center) { return @number(corner) }
  if @values.has(corner) { fail Problem.repeated_key("{corner.name} or {center.name}") }
  @number(center) - cell_size / 2.0
}

fn Header.frame(self) -> Frame {
  (columns, rows) = (@count(:ncols), @count(:nrows))
  cell_size = CellSize.of(@number(:cellsize)) else fail Problem.bad_cell_size
  x = @edge(:xllcorner, :xllcenter, cell_size)
  y = @edge(:yllcorner, :yllcenter, cell_size)
  Frame { columns, rows, south_west: Point { x, y }, cell_size }
}

// ## The heights

// Cuts the text between words, into pieces of at least `size` bytes, apart from the last.
fn split_pieces(text: [u8], size: Size) -> List<[u8]> {
  var pieces = List<[u8]>(), rest = text
  while rest.size > size {
    end = size + rest[size..].find_in_or_end(spaces)
    pieces.push(rest[..end])
    rest = rest[end..]
  }

  pieces.push(rest)
  pieces
}

// Builds a grid from a file's blocks, so that the whole text is never in memory. The grid grows
// with the heights that arrive, and so a damaged header can't ask for memory.
pub type Parser {
  frame: Frame,
  missing: F64,
  heights: List<Height> = [],
  column: Int = 0,  // The column and the row are those of the next height.
  row: Int = 0,
}

// The first block has to hold the whole header. No block may end inside a word.
pub fn Parser.new(first_block: [u8]) -> Parser {
  (header, rest) = split_header(first_block)
  missing = header.values.get(:nodata_value) else -9999.0  // This is the format's default.
  var parser = Parser { frame: header.frame(), missing }
  parser.add(rest)
  parser
}

// The block is parsed on all cores, in pieces of about `piece_size` bytes.
pub fn Parser.add(edit self, block: [u8], piece_size: Size = 1 << 17) {
  missing = @missing
  pieces = parallel.map(split_pieces(block, piece_size), text => {
    var parser = HeightParser(missing)
    parser.parse(text)
  })

  for piece in pieces {
    @append(piece.heights)
    if piece.has_bad_word {
      if @row == @frame.rows { fail Problem.too_many_heights }
      fail Problem.bad_height(@row + 1, @column + 1)
    }
  }
}

fn Parser.append(edit self, heights: [Height]) {
  var rest = heights
  while not rest.is_empty() {
    if @row == @frame.rows { fail Problem.too_many_heights }
    count = min(rest.size, @frame.columns - @column)
    if @column == 0 { @heights.push(no_data) }
    @heights.extend(rest[..count])
    rest = rest[count..]
    @column += count
    if @column == @frame.columns { @end_row() }
  }
}

fn Parser.end_row(edit self) {
  @heights.push(no_data)

  // The northern border waits until a whole row has shown that the map really is this wide.
  if @row == 0 { @heights = List.filled(@frame.stride(), no_data) + @heights }
  (@column, @row) = (0, @row + 1)
}

pub fn Parser.finish(take self) -> Grid {
  if @row < @frame.rows { fail Problem.too_few_heights }
  @heights.grow_by(@frame.stride(), no_data)
  Grid { frame: @frame, heights: take @heights }
}

// The size of the longest start of `block` that can't end inside a word.
pub fn whole_words_size(block: [u8]) -> Size {
  if block.find_last_where(byte => spaces.has(byte)) is some(at) { at + 1 } else { 0 }
}
