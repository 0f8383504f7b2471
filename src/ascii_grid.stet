// Reads an Esri ASCII grid: a header of names and values, and then the heights in meters, row by
// row from the north. Words may be separated by any white space.
import ./grid { CellSize, Frame, Point }
import ./heights { Piece, parse_number, spaces }

pub type Problem =
  | not_a_grid
  | unknown_key(Text)
  | repeated_key(Text)
  | missing_key(Text)
  | bad_value(Text)
  | bad_cell_size
  | bad_height(row: Int, column: Int)  // These count from 1.
  | too_few_heights
  | too_many_heights
  | swapped_sides

pub fn Problem.message(self) -> Text {
  match self {
    :not_a_grid => "this isn't an Esri ASCII grid, which starts with a line such as \"ncols 100\""
    :unknown_key(key) => "the header has {key}, which isn't supported"
    :repeated_key(key) => "the header gives {key} twice"
    :missing_key(key) => "the header has no {key}"
    :bad_value(key) => "the header's {key} isn't valid"
    :bad_cell_size => "cellsize must be in meters, from 0.001 to 1000000. Is the map in degrees?"
    :bad_height(row, column) =>
      "row {row}, column {column} isn't a height in meters from -327.67 to 327.67"
    :too_few_heights => "there are fewer heights than ncols times nrows"
    :too_many_heights => "there are more heights than ncols times nrows"
    :swapped_sides => "ncols and nrows seem to be swapped, since the first line has nrows heights"
  }
}

// ## The header

type Key = ncols | nrows | xllcorner | yllcorner | xllcenter | yllcenter | cellsize | nodata_value

type Header { values: Map<Key, F64> = Map() }

// Reads the header, and returns it with the text that follows it.
fn split_header(text: [u8]) -> (Header, [u8]) {
  var header = Header {}, rest = text.strip_prefix("\u{feff}") else text
  loop {
    (word, after_word) = split_word(rest)
    if word.is_empty() or not word[0].is_letter() or parse_number(word) is not none { break }

    name = word.first_items(32).lower_ascii().utf8_lossy()
    key = Key.from_name(name) else {
      fail if header.values.is_empty() { Problem.not_a_grid } else { Problem.unknown_key(name) }
    }

    if header.values.has(key) { fail Problem.repeated_key(name) }
    (value, after_value) = split_word(after_word)
    header.values[key] = parse_number(value) else fail Problem.bad_value(name)
    rest = after_value
  }

  if header.values.is_empty() { fail Problem.not_a_grid }
  (header, rest)
}

fn split_word(text: [u8]) -> ([u8], [u8]) {
  rest = text[text.skip(0, spaces)..]
  end = rest.find_in_or_end(spaces)
  (rest[..end], rest[end..])
}

fn Header.number(self, key: Key) -> F64 {
  value = @values.get(key) else fail Problem.missing_key(key.name)
  if not value.is_finite() { fail Problem.bad_value(key.name) }
  value
}

fn Header.count(self, key: Key) -> Size {
  value = @number(key)
  if value.floor() != value { fail Problem.bad_value(key.name) }
  value.to_int(1, 1 << 56) else fail Problem.bad_value(key.name)
}

// The map's western or southern edge, which the header gives by a cell's corner or by its center.
fn Header.edge(self, corner: Key, center: Key, cell_size: F64) -> F64 {
  if not @values.has(center) { return @number(corner) }
  if @values.has(corner) { fail Problem.repeated_key("{corner.name} or {center.name}") }
  @number(center) - cell_size / 2.0
}

fn Header.frame(self) -> Frame {
  (columns, rows) = (@count(:ncols), @count(:nrows))
  cell_size = CellSize.of(@number(:cellsize)) else fail Problem.bad_cell_size
  x = @edge(:xllcorner, :xllcenter, cell_size)
  y = @edge(:yllcorner, :yllcenter, cell_size)
  Frame { columns, rows, south_west: Point { x, y }, cell_size }
}

// ## The heights

// Cuts the text between words, into pieces of at least `size` bytes, apart from the last.
pub fn split_pieces(text: [u8], size: Size) -> List<[u8]> {
  var pieces = List<[u8]>(), rest = text
  while rest.size > size {
    end = size + rest[size..].find_in_or_end(spaces)
    pieces.push(rest[..end])
    rest = rest[end..]
  }

  pieces.push(rest)
  pieces
}

// What the header says of the heights, and how many of them have arrived.
pub type Body { pub readonly frame: Frame, pub readonly missing: F64, arrived: Int = 0 }

// Returns the header's size too. The text has to be the whole file, or pass `has_whole_header`.
pub fn Body.after_header(text: [u8]) -> (Body, Size) {
  (header, rest) = split_header(text)
  missing = header.values.get(:nodata_value) else -9999.0  // This is the format's default.
  (Body { frame: header.frame(), missing }, text.size - rest.size)
}

// The longest header has a name and a value for each key. It takes one more word to see that it has
// ended, and another to see that that one is whole.
pub fn has_whole_header(text: [u8]) -> Bool {
  var rest = text
  for _ in 0..2 * Key.all.size + 2 { rest = split_word(rest).1 }
  not rest.is_empty()
}

// Counts the next pieces' heights, and fails with the problem that comes first in the file. If the
// first line makes the sides seem swapped, that problem is where the line ends, after nrows
// heights.
pub fn Body.count(edit self, pieces: [Piece], seems_swapped: Bool) {
  var has_bad_word = false
  for piece in pieces {
    @arrived += piece.heights.size
    has_bad_word = piece.has_bad_word
    if has_bad_word { break }
  }

  if seems_swapped and @arrived >= @frame.rows { fail Problem.swapped_sides }
  if @arrived + Int(has_bad_word) > @expected() { fail Problem.too_many_heights }
  if has_bad_word {
    fail Problem.bad_height(@arrived / @frame.columns + 1, @arrived % @frame.columns + 1)
  }
}

pub fn Body.restart(edit self) { @arrived = 0 }

pub fn Body.finish(self) {
  if @arrived < @expected() { fail Problem.too_few_heights }
}

fn Body.expected(self) -> i128 { i128(@frame.columns) * i128(@frame.rows) }

// The size of the longest start of `block` that can't end inside a word.
pub fn whole_words_size(block: [u8]) -> Size {
  if block.find_last_where(byte => spaces.has(byte)) is some(at) { at + 1 } else { 0 }
}
