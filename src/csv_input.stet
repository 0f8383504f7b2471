// What the files of lines and of nests have in common. Both are CSV, as a spreadsheet saves it.
import csv

// The range is far beyond any map of the Earth, and keeps every distance finite.
pub type Coordinate = F64 where -1e9 <= it <= 1e9, "must be in meters, from -1e9 to 1e9"

pub type Name = Text where not it.is_blank(), "can't be blank"

pub data NotUtf8 {}

pub NotUtf8 is Shown {
  fn text(self) -> Text { "the file isn't UTF-8 text" }
}

pub fn text_of(bytes: [u8]) -> Str { bytes.utf8() else fail NotUtf8 {} }

// A heading's capitals and the spaces around it don't matter.
pub fn reader_of(text: Str) -> csv.Reader {
  var reader = csv.named_reader(text, ',')
  reader.rename_columns(name => name.trim().lower_ascii())
  reader
}

// Moves to the next row that isn't blank, if there is one.
pub fn next_row(edit reader: csv.Reader) -> Bool {
  while reader.next() {
    if not reader.row.all(cell => cell.is_blank()) { return true }
  }

  false
}
