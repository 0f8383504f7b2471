// The nests that the teams found.
import csv
import ./csv_input { Coordinate, Name, next_row, reader_of, text_of }
import ./grid { Point }

pub data Nest { name: Text, point: Point }

pub type Problem = no_column(Text) | repeated(Text)

pub Problem is Shown {
  fn text(self) -> Text {
    match self {
      :no_column(name) => "{name}: there's no column with this name"
      :repeated(name) => "nest {name} is listed more than once"
    }
  }
}

data Row { nest: Name, x: Coordinate, y: Coordinate }
Row is csv.Csv

// Reads CSV with the columns nest, x and y.
pub fn parse_nests(bytes: [u8]) -> List<Nest> {
  var reader = reader_of(text_of(bytes)), nests = List<Nest>(), names = Set<Text>()
  while next_row(edit reader) {
    row = reader.decode<Row>()
    name = row.nest.trim()
    if names.has(name) { fail Problem.repeated(name) }
    names.add(name)
    nests.push(Nest { name, point: Point { x: row.x, y: row.y } })
  }

  // With no rows, only the heading can tell a survey that found nothing from the wrong file.
  for column in csv.column_names<Row>() {
    if not reader.names.has(column) { fail Problem.no_column(column) }
  }

  nests
}
