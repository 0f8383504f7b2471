// Lines up a table's columns. All but the last are aligned right, with two spaces between them.

// The cells are ASCII, but for a row's last, and are kept one after another in `text`.
pub type Table { headings: List<Text>, widths: List<Int>, text: Text = "", ends: List<Int> = [] }

pub fn Table.new(take headings: List<Text>) -> Table {
  widths: List<Int> = headings.map(heading => Int(heading.char_count()))
  Table { headings, widths }
}

// Adds the next cell, in reading order.
pub inline fn Table.add(edit self, write: fn(edit Text)) {
  write(edit @text)
  @ends.push(@text.size)
}

// Adds a blank line and then the table, unless it has no rows.
pub fn Table.add_to(take self, edit out: Text) {
  if @ends.is_empty() { return }

  var start = 0
  for row in @ends.chunks(@widths.size) {
    for column, end in row {
      (@widths[column], start) = (max(@widths[column], end - start), end)
    }
  }

  last = @widths.size - 1
  out.push('\n')
  for column in 0..last { out.add("{@headings[column].pad_start(@widths[column])}  ") }
  out.add("{@headings[last]}\n")

  spaces = " ".repeat((@widths.max() else 0) + 2)
  start = 0
  for row in @ends.chunks(@widths.size) {
    for column, end in row {
      size = end - start
      padding = if column == last {
        if size == 0 { 0 } else { 2 }
      } else {
        @widths[column] - size + (if column == 0 { 0 } else { 2 })
      }

      out.add(spaces[..padding])
      out.add(@text[start..end])
      start = end
    }

    out.push('\n')
  }
}
