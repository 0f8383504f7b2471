// Holds the measured heights that have been read and are still needed, in the pieces that they came
// in. Nothing is allocated for heights that haven't arrived, so a damaged header can't ask for
// memory.
import ./grid { Frame, Grid, Height, no_data }

// `ends` has the number of the map's heights up to each piece's end.
pub type Backlog {
  pub readonly frame: Frame,
  pieces: List<List<Height>> = [],
  ends: List<Int> = [],
  count: Int = 0,
}

pub fn Backlog.new(frame: Frame) -> Backlog { Backlog { frame } }

pub fn Backlog.add(edit self, take pieces: List<List<Height>>) {
  for piece in take pieces {
    @count += piece.size
    @ends.push(@count)
    @pieces.push(piece)
  }
}

// The number of whole rows that have arrived.
pub fn Backlog.rows(self) -> Int { @count / @frame.columns }

// Drops the pieces that end before this row.
pub fn Backlog.drop_before(edit self, row: Int) {
  count = @ends.partition_point(end => end <= max(row, 0) * @frame.columns)
  @pieces.remove_range(0, count)
  @ends.remove_range(0, count)
}

// Copies the rows `north..south` into a grid of their own.
pub fn Backlog.grid(self, north: Int, south: Int) -> Grid {
  frame = Frame { ..@frame, rows: south - north }
  var heights = List<Height>(), at = north * frame.columns
  heights.reserve_exact(frame.padded_size())
  heights.grow_by(frame.stride() - 1, no_data)

  var piece = @ends.partition_point(end => end <= at)
  for row in north..south {
    heights.extend([no_data, no_data])
    row_end = (row + 1) * frame.columns
    while at < row_end {
      rest = @pieces[piece].last_items(@ends[piece] - at)
      part = rest.first_items(row_end - at)
      heights.extend(part)
      at += part.size
      if part.size == rest.size { piece += 1 }
    }
  }

  heights.grow_by(frame.stride() + 1, no_data)
  Grid { frame, heights }
}
