// treetops HEIGHTS
//
// Reads the command line and the files, and prints the report.
import cli
import io
import system
import ./ascii_grid
import ./grid { Grid }

// Finds the trees and canopy gaps in a map of canopy heights.
data Options {
  heights: cli.FileOrDash,  // an Esri ASCII grid in meters, or - for standard input
}

Options is cli.Cli { heights as "HEIGHTS" }

// How much of the map's text is in memory at once.
const block_size = 1 << 22

// Passes the next block to `use`. A block ends between words, and is empty at the end of the input.
fn with_next_block<R: Owned, E>(edit input: io.Reader, use: fn([u8]) -> R fails E) -> R {
  var wanted = block_size, size = 0
  while size == 0 {
    is_last = input.fill(wanted) < wanted
    size = if is_last {
      input.buffered().size
    } else {
      ascii_grid.whole_words_size(input.buffered())
    }

    if is_last { break }
    wanted *= 2
  }

  answer = use(input.buffered()[..size])
  input.skip(size)
  answer
}

fn read_grid(file: cli.FileOrDash) -> Grid {
  var input = io.reader_or_stdin(file.path())
  var parser = with_next_block(edit input, block => ascii_grid.Parser.new(block))
  while input.fill(1) > 0 { with_next_block(edit input, block => parser.add(block)) }
  parser.finish()
}

fn report_error(exit_code: u8, message: Str) -> u8 {
  io.report(exit_code, "treetops: {system.unquoted_line(message)}")
}

fn main() -> u8 {
  options = cli.read<Options>("treetops") catch e { return cli.report(e) }
  map = read_grid(options.heights) catch e {
    return match e {
      ascii_grid.Problem(problem) =>
        report_error(1, "{options.heights.text()}: {problem.message()}")
      io.Error(reason) => report_error(2, reason.unquoted())
    }
  }

  Console.print("{map.frame.columns} by {map.frame.rows} cells")
  0
}
