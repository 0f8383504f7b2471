// treetops HEIGHTS [LINES]
//
// Reads the command line and the files, and prints the report.
import cli
import io
import system
import ./ascii_grid
import ./census { Census, take_census }
import ./csv_report
import ./forest { Forest, Pace, Scan, Settings }
import ./grid { CellSize, Frame, Point, TooFewRows }
import ./line_reader { parse_lines }
import ./lines { Line }
import ./map_reader { MapReader }
import ./nests { Nest, parse_nests }
import ./smooth { default_passes }
import ./strips { Strips }
import ./survey { Survey, survey_lines }
import ./text_report
import ./window { Percent }

type Meters = Decimal(2)
type HeightOption = Meters where 0 <= it <= 327.67, "must be from 0 to 327.67"
type Distance = Meters where it > 0, "must be more than 0"
type Reach = Meters where 0 <= it <= 100, "must be from 0 to 100"
type Format = text | csv

// Finds the trees and canopy gaps in a map of canopy heights, and lists those near each survey
// line.
data Options {
  heights: cli.FileOrDash,  // an Esri ASCII grid in meters, or - for standard input
  lines: cli.File?,  // CSV with the columns line, x and y. Without it, the whole map is listed
  format: Format = :text,  // csv also has the gaps' outlines
  distance: Distance = 25,  // list what's this near a line
  tall: HeightOption = 30,  // mark trees of at least this height as tall
  canopy_height: HeightOption = 5,  // anything lower is open ground
  min_gap: Size = 10,  // the smallest gap, in square meters
  fill_specks: Bool,  // give a cell with no data the mean of its neighbors, if six are measured
  // how many times to smooth the heights. The default is the number of
  // whole cells that fit in half a meter, from 1 to 50, but any count can be given
  smooth: Size?,
  window_base: HeightOption = 1,  // a search window's radius, before the part for height
  window_slope: Percent = 10,  // how much of a tree's height is added to that radius
  crown_floor: Percent = 50,  // a crown ends below this much of its tree's height
  nests: cli.File?,  // CSV with the columns nest, x and y. Each is tied to its tree and its line
  nest_reach: Reach = 3,  // a nest that's in no crown belongs to one that's this near
}

Options is cli.Cli {
  heights as "HEIGHTS"
  lines as "LINES"
  format as "--format"
  distance as "--distance METERS"
  tall as "--tall METERS"
  canopy_height as "--canopy-height METERS"
  min_gap as "--min-gap AREA"
  fill_specks as "--fill-specks"
  smooth as "--smooth PASSES"
  window_base as "--window-base METERS"
  window_slope as "--window-slope PERCENT"
  crown_floor as "--crown-floor PERCENT"
  nests as "--nests FILE"
  nest_reach as "--nest-reach METERS"
}

fn Options.settings(self, cell_size: CellSize) -> Settings {
  Settings {
    smoothing_passes: @smooth else default_passes(cell_size),
    window_base: @window_base.units,
    window_slope: @window_slope,
    canopy_height: @canopy_height.units,
    tall_height: @tall.units,
    crown_floor: @crown_floor,
    min_gap_area: @min_gap,
    nest_reach: F64(@nest_reach.units) / 100.0,
    fills_specks: @fill_specks,
  }
}

// A file could be read, but what it holds is wrong.
type BadInput { file: Text, reason: Text }

fn read_forest(
  edit reader: MapReader,
  edit strips: Strips,
  settings: Settings,
  nests: [Point],
) -> Forest {
  // Each try keeps 16 times as many rows as the last, and a map has at most 16^14.
  claim MapReader.rewind.calls.size <= 14

  frame = strips.frame
  var pace = Pace(frame, settings)
  if not reader.can_rewind() { pace = pace.with_spare_rows(frame.rows, frame) }
  loop {
    invariant reader.can_rewind() or pace.keeps_all_rows(frame)
    invariant pace.keeps_all_rows(frame)
      or pace.spare_rows >= 1 << (4 * MapReader.rewind.calls.size)

    var scan = Scan(strips, settings, pace, nests)
    _ = add_heights(edit reader, edit scan, edit strips) catch TooFewRows(_) {
      reader.rewind()
      pace = pace.after_failure(frame)
      continue
    }

    return scan.finish()
  }
}

fn add_heights(edit reader: MapReader, edit scan: Scan, edit strips: Strips) {
  claim if (old scan).keeps_all_rows() { never fails TooFewRows(_) }
  claim reader.can_rewind() == (old reader).can_rewind()

  while reader.next() is some(pieces) { scan.add(pieces, edit strips) }
}

fn read_csv<T: Owned, E: Shown>(file: cli.File, parse: fn([u8]) -> List<T> fails E) -> List<T> {
  bytes = io.open(file.path()).read_all()  // This reads again if the file changes meanwhile.
  parse(bytes) catch e { fail BadInput { file: file.text(), reason: "{e}" } }
}

fn survey_map(
  options: Options,
  take lines: List<Line>,
  take nests: List<Nest>?,
) -> (Forest, List<Survey>, Census?) {
  var reader = MapReader.open(options.heights.path())
  var strips = Strips(reader.frame(), lines, F64(options.distance.units) / 100.0)
  points = if nests is some(all) { all.map(nest => nest.point) } else { [] }
  forest = read_forest(edit reader, edit strips, options.settings(strips.frame.cell_size), points)
  surveys = survey_lines(forest, strips)
  census = nests.map(all => take_census(all, forest.nest_places, strips))
  (forest, surveys, census)
}

fn run(options: Options) {
  // The lines and nests come first, so that a mistake in them shows before a long wait for the map.
  lines = if options.lines is some(file) { read_csv(file, bytes => parse_lines(bytes)) } else { [] }
  nests = if options.nests is some(file) { read_csv(file, parse_nests) } else { none }
  (forest, surveys, census) = survey_map(options, lines, nests) catch ascii_grid.Problem(problem) {
    fail BadInput { file: options.heights.text(), reason: problem.message() }
  }

  if options.format is :csv { print_warnings(forest.frame, surveys) }

  // Its own writer can't be called beside a parallel loop, but it still fails if output was lost.
  tall = options.tall.units
  io.with_stdout(_ => match options.format {
    :text => text_report.write_report(forest, surveys, census, tall, text => Stdout.write(text))
    :csv => csv_report.write_report(forest, surveys, census, tall, text => Stdout.write(text))
  })
}

// CSV has no place for these, so they go to standard error.
fn print_warnings(frame: Frame, surveys: [Survey]) {
  for survey in surveys {
    for warning in survey.warnings(frame) {
      Log.line("treetops: warning: line {survey.name}: {system.unquoted_line(warning)}")
    }
  }
}

fn report_error(exit_code: u8, message: Str) -> u8 {
  io.report(exit_code, "treetops: {system.unquoted_line(message)}")
}

fn main() -> u8 {
  options = cli.read<Options>("treetops", reject_repeats: true) catch e { return cli.report(e) }
  run(options) catch e {
    return match e {
      BadInput(bad) => report_error(1, "{bad.file}: {bad.reason}")
      io.Error(reason) => report_error(2, reason.unquoted())
    }
  }

  0
}
