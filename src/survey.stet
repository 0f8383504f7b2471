// Lists the trees and gaps near each survey line. A cell is near a line if its center is.
import parallel
import ./forest { Forest }
import ./gaps { Run }
import ./grid { Frame, Point }
import ./lengths { slack }
import ./lines { Position }
import ./strips { Stretch, Strips }

// `tree` and `gap` are positions in the forest's lists.
pub data NearTree { tree: Int, position: Position }

// `from` and `to` are how far along the line the gap's near cells begin and end.
pub data NearGap { gap: Int, nearest: Position, from: F64, to: F64 }

// The trees and the gaps are each in walking order. The last two fields say where the map can't
// tell what's near the line, so that nobody takes an unmapped stretch for an empty one.
pub data Survey {
  name: Text,
  length: F64,
  trees: List<NearTree>,
  gaps: List<NearGap>,
  runs_off_map: Bool,
  missing_cells: Int,
}

// Says why the survey may have missed something.
pub fn Survey.warnings(self, frame: Frame) -> List<Text> {
  var warnings = List<Text>()
  if @runs_off_map {
    warnings.push("the strip along this line isn't all on the map")
  }

  if @missing_cells > 0 {
    warnings.push(
      "the map has no data for {frame.area(@missing_cells).to_fixed(2)} m² near this line"
    )
  }

  warnings
}

// Surveys the strip along each line. The strips have to cover the whole map.
pub fn survey_lines(forest: Forest, strips: Strips) -> List<Survey> {
  if strips.lines.is_empty() { return [] }

  (frame, margin) = (strips.frame, strips.distance - slack)
  trees = by_line<NearTree>(strips, forest.trees.size, (tree, edit found) => {
    (column, row) = frame.place_of(forest.trees[tree].top)
    strips.each_stretch(row, column, column + 1, stretch => {
      if strips.position(stretch, column) is some(position) {
        found.push((stretch.line, NearTree { tree, position }))
      }
    })
  })

  gaps = by_line<NearGap>(strips, forest.gaps.size, (gap, edit found) => {
    for line, sighting in sight_gap(strips, gap, forest.gaps[gap].runs) {
      found.push((line, sighting.near))
    }
  })

  missing = by_line<Int>(strips, forest.missing.size, (index, edit found) => {
    each_stretch_of(strips, forest.missing[index], stretch => {
      count = strips.count_near(stretch)
      if count > 0 { found.push((stretch.line, count)) }
    })
  })

  parallel.filled_by(strips.lines.size, index => {
    line = strips.lines[index]
    Survey {
      name: line.name,
      length: line.length,
      trees: trees[index].sorted_by(near => (near.position.along, near.tree)),
      gaps: gaps[index].sorted_by(near => (near.from, near.gap)),
      runs_off_map: line.legs.any(
        leg => not (is_inside(frame, leg.start, margin) and is_inside(frame, leg.end, margin))
      ),
      missing_cells: missing[index].sum(),
    }
  })
}

// Calls `look` for each of `0..count` on all cores, and sorts what it finds by line.
fn by_line<T: Plain>(
  strips: Strips,
  count: Size,
  look: pure fn(Int, edit List<(Int, T)>),
) -> List<List<T>> {
  batches = parallel.filled_by(count.ceil_div(256), batch => {
    var found = List<(Int, T)>()
    for index in 256 * batch..min(256 * batch + 256, count) { look(index, edit found) }
    found
  })

  var sorted = List.filled(strips.lines.size, List<T>())
  for batch in batches {
    for (line, item) in batch { sorted[line].push(item) }
  }

  sorted
}

inline fn each_stretch_of(strips: Strips, run: Run, visit: fn(Stretch)) {
  (west, row) = strips.frame.place_of(run.start)
  strips.each_stretch(row, west, west + run.end - run.start, visit)
}

// `leg` is the first that the gap's nearest cell is near.
data Sighting { near: NearGap, leg: Int }

// Returns how each line sees the gap. Of cells that are equally near, the one that a walker comes
// near first counts, and then the first in reading order.
fn sight_gap(strips: Strips, gap: Int, runs: [Run]) -> Map<Int, Sighting> {
  var sightings = Map<Int, Sighting>()
  for run in runs {
    each_stretch_of(strips, run, stretch => {
      var seen = copy sightings.get(stretch.line)
      for column in stretch.west..stretch.east {
        nearest = strips.position(stretch, column) else continue
        along = nearest.along
        var sighting = seen else Sighting {
          near: NearGap { gap, nearest, from: along, to: along },
          leg: Int.max_value(),
        }

        edit near = sighting.near
        (near.from, near.to) = (min(near.from, along), max(near.to, along))
        if nearest.offset <= near.nearest.offset + slack {
          leg = strips.first_leg(stretch, column) else panic("the cell is near")
          if nearest.offset < near.nearest.offset - slack or leg < sighting.leg {
            (sighting.near.nearest, sighting.leg) = (nearest, leg)
          }
        }

        seen = sighting
      }

      if seen is some(sighting) { sightings[stretch.line] = sighting }
    })
  }

  sightings
}

// Whether the point is on the map, with `margin` meters to spare on every side.
fn is_inside(frame: Frame, point: Point, margin: F64) -> Bool {
  north_east = frame.point(F64(frame.columns), 0.0)
  frame.south_west.x + margin <= point.x <= north_east.x - margin
    and frame.south_west.y + margin <= point.y <= north_east.y - margin
}
