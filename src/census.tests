import ./grid { Point }
import ./lines { Line }
import ./maps { drawn }

// Each line's nests, and then the rest. The lines run north from y = 0 to 10, at these values of x.
fn counted(xs: [F64], points: [(F64, F64)], distance: F64) -> List<List<Int>> {
  frame = drawn("3333 3333 3333").frame
  lines = xs.map(x => Line("a", [Point { x, y: 0.0 }, Point { x, y: 10.0 }]))
  var strips = Strips(frame, lines, distance)
  if not lines.is_empty() { strips.cover(frame.rows) }
  nests = points.map(((x, y)) => Nest { name: "n", point: Point { x, y } })
  census = take_census(nests, nests.map(_ => NestPlace.off_map), strips)
  census.by_line.map(all => all.map(near => near.nest)) + [census.rest]
}

test "the distance is inclusive, and a tie goes to the first line, to within a micrometer" {
  y = each(1.0, 9.0)  // The second is off the map.
  expect counted([0.0], [(2.0 + 9e-7, y), (2.0 + 11e-7, y)], 2.0) == [[0], [1]]
  expect counted([0.0, 4.0], [(2.0 + 4e-7, y), (2.0 + 6e-7, y)], 3.0) == [[0], [1], []]
}

test "nests that are level to within a micrometer keep the file's order" {
  points = [(0.0, 5.0 + 3e-6), (1.0, 5.0 + 9e-7), (-1.0, 5.0), (0.0, 12.0), (0.0, 11.0), (0.0, 1.0)]
  expect counted([0.0], points, 3.0) == [[5, 1, 2, 0, 3, 4], []]
}

test "with no lines, or far from them all, nests are among the rest" {
  expect counted([], [(1.0, 1.0), (-1e9, 1e9)], 3.0) == [[0, 1]]
  expect counted([0.0], [(1e9, 1e9), (-1e9, -1e9)], 3.0) == [[], [0, 1]]
}
