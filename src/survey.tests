import random
import ./forest { Settings }
import ./grid { Grid, no_data }
import ./lines { Line }
import ./maps { Recipe, drawn, forest_of, gap_places, places, usual_settings }

// The forest has every tree on the map, and so shows that the survey leaves out the far ones.
fn survey_all(
  map: Grid,
  settings: Settings,
  lines: [Line],
  distance: F64,
) -> (Forest, List<Survey>) {
  var strips = Strips(map.frame, lines.list(), distance)
  for rows in 1..=map.frame.rows { strips.cover(rows) }
  near = forest_of(map, settings, lines, distance)
  forest = Forest { ..near, trees: forest_of(map, settings).trees }
  surveys = survey_lines(forest, strips)

  // A scan for these lines keeps just the trees that they list.
  listed = Set.of(surveys.flat_map(survey => survey.trees.map(found => found.tree)))
  expect near.trees == listed.keys().sorted().map(index => forest.trees[index])
  (forest, surveys)
}

fn survey_of(picture: Str, points: [(F64, F64)], distance: F64) -> Survey {
  settings = Settings { ..usual_settings, smoothing_passes: 0, window_slope: 0 }
  line = Line("a", points.map(((x, y)) => Point { x, y }))
  survey_all(drawn(picture), settings, [line], distance).1[0]
}

test "trees are listed in walking order, out to exactly the distance" {
  picture = "0000030 0000000 0300000 0000000 0000000 0003000"
  survey = survey_of(picture, [(7.0, 3.5), (0.0, 3.5)], 2.0)
  expect survey.trees == [
    NearTree { tree: 0, position: Position { along: 1.5, offset: 2.0, side: :right } },
    NearTree { tree: 1, position: Position { along: 5.5, offset: 0.0, side: :right } },
  ]
}

test "a line that doubles back lists a tree once, where it passes nearest" {
  survey = survey_of("000 030 000", [(0.0, 0.0), (3.0, 0.0), (3.0, 2.0), (0.0, 2.0)], 5.0)
  expect survey.trees.map(near => near.position)
    == [Position { along: 6.5, offset: 0.5, side: :left }]
}

// Each tree is four cells east and three south of a point on a leg that heads three east and four
// north, and so is 5 m from it.
fn beside_slanting_leg(points: [(F64, F64)], distance: F64) -> List<Position> {
  trees = List.filled_by(10, k => (4 + 3 * k, 7 + 4 * k))
  map = maps.map_by(50, 50, 1.0, (column, row) => {
    if trees.has((column, 49 - row)) { 3000 } else { no_data }
  })

  line = Line("a", points.map(((x, y)) => Point { x, y }))
  survey_all(map, usual_settings, [line], distance).1[0].trees.map(near => near.position)
}

test "a tree exactly at the distance from a slanting leg is listed" {
  expect beside_slanting_leg([(0.5, 10.5), (30.5, 50.5)], 5.0).size == 10
  expect beside_slanting_leg([(0.5, 10.5), (30.5, 50.5)], 4.999_99).size == 0
}

test "a line that's walked out and back lists its trees on the way out" {
  way_out = beside_slanting_leg([(0.5, 10.5), (31.5, 47.5)], 5.0)
  expect way_out.size == 10
  expect beside_slanting_leg([(0.5, 10.5), (31.5, 47.5), (0.5, 10.5)], 5.0) == way_out
}

test "trees beyond the place where a line turns back keep their sides from the way out" {
  survey = survey_of("00003 00000 00000 00000 00003", [(0.0, 2.5), (3.0, 2.5), (0.0, 2.5)], 3.0)
  expect survey.trees.map(near => near.position.side) == [:left, :right]
}

test "a tree just past a bend is placed beside the next leg, though the bend is almost as near" {
  survey = survey_of("3", [(-9.0, 25.5), (0.495, 25.5), (9.0, 25.5)], 26.0)
  expect survey.trees[0].position.along.is_near(9.5, 1e-9)
}

test "a gap has the stretch of the line that's beside it" {
  survey = survey_of("0000033 3300333 3333333", [(0.0, 0.5), (7.0, 0.5)], 1.0)
  expect survey.gaps.map(near => (near.from, near.to, near.nearest.offset)) == [(2.5, 3.5, 1.0)]
}

test "a strip that the map doesn't cover says so" {
  picture = "?333 33?3 3333"
  inside = survey_of(picture, [(1.0, 1.5), (3.0, 1.5)], 1.0)
  expect not inside.runs_off_map and inside.missing_cells == 1
  expect survey_of(picture, [(1.0, 1.5), (3.0, 1.5)], 1.01).runs_off_map

  elsewhere = survey_of(picture, [(-1e9, 1e9), (1e9, 1e9)], 1.0)
  expect elsewhere.runs_off_map and elsewhere.trees.is_empty()
}

// The textbook distance from a cell's center to the nearest leg.
fn plain_offset(frame: Frame, line: Line, place: (Int, Int)) -> F64 {
  x = (F64(place.0) + 0.5) * frame.cell_size
  y = (F64(frame.rows - place.1) - 0.5) * frame.cell_size
  var least = F64.infinity()
  for leg in line.legs {
    (dx, dy) = (leg.end.x - leg.start.x, leg.end.y - leg.start.y)
    share =
      (((x - leg.start.x) * dx + (y - leg.start.y) * dy) / (dx * dx + dy * dy)).clamp(0.0, 1.0)
    least = min(least, (leg.start.x + share * dx - x).hypot(leg.start.y + share * dy - y))
  }

  least
}

// It wanders on and off the map, and some of its legs run due north or east.
fn any_line(edit rng: random.Rng, cell_size: F64) -> Line {
  var points =
    [Point { x: 20.0 * cell_size * rng.float(), y: 7.0 * cell_size * rng.float() }].list()
  for index in 0..rng.between(1, 4) {
    (x, y) = ((50.0 * rng.float() - 5.0) * cell_size, (24.0 * rng.float() - 5.0) * cell_size)
    points.push(match rng.below(4) {
      0 => Point { x, y: points[index].y }
      1 => Point { x: points[index].x, y }
      else => Point { x, y }
    })
  }

  Line("a", points)
}

test "a survey matches a plain look at every tree and cell" (recipe: Recipe, seed: u32) {
  map = recipe.map()
  frame = map.frame
  settings = Settings { ..usual_settings, window_base: 0, window_slope: 0 }
  var rng = random.new(seed)
  line = any_line(edit rng, frame.cell_size)
  distance = 6.0 * frame.cell_size * rng.float()
  (forest, surveys) = survey_all(map, settings, [line], distance)
  survey = surveys[0]

  for index, tree in forest.trees {
    offset = plain_offset(frame, line, frame.place_of(tree.top))
    listed = survey.trees.filter(near => near.tree == index)
    expect listed.size == Int(offset <= distance)
    expect listed.all(near => near.position.offset.is_near(offset, 1e-9))
  }

  for index, gap in forest.gaps {
    offset = gap_places(frame, gap).map(place => plain_offset(frame, line, place)).min()
      else panic("empty")
    listed = survey.gaps.filter(near => near.gap == index)
    expect listed.size == Int(offset <= distance)
    expect listed.all(near => near.nearest.offset.is_near(offset, 1e-9))
  }

  expect survey.trees.is_sorted_by(near => near.position.along)
  expect survey.gaps.is_sorted_by(near => near.from)
  expect survey.missing_cells == places(frame)
    .count(at => map.at(at.0, at.1) == no_data and plain_offset(frame, line, at) <= distance)
}

// Gives each cell to each leg in turn, and keeps the nearest position of those that are near. This
// checks the search for legs. strips.tests checks the positions themselves, on rims and in ties.
fn plain_positions(frame: Frame, line: Line, distance: F64) -> Map<(Int, Int), Position> {
  var nearest = Map<(Int, Int), Position>()
  for leg in line.legs {
    for place in places(frame) {
      position = leg.position_of(frame.center(frame.cell(place.0, place.1)))
      if position.offset > distance + slack { continue }
      edit best = nearest.get_or_insert(place, position)
      if leg.is_nearer(position, best) { best = position }
    }
  }

  nearest
}

fn plain_gaps(forest: Forest, positions: Map<(Int, Int), Position>) -> List<NearGap> {
  var gap_at = Map<(Int, Int), Int>(), gaps = Map<Int, NearGap>()
  for index, gap in forest.gaps {
    for place in gap_places(forest.frame, gap) { gap_at[place] = index }
  }

  for place, position in positions {
    (gap, along) = (gap_at.get(place) else continue, position.along)
    edit near = gaps.get_or_insert(gap, NearGap { gap, nearest: position, from: along, to: along })
    (near.from, near.to) = (min(near.from, along), max(near.to, along))
    if position.offset < near.nearest.offset - slack { near.nearest = position }
  }

  gaps.values().sorted_by(near => (near.from, near.gap))
}

// Its points are on a lattice of half meters, so it has many ties.
fn lattice_line(edit rng: random.Rng) -> Line {
  var (x, y) = (F64(rng.below(70)), F64(rng.below(70)))
  var points = [Point { x: x - 3.0, y }].list()
  for _ in 0..rng.between(1, 20) {
    points.push(Point { x, y })
    if rng.chance(0.7) { x += F64(rng.between(-20, 20)) / 2.0 }
    if rng.chance(0.7) { y += F64(rng.between(-20, 20)) / 2.0 }
  }

  Line("a", points)
}

test "long lines across several blocks have exactly the plain positions" (seed: u32) {
  var rng = random.new(seed)
  patches = List.filled_by(144, _ => [no_data, 0, 0, 900, 2000][rng.below(5)])
  map = maps.map_by(70, 70, 1.0, (column, row) => patches[row / 6 * 12 + column / 6])
  settings = Settings { ..usual_settings, smoothing_passes: 0 }
  (lines, distance) =
    (List.filled_by(2, _ => lattice_line(edit rng)), F64(rng.between(1, 30)) / 2.0)
  (forest, surveys) = survey_all(map, settings, lines, distance)
  for index, survey in surveys {
    positions = plain_positions(map.frame, lines[index], distance)
    var trees = List<NearTree>()
    for tree, crown in forest.trees {
      if positions.get(map.frame.place_of(crown.top)) is some(position) {
        trees.push(NearTree { tree, position })
      }
    }

    expect survey.trees == trees.sorted_by(near => near.position.along)
    expect survey.gaps == plain_gaps(forest, positions)
    expect survey.missing_cells == positions.count(((x, y), _) => map.at(x, y) == no_data)
  }
}
