// Checks what's near a line against whole numbers, in which a rim or a tie is exact.
import random
import ./census { take_census }
import ./forest { Forest, Settings }
import ./grid { Grid, no_data }
import ./lines { Side }
import ./maps { forest_of, gap_places, map_by, places, usual_settings }
import ./nest_places { NestPlace }
import ./nests { Nest }
import ./survey { Survey, survey_lines }

// A place in half cells, east and north of the map's south-west corner.
type Node = (Int, Int)

data Fraction { over: Int, under: Int = 1 }

fn Fraction.is_below(self, other: Fraction) -> Bool { @over * other.under < other.over * @under }

// How a leg sees a node. `square` is that of the offset. A node in line with the leg has no side.
data View { leg: Int, square: Fraction, along: F64, side: Side? }

fn squared_length(a: Node, b: Node) -> Int { (b.0 - a.0).pow(2) + (b.1 - a.1).pow(2) }

// This is positive if the node is left of the way from `a` to `b`.
fn cross_of(a: Node, b: Node, node: Node) -> Int {
  (node.1 - a.1) * (b.0 - a.0) - (node.0 - a.0) * (b.1 - a.1)
}

// The views of the legs that are within `distance` of the node, in walking order.
fn near_views(nodes: [Node], node: Node, distance: Int) -> List<View> {
  var views = List<View>(), walked = 0.0
  for leg in 0..nodes.size - 1 {
    (a, b) = (nodes[leg], nodes[leg + 1])
    dot = (node.0 - a.0) * (b.0 - a.0) + (node.1 - a.1) * (b.1 - a.1)
    cross = cross_of(a, b, node)
    (under, length) = (squared_length(a, b), F64(squared_length(a, b)).sqrt())
    (square, ahead) = if dot <= 0 {
      (Fraction { over: squared_length(a, node) }, 0.0)
    } else if dot >= under {
      (Fraction { over: squared_length(b, node) }, length)
    } else {
      (Fraction { over: cross * cross, under }, F64(dot) / length)
    }

    if square.over <= distance * distance * square.under {
      // What's nearest to a bend is outside it, and so is on the right of a turn to the left.
      turn = if dot >= under and nodes.get(leg + 2) is some(next) {
        cross_of(a, b, next)
      } else {
        0
      }

      side = side_of(if turn != 0 and square.over > 0 { -turn } else { cross })
      views.push(View { leg, square, along: walked + ahead, side })
    }

    walked += length
  }

  views
}

fn side_of(cross: Int) -> Side? {
  if cross > 0 { :left } else if cross < 0 { :right } else { none }
}

fn first_nearest(views: [View]) -> View? {
  copy views.first_where(view => not views.any(other => other.square.is_below(view.square)))
}

// The map's corner and half a cell's side, in centimeters. A float holds few of these exactly.
data Ground { west: Int, south: Int, half_cell: Int }

const grounds = [
  Ground { west: 0, south: 0, half_cell: 50 },
  Ground { west: 588_000_10, south: 9_547_000_30, half_cell: 15 },
  Ground { west: -20_000_000_07, south: -1_90, half_cell: 5 },
]

fn Ground.point(self, node: Node) -> Point {
  (x, y) = (@west + node.0 * @half_cell, @south + node.1 * @half_cell)
  Point { x: F64(x) / 100.0, y: F64(y) / 100.0 }
}

fn Ground.meters(self, half_cells: F64) -> F64 { half_cells * F64(@half_cell) / 100.0 }

fn Ground.is_at(self, position: Position, view: View) -> Bool {
  offset = (F64(view.square.over) / F64(view.square.under)).sqrt()
  position.offset.is_near(@meters(offset), 1e-7)
    and position.along.is_near(@meters(view.along), 1e-7)
    and (view.side is none or view.side == position.side)
}

const map_side = 36

fn Ground.map(self, at: fn(Int, Int) -> Int) -> Grid {
  var map = map_by(map_side, map_side, @meters(2.0), at)
  map.frame.south_west = @point((0, 0))
  map
}

fn center_of(place: (Int, Int)) -> Node { (2 * place.0 + 1, 2 * (map_side - place.1) - 1) }

fn Ground.strips(self, frame: Frame, nodes: [Node], distance: Int) -> Strips {
  line = Line("a", nodes.map(node => @point(node)))
  var strips = Strips(frame, [line], @meters(F64(distance)))
  strips.cover(frame.rows)
  strips
}

// Many cells are a whole distance from legs with these headings, or equally far from two of them.
fn any_walk(edit rng: random.Rng) -> List<Node> {
  var nodes = [(rng.below(2 * map_side), rng.below(2 * map_side))].list()
  for last in 0..rng.between(1, 10) {
    (east, north) = [(3, 4), (4, 3), (3, 4), (4, 3), (5, 0), (0, 5), (2, 2), (4, 2)][rng.below(8)]
    steps = rng.between(1, 6)
    (dx, dy) = (steps * (2 * rng.below(2) - 1), steps * (2 * rng.below(2) - 1))
    goes_back = last > 0 and rng.chance(0.25)
    (x, y) = nodes[last]
    nodes.push(if goes_back { nodes[last - 1] } else { (x + dx * east, y + dy * north) })
  }

  nodes
}

test "each cell is near a line just when it's exactly so, beside its first nearest leg" (
  seed: u32,
) {
  var rng = random.new(seed)
  (ground, nodes, distance) = (grounds[rng.below(3)], any_walk(edit rng), rng.between(1, 20))
  frame = ground.map((_, _) => 0).frame
  strips = ground.strips(frame, nodes, distance)
  for (column, row) in places(frame) {
    var found: Position? = none
    strips.each_stretch(row, column, column + 1, stretch => {
      found = strips.position(stretch, column)
    })

    expected = first_nearest(near_views(nodes, center_of((column, row)), distance))
    expect strips.has(column, row) == (expected is not none)
    expect (found is not none) == (expected is not none)
    if found is some(position) and expected is some(view) { expect ground.is_at(position, view) }
  }
}

test "a survey lists exactly the near trees and gaps, and counts the near holes" (seed: u32) {
  var rng = random.new(seed)
  (ground, nodes, distance) = (grounds[rng.below(3)], any_walk(edit rng), rng.between(1, 20))
  patches = List.filled_by(map_side * map_side, _ => [no_data, 0, 0, 900, 2000][rng.below(5)])
  patch = rng.between(1, 6)
  map = ground.map((column, row) => patches[row / patch * map_side + column / patch])
  settings = Settings {
    ..usual_settings,
    smoothing_passes: 0,
    window_base: 0,
    window_slope: 0,
    min_gap_area: 0,
  }

  // Only a scan with lines lists the missing data, and only one without them keeps the far trees.
  strips = ground.strips(map.frame, nodes, distance)
  forest = Forest {
    ..forest_of(map, settings, strips.lines),
    trees: forest_of(map, settings).trees,
  }

  survey = survey_lines(forest, strips)[0]

  for index, tree in forest.trees {
    views = near_views(nodes, center_of(map.frame.place_of(tree.top)), distance)
    listed = survey.trees.filter(near => near.tree == index)
    expect listed.size == Int(not views.is_empty())
    if first_nearest(views) is some(view) { expect ground.is_at(listed[0].position, view) }
  }

  for index, gap in forest.gaps {
    // Its near cells are in the order that a walker comes near them.
    cells = gap_places(map.frame, gap)
      .map(place => near_views(nodes, center_of(place), distance))
      .filter(views => not views.is_empty())
      .sorted_by(views => views[0].leg)
      .filter_map(views => first_nearest(views))
    listed = survey.gaps.filter(near => near.gap == index)
    expect listed.size == Int(not cells.is_empty())
    nearest = first_nearest(cells) else continue
    alongs = cells.map(view => ground.meters(view.along)).sorted()
    expect ground.is_at(listed[0].nearest, nearest)
    expect listed[0].from.is_near(alongs[0], 1e-7)
    expect listed[0].to.is_near(alongs[alongs.size - 1], 1e-7)
  }

  expect survey.missing_cells == places(map.frame).count(place => {
    map.at(place.0, place.1) == no_data
      and not near_views(nodes, center_of(place), distance).is_empty()
  })

  expect survey.runs_off_map
    == nodes.any(((x, y)) => min(x, y) < distance or max(x, y) > 2 * map_side - distance)
}

test "a nest counts for exactly its first nearest line, on the map or off it" (seed: u32) {
  var rng = random.new(seed)
  (ground, distance) = (grounds[rng.below(3)], rng.between(1, 20))
  var walks = List.filled_by(rng.between(1, 3), _ => any_walk(edit rng))
  walks.push(walks[0].reversed())  // This one ties with the first everywhere.
  frame = ground.map((_, _) => 0).frame
  lines = walks.map(nodes => Line("a", nodes.map(node => ground.point(node))))
  var strips = Strips(frame, lines, ground.meters(F64(distance)))
  strips.cover(frame.rows)

  nodes = List.filled_by(
    400,
    _ => (rng.between(-20, 2 * map_side + 20), rng.between(-20, 2 * map_side + 20)),
  )
  nests = nodes.map(node => Nest { name: "n", point: ground.point(node) })
  census = take_census(nests, nests.map(_ => NestPlace.off_map), strips)
  for nest, node in nodes {
    views = walks.map(walk => first_nearest(near_views(walk, node, distance)))
    nearest = first_nearest(views.filter_map(view => view))
    own = if nearest is none { none } else { views.find(nearest) }
    expect census.rest.count(other => other == nest) == Int(own is none)
    for line, all in census.by_line {
      listed = all.filter(near => near.nest == nest)
      expect listed.size == Int(own == line)
      if own == line and nearest is some(view) { expect ground.is_at(listed[0].position, view) }
    }
  }

  // On these walks, no two places differ by less than a micrometer unless they're the same.
  expect census.rest.is_sorted()
  for all in census.by_line {
    for index in 1..all.size {
      step = all[index].position.along - all[index - 1].position.along
      expect step > 1e-7 or (step > -1e-7 and all[index - 1].nest < all[index].nest)
    }
  }
}
