// Counts each nest for one survey line, or for none.
import parallel
import ./crowns { Crown }
import ./grid { Frame }
import ./lengths { first_nearest, slack }
import ./lines { Position }
import ./nest_places { NestPlace }
import ./nests { Nest }
import ./strips { Strips }

// `nest` is a position in the census's lists of nests and places.
pub data NearNest { nest: Int, position: Position }

// Each line's nests are in walking order. `rest` has those near no line, in the file's order.
pub data Census {
  frame: Frame,
  nests: List<Nest>,
  places: List<NestPlace>,
  by_line: List<List<NearNest>>,
  rest: List<Int>,
}

// The different trees of these nests.
pub fn Census.trees_of(self, nests: [Int]) -> List<Crown> {
  Map.of(nests.filter_map(nest => @places[nest].tree()), tree => (tree.number, tree)).values()
}

// How many nests each tree has, by its number, whichever lines they count for.
pub fn Census.counts_by_tree(self) -> Map<Int, Int> {
  var counts = Map<Int, Int>()
  for place in @places {
    if place.tree() is some(tree) { counts.increment(tree.number) }
  }

  counts
}

// The strips have to cover the whole map.
pub fn take_census(take nests: List<Nest>, take places: List<NestPlace>, strips: Strips) -> Census {
  // Every nest is listed exactly once, and nothing else is.
  claim result.nests.size == (old nests).size and result.by_line.size == strips.lines.size
  claim every nest: Int {
    times_listed(result.by_line, result.rest, nest) == Int(0 <= nest < (old nests).size)
  }

  var by_line = List.filled(strips.lines.size, List<NearNest>()), rest = List<Int>()
  for nest, nearest in parallel.map(nests, nest => nearest_line(strips, nest)) {
    invariant by_line.size == strips.lines.size
    invariant every other: Int { times_listed(by_line, rest, other) == Int(0 <= other < nest) }

    if nearest is some((line, position)) {
      by_line[line].push(NearNest { nest, position })
    } else {
      rest.push(nest)
    }
  }

  Census {
    frame: strips.frame,
    nests,
    places,
    by_line: by_line.map(near => in_walking_order(near)),
    rest,
  }
}

spec fn times_listed(by_line: [List<NearNest>], rest: [Int], nest: Int) -> Int {
  by_line.sum(all => all.count(near => near.nest == nest)) + rest.count_of(nest)
}

fn nearest_line(strips: Strips, nest: Nest) -> (Int, Position)? {
  if strips.lines.is_empty() { return none }  // Then no row is covered.

  near = strips.lines_near(nest.point)
  near[try first_nearest(near.map(((_, position)) => position.offset))]
}

// Nests that are level with each other go in the file's order, whichever way their floats round.
fn in_walking_order(nests: [NearNest]) -> List<NearNest> {
  claim every nest: Int {
    result.count(near => near.nest == nest) == nests.count(near => near.nest == nest)
  }

  var sorted = nests.sorted_by(near => near.position.along), start = 0
  for end in 1..sorted.size + 1 {
    if end == sorted.size or sorted[end].position.along > sorted[end - 1].position.along + slack {
      sorted[start..end].sort_by(near => near.nest)
      start = end
    }
  }

  sorted
}
