// Says what a flat is, for claims: all the cells of one height that touch, at a side or a corner.
import ./grid { Grid }

// The two cells are neighbors, and have the same height.
pub spec fn are_level(map: Grid, a: Int, b: Int) -> Bool {
  (apart, south) = ((b - a).abs(), map.frame.columns + 2)
  0 <= a < map.heights.size
    and 0 <= b < map.heights.size
    and map.heights[a] == map.heights[b]
    and (apart == 1 or south - 1 <= apart <= south + 1)
}

spec fn leads_to(map: Grid, start: Int, end: Int, steps: Int) -> Bool {
  decreases steps

  if steps <= 0 { return start == end }
  any last in 0..map.heights.size {
    are_level(map, last, end) and leads_to(map, start, last, steps - 1)
  }
}

spec data Walk { steps: Int }

// The two cells are on one flat.
pub spec fn are_joined(map: Grid, a: Int, b: Int) -> Bool {
  opaque
  any walk: Walk { leads_to(map, a, b, walk.steps) }
}

// The cells of this one's flat, in reading order.
pub spec fn flat_of(map: Grid, cell: Int) -> [Int] {
  opaque

  claim every other in result {
    0 <= other < map.heights.size and are_joined(map, cell, other)
  }

  claim every other in 0..map.heights.size {
    if are_joined(map, cell, other) { result.has(other) }
  }

  claim result.all_distinct(other => other)

  range_list(0, map.heights.size).filter(other => are_joined(map, cell, other))
}

// ## Being on one flat is an equivalence

proof fn joined_by(map: Grid, a: Int, b: Int, walk: Walk) {
  require leads_to(map, a, b, walk.steps)
  claim are_joined(map, a, b)
}

pub proof fn joined_to_itself(map: Grid, cell: Int) { claim are_joined(map, cell, cell) }

pub proof fn joined_to_next(map: Grid, a: Int, b: Int, next: Int) {
  require are_joined(map, a, b), are_level(map, b, next)
  claim are_joined(map, a, next)

  prove every walk: Walk {
    if leads_to(map, a, b, walk.steps) { are_joined(map, a, next) }
  } by {
    joined_by(map, a, next, Walk { steps: max(walk.steps, 0) + 1 })
  }
}

// What's true of a cell, and passes to each level neighbor, is true of all its flat.
pub proof fn spreads(map: Grid, a: Int, b: Int, holds: fn(Int) -> Bool) {
  require are_joined(map, a, b), holds(a)
  require every from in 0..map.heights.size {
    every to in 0..map.heights.size {
      if holds(from) and are_level(map, from, to) { holds(to) }
    }
  }

  claim holds(b)

  prove every walk: Walk {
    if leads_to(map, a, b, walk.steps) { holds(b) }
  } by {
    spreads_by_steps(map, a, b, walk.steps, holds)
  }
}

proof fn spreads_by_steps(map: Grid, a: Int, b: Int, steps: Int, holds: fn(Int) -> Bool) {
  require leads_to(map, a, b, steps), holds(a)
  require every from in 0..map.heights.size {
    every to in 0..map.heights.size {
      if holds(from) and are_level(map, from, to) { holds(to) }
    }
  }

  decreases steps
  claim holds(b)

  if steps > 0 {
    prove every last in 0..map.heights.size {
      if leads_to(map, a, last, steps - 1) { holds(last) }
    } by {
      spreads_by_steps(map, a, last, steps - 1, holds)
    }
  }
}

pub proof fn joined_onward(map: Grid, a: Int, b: Int, c: Int) {
  require are_joined(map, a, b), are_joined(map, b, c)
  claim are_joined(map, a, c)

  prove every from in 0..map.heights.size {
    every to in 0..map.heights.size {
      if are_joined(map, a, from) and are_level(map, from, to) { are_joined(map, a, to) }
    }
  } by {
    if are_joined(map, a, from) and are_level(map, from, to) { joined_to_next(map, a, from, to) }
  }

  spreads(map, b, c, cell => are_joined(map, a, cell))
}

pub proof fn joined_back(map: Grid, a: Int, b: Int) {
  require are_joined(map, a, b)
  claim are_joined(map, b, a)

  joined_to_itself(map, a)
  prove every from in 0..map.heights.size {
    every to in 0..map.heights.size {
      if are_joined(map, from, a) and are_level(map, from, to) { are_joined(map, to, a) }
    }
  } by {
    if are_joined(map, from, a) and are_level(map, from, to) {
      joined_to_next(map, to, to, from)
      joined_onward(map, to, from, a)
    }
  }

  spreads(map, a, b, cell => are_joined(map, cell, a))
}

// ## Listing a flat

// Two cells that are joined have the same height, and the same flat.
pub proof fn one_flat(map: Grid, a: Int, b: Int) {
  require 0 <= a < map.heights.size, are_joined(map, a, b)
  claim 0 <= b < map.heights.size and map.heights[a] == map.heights[b] and are_joined(map, b, a)
  claim every cell in 0..map.heights.size { are_joined(map, a, cell) == are_joined(map, b, cell) }
  claim flat_of(map, a) == flat_of(map, b)

  spreads(map, a, b, cell => 0 <= cell < map.heights.size and map.heights[cell] == map.heights[a])
  joined_back(map, a, b)
  prove every cell in 0..map.heights.size {
    are_joined(map, a, cell) == are_joined(map, b, cell)
  } by {
    if are_joined(map, a, cell) { joined_onward(map, b, a, cell) }
  }

  filter_same(
    range_list(0, map.heights.size),
    cell => are_joined(map, a, cell),
    cell => are_joined(map, b, cell),
  )
}

// The cells are different ones of `start`'s flat, and include every level neighbor of the first
// `done`.
pub spec fn is_listed_up_to(map: Grid, start: Int, cells: [Int], done: Int) -> Bool {
  0 <= done <= cells.size
    and cells.has(start)
    and cells.all_distinct(cell => cell)
    and (every cell in cells {
      0 <= cell < map.heights.size and are_joined(map, start, cell)
    })
    and every i in 0..done {
      every next in 0..map.heights.size {
        if are_level(map, cells[i], next) { cells.has(next) }
      }
    }
}

pub proof fn listing_is_part(map: Grid, start: Int, cells: [Int], done: Int) {
  require is_listed_up_to(map, start, cells, done)
  claim cells.size <= flat_of(map, start).size

  pigeonhole(cells, cell => cell, flat_of(map, start))
}

pub proof fn listing_is_whole(map: Grid, start: Int, cells: [Int]) {
  require is_listed_up_to(map, start, cells, cells.size)
  claim is_permutation(cells, flat_of(map, start))
  claim cells.size == flat_of(map, start).size
  claim every cell in 0..map.heights.size { cells.has(cell) == are_joined(map, start, cell) }

  prove every cell in 0..map.heights.size {
    if are_joined(map, start, cell) { cells.has(cell) }
  } by {
    spreads(map, start, cell, other => cells.has(other))
  }
}
