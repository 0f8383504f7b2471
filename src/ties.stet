// Finishes a swept field, by giving the cells that depend on the order of equal heights the owners
// that a flood would. It goes from the highest down, so all that's above a cell is already right.
//
// A cell's *parent* is the neighbor that takes it. Of two cells of one height, the one whose parent
// goes first has its turn first, so that order can be worked out for just the cells that need it.
import masks
import ./sweep { Field, Owner, fixed, stranger }

// The field has so many equal heights that a flood is quicker.
pub data TooManyTies {}

// A tie's parents may be tied too, and so on. This keeps the stack small.
const max_depth = 100

// The cells of one height that are waiting make a linked list. Entry 0 ends it.
data Entry { cell: Int, next: Int }

type Ties {
  first_entries: List<i32>,  // There's one for each height.
  entries: List<Entry> = [Entry { cell: 0, next: 0 }],
  // This is 0 if the parent isn't known yet, or else 1 + its place among the neighbors.
  parents: List<u8>,
  budget: Int,
}

pub simd fn settle_ties(edit field: Field) {
  tied = field.tied_cells()
  highest = tied.map(cell => field.heights[cell]).max() else return
  var ties = Ties {
    first_entries: List.filled(highest + 1, i32(0)),
    parents: List.filled(field.owners.size, u8(0)),
    budget: 1000 + field.owners.size / 4,
  }

  ties.spend(tied.size)
  ties.entries.reserve(3 * tied.size)
  for cell in tied { ties.enqueue(field, cell) }

  var free = List<Int>(), flat = List<Int>()
  for height in reverse 0..=highest {
    var entry: Int = ties.first_entries[height]
    if entry == 0 { continue }

    // Higher neighbors all have their turns before level ones.
    free.clear()
    while entry != 0 {
      ties.settle_from_above(edit field, ties.entries[entry].cell, edit free)
      entry = ties.entries[entry].next
    }

    for cell in free { ties.share_flat(edit field, cell, edit flat) }
  }
}

inline fn Ties.spend(edit self, work: Int) {
  @budget -= work
  if @budget < 0 { fail TooManyTies {} }
}

inline fn Ties.enqueue(edit self, field: Field, cell: Int) {
  edit first = @first_entries[field.heights[cell]]
  @entries.push(Entry { cell, next: first })
  first = i32(@entries.size - 1)
}

// A bit for each neighbor that passes the test. Which do is hard to predict, so there's no branch.
inline fn neighbors(field: Field, cell: Int, test: fn(Int) -> Bool) -> u64 {
  var found: u64 = 0
  for k, step in field.neighbor_steps() { found |= u64(test(cell + step)) << k }
  found
}

inline fn each_of<E>(steps: [Int; 8], cell: Int, neighbors: u64, visit: fn(Int) fails E) {
  var rest = neighbors
  while rest != 0 {
    visit(cell + steps[masks.first_set_bit(rest)])
    rest = masks.clear_first_set_bit(rest)
  }
}

// The values of a cell's neighbors, as one vector.
inline fn around(field: Field, cell: Int, values: [i16]) -> [i16; 8] {
  require field.is_inner(cell, 1), values.size == field.owners.size

  (north, south) = (cell - field.stride, cell + field.stride)
  [
    values[north - 1],
    values[north],
    values[north + 1],
    values[cell - 1],
    values[cell + 1],
    values[south - 1],
    values[south],
    values[south + 1],
  ]
}

inline fn bits_where(test: fn(Int) -> Bool) -> u64 {
  var found: u8 = 0
  for k in 0..8 {
    found |= if test(k) { u8(1) << k } else { 0 }
  }

  found
}

// The highest neighbors that are above the cell and can take it.
inline fn takers(field: Field, cell: Int) -> u64 {
  require field.is_inner(cell, 1)

  (heights, owners) = (around(field, cell, field.heights), around(field, cell, field.owners))
  (height, limit) = (field.heights[cell], field.limits[cell])
  var offers = [i16(0); 8], best = height
  for k in 0..8 {
    offers[k] = if (owners[k] < limit) & (heights[k] > height) { heights[k] } else { -1 }
  }

  for k in 0..8 { best = max(best, offers[k]) }
  bits_where(k => offers[k] == best)
}

// Adds to `free` any cells that a level neighbor might now take.
inline fn Ties.settle_from_above(edit self, edit field: Field, cell: Int, edit free: List<Int>) {
  @spend(1)
  (rivals, old_owner, steps) = (takers(field, cell), field.owners[cell], field.neighbor_steps())
  var owner = field.nobody
  if rivals == 0 {
    free.push(cell)
  } else {
    owner = field.owners[cell + steps[masks.first_set_bit(rivals)]]
    var is_contested = false
    each_of(steps, cell, rivals, taker => {
      is_contested = is_contested or field.owners[taker] != owner
    })

    if is_contested { owner = field.owners[@parent(field, cell, 0)] }
  }

  if owner == old_owner { return }
  @give(edit field, cell, owner)
  if old_owner == field.nobody {
    each_of(steps, cell, level_with(field, cell), neighbor => free.push(neighbor))
  }
}

inline fn level_with(field: Field, cell: Int) -> u64 {
  require field.is_inner(cell, 1)

  heights = around(field, cell, field.heights)
  bits_where(k => heights[k] == field.heights[cell])
}

// Changes a cell's owner, and queues the lower neighbors that might follow it.
simd fn Ties.give(edit self, edit field: Field, cell: Int, owner: Owner) {
  require field.is_inner(cell, 1)

  (height, first_owner) = (field.heights[cell], min(owner, field.owners[cell]))
  (heights, owners) = (around(field, cell, field.heights), around(field, cell, field.owners))
  limits = around(field, cell, field.limits)
  followers =
    bits_where(k => (heights[k] < height) & (owners[k] != owner) & (first_owner < limits[k]))
  field.owners[cell] = owner
  each_of(field.neighbor_steps(), cell, followers, neighbor => @enqueue(field, neighbor))
}

// If `start` is free and has a level neighbor that isn't, this shares out all the free cells that
// are level with it and joined to it. `turns` is scratch space.
simd fn Ties.share_flat(edit self, edit field: Field, start: Int, edit turns: List<Int>) {
  (nobody, in_flat, steps) = (field.nobody, field.nobody + 1, field.neighbor_steps())
  if field.owners[start] != nobody { return }
  var has_owned_neighbor = false
  each_of(steps, start, level_with(field, start), neighbor => {
    has_owned_neighbor = has_owned_neighbor or field.owners[neighbor] != nobody
  })

  if not has_owned_neighbor { return }

  // Mark the flat, and list the owned cells around it in the order of their turns.
  var waiting = [start].list()
  field.owners[start] = in_flat
  turns.clear()
  while waiting.pop() is some(cell) {
    @spend(1 + turns.size / 8)
    each_of(steps, cell, level_with(field, cell), neighbor => {
      if field.owners[neighbor] == nobody {
        field.owners[neighbor] = in_flat
        waiting.push(neighbor)
      } else if field.owners[neighbor] != in_flat and not turns.has(neighbor) {
        turns.insert(
          turns.partition_point(other => @goes_before(field, other, neighbor, 0)),
          neighbor,
        )
      }
    })
  }

  var turn = 0
  while turns.get(turn) is some(taker) {
    turn += 1

    // A taker on the rim has neighbors that aren't in the field.
    var marked = neighbors(field, taker, neighbor => field.owners.get(neighbor) == in_flat)
    while marked != 0 {
      k = masks.first_set_bit(marked)
      @give(edit field, taker + steps[k], field.owners[taker])
      @parents[taker + steps[k]] = u8(8 - k)
      turns.push(taker + steps[k])
      marked = masks.clear_first_set_bit(marked)
    }
  }
}

// The cell has to be owned, and not fixed.
fn Ties.parent(edit self, field: Field, cell: Int, depth: Int) -> Int {
  steps = field.neighbor_steps()
  if @parents[cell] == 0 {
    if depth > max_depth { fail TooManyTies {} }
    var rest = takers(field, cell), first = masks.first_set_bit(rest)
    rest = masks.clear_first_set_bit(rest)
    while rest != 0 {
      k = masks.first_set_bit(rest)
      if @goes_before(field, cell + steps[k], cell + steps[first], depth + 1) { first = k }
      rest = masks.clear_first_set_bit(rest)
    }

    @parents[cell] = u8(first + 1)
  }

  cell + steps[@parents[cell] - 1]
}

// Whether the first of two owned cells has its turn before the second.
fn Ties.goes_before(edit self, field: Field, first: Int, second: Int, depth: Int) -> Bool {
  var (a, b) = (first, second)
  while field.heights[a] == field.heights[b] {
    @spend(1)
    (a_rank, b_rank) = (starting_rank(field, a), starting_rank(field, b))
    if min(a_rank, b_rank) < 2 { return (a_rank, a) < (b_rank, b) }

    (a_parent, b_parent) = (@parent(field, a, depth), @parent(field, b, depth))
    if a_parent == b_parent { return a < b }
    (a, b) = (a_parent, b_parent)
  }

  field.heights[a] > field.heights[b]
}

// At each height the rim goes first, then the tops, and then the cells that are taken.
inline fn starting_rank(field: Field, cell: Int) -> Int {
  if field.limits[cell] != fixed { 2 } else if field.owners[cell] == stranger { 0 } else { 1 }
}
