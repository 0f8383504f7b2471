// Grows a plot's crowns a turn at a time, just as plot.stet describes.
import masks
import ./grid { Grid, no_data }
import ./plot { Extent, Plot, Tile }

// One number holds all that a turn needs to know of a cell. A free cell's slot is its height, one
// that plays no part has `no_data`, and a taken one is below that. It has room for only one owner.
type Slot = i32

fn slot_for(owner: Int) -> Slot { i32(-2 - owner) }
fn owner_in(slot: Slot) -> Int { -2 - Int(slot) }

// The slots cover `area` and its rim, inside a border like a Grid's. An owner is a position in the
// plot's seeds, and the stranger comes after those.
pub type Flood { area: Tile, slots: List<Slot> }

fn Flood.stride(self) -> Int { @area.east - @area.west + 4 }

fn Flood.index(self, column: Int, row: Int) -> Int {
  (row - @area.north + 2) * @stride() + column - @area.west + 2
}

pub fn Flood.owner(self, column: Int, row: Int) -> Int? {
  slot = @slots[@index(column, row)]
  if slot < no_data { owner_in(slot) } else { none }
}

pub fn Flood.new(map: Grid, plot: Plot) -> Flood {
  area = plot.area
  size = (area.east - area.west + 4) * (area.south - area.north + 4)
  var flood = Flood { area, slots: List.filled(size, Slot(no_data)) }
  for row in area.north - 1..=area.south {
    edit slots = flood.slots[flood.index(area.west - 1, row)..flood.index(area.east + 1, row)]
    for x, height in map.heights[map.frame.cell(area.west - 1, row)..][..slots.size] {
      slots[x] = height
    }
  }

  var queues = Queues(flood.slots)
  for row in area.north - 1..=area.south {
    step = if area.north <= row < area.south { area.east - area.west + 1 } else { 1 }
    for column in area.west - 1..area.east + 1 by step {
      flood.plant(column, row, plot.seeds.size, edit queues)
    }
  }

  for owner, seed in plot.seeds { flood.plant(seed.column, seed.row, owner, edit queues) }
  var floors = plot.seeds.map(seed => Slot(seed.floor))
  floors.push(Slot(plot.lowest))
  take_turns(edit flood.slots, flood.stride(), floors, edit queues)
  flood
}

fn Flood.plant(edit self, column: Int, row: Int, owner: Int, edit queues: Queues) {
  index = @index(column, row)
  if @slots[index] == no_data { return }
  queues.push(@slots[index], index)
  @slots[index] = slot_for(owner)
}

spec fn cells_of(slots: [Slot], crown: Int) -> Int { slots.count(slot => slot == -2 - crown) }

// The crowns have counted none but their own cells among the first `end` slots.
spec fn count_only(extents: [Extent], slots: [Slot], end: Int) -> Bool {
  0 <= end <= slots.size
    and every crown, extent in extents { extent.cell_count <= cells_of(slots[..end], crown) }
}

proof fn one_more_is_counted(before: [Extent], after: [Extent], slots: [Slot], end: Int, at: Int) {
  require count_only(before, slots, end), end <= at < slots.size, after.size == before.size
  require every crown, extent in after {
    extent.cell_count == before[crown].cell_count + Int(slots[at] == -2 - crown)
  }

  claim count_only(after, slots, at + 1)
}

// Returns each seed's extent.
pub fn Flood.measure(self, map: Grid, plot: Plot) -> List<Extent> {
  // No cell is counted twice: a crown counts only slots that have its own number.
  claim every crown, extent in result { extent.cell_count <= cells_of(@slots, crown) }

  (area, stranger) = (@area, plot.seeds.size)
  var extents = List.filled(stranger + 1, Extent {})
  spec var counted = 0
  for row in area.north - 1..area.south + 1 {
    invariant counted == 0 or counted <= @index(area.west - 1, row)
    invariant count_only(extents, @slots, counted)

    for column in area.west - 1..area.east + 1 {
      invariant counted == 0 or counted <= @index(column, row)
      invariant count_only(extents, @slots, counted)

      spec earlier = extents
      (owner, height) = (@owner(column, row), map.at(column, row))
      if owner is some(crown) { extents[crown].cell_count += 1 }
      proof one_more_is_counted(earlier, extents, @slots, counted, @index(column, row))
      spec counted = @index(column, row) + 1

      // These cells are rare, so it's quicker to look around them than around every crown's cells.
      if owner != stranger and height != no_data { continue }
      for y in row - 1..=row + 1 {
        invariant count_only(extents, @slots, counted)

        for x in column - 1..=column + 1 {
          invariant count_only(extents, @slots, counted)

          if @owner(x, y) is some(crown) and crown != stranger {
            extents[crown].meet(plot.seeds[crown].floor, map.at(x, y), height)
          }
        }
      }
    }
  }

  extents.pop()
  extents
}

// A queue of slots for each centimeter of height. A slot is queued once at most, so the queues are
// parts of one list, and each part has room for all the slots of its height.
type Queues { items: List<Int>, starts: List<Int>, ends: List<Int> }

simd fn Queues.new(slots: [Slot]) -> Queues {
  var highest = Slot(0)
  for slot in slots { highest = max(highest, slot) }

  var starts = List.filled(highest + 1, 0), total = 0
  for slot in slots {
    if slot != no_data { starts[slot] += 1 }
  }

  for edit start in starts { (start, total) = (total, total + start) }

  Queues { items: List.filled(total, 0), starts, ends: starts }
}

fn Queues.push(edit self, level: Int, index: Int) {
  @items[@ends[level]] = index
  @ends[level] += 1
}

// How many turns ahead to start loading a cell's neighbors, since turns jump all over the tile.
const prefetch_turns = 8

simd fn take_turns(edit slots: [Slot], stride: Int, floors: [Slot], edit queues: Queues) {
  steps = [-stride - 1, -stride, -stride + 1, -1, 1, stride - 1, stride, stride + 1]
  for level in reverse 0..queues.starts.size {
    var turn = queues.starts[level]
    while turn < queues.ends[level] {
      if queues.items.get(turn + prefetch_turns) is some(later) {
        for step in [-stride, 0, stride] { slots.prefetch(later + step) }
      }

      index = queues.items[turn]
      own = slots[index]
      floor = floors[owner_in(own)]

      // Which neighbors are free is hard to predict, so they're all tested without a branch.
      var free: u64 = 0
      for k in 0..8 {
        slot = slots[index + steps[k]]
        free |= u64((floor <= slot) & (slot <= level)) << k
      }

      while free != 0 {
        neighbor = index + steps[masks.first_set_bit(free)]
        queues.push(slots[neighbor], neighbor)
        slots[neighbor] = own
        free = masks.clear_first_set_bit(free)
      }

      turn += 1
    }
  }
}
