// Decides which crown each cell of one tile belongs to.
//
// All the crowns grow together, like a falling waterline. The highest cell that hasn't had its turn
// takes every free neighbor that's no higher than itself, and no lower than its crown's floor. So
// two crowns meet in the valley between them. Cells of one height go in the order they were taken.
//
// A cell's fate depends only on the cells from which it can be reached downhill. So flooding a tile
// along with those cells gives it the same owners as flooding the whole map would.
import masks
import ./crowns { Crown }
import ./grid { Frame, Grid, Level, no_data }

// The columns `west..east` of the rows `north..south`.
pub data Tile { west: Int, east: Int, north: Int, south: Int }

pub fn Tile.has(self, column: Int, row: Int) -> Bool {
  @west <= column < @east and @north <= row < @south
}

// Widens the tile by `margin` on each side, and cuts it to the map.
pub fn Tile.widened(self, margin: Size, frame: Frame) -> Tile {
  Tile {
    west: max(@west - margin, 0),
    east: min(@east + margin, frame.columns),
    north: max(@north - margin, 0),
    south: min(@south + margin, frame.rows),
  }
}

// A slope leads into the tile from beyond the margin.
pub data MarginTooNarrow {}

// One number holds all that a turn needs to know of a cell. A free cell's slot is its height, one
// that plays no part has `no_data`, and a taken one is below that. It has room for only one owner.
type Slot = i32

fn slot_for(owner: Int) -> Slot { i32(-2 - owner) }
fn owner_in(slot: Slot) -> Int { -2 - Int(slot) }

// The slots cover `area`, inside a border like a Grid's. An owner is a position in `crown_ids`,
// which lists the crowns that took part.
pub type Flood { area: Tile, slots: List<Slot>, pub readonly crown_ids: List<Int> = [] }

fn Flood.stride(self) -> Int { @area.east - @area.west + 2 }

fn Flood.index(self, column: Int, row: Int) -> Int {
  (row - @area.north + 1) * @stride() + column - @area.west + 1
}

// The answer only counts for a cell of the tile.
pub fn Flood.owner(self, column: Int, row: Int) -> Int? {
  slot = @slots[@index(column, row)]
  if slot < no_data { owner_in(slot) } else { none }
}

// The crowns have to be in reading order, and no floor may be below `lowest`.
pub fn flood_tile(map: Grid, crowns: [Crown], tile: Tile, margin: Size, lowest: Level) -> Flood {
  area = tile.widened(margin, map.frame)
  size = (area.east - area.west + 2) * (area.south - area.north + 2)
  var flood = Flood { area, slots: List.filled(size, Slot(no_data)) }
  for row in tile.north..tile.south {
    edit slots = flood.slots[flood.index(tile.west, row)..flood.index(tile.east, row)]
    for x, height in map.row(row)[tile.west..tile.east] { slots[x] = height }
  }

  flood.add_slopes(map, tile, lowest)
  var queues = Queues(flood.slots)
  floors = flood.plant(map.frame, crowns, edit queues)
  take_turns(edit flood.slots, flood.stride(), floors, edit queues)
  flood
}

// Climbs outward from the tile's rim, and adds every cell from which it can be reached downhill.
fn Flood.add_slopes(edit self, map: Grid, tile: Tile, lowest: Level) {
  var waiting = List<(Int, Int)>()
  for column in tile.west..tile.east {
    waiting.extend([(column, tile.north), (column, tile.south - 1)])
  }

  for row in tile.north..tile.south { waiting.extend([(tile.west, row), (tile.east - 1, row)]) }

  while waiting.pop() is some((x, y)) {
    height = map.at(x, y)
    if height < lowest { continue }

    for row in y - 1..=y + 1 {
      for column in x - 1..=x + 1 {
        if map.at(column, row) < height or @slots[@index(column, row)] != no_data { continue }
        if not @area.has(column, row) { fail MarginTooNarrow {} }
        @slots[@index(column, row)] = map.at(column, row)
        waiting.push((column, row))
      }
    }
  }
}

// Gives each top that takes part to its crown, and returns each owner's floor.
fn Flood.plant(edit self, frame: Frame, crowns: [Crown], edit queues: Queues) -> List<Slot> {
  var floors = List<Slot>()
  first = crowns.partition_point(crown => crown.top < frame.cell(0, @area.north))
  var row = @area.north
  for id in first..crowns.size {
    crown = crowns[id]
    while crown.top >= frame.cell(0, row + 1) { row += 1 }
    if row >= @area.south { break }

    column = crown.top - frame.cell(0, row)
    if not @area.has(column, row) { continue }
    index = @index(column, row)
    if @slots[index] == no_data { continue }

    @slots[index] = slot_for(@crown_ids.size)
    @crown_ids.push(id)
    floors.push(i32(crown.floor))
    queues.push(crown.height, index)
  }

  floors
}

// A queue of slots for each centimeter of height. A slot is queued once at most, so the queues are
// parts of one list, and each part has room for all the slots of its height.
type Queues { items: List<Int>, starts: List<Int>, ends: List<Int> }

simd fn Queues.new(slots: [Slot]) -> Queues {
  var highest = Slot(0)
  for slot in slots { highest = max(highest, slot) }

  var starts = List.filled(highest + 1, 0), total = 0
  for slot in slots {
    if slot != no_data { starts[slot] += 1 }
  }

  for edit start in starts { (start, total) = (total, total + start) }

  Queues { items: List.filled(total, 0), starts, ends: starts }
}

fn Queues.push(edit self, level: Int, index: Int) {
  @items[@ends[level]] = index
  @ends[level] += 1
}

// How many turns ahead to start loading a cell's neighbors, since turns jump all over the tile.
const prefetch_turns = 8

simd fn take_turns(edit slots: [Slot], stride: Int, floors: [Slot], edit queues: Queues) {
  steps = [-stride - 1, -stride, -stride + 1, -1, 1, stride - 1, stride, stride + 1]
  for level in reverse 0..queues.starts.size {
    var turn = queues.starts[level]
    while turn < queues.ends[level] {
      if queues.items.get(turn + prefetch_turns) is some(later) {
        for step in [-stride, 0, stride] { slots.prefetch(later + step) }
      }

      index = queues.items[turn]
      own = slots[index]
      floor = floors[owner_in(own)]

      // Which neighbors are free is hard to predict, so they're all tested without a branch.
      var free: u64 = 0
      for k in 0..8 {
        slot = slots[index + steps[k]]
        free |= u64((floor <= slot) & (slot <= level)) << k
      }

      while free != 0 {
        neighbor = index + steps[masks.first_set_bit(free)]
        queues.push(slots[neighbor], neighbor)
        slots[neighbor] = own
        free = masks.clear_first_set_bit(free)
      }

      turn += 1
    }
  }
}
