// Grows each crown downhill from its top.
//
// All the crowns grow together, like a falling waterline. The highest cell that hasn't had its turn
// takes every free neighbor that's no higher than itself, and no lower than its crown's floor. So
// two crowns meet in the valley between them. Cells of one height go in the order they were taken.
import ./grid { Cell, Grid, Level, no_data }
import ./window { Percent }

pub data Crown {
  top: Cell,
  height: Level,
  floor: Level,  // The crown has no cell that's lower than this.
  cell_count: Int = 1,
  is_at_edge: Bool = false,  // It touches the map's edge or missing data, so it may be larger.
}

pub fn Crown.is_tall(self, tall_height: Level) -> Bool { @height >= tall_height }

// One number holds all that growing needs to know of a cell, so a look at the neighbors reads just
// three cache lines. A free cell's slot is its height, and a taken one's is below `no_data`. A slot
// has room for only one owner.
type Slot = i32

fn slot_for(crown: Int) -> Slot { i32(-2 - crown) }
fn owner_in(slot: Slot) -> Int { -2 - Int(slot) }

// The crowns are in the order of their tops.
pub type Canopy { pub readonly crowns: List<Crown>, slots: List<Slot> }

// How many turns ahead to start loading a cell's neighbors, since turns jump all over the map.
const prefetch_turns = 12

// A crown stops at `floor_percent` of its top's height, and at `canopy_height`.
pub fn grow_crowns(
  map: Grid,
  tops: [Cell],
  canopy_height: Level,
  floor_percent: Percent,
) -> Canopy {
  crowns = tops.map(top => {
    height = Level(map.heights[top])
    Crown { top, height, floor: max((height * floor_percent).ceil_div(100), canopy_height) }
  })

  var canopy = Canopy { crowns, slots: map.heights.map(height => Slot(height)) }
  highest = canopy.crowns.map(crown => crown.height).max() else return canopy

  // There's a queue of cells for each centimeter of height.
  var queues = List.filled(highest + 1, List<Cell>())
  for index, crown in canopy.crowns {
    canopy.slots[crown.top] = slot_for(index)
    queues[crown.height].push(crown.top)
  }

  for level in reverse 0..=highest {
    while not queues[level].is_empty() {
      turns = replace(edit queues[level], [])
      canopy.take_turns(turns, level, map.frame.stride(), edit queues)
    }
  }

  canopy
}

fn Canopy.take_turns(
  edit self,
  turns: [Cell],
  level: Level,
  stride: Int,
  edit queues: [List<Cell>],
) {
  for turn, cell in turns {
    if turns.get(turn + prefetch_turns) is some(later) {
      for step in [-stride, 0, stride] { @slots.prefetch(later + step) }
    }

    own = @slots[cell]
    edit crown = @crowns[owner_in(own)]
    for step in [-stride - 1, -stride, -stride + 1, -1, 1, stride - 1, stride, stride + 1] {
      slot = @slots[cell + step]
      if slot == no_data { crown.is_at_edge = true }
      if crown.floor <= slot <= level {
        @slots[cell + step] = own
        queues[slot].push(cell + step)
        crown.cell_count += 1
      }
    }
  }
}
