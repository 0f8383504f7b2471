// Grows each crown downhill from its top, and measures it. The map is flooded in tiles, which fit
// in a core's cache and run side by side.
import parallel
import ./flood { Flood, MarginTooNarrow, Tile, flood_tile }
import ./grid { Cell, Grid, Level, no_data }
import ./window { Percent }

pub data Crown {
  top: Cell,
  height: Level,
  floor: Level,  // The crown has no cell that's lower than this.
  cell_count: Int = 0,
  is_at_edge: Bool = false,  // It touches the map's edge or missing data, so it may be larger.
}

pub fn Crown.is_tall(self, tall_height: Level) -> Bool { @height >= tall_height }

// The part of one crown that's in one tile.
data Share { crown_id: Int, cell_count: Int = 0, is_at_edge: Bool = false }

// A crown stops at `floor_percent` of its top's height, and at `canopy_height`. The tops have to be
// in reading order. `tile_side` only affects the speed.
pub fn grow_crowns(
  map: Grid,
  tops: [Cell],
  canopy_height: Level,
  floor_percent: Percent,
  tile_side: Size = 512,
) -> List<Crown> {
  require tile_side >= 1

  var crowns = tops.map(top => {
    height = Level(map.heights[top])
    Crown { top, height, floor: max((height * floor_percent).ceil_div(100), canopy_height) }
  })

  for share in share_out(map, crowns, canopy_height, tile_side) {
    edit crown = crowns[share.crown_id]
    crown.cell_count += share.cell_count
    crown.is_at_edge = crown.is_at_edge or share.is_at_edge
  }

  crowns
}

// A very long slope or a wide flat needs larger tiles. One that covers the whole map can't fail.
fn share_out(map: Grid, crowns: [Crown], lowest: Level, first_side: Size) -> List<Share> {
  var side = first_side
  loop {
    (across, down) = (map.frame.columns.ceil_div(side), map.frame.rows.ceil_div(side))
    by_tile = parallel.filled_by(across * down, number => {
      (west, north) = (number % across * side, number / across * side)
      tile = Tile { west, east: west + side, north, south: north + side }.widened(0, map.frame)
      measure(map, tile, flood_tile(map, crowns, tile, side / 2, lowest))
    }) catch MarginTooNarrow(_) {
      side *= 4
      continue
    }

    return by_tile.flatten()
  }
}

fn measure(map: Grid, tile: Tile, flood: Flood) -> List<Share> {
  var shares = flood.crown_ids.map(crown_id => Share { crown_id })
  for row in tile.north..tile.south {
    for column in tile.west..tile.east {
      if flood.owner(column, row) is some(owner) { shares[owner].cell_count += 1 }
    }
  }

  // Missing cells are rare, so it's quicker to look around those than around every crown's cells.
  for y in tile.north - 1..=tile.south {
    for x in tile.west - 1..=tile.east {
      if map.at(x, y) != no_data { continue }
      for row in max(y - 1, tile.north)..min(y + 2, tile.south) {
        for column in max(x - 1, tile.west)..min(x + 2, tile.east) {
          if flood.owner(column, row) is some(owner) { shares[owner].is_at_edge = true }
        }
      }
    }
  }

  shares
}
