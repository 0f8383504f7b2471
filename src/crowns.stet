// Grows the crowns that are wanted, and measures them. The tops are taken in tiles, whose plots fit
// in a core's cache and run side by side.
import parallel
import ./flood { Flood }
import ./grid { Cell, Grid, Height, Level, TooFewRows }
import ./plot { Extent, Plot, Seed, Tile }
import ./sweep { Field }
import ./ties { TooManyTies, settle_ties }
import ./tops { Top }
import ./window { Percent }

pub data Crown {
  number: Int,  // Trees are numbered from 1, in reading order.
  top: Cell,
  cell_count: Int,
  height: Height,
  is_at_edge: Bool,  // It touches the map's edge or missing data, so it may be larger.
}

pub fn Crown.is_tall(self, tall_height: Level) -> Bool { @height >= tall_height }

// A crown stops at `floor_percent` of its top's height, and at `lowest`.
pub data Canopy {
  map: read Grid,
  tops: [List<Top>],  // There's a list for each row.
  lowest: Level,
  floor_percent: Percent,
  bounds: Tile,  // Plots stay inside this.
  is_whole_map: Bool = true,
  first_row: Int = 0,  // The row of the whole map that the grid starts with.
}

// These only affect the speed. A plot reaches `margin` cells beyond the tops that it's for.
pub data Tiling { columns: Size, rows: Size, margin: Size }
  where columns >= 1 and rows >= 1 and margin >= 1

// A crown that's still to be measured.
pub data Wanted { number: Int, column: Int, row: Int, height: Level }

data Outcome { crowns: List<Crown> = [], cut_off: List<Wanted> = [] }

// Returns the crowns of the wanted tops in the rows `north..south`, in reading order. It fails with
// `TooFewRows` if one of them depends on a part of the map that's out of bounds.
pub fn Canopy.grow(
  self,
  north: Int,
  south: Int,
  first_number: Int,
  tiling: Tiling,
  may_be_wanted: pure fn(Tile) -> Bool,
  is_wanted: pure fn(Int, Int) -> Bool,
) -> List<Crown> {
  claim if @is_whole_map { succeeds }

  var first_numbers = [first_number].list()
  for index, tops in @tops[north..south] { first_numbers.push(first_numbers[index] + tops.size) }

  across = @map.frame.columns.ceil_div(tiling.columns)
  down = (south - north).ceil_div(tiling.rows)
  var outcomes = parallel.filled_by(across * down, number => {
    (column, line) = (number % across, number / across)
    tile = Tile {
      west: column * tiling.columns,
      east: min((column + 1) * tiling.columns, @map.frame.columns),
      north: north + (south - north) * line / down,
      south: north + (south - north) * (line + 1) / down,
    }

    if not may_be_wanted(tile) { return Outcome {} }
    var wanted = List<Wanted>()
    for row in tile.north..tile.south {
      @each_top(row, tile.west, tile.east, (index, top) => {
        if is_wanted(top.column, row) {
          first = first_numbers[row - north]
          wanted.push(Wanted { number: first + index, column: top.column, row, height: top.height })
        }
      })
    }

    @grow_together(wanted, tiling.margin)
  })

  // A long slope or a wide flat needs a larger plot. One that covers the whole map can't fail.
  var cut_off = outcomes.flat_map(outcome => outcome.cut_off), margin = tiling.margin
  while not cut_off.is_empty() {
    if 2 * margin >= @bounds.south and not @is_whole_map { fail TooFewRows {} }

    // A crown that twice the margin doesn't hold is likely to need far more.
    margin *= if margin == tiling.margin { 2 } else { 6 }
    cut_off.sort_by_int(wanted => wanted.number)
    side = 4 * margin
    tiles = cut_off.group_by(wanted => (wanted.column / side, wanted.row / side)).values()
    more = parallel.map(tiles, wanted => @grow_together(wanted, margin))
    cut_off = more.flat_map(outcome => outcome.cut_off)
    outcomes.append(more)
  }

  in_order(outcomes, first_number, first_numbers[south - north] - first_number)
}

// Visits the row's tops from column `west` up to `east`, with their positions in its list.
inline fn Canopy.each_top(self, row: Int, west: Int, east: Int, visit: fn(Int, Top)) {
  // Tops are spread evenly enough to guess where these start, which saves most of a search's trips
  // to memory. Callers go row by row, so a later row's can be fetched now.
  share = F64(west) / F64(@map.frame.columns)
  if @tops.get(row + 4) is some(later) {
    guess = (share * F64(later.size)).to_int_clamped(0, later.size)
    for step in [-8, -4, 0, 4, 8] { later.prefetch(guess + step) }
  }

  tops = @tops[row]
  guess = (share * F64(tops.size)).to_int_clamped(0, tops.size)
  var (low, high) = (max(guess - 8, 0), min(guess + 8, tops.size))
  if low > 0 and tops[low].column >= west { low = 0 }
  if high < tops.size and tops[high].column < west { high = tops.size }
  for index in low + tops[low..high].partition_point(top => top.column < west)..tops.size {
    if tops[index].column >= east { break }
    visit(index, tops[index])
  }
}

// The tops that are wanted have to be in reading order.
pub fn Canopy.plot(self, area: Tile, wanted: [Wanted]) -> Plot {
  claim result.has_no_floor_too_low()

  var seeds = List<Seed>(), rest = wanted
  for row in area.north..area.south {
    @each_top(row, area.west, area.east, (_, top) => {
      is_wanted = rest.first() is some(next) and next.row == row and next.column == top.column
      rest = rest[Int(is_wanted)..]
      floor = max((top.height * @floor_percent).ceil_div(100), @lowest)
      seeds.push(Seed { column: top.column, row, floor, is_wanted })
    })
  }

  Plot { area, seeds, lowest: @lowest }
}

fn Canopy.grow_together(self, wanted: [Wanted], margin: Size) -> Outcome {
  first = wanted.first() else return Outcome {}
  var tile = Tile { west: first.column, east: 0, north: first.row, south: 0 }
  for top in wanted {
    (tile.west, tile.east) = (min(tile.west, top.column), max(tile.east, top.column + 1))
    tile.south = top.row + 1
  }

  plot = @plot(tile.widened(margin, @bounds), wanted)
  var outcome = Outcome {}, done = 0
  extents = swept(@map, plot, margin) else Flood(@map, plot).measure(@map, plot)
  for index, extent in extents {
    if not plot.seeds[index].is_wanted { continue }
    top = wanted[done]
    done += 1
    if extent.is_cut_off {
      outcome.cut_off.push(top)
    } else {
      outcome.crowns.push(@crown(top, extent))
    }
  }

  outcome
}

// Sweeping is several times quicker than flooding. It returns none where it wouldn't be.
fn swept(map: Grid, plot: Plot, margin: Size) -> List<Extent>? {
  proved require plot.has_no_floor_too_low()

  var field = try Field(map, plot, margin)
  if not field.sweep() { return none }
  settle_ties(edit field) catch TooManyTies(_) { return none }
  field.measure(plot)
}

fn Canopy.crown(self, top: Wanted, extent: Extent) -> Crown {
  Crown {
    number: top.number,
    top: @map.frame.cell(top.column, @first_row + top.row),
    cell_count: extent.cell_count,
    height: i16(top.height),
    is_at_edge: extent.is_at_edge,
  }
}

// The crowns are some or all of the `count` trees from number `first` on.
fn in_order(outcomes: [Outcome], first: Int, count: Int) -> List<Crown> {
  var crowns = outcomes.flat_map(outcome => outcome.crowns)
  if crowns.size < count {
    crowns.sort_by_int(crown => crown.number)
  } else {
    for outcome in outcomes {
      for crown in outcome.crowns { crowns[crown.number - first] = crown }
    }
  }

  crowns
}
