// Finds each nest's place, and the tree that it's in or near.
//
// The ground around a nest is flooded as a plot. That gives each cell its owner in the whole map,
// unless the stranger gets it (plot.stet). If the answer depends on such a cell, or on one outside
// the plot, a larger plot is tried.
import parallel
import ./crowns { Canopy, Crown, Tiling }
import ./flood { Flood }
import ./gaps { Gap }
import ./grid { Frame, Height, Level, Point, TooFewRows, no_data }
import ./lengths { first_nearest, slack }
import ./plot { Plot, Tile }
import ./sliding

pub type NestPlace = off_map | no_data | in_crown(Crown) | near_crown(Crown) | in_gap | no_crown

pub fn NestPlace.tree(self) -> Crown? {
  match self {
    :in_crown(tree) | :near_crown(tree) => tree
    :off_map | :no_data | :in_gap | :no_crown => none
  }
}

pub fn NestPlace.label(self) -> Str {
  match self {
    :off_map => "off map"
    :no_data => "no data"
    :in_crown(_) => "in crown"
    :near_crown(_) => "near crown"
    :in_gap => "in gap"
    :no_crown => "no crown"
  }
}

// A nest's cell, and how many meters east and south of that cell's center it is.
data Spot { column: Int, row: Int, east: F64, south: F64 }

// A point on a border is in the cell east or south of it. This is none if that's off the map.
fn spot_of(frame: Frame, point: Point) -> Spot? {
  (corner, size) = (frame.point(0.0, 0.0), frame.cell_size)
  column = try ((point.x - corner.x + slack) / size).floor().to_int(0, frame.columns - 1)
  row = try ((corner.y - point.y + slack) / size).floor().to_int(0, frame.rows - 1)
  center = frame.point(F64(column) + 0.5, F64(row) + 0.5)
  Spot { column, row, east: point.x - center.x, south: center.y - point.y }
}

// Places the nests as a scan comes to their rows. `spots` has those that are on the map, in reading
// order, each with its position in `places`.
pub type Locator { frame: Frame, reach: F64, spots: List<(Spot, Int)>, places: List<NestPlace> }

pub fn Locator.new(frame: Frame, points: [Point], reach: F64) -> Locator {
  var spots = List<(Spot, Int)>()
  for nest, point in points {
    if spot_of(frame, point) is some(spot) { spots.push((spot, nest)) }
  }

  spots.sort_by(((spot, _)) => (spot.row, spot.column))
  Locator { frame, reach, spots, places: List.filled(points.size, NestPlace.off_map) }
}

// No cell that's more rows than this from a nest's own is within its reach.
pub fn Locator.rows_in_reach(self) -> Size {
  if @spots.is_empty() {
    0
  } else {
    (@reach / @frame.cell_size + 1.0).to_int_clamped(0, @frame.rows)
  }
}

// Places the nests in the canopy's rows `north..south`. `first_number` is that of the first top in
// its bounds.
pub fn Locator.place_rows(
  edit self,
  canopy: Canopy,
  north: Int,
  south: Int,
  first_number: Int,
  tiling: Tiling,
) {
  require max(canopy.first_row + north - @rows_in_reach(), 0)
    >= canopy.first_row + canopy.bounds.north
  require min(canopy.first_row + south + @rows_in_reach(), @frame.rows)
    <= canopy.first_row + canopy.bounds.south
  claim if canopy.is_whole_map { succeeds }

  start = @spots.partition_point(((spot, _)) => spot.row < canopy.first_row + north)
  end = @spots.partition_point(((spot, _)) => spot.row < canopy.first_row + south)
  if start == end { return }

  spots = @spots[start..end].map(((spot, _)) => Spot { ..spot, row: spot.row - canopy.first_row })
  for index, place in find_places(canopy, spots, @reach, first_number, tiling) {
    @places[@spots[start + index].1] = place
  }
}

// Returns the places in the order of the points. A gap is only known once all of it has been read.
pub fn Locator.finish(take self, gaps: [Gap]) -> List<NestPlace> {
  treeless = @spots
    .filter(((_, nest)) => @places[nest] is :no_crown)
    .map(((spot, nest)) => (@frame.cell(spot.column, spot.row), nest))
  if treeless.is_empty() { return take @places }

  for gap in gaps {
    for run in gap.runs {
      for (cell, nest) in treeless[treeless.partition_point(((cell, _)) => cell < run.start)..] {
        if cell >= run.end { break }
        @places[nest] = :in_gap
      }
    }
  }

  take @places
}

// Returns each nest's place, which is `no_crown` for one in a gap. It fails with `TooFewRows` if a
// place or a nest's crown depends on something that's out of bounds.
fn find_places(
  canopy: Canopy,
  spots: [Spot],
  reach: F64,
  first_number: Int,
  tiling: Tiling,
) -> List<NestPlace> {
  claim if canopy.is_whole_map { succeeds }

  tops = find_tops(canopy, spots, reach, tiling.margin.ceil_div(3))
  crowns = grow_crowns(canopy, tops.filter_map(found => found?.top), first_number, tiling)
  List.filled_by(spots.size, index => {
    if tops[index] is some(found) {
      crown = crowns[found.top]
      if found.holds_nest { :in_crown(crown) } else { :near_crown(crown) }
    } else if canopy.map.at(spots[index].column, spots[index].row) == no_data {
      :no_data
    } else {
      :no_crown
    }
  })
}

// A treetop's row and column in the canopy. These are in the order of the trees' numbers.
type TopAt = (Int, Int)

data Found { top: TopAt, holds_nest: Bool }

// A nest whose tree can't be told until the owners of some cells in `area` are known.
data Doubt { nest: Int, area: Tile }

type Answer = known(Found?) | depends_on(Tile)

fn find_tops(canopy: Canopy, spots: [Spot], reach: F64, first_margin: Size) -> List<Found?> {
  claim if canopy.is_whole_map { succeeds }

  // The heights alone settle a nest that's far from any canopy, and say where to flood for the
  // rest.
  var tops = List<Found?>.filled(spots.size, none), doubts = List<Doubt>()
  for nest, answer in parallel.map(spots, spot => look(canopy, spot, reach, (_, _) => :unknown)) {
    if answer is :depends_on(area) { doubts.push(Doubt { nest, area }) }
  }

  var margin = first_margin
  while not doubts.is_empty() {
    // Nests that are close together share a plot, so many cost little more than the whole map does.
    side = 4 * margin
    groups = doubts.group_by(doubt => (doubt.area.west / side, doubt.area.north / side)).values()
    answers = parallel.map(groups, group => look_together(canopy, spots, group, reach, margin))
    doubts = []
    for number, group in groups {
      for index, doubt in group {
        match answers[number][index] {
          :known(found) => tops[doubt.nest] = found
          :depends_on(area) => doubts.push(Doubt { ..doubt, area: doubt.area.joined(area) })
        }
      }
    }

    // A plot that covers the whole map leaves no doubt.
    is_stuck = not doubts.is_empty() and 2 * margin >= canopy.bounds.south
    if is_stuck and not canopy.is_whole_map { fail TooFewRows {} }

    // A doubt that outlasts three small plots is likely to need a far larger one.
    margin *= if margin < 4 * first_margin { 2 } else { 4 }
  }

  tops
}

fn look_together(
  canopy: Canopy,
  spots: [Spot],
  doubts: [Doubt],
  reach: F64,
  margin: Size,
) -> List<Answer> {
  var area = doubts[0].area
  for doubt in doubts { area = area.joined(doubt.area) }
  plot = canopy.plot(area.widened(margin, canopy.bounds), [])
  flood = Flood(canopy.map, plot)
  doubts.map(doubt => {
    look(canopy, spots[doubt.nest], reach, (column, row) => owner_in(plot, flood, column, row))
  })
}

type Owner = unknown | nobody | tree(TopAt)

fn owner_in(plot: Plot, flood: Flood, column: Int, row: Int) -> Owner {
  if not plot.area.has(column, row) { return :unknown }
  owner = flood.owner(column, row) else return :nobody
  if plot.seeds.get(owner) is some(seed) { :tree((seed.row, seed.column)) } else { :unknown }
}

// `owner_of` is only asked about cells that are high enough to be in a crown.
fn look(canopy: Canopy, spot: Spot, reach: F64, owner_of: fn(Int, Int) -> Owner) -> Answer {
  height = canopy.map.at(spot.column, spot.row)
  if height == no_data { return :known(none) }
  if height >= canopy.lowest {
    match owner_of(spot.column, spot.row) {
      :tree(top) => return :known(Found { top, holds_nest: true })
      :unknown => return :depends_on(Tile.of_cell(spot.column, spot.row))
      :nobody => {}
    }
  }

  // A cell whose owner is unknown goes first, since it might be any tree's and so win a tie.
  cells = near_cells(canopy, spot, reach, owner_of).sorted_by(cell => cell.top else (-1, -1))
  nearest = cells[first_nearest(cells.map(cell => cell.distance)) else return :known(none)]
  top = nearest.top else return :depends_on(Tile.of_cell(nearest.column, nearest.row))
  :known(Found { top, holds_nest: false })
}

// `top` is none if the cell's owner is unknown.
data NearCell { column: Int, row: Int, distance: F64, top: TopAt? }

// Of the cells within reach that may be in a crown, lists the nearest ones and some others. It
// takes the nest's own row first, so that each find narrows the search of the rest.
fn near_cells(
  canopy: Canopy,
  spot: Spot,
  reach: F64,
  owner_of: fn(Int, Int) -> Owner,
) -> List<NearCell> {
  (size, bounds) = (canopy.map.frame.cell_size, canopy.bounds)
  var cells = List<NearCell>(), radius = reach + slack
  for step in 0..bounds.south {
    if F64(step - 1) * size > radius { break }
    for row in spot.row - step..=spot.row + step by max(2 * step, 1) {
      south = F64(row - spot.row) * size - spot.south
      if not (bounds.north <= row < bounds.south) or south.abs() > radius { continue }

      half = ((radius * radius - south * south).sqrt() / size + 1.0).to_int_clamped(0, bounds.east)
      heights = canopy.map.row(row)
      (west, east) = (max(spot.column - half, 0), min(spot.column + half + 1, heights.size))
      if not has_canopy(heights, west, east, canopy.lowest) { continue }
      for column in west..east {
        if heights[column] < canopy.lowest { continue }
        distance = south.hypot(F64(column - spot.column) * size - spot.east)
        if distance > radius { continue }
        top: TopAt? = match owner_of(column, row) {
          :nobody => continue
          :unknown => none
          :tree(at) => at
        }

        cells.push(NearCell { column, row, distance, top })
        radius = min(radius, distance + slack)
      }
    }
  }

  cells
}

// A nest in a wide clearing has millions of cells within a long reach.
simd fn has_canopy(heights: [Height], west: Size, east: Size, lowest: Level) -> Bool {
  sliding.has_higher(heights, west, east, i16(lowest - 1))
}

fn grow_crowns(
  canopy: Canopy,
  tops: [TopAt],
  first_number: Int,
  tiling: Tiling,
) -> Map<TopAt, Crown> {
  claim if canopy.is_whole_map { succeeds }

  wanted = Set.of(tops)
  in_order = wanted.keys().sorted()
  crowns = canopy.grow(
    canopy.bounds.north,
    canopy.bounds.south,
    first_number,
    tiling,
    tile => {
      start = in_order.partition_point(top => top.0 < tile.north)
      end = in_order.partition_point(top => top.0 < tile.south)
      in_order[start..end].any(((row, column)) => tile.has(column, row))
    },
    (column, row) => wanted.has((row, column)),
  )

  Map.of_pairs(List.filled_by(crowns.size, index => (in_order[index], crowns[index])))
}
