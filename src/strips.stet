// Finds the legs of the survey lines that are near a cell or a point. A cell is near if its center
// is.
//
// The map is divided into square blocks, and each lists the legs that may be near any part of it.
// Legs are listed and measured in groups of eight, one in each lane of a vector.
import masks
import cpu/simd512
import ./grid { Frame, Point }
import ./lengths { slack }
import ./lines { Leg, Line, Position }

const block_side = 32

// The legs from `first_leg` on. A line's last group repeats its last leg in any spare lanes.
pub type Group {
  pub readonly line: Int,
  first_leg: Int,
  leg_count: Int,
  start_x: [F64; 8],
  start_y: [F64; 8],
  east: [F64; 8],
  north: [F64; 8],
  length: [F64; 8],
}

fn Group.new(line: Int, first_leg: Int, legs: [Leg]) -> Group {
  zeros = [0.0; 8]
  var group = Group {
    line,
    first_leg,
    leg_count: legs.size,
    start_x: zeros,
    start_y: zeros,
    east: zeros,
    north: zeros,
    length: zeros,
  }

  for k in 0..8 {
    leg = legs[min(k, legs.size - 1)]
    (group.start_x[k], group.start_y[k], group.length[k]) = (leg.start.x, leg.start.y, leg.length)
    (group.east[k], group.north[k]) = (leg.direction.east, leg.direction.north)
  }

  group
}

// The square of the offset that `Leg.position_of` gives, to within `rounding`.
inline fn Group.squared_offset(self, k: Int, point: Point) -> F64 {
  (east, north) = (point.x - @start_x[k], point.y - @start_y[k])
  ahead = @east[k] * east + @north[k] * north
  across = @east[k] * north - @north[k] * east
  beyond = if ahead < 0.0 { ahead } else if ahead > @length[k] { ahead - @length[k] } else { 0.0 }
  across * across + beyond * beyond
}

const rounding = 1e-9

inline fn rounded_up(square: F64) -> F64 { square * (1.0 + rounding) + 1e-300 }

// The rows `north..south`, or the columns `west..east`.
data Span { start: Int, end: Int }

// The strips that reach `distance` meters from each line. Block n's groups are those in `listed`
// from `starts[n]` to `starts[n + 1]`, in order.
pub type Strips {
  pub readonly frame: Frame,
  pub readonly lines: List<Line>,
  pub readonly distance: F64,
  groups: List<Group> = [],
  group_rows: List<Span> = [],
  starts: List<Int> = [0],
  listed: List<Int> = [],
  bands: Int = 0,  // The rows of blocks that have been listed.
}

// No row is covered yet, so a damaged header can't ask for memory.
pub fn Strips.new(frame: Frame, take lines: List<Line>, distance: F64) -> Strips {
  var groups = List<Group>(), group_rows = List<Span>()
  for number, line in lines {
    for first in 0..line.legs.size by 8 {
      legs = line.legs[first..].first_items(8)
      groups.push(Group(number, first, legs))
      group_rows.push(spanning(legs, leg => rows_near(frame, leg, distance)))
    }
  }

  Strips { frame, lines, distance, groups, group_rows }
}

// A cell is near if its offset is at most this.
inline fn Strips.reach(self) -> F64 { @distance + slack }

fn Strips.blocks_across(self) -> Int { @frame.columns.ceil_div(block_side) }

// Lists the blocks of the map's first `rows` rows. Only their cells can be asked about.
pub fn Strips.cover(edit self, rows: Int) {
  (first_band, end_band, across) = (@bands, rows.ceil_div(block_side), @blocks_across())
  if end_band <= first_band { return }

  var found = List<(Int, Int)>()
  for number, near in @group_rows {
    for band in max(near.start / block_side, first_band)..min(
      near.end.ceil_div(block_side),
      end_band,
    ) {
      group = @groups[number]
      legs = @lines[group.line].legs[group.first_leg..group.first_leg + group.leg_count]
      columns = spanning(legs, leg => columns_near(@frame, leg, @distance, band * block_side))
      for block in columns.start / block_side..columns.end.ceil_div(block_side) {
        found.push((band * across + block, number))
      }
    }
  }

  // This is a counting sort by block, which fills each block's part from its end.
  first_block = first_band * across
  @starts.grow_to(end_band * across + 1, 0)
  for (block, _) in found { @starts[block] += 1 }
  for block in first_block + 1..@starts.size { @starts[block] += @starts[block - 1] }
  @listed.grow_by(found.size, 0)
  for (block, number) in reverse found {
    @starts[block] -= 1
    @listed[@starts[block]] = number
  }

  @bands = end_band
}

// The least span that has each leg's. It ends before it starts if they're all empty.
inline fn spanning(legs: [Leg], span_of: fn(Leg) -> Span) -> Span {
  var all = Span { start: 1 << 60, end: 0 }
  for leg in legs {
    span = span_of(leg)
    if span.start < span.end {
      all = Span { start: min(all.start, span.start), end: max(all.end, span.end) }
    }
  }

  all
}

// Lengths here are in cells from the north-west corner. The extra cell covers any rounding.
fn reach_in_cells(frame: Frame, distance: F64) -> F64 { distance / frame.cell_size + 1.0 }

fn in_cells(frame: Frame, point: Point) -> (F64, F64) {
  corner = frame.point(0.0, 0.0)
  ((point.x - corner.x) / frame.cell_size, (corner.y - point.y) / frame.cell_size)
}

fn span_around(a: F64, b: F64, reach: F64, limit: Size) -> Span {
  Span {
    start: (min(a, b) - reach).to_int_clamped(0, limit),
    end: (max(a, b) + reach + 1.0).to_int_clamped(0, limit),
  }
}

fn rows_near(frame: Frame, leg: Leg, distance: F64) -> Span {
  (y0, y1) = (in_cells(frame, leg.start).1, in_cells(frame, leg.end).1)
  span_around(y0, y1, reach_in_cells(frame, distance), frame.rows)
}

// Has all the columns in which the band from `first_row` is near the leg, and some others.
fn columns_near(frame: Frame, leg: Leg, distance: F64, first_row: Int) -> Span {
  reach = reach_in_cells(frame, distance)
  ((x0, y0), (x1, y1)) = (in_cells(frame, leg.start), in_cells(frame, leg.end))
  (north, south) = (F64(first_row) - reach, F64(first_row + block_side) + reach)
  if max(y0, y1) < north or min(y0, y1) > south { return Span { start: 0, end: 0 } }
  if y0 == y1 { return span_around(x0, x1, reach, frame.columns) }

  // Only the part of the leg that's within reach to the north or south can be near the band.
  a = x0 + (x1 - x0) * ((north - y0) / (y1 - y0)).clamp(0.0, 1.0)
  b = x0 + (x1 - x0) * ((south - y0) / (y1 - y0)).clamp(0.0, 1.0)
  span_around(a, b, reach, frame.columns)
}

// Some cells of a row, and the groups that have all of one line's legs that are near them.
pub data Stretch { row: Int, west: Int, east: Int, line: Int, groups: [Int] }

// Visits each stretch of the columns `west..east` that may be near a line.
pub inline fn Strips.each_stretch(self, row: Int, west: Int, east: Int, visit: fn(Stretch)) {
  first_block = row / block_side * @blocks_across()
  for block in west / block_side..east.ceil_div(block_side) {
    (from, to) = (max(west, block * block_side), min(east, (block + 1) * block_side))
    @each_line(@groups_of(first_block + block), (line, groups) => {
      visit(Stretch { row, west: from, east: to, line, groups })
    })
  }
}

inline fn Strips.groups_of(self, block: Int) -> [Int] {
  @listed[@starts[block]..@starts[block + 1]]
}

// Visits each line that has some of these groups, with those that it has.
inline fn Strips.each_line(self, groups: [Int], visit: fn(Int, [Int])) {
  var rest = groups
  while rest.first() is some(first) {
    line = @groups[first].line
    count = rest.find_where(group => @groups[group].line != line) else rest.size
    visit(line, rest[..count])
    rest = rest[count..]
  }
}

// Lists the lines that are near a point, in order, with its position beside each. The strips have
// to cover the whole map.
pub fn Strips.lines_near(self, point: Point) -> List<(Int, Position)> {
  // Only the map has blocks, so a point that's off it is measured from every leg.
  (x, y) = in_cells(@frame, point)
  groups = if x.floor().to_int(0, @frame.columns - 1) is some(column)
      and y.floor().to_int(0, @frame.rows - 1) is some(row) {
    @groups_of(row / block_side * @blocks_across() + column / block_side).list()
  } else {
    List.filled_by(@groups.size, number => number)
  }

  var near = List<(Int, Position)>()
  @each_line(groups, (line, own) => {
    if @position_beside(own, point) is some(position) { near.push((line, position)) }
  })

  near
}

inline fn Strips.center(self, stretch: Stretch, column: Int) -> Point {
  @frame.point(F64(column) + 0.5, F64(stretch.row) + 0.5)
}

inline fn Strips.least_square(self, groups: [Int], point: Point) -> F64 {
  var by_lane = [F64.infinity(); 8]
  for number in groups {
    group = @groups[number]
    for k in 0..8 {
      by_lane[k] = lesser(by_lane[k], group.squared_offset(k, point))
    }
  }

  for half in [4, 2, 1] {
    for k in 0..half { by_lane[k] = lesser(by_lane[k], by_lane[k + half]) }
  }

  by_lane[0]
}

// Unlike `min`, this is one instruction, as it has no rule for a NaN.
inline fn lesser(a: F64, b: F64) -> F64 {
  if b < a { b } else { a }
}

// A bit for each of the group's legs whose squared offset is at most `limit`.
inline fn Group.within(self, point: Point, limit: F64) -> u64 {
  var found: u8 = 0
  for k in 0..8 {
    found |= if @squared_offset(k, point) <= limit { u8(1) << k } else { 0 }
  }

  found & u8.wrap((1 << @leg_count) - 1)
}

pub inline fn Strips.position(self, stretch: Stretch, column: Int) -> Position? {
  @position_beside(stretch.groups, @center(stretch, column))
}

// Where the point is beside the nearest leg of one line's groups, if that's near. If legs tie, the
// first one wins.
simd fn Strips.position_beside(self, groups: [Int], point: Point) -> Position? {
  simd512.enable()
  least = @least_square(groups, point)
  if least > rounded_up(@reach() * @reach()) { return none }

  var best: Position? = none
  tied_offset = least.sqrt() + slack
  for number in groups {
    group = @groups[number]
    var rivals = group.within(point, rounded_up(tied_offset * tied_offset))
    while rivals != 0 {
      leg = @lines[group.line].legs[group.first_leg + masks.first_set_bit(rivals)]
      position = leg.position_of(point)
      is_best = if best is some(other) {
        leg.is_nearer(position, other)
      } else {
        position.offset <= @reach()
      }

      if is_best { best = position }
      rivals = masks.clear_first_set_bit(rivals)
    }
  }

  best
}

// The first leg that the cell is near.
pub simd fn Strips.first_leg(self, stretch: Stretch, column: Int) -> Int? {
  simd512.enable()
  (point, limit) = (@center(stretch, column), @reach() * @reach())
  for number in stretch.groups {
    group = @groups[number]
    var rivals = group.within(point, rounded_up(limit))
    while rivals != 0 {
      lane = masks.first_set_bit(rivals)
      leg = group.first_leg + lane
      if rounded_up(group.squared_offset(lane, point)) < limit
          or @lines[group.line].legs[leg].position_of(point).offset <= @reach() {
        return leg
      }

      rivals = masks.clear_first_set_bit(rivals)
    }
  }

  none
}

// Counts the stretch's near cells.
pub simd fn Strips.count_near(self, stretch: Stretch) -> Int {
  simd512.enable()
  var count = 0, column = stretch.west
  while column < stretch.east {
    // Cells that are closer to this one than the strip's edge is are on the same side of it.
    offset = @least_square(stretch.groups, @center(stretch, column)).sqrt()
    clearance = ((offset - @reach()).abs() - rounding * @reach()) / @frame.cell_size
    alike = clearance.to_int_clamped(1, stretch.east - column)
    if @first_leg(stretch, column) is not none { count += alike }
    column += alike
  }

  count
}

pub fn Strips.has(self, column: Int, row: Int) -> Bool {
  var is_near = false
  @each_stretch(row, column, column + 1, stretch => {
    is_near = is_near or @first_leg(stretch, column) is not none
  })

  is_near
}

// This is true if any cell in the columns `west..east` of the rows `north..south` is near a line.
pub fn Strips.may_reach(self, west: Int, east: Int, north: Int, south: Int) -> Bool {
  for band in north / block_side..south.ceil_div(block_side) {
    starts = @starts[band * @blocks_across()..]
    if starts[west / block_side] < starts[east.ceil_div(block_side)] { return true }
  }

  false
}
