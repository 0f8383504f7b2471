// Survey lines, and where a point lies beside one.
import ./grid { Point }
import ./lengths { slack }

pub type Side = left | right

// `along` is how far one walks from the line's start to be nearest a point, and `offset` is how far
// away the point is then. Both are in meters.
pub data Position { along: F64, offset: F64, side: Side }

pub data Direction { east: F64, north: F64 }

// This is positive if the step by `east` and `north` leads to the left.
fn Direction.leftward(self, east: F64, north: F64) -> F64 { @east * north - @north * east }

fn Direction.forward(self, east: F64, north: F64) -> F64 { @east * east + @north * north }

fn Direction.plus(self, other: Direction) -> Direction {
  Direction { east: @east + other.east, north: @north + other.north }
}

// A straight part of a line.
pub type Leg {
  pub readonly start: Point,
  pub readonly end: Point,
  start_along: F64,
  pub readonly length: F64,
  pub readonly direction: Direction,  // This is 1 m long.
  // Halfway through the turn at each end. Past a sharp bend, only these tell left from right.
  // Turning straight back is a turn neither way, so there they're the direction of the way out.
  start_direction: Direction,
  end_direction: Direction,
  turns_back: Bool,  // It goes straight back along the leg before it.
}

pub fn Leg.position_of(self, point: Point) -> Position {
  (east, north) = (point.x - @start.x, point.y - @start.y)
  ahead = @direction.forward(east, north)
  across = @direction.leftward(east, north)
  walked = ahead.clamp(0.0, @length)
  leftward = if ahead <= 0.0 {
    @start_direction.leftward(east, north)
  } else if ahead >= @length {
    @end_direction.leftward(point.x - @end.x, point.y - @end.y)
  } else {
    across
  }

  Position {
    along: @start_along + walked,
    offset: if ahead == walked { across.abs() } else { across.hypot(ahead - walked) },
    side: if leftward > 0.0 { :left } else { :right },
  }
}

// Whether this leg's position for a point is nearer than an earlier leg's, which wins a tie.
pub fn Leg.is_nearer(self, position: Position, earlier: Position) -> Bool {
  // Just past a bend, the bend itself is almost as near, but that's no tie.
  is_at_bend = earlier.along == @start_along and not @turns_back
  position.offset < earlier.offset - (if is_at_bend { 0.0 } else { slack })
}

// Whether a walk of `length` meters from this leg's end goes straight back along it.
fn Leg.is_retraced_by(self, walk: Direction, length: F64) -> Bool {
  apart = @direction.leftward(walk.east, walk.north).abs() * min(@length, length)
  @direction.forward(walk.east, walk.north) < 0.0 and apart <= slack
}

pub type Line { pub readonly name: Text, pub readonly legs: List<Leg>, pub readonly length: F64 }

// All of a line's points are the same.
pub data NoLength {}

// A point that repeats the one before it is left out, as happens when a GPS stands still.
pub fn Line.new(name: Str, points: [Point]) -> Line {
  var legs = List<Leg>(), walked = 0.0
  for index in 1..points.size {
    (start, end) = (points[index - 1], points[index])
    length = (end.x - start.x).hypot(end.y - start.y)
    if length == 0.0 { continue }

    direction = Direction { east: (end.x - start.x) / length, north: (end.y - start.y) / length }
    var start_direction = direction, turns_back = false
    if edit legs.last() is some(previous) {
      turns_back = previous.is_retraced_by(direction, length)
      start_direction = if turns_back {
        previous.direction
      } else {
        direction.plus(previous.direction)
      }

      previous.end_direction = start_direction
    }

    legs.push(Leg {
      start,
      end,
      start_along: walked,
      length,
      direction,
      start_direction,
      end_direction: direction,
      turns_back,
    })

    walked += length
  }

  if legs.is_empty() { fail NoLength {} }
  Line { name, legs, length: walked }
}
