fn at(x: F64, y: F64) -> Point { Point { x, y } }

test "a point's position beside a leg" {
  leg = Line("a", [at(0.0, 0.0), at(0.0, 10.0), at(20.0, 10.0)]).legs[1]
  expect leg.position_of(at(5.0, 12.0)) == Position { along: 15.0, offset: 2.0, side: :left }
  expect leg.position_of(at(5.0, 7.0)) == Position { along: 15.0, offset: 3.0, side: :right }
  expect leg.position_of(at(23.0, 6.0)) == Position { along: 30.0, offset: 5.0, side: :right }
}

test "everything beyond a hairpin to the left is on the right" {
  line = Line("a", [at(0.0, 0.0), at(10.0, 0.0), at(0.0, 1.0)])
  point = each(at(12.0, 1.0), at(12.0, 0.0), at(12.0, -1.0))
  for leg in line.legs { expect leg.position_of(point).side == :right }
}

test "beside a leg, the offset needs no root" (across: F64) {
  expect across.is_nan() or across.hypot(0.0) == across.abs()
}
