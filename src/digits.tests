fn written(write: fn(edit Text)) -> Text {
  var out = ""
  write(edit out)
  out
}

fn check(value: F64) {
  expect written((edit out) => add_fixed(edit out, value, 1)) == value.to_fixed(1)
  expect written((edit out) => add_fixed(edit out, value, 2)) == value.to_fixed(2)
  expect written((edit out) => add_coordinate(edit out, value))
    == value.round_to(4).without_exponent()
}

test "any float is written as the library writes it" (value: F64) { check(value) }

test "so are round numbers and ties" (whole: u32, fraction: u16) {
  for scale in [1.0, 8.0, 20.0, 200.0, 1000.0, 20_000.0] {
    check(F64(fraction) / scale)
    check(F64(whole) + F64(fraction) / scale)
    check(-F64(whole) / scale)
  }
}

test "a height has two places" (height: Level) {
  expect written((edit out) => add_meters(edit out, height))
    == "{height / 100}.{(height % 100).zero_pad(2)}"
}
