// Appends numbers to a report. Each function writes what the library's own would, and is faster
// because it needs no Text of its own, and uses whole numbers where they're sure to be right.
import ./grid { Level }

// Below this, a float's error is far less than a thousandth.
const exact_limit = 1e11

type Places = Int where 1 <= it <= 2

// Adds `value.to_fixed(places)`.
pub inline fn add_fixed(edit out: Text, value: F64, places: Places) {
  scale = if places == 1 { 10 } else { 100 }
  scaled = value * F64(scale)
  if 0.0 < scaled < exact_limit
      and (scaled + 0.5).to_int() is some(units)
      and (F64(units) - scaled).abs() < 0.499 {
    out.add_int(units / scale)
    out.push('.')
    if places == 2 { add_digit(edit out, units / 10) }
    add_digit(edit out, units)
  } else {
    out.add(value.to_fixed(places))
  }
}

// Adds a height in meters, with all of its digits.
pub fn add_meters(edit out: Text, height: Level) {
  out.add_int(height / 100)
  out.push('.')
  add_digit(edit out, height / 10)
  add_digit(edit out, height)
}

// Four places tell the smallest cells apart, and drop a float's noise.
pub fn add_coordinate(edit out: Text, meters: F64) {
  scaled = meters * 1e4
  if 0.0 < scaled < 1e14
      and (scaled + 0.5).to_int() is some(units)
      and (F64(units) - scaled).abs() < 0.4 {
    out.add_int(units / 10_000)
    var rest = units % 10_000
    if rest != 0 { out.push('.') }
    while rest != 0 {
      add_digit(edit out, rest / 1000)
      rest = rest % 1000 * 10
    }
  } else {
    out.add(meters.round_to(4).without_exponent())
  }
}

// Adds the last digit of a number.
inline fn add_digit(edit out: Text, number: Size) { out.push(u8(48 + number % 10)) }
