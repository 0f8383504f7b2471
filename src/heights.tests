import random

// Gives each word to the library's parser.
fn plain_piece(text: [u8], missing: F64) -> Piece {
  var heights = List<Height>()
  for word in text.split_in(spaces) {
    if word.is_empty() { continue }
    heights.push(parse_height(word, missing) else return Piece { heights, has_bad_word: true })
  }

  Piece { heights, has_bad_word: false }
}

fn check(text: [u8], missing: F64) {
  var parser = HeightParser(missing)
  expect parser.parse(text) == plain_piece(text, missing)
}

const marks = [-9999.0, 0.0, 0.29, 2.555, 1.0, 12.34, 99.0, 327.0, F64.nan()]

test "the fast path reads each word as the general parser does" {
  missing = marks[each(0..marks.size)]
  after = " 1.5".repeat(20)
  for whole in [
    "",
    "0",
    "2",
    "12",
    "007",
    "123",
    "299",
    "326",
    "327",
    "328",
    "9".repeat(20),
    "-1",
    "+1",
  ] {
    for fraction in ["", ".", ".0", ".3", ".29", ".554", ".555", ".556", ".67", ".679", ".995"] {
      for tail in ["", "0", "00000001", "99999999999999999999", "e1", "x", "."] {
        word = whole + fraction + tail
        check(word, missing)
        check("{word}\n", missing)
        check("7 {word}{after}", missing)
      }
    }
  }
}

test "a word with any one byte changed is read as the general parser reads it" {
  (word, position) = (each("23.45", "7.5", "123.456", "20.95999908447265625"), each(0..6))
  for byte in 0..256 {
    var text = copy "{word} ".repeat(600 / word.size).bytes
    text[3 * (word.size + 1) + position] = u8(byte)
    text[0] = '1'
    check(text, -9999.0)
    check(concat(["1.5 ", text]), -9999.0)
  }
}

test "so is a short word among even ones" {
  (even, position) = ("23.45 ".repeat(33), each(0..5))
  for byte in 0..256 {
    var text = concat([even, "1.25 0.29 ", even, even, even])
    text[even.size + position] = u8(byte)
    check(text, if byte % 2 == 0 { -9999.0 } else { 0.29 })
  }
}

test "a byte that passes for a digit can't make a height overflow" {
  word = each("2\u{1c}9", "2??.??", "???", "327.68", "327.675", "399", "400", "999.99")
  check("119 {word} " + "212 ".repeat(50), -9999.0)
}

type Style = two_places | any_places | float32 | whole | near_tie | mark | odd

fn any_word(edit rng: random.Rng, style: Style) -> Text {
  (lowest, highest) = if rng.chance(0.95) { (1000, 9999) } else { (0, 32_000) }
  meters = F64(rng.between(lowest, highest)) / 100.0
  match style {
    :two_places => meters.to_fixed(2)
    :any_places => (meters * rng.float()).to_fixed(rng.below(9))
    :float32 => F64(F32(meters)).to_fixed(18).trim_end_chars("0")
    :whole => "{rng.below(328)}"
    :near_tie =>
      meters.to_fixed(2) + ["5", "50", "500", "5001", "499", "4".pad_end(22, '9')][rng.below(6)]
    :mark => "-9999"
    :odd => ["nan", "-0.02", "2.1e1", "5.", ".5", "1.".pad_end(150, '0')][rng.below(6)]
  }
}

test "any text is read as the general parser reads it" (
  runs: List<(Style, u8)>,
  seed: u32,
  damage: (u16, u8)?,
) {
  var rng = random.new(seed), text = List<u8>()
  for (style, length) in runs.first_items(8) {
    for _ in 0..length {
      text.extend(any_word(edit rng, style))
      text.extend(
        if rng.chance(0.98) { " " } else { ["\n", "\r\n ", "\t", " ".repeat(70)][rng.below(4)] }
      )
    }
  }

  if damage is some((at, byte)) and not text.is_empty() { text[Int(at) % text.size] = byte }
  check(text, if rng.chance(0.7) { -9999.0 } else { marks[rng.below(marks.size)] })
}

test "a batch may be full, of the shortest words or of even ones" {
  check(each("1 2 ", "12.34 56.78 ", "-9999 ", "nan 1 ").repeat(5000), -9999.0)
}

test "the vector code reads ordinary words itself" {
  var parser = HeightParser(-9999.0), heights = List<Height>()
  even = "23.45 ".repeat(40)
  expect read_even_words("{even}1.25 {even}" + "1 ".repeat(200), parser.doubtful, edit parser.batch)
    == (81, 485)
  text = "20.95999908447265625 7 -9999 1.5\n".repeat(9)
  expect parser.read_batch(text, 2, edit heights) is not none
  expect heights[..4] == [2096, 700, no_data, 150]
}
