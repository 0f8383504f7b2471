import tasks
import ./backlog { Backlog }
import ./grid { Grid, Height, no_data }
import ./heights { HeightParser }

fn parse(text: [u8]) -> Grid {
  var (body, size) = Body.after_header(text)
  var parser = HeightParser(body.missing), backlog = Backlog(body.frame)
  piece = parser.parse(text[size..])
  body.count([piece], seems_swapped: false)
  body.finish()
  backlog.add([piece.heights])
  backlog.grid(0, body.frame.rows)
}

const header = "ncols 2\nnrows 2\nxllcorner 100\nyllcorner 200\ncellsize 0.5\n"

// The heights that are read from a 2 by 2 grid.
fn heights_in(body: Str) -> List<Height> {
  map = parse(header + body)
  [map.at(0, 0), map.at(1, 0), map.at(0, 1), map.at(1, 1)]
}

test "a grid is read inside a border of missing data" {
  map = parse(header + "1 2\n3 4\n")
  expect map.frame
    == Frame { columns: 2, rows: 2, south_west: Point { x: 100.0, y: 200.0 }, cell_size: 0.5 }
  expect map.heights == [-1, -1, -1, -1, -1, 100, 200, -1, -1, 300, 400, -1, -1, -1, -1, -1]
}

test "a header may come from Windows, in capitals, and give a cell's center" {
  map = parse("\u{feff}NROWS 1\r\nNCOLS 1\r\nXLLCENTER 11\r\nYLLCENTER -9\r\nCELLSIZE 2\r\n7")
  expect map.frame.south_west == Point { x: 10.0, y: -10.0 }
  expect map.at(0, 0) == 700
}

test "heights are rounded to centimeters, and none is below the ground" {
  expect heights_in("23.450000762939453125 1.996 3.1e1 .5") == [2345, 200, 3100, 50]
  expect heights_in("-0.3 -0 327.67 -49.99") == [0, 0, 32_767, 0]
}

test "missing data" {
  expect heights_in("nan -9999 -9999.0 1") == [-1, -1, -1, 100]
  expect heights_in("NODATA_value 0\n0 0.00 0.001 1") == [-1, -1, 0, 100]
  expect heights_in("NODATA_value 255\n255 255.0 25.5 2.55") == [-1, -1, 2550, 255]
  expect heights_in("NODATA_value nan\n-nan NaN 0 1") == [-1, -1, 0, 100]
  expect heights_in("NODATA_value -3.4028234663852886e+38\n-3.4028235e38 1 2 3")[0] == -1
  expect heights_in("NODATA_value -1\n-9999 -32768 -327.67 -1.79769313486232e+308") == [-1; 4]
  expect heights_in("NODATA_value -inf\n-inf 255 -2 1") == [-1, 25_500, 0, 100]
}

type Mark = unnamed | minus_one | byte | nan | lowest_f32 | lowest_f64

// What's read for the word, as one of enough heights for the vector code.
fn height_among_others(word: Str, mark: Mark, position: u8) -> Height {
  value = ["", "-1", "255", "nan", "-3.4028234663852886e+38", "-1.7976931348623157e308"][Int(mark)]
  naming = if mark is :unnamed { "" } else { "NODATA_value {value}\n" }
  body = "23.45 ".repeat(position) + word + " 7.5".repeat(255 - position)
  map = parse(header.replace(" 2\n", " 16\n") + naming + body)
  map.at(position % 16, position / 16)
}

type Millimeters = Int where 1 <= it <= 400_000

test "a negative height is open ground until it rounds to -50" (
  drawn: Millimeters,
  mark: Mark,
  position: u8,
) {
  for depth in [drawn, 49_994, 49_995, 50_000] {
    is_named = mark is :minus_one and depth == 1000
    for word in ["-{depth / 1000}.{(depth % 1000).zero_pad(3)}", "-{depth}e-3"] {
      expect height_among_others(word, mark, position)
        == if depth >= 49_995 or is_named { no_data } else { 0 }
    }
  }
}

test "no number is too low to be missing data" (digits: u32, mark: Mark, position: u8) {
  for exponent in ["", "e3", "e+29", "E+038", "e298", "e307", "e+308", "e999"] {
    expect height_among_others("-{Int(digits) + 50}{exponent}", mark, position) == no_data
  }
}

test "a damaged body is refused" {
  expect heights_in("1 2 3") fails :too_few_heights
  expect heights_in("1 2 3 4 5") fails :too_many_heights
  expect heights_in("1 2 3 4 x") fails :too_many_heights
  bad_word =
    each("x", "1,5", "1.2.3", "1-2", ".", "-", "327.68", "inf", "-inf", "1e99", "1e999", "-1e999x")
  expect heights_in("1 2 {bad_word} 4") fails :bad_height(2, 1)
}

test "a damaged header is refused" {
  body = "1 2 3 4"
  expect parse(each("", "II*\u{0}", "1 2 3")) fails :not_a_grid
  expect parse(header + "dx 1\n" + body) fails :unknown_key("dx")
  expect parse(header + "ncols 2\n" + body) fails :repeated_key("ncols")
  expect parse(header + "xllcenter 2\n" + body) fails :repeated_key("xllcorner or xllcenter")
  expect parse(header.replace("nrows 2\n", "") + body) fails :missing_key("nrows")
  expect parse(header.replace("100", "nan") + body) fails :bad_value("xllcorner")
  expect parse(header.replace("0.5", each("0", "-1", "0.00027")) + body) fails :bad_cell_size
  expect parse(
    header.replace("ncols 2", each("ncols 0", "ncols 1.5", "ncols x", "ncols 1e30"))
  ) fails :bad_value("ncols")
}

test "a huge size in the header takes no memory" {
  expect parse(header.replace(" 2\n", " 1e16\n") + "1 2 3 4") fails :too_few_heights
}

test "damaged input is read or refused, without a panic or a hang" (position: u16, byte: u8?) {
  var input = copy (header + "NODATA_value -1\n1.25 -1\n3e1 4\n").bytes
  index = Int(position) % input.size
  if byte is some(new_byte) { input[index] = new_byte } else { input.truncate(index) }
  _ = tasks.isolated(limits: tasks.Limits { cpu: :total(1s), memory: 1 << 28 }, () => {
    parse(input).heights.size catch _ { 0 }
  })
}
