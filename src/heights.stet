// Reads the heights in a grid's text, which are words in meters with any white space between them.
//
// Vector code reads the usual kinds of word, and leaves the rest to `parse_height`.
import masks
import cpu/simd512
import ./grid { Height, max_height, no_data }

pub const spaces = ascii_set(" \t\r\n")

pub fn parse_number(word: [u8]) -> F64? { word.to_float() else word.to_inf_or_nan() }

// No ground is 50 m below zero, so this many centimeters or fewer is a mark for missing data.
const highest_unnamed_mark = -5000.0

// Returns none if the word is neither a height nor a mark for missing data. Laser scans put some
// ground a little below zero, so a negative height is read as zero.
fn parse_height(word: [u8], missing: F64) -> Height? {
  meters = parse_number(word) else return if is_below_all_floats(word) { no_data } else { none }

  // Most maps hold 32-bit floats, which the header and the cells may print to different lengths.
  if meters.is_nan() or F32(meters) == F32(missing) { return no_data }
  centimeters = (meters * 100.0).round()
  if centimeters <= highest_unnamed_mark and meters.is_finite() { return no_data }
  i16(max(try centimeters.to_int(-max_height, max_height), 0))
}

// The lowest float is a common mark, and it's out of range once it's rounded to 15 digits.
fn is_below_all_floats(word: [u8]) -> Bool {
  text = word.utf8() else return false
  _ = text.parse_float() catch e { return e is :too_large and text.starts_with("-") }
  false
}

// The heights in a piece of the text, up to the first word that isn't one.
pub data Piece { heights: List<Height>, has_bad_word: Bool }

// A batch is up to 64 blocks of 64 bytes, and so has at most 2,048 words.
const max_blocks = 64
const batch_room = 2048 + 32

// What the vector code gives for a word that it can't read.
const unread: Height = -2

// Reads pieces of text, and keeps its buffers from one to the next.
pub type HeightParser {
  missing: F64,
  // A height that's within 1 cm of the mark for missing data needs the exact comparison. This is
  // the lowest of those, and wraps around if it's negative.
  doubtful: u16,
  heads: [u64; batch_room] = [0; batch_room],   // The first eight bytes of each word.
  starts: [u64; max_blocks] = [0; max_blocks],  // A bit for each word's first byte.
  batch: [Height; batch_room] = [0; batch_room],
  density: F64 = 0.0,  // The last piece's words per byte.
}

pub fn HeightParser.new(missing: F64) -> HeightParser {
  centimeters = (missing * 100.0).to_int(0, max_height) else -9
  HeightParser { missing, doubtful: u16.wrap(centimeters - 1) }
}

// The text can't begin or end inside a word.
pub fn HeightParser.parse(edit self, text: [u8]) -> Piece {
  var heights = List<Height>(), at = text.skip(0, spaces), blocks = 2
  heights.reserve((1.05 * @density * F64(text.size)).to_int_clamped(0, text.size))
  while at < text.size {
    (even, even_size) = read_even_words(text[at..], @doubtful, edit @batch)
    heights.extend(@batch[..even])
    at = text.skip(at + even_size, spaces)
    if even + 64 > batch_room { continue }

    // Short batches get back to even words sooner, and long ones are better if there are none.
    blocks = if even >= 32 { 2 } else { min(2 * blocks, max_blocks) }
    if blocks > 2 { at += @read_repeats(text[at..], edit heights) }
    size = @read_batch(text[at..], blocks, edit heights)
      else @read_singly(text[at..], 64 * blocks, edit heights)
      else return Piece { heights, has_bad_word: true }
    at = text.skip(at + size, spaces)
  }

  @density = F64(heights.size) / F64(max(text.size, 1))
  Piece { heights, has_bad_word: false }
}

inline fn first_word(text: [u8]) -> [u8] { text[..text.find_in_or_end(spaces)] }

// Reads the words that start before `limit`, and returns where they end, or none at a bad one.
fn HeightParser.read_singly(self, text: [u8], limit: Int, edit heights: List<Height>) -> Int? {
  var at = text.skip(0, spaces)
  while at < min(limit, text.size) {
    word = first_word(text[at..])
    heights.push(try parse_height(word, @missing))
    at = text.skip(at + word.size, spaces)
  }

  at
}

// Missing data is one word over and over. This counts the copies of the text's first word that
// follow it in such a run, up to `limit`.
fn count_repeats(text: [u8], word: [u8], limit: Size) -> Size {
  period = word.size + 1
  if word.is_empty() or period > text.size { return 0 }
  after = text[period..]
  text.common_prefix(after.first_items(period * min(limit, after.size / period))).size / period
}

// Reads all but the last word of any run at the text's start, and returns their size.
fn HeightParser.read_repeats(self, text: [u8], edit heights: List<Height>) -> Int {
  word = first_word(text)
  count = count_repeats(text, word, text.size)
  if count == 0 { return 0 }
  height = parse_height(word, @missing) else return 0
  heights.grow_by(count, height)
  count * (word.size + 1)
}

// Reads the words at the text's start that are like "23.45 ", 32 at a time. It also gets past a few
// like "3.45 " between long runs of those, as in a gap. It returns their count and their size.
simd fn read_even_words(text: [u8], doubtful: u16, edit out: [Height; batch_room]) -> (Size, Size) {
  simd512.enable()
  var count: Size = 0, at: Size = 0, run_start: Size = 0
  while count + 64 <= batch_room and at + 384 <= text.size {
    words = text[at..at + 192]
    var heights = [u16(0); 32], wrong = [u16(0); 32]
    for k in 0..32 {
      // In the right kind of word, each digit becomes its value, and the other bytes become 0.
      meters = words.load_le16(6 * k) ^ 0x3030
      tenths = words.load_le16(6 * k + 2) ^ 0x302e
      hundredths = words.load_le16(6 * k + 4) ^ 0x2030

      // Adding 6 to a value above 9 sets a high bit.
      wrong[k] = ((meters | (meters +% 0x0606)) & 0xf0f0)
        | ((tenths | (tenths +% 0x0600)) & 0xf0ff)
        | ((hundredths | (hundredths +% 6)) & 0xfff0)
      heights[k] = ((meters *% 0x0a01) >> 8) *% 100 +% (tenths >> 8) *% 10 +% hundredths
    }

    for k in 0..32 { out[count + k] = i16.wrap(heights[k]) }
    others = masks.bitmask_x32(k => (wrong[k] != 0) | (heights[k] -% doubtful <= 2))
    if others == 0 {
      (count, at) = (count + 32, at + 192)
      continue
    }

    (count, at) = (count + others.trailing_zeros(), at + 6 * others.trailing_zeros())
    if count - run_start < 16 { break }
    for _ in 0..32 {
      height = short_word(text.load_le64(at)) else break
      if height -% doubtful <= 2 { break }
      out[count] = i16(height)
      (count, at) = (count + 1, at + 5)
    }

    run_start = count
  }

  (count, at)
}

// Reads a word like "3.45 " from its first eight bytes, in the same way.
inline fn short_word(head: u64) -> u16? {
  digits = (head ^ 0x20_3030_2e30) & 0xff_ffff_ffff
  if ((digits | (digits + 0x0606_0006)) & 0xff_f0f0_fff0) != 0 { return none }
  u16((digits & 15) * 100 + ((digits >> 16) & 15) * 10 + ((digits >> 24) & 15))
}

// Reads the whole words in the first `blocks` blocks, and returns where they end. It returns none,
// and adds nothing, if the text is too short or has a word that it can't vouch for.
//
// A word is read from its first eight bytes. To check the rest, the batch's signs are counted,
// which are its bytes that are neither digits nor spaces. Each has to be accounted for.
fn HeightParser.read_batch(edit self, text: [u8], blocks: Int, edit heights: List<Height>) -> Int? {
  size = 64 * min(blocks, (text.size - 8) / 64)
  if size <= 0 { return none }
  words = try find_words(text[..size + 8], edit @heads, edit @starts)

  // Spare lanes get a word that has no point.
  count = words.count
  @heads[count..count + 32].fill('7')
  lanes = count.round_up(32)
  (points, has_unread) = read_heads(@heads[..lanes], @doubtful, edit @batch[..lanes])
  other_signs = if has_unread { try @read_unread(text, count) } else { 0 }
  if points + other_signs != words.signs { return none }

  heights.extend(@batch[..count])
  words.size
}

// Fills in the batch's words that the vector code left, and counts their signs.
simd fn HeightParser.read_unread(edit self, text: [u8], count: Size) -> Int? {
  var signs = 0, block = 0, before_block = 0, index = 0
  var last_word = text[..0], last_height = no_data, last_signs = 0
  while @batch[index..count].find_where(height => height == unread) is some(skipped) {
    index += skipped
    while before_block + @starts[block].count_ones() <= index {
      before_block += @starts[block].count_ones()
      block += 1
    }

    var starts = @starts[block]
    for _ in before_block..index { starts = masks.clear_first_set_bit(starts) }
    rest = text[64 * block + masks.first_set_bit(starts)..]
    word = first_word(rest)
    if word != last_word {
      last_height = try parse_height(word, @missing)
      (last_word, last_signs) = (word, word.count(byte => not byte.is_digit()))
    }

    // The vector code left the word's copies unread too.
    copies = 1 + count_repeats(rest, word, count - index - 1)
    @batch[index..index + copies].fill(last_height)
    signs += copies * last_signs
    index += copies
  }

  signs
}

data Words { count: Size, size: Int, signs: Int }

// Looking a byte up by its low bits is one shuffle, and needs only one comparison.
inline fn is_filled(byte: u8) -> Bool {
  [u8(' '), 0, 0, 0, 0, 0, 0, 0, 0, '\t', '\n', 0, 0, '\r', 0, 0][byte & 15] != byte
}

inline fn is_sign(byte: u8) -> Bool { is_filled(byte) & (byte -% '0' >= 10) }

// Finds the whole words in some blocks, which are followed by eight more bytes. It returns none if
// the last block is all inside one word.
simd fn find_words(
  text: [u8],
  edit heads: [u64; batch_room],
  edit all_starts: [u64; max_blocks],
) -> Words? {
  require 64 + 8 <= text.size <= 64 * max_blocks + 8

  simd512.enable()
  blocks = (text.size - 8) / 64
  var count = 0, is_in_word: u64 = 0, signs_by_lane = [u8(0); 64]
  for number in 0..blocks {
    block = text[64 * number..64 * number + 72]
    filled = masks.bitmask_x64(k => is_filled(block[k]))
    for k in 0..64 {
      signs_by_lane[k] +%= if is_sign(block[k]) { 1 } else { 0 }
    }

    var starts = filled & ~((filled <<% 1) | is_in_word)
    all_starts[number] = starts
    is_in_word = filled >> 63

    // Copying a fixed number of heads, some of them junk, saves a branch that's hard to predict.
    word_count = starts.count_ones()
    edit out = heads[count..count + 32]
    for k in 0..4 { out[k] = take_head(block, edit starts) }
    if word_count > 4 {
      for k in 4..12 { out[k] = take_head(block, edit starts) }
      for k in 12..word_count { out[k] = take_head(block, edit starts) }
    }

    count += word_count
  }

  var signs = 0
  for k in 0..64 { signs += signs_by_lane[k] }
  if is_in_word == 0 { return Words { count, size: 64 * blocks, signs } }

  // The last word may go on, so it's left for the next batch.
  last_starts = all_starts[blocks - 1]
  if last_starts == 0 or count == 1 { return none }
  last_block = text[64 * blocks - 64..64 * blocks]
  start = 63 - last_starts.leading_zeros()
  signs -= (masks.bitmask_x64(k => is_sign(last_block[k])) >> start).count_ones()
  Words { count: count - 1, size: 64 * blocks - 64 + start, signs }
}

inline fn take_head(block: [u8], edit starts: u64) -> u64 {
  require block.size == 72

  head = block.load_le64(masks.first_set_bit(starts))
  starts = masks.clear_first_set_bit(starts)
  head
}

// Reads each word that has up to three digits, and then perhaps a point and any decimals. It
// returns how many points those have, and whether it left any word unread.
//
// It takes any byte with the bit 0x10 for a digit, which no space or point has. If that's wrong, or
// a word goes on after a byte without it, the batch has a sign that isn't accounted for.
simd fn read_heads(heads: [u64], doubtful: u16, edit out: [Height]) -> (Int, Bool) {
  require heads.size == out.size, heads.size <= batch_room

  // Heights of 100 m are rare, so they're only looked for if a word is left.
  simd512.enable()
  (points, has_unread) = read_heads_up_to(heads, doubtful, false, edit out)
  if has_unread { read_heads_up_to(heads, doubtful, true, edit out) } else { (points, false) }
}

inline fn read_heads_up_to(
  heads: [u64],
  doubtful: u16,
  reads_hundreds: Bool,
  edit out: [Height],
) -> (Int, Bool) {
  require heads.size == out.size, heads.size <= batch_room

  var points: u16 = 0, lowest: Height = 0
  for index in 0..heads.size {
    // With a 0 before a lone digit, and without any hundreds, the pairs of bytes are like "23" ".4"
    // "56" "78". The last digit may then be lost, and becomes a zero byte.
    word = heads[index]
    has_hundreds = reads_hundreds & ((word & 0x10_1010) == 0x10_1010)
    hundreds = if has_hundreds { u16.wrap(word) & 15 } else { 0 }
    head = if has_hundreds {
      word >> 8
    } else if (word & 0x1000) == 0 {
      (word <<% 8) | '0'
    } else {
      word
    }

    (meters, first) = (u16.wrap(head), u16.wrap(head >> 16))
    (second, last) = (u16.wrap(head >> 32), u16.wrap(head >> 48))

    has_point = (first & 0x10ff) == 0x102e
    has_hundredths = has_point & ((second & 0x10) != 0)
    millimeters = if has_hundredths & ((second & 0x1000) != 0) { second & 0xf00 } else { 0 }
    height = min(hundreds, 4) * 10_000
      + (meters & 15) * 1000
      + ((meters >> 8) & 15) * 100
      + (if has_point { (first >> 8) & 15 } else { 0 }) * 10
      + (if has_hundredths { second & 15 } else { 0 })
      + (if millimeters >= 0x500 { u16(1) } else { 0 })

    // Within 0.01 mm of a tie, the rounding is left to the float.
    is_just_below = (millimeters == 0x400) & ((last == 0x3939) | (has_hundreds & (last == '9')))
    is_just_above = (millimeters == 0x500)
      & (((last & 0xff) < 0x30) | (((last & 0xff) == 0x30) & (last < 0x3100)))
    is_read = (height <= max_height)
      & ((meters & 0x1010) == 0x1010)
      & ((first & 0x10) == 0)
      & (not (is_just_below | is_just_above))
      & (height -% doubtful > 2)

    answer = if is_read { i16(height) } else { unread }
    out[index] = answer
    lowest = min(lowest, answer)
    points +%= if is_read & has_point { 1 } else { 0 }
  }

  (points, lowest == unread)
}
