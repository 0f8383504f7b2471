// Counts the words on the line that has a map's first height. If there are nrows of them, and not
// ncols, the header seems to have the two swapped.
import ./grid { Frame }
import ./heights { spaces }

pub type FirstLine {
  frame: Frame,
  words: Int = 0,
  is_in_word: Bool = false,
  has_ended: Bool = false,
}

pub fn FirstLine.new(frame: Frame) -> FirstLine { FirstLine { frame } }

// More text can't change the answer. The line may be the whole map, so its words are only counted
// until they pass nrows.
pub fn FirstLine.is_settled(self) -> Bool { @has_ended or @words > @frame.rows }

// This is false until the line has ended, since it could go on.
pub fn FirstLine.seems_swapped(self) -> Bool {
  @has_ended and @words == @frame.rows and @words != @frame.columns
}

// Takes the next text after the header, cut anywhere.
pub fn FirstLine.add(edit self, text: [u8]) {
  for byte in text {
    if @is_settled() { return }
    is_in_word = not spaces.has(byte)
    @words += Int(is_in_word and not @is_in_word)
    @is_in_word = is_in_word
    @has_ended = @words > 0 and byte is '\n' | '\r'
  }
}

// The file's end is the line's too.
pub fn FirstLine.end(edit self) { @has_ended = true }
