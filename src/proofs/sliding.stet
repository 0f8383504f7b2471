// Why the vector code lists the columns that a plain search with the square does.
part of sliding

// `by_column` starts `half` columns before `heights`.
spec fn is_highest_in_run(
  heights: [Height],
  by_column: [Height],
  at: Int,
  lowest: Int,
  half: Int,
) -> Bool {
  0 <= at < heights.size
    and heights[at] >= lowest
    and every i in at..at + 2 * half + 1 { (by_column.get(i) else no_data) <= heights[at] }
}

// The positions of the mask's bits, counting from `first`.
spec fn set_bits(mask: u64, first: Int) -> [Int] {
  decreases mask
  claim result.size == mask.count_ones()

  if mask == 0 { return [] }
  [first + masks.first_set_bit(mask)] + set_bits(masks.clear_first_set_bit(mask), first)
}

proof fn parts_join(plain: PlainSquare, west: Int, middle: Int, east: Int) {
  require west <= middle <= east
  claim plain.columns(west, east) == plain.columns(west, middle) + plain.columns(middle, east)
}

proof fn bits_are_columns(plain: PlainSquare, west: Int, east: Int, mask: u64, first: Int) {
  require first <= west <= east <= first + 64
  require every k in 0..64 {
    has_bit(mask, k) == (west <= first + k < east and plain.is_highest(first + k))
  }

  decreases east - west
  claim set_bits(mask, first) == plain.columns(west, east)

  if west == east {
    prove not has_bit(mask, masks.first_set_bit(mask))
  } else {
    parts_join(plain, west, west + 1, east)
    if has_bit(mask, west - first) {
      prove masks.first_set_bit(mask) == west - first
      bits_are_columns(plain, west + 1, east, masks.clear_first_set_bit(mask), first)
    } else {
      bits_are_columns(plain, west + 1, east, mask, first)
    }
  }
}
