// Why the search lists just the cells that `is_top` describes.
part of tops

spec fn Search.is_small(self, cell: Int) -> Bool { flat_of(@map, cell).size <= small_flat }

// ## A flat's top

proof fn only_one_top(search: Search, a: Int, b: Int) {
  require search.is_top(a), search.is_top(b), are_joined(search.map, a, b)
  claim a == b

  flats.one_flat(search.map, a, b)
}

spec fn Middle.is_of(self, map: Grid, cells: [Int]) -> Bool {
  @count == cells.size
    and @column_sum == cells.sum(cell => x_of(map, cell))
    and @row_sum == cells.sum(cell => y_of(map, cell))
}

spec fn Middle.exact_remoteness(self, map: Grid, cell: Int) -> Int {
  opaque
  (east, south) = (@count * x_of(map, cell) - @column_sum, @count * y_of(map, cell) - @row_sum)
  east * east + south * south
}

proof fn middle_gives_remoteness(map: Grid, middle: Middle, cells: [Int]) {
  require middle.is_of(map, cells)
  claim every cell in cells {
    middle.exact_remoteness(map, cell) == remoteness(map, cells, cell)
  }
}

// All of a flat's cells have the same window.
proof fn peak_on_flat(search: Search, peak: Int, cell: Int) {
  spec (map, x, y) = (search.map, x_of(search.map, cell), y_of(search.map, cell))

  require search.is_peak_cell(peak), are_joined(map, peak, cell)
  require 0 <= x < map.frame.columns, 0 <= y < map.frame.rows, map.heights[peak] >= 0

  claim search.is_peak_cell(cell) == every row in 0..map.frame.rows {
    peaks.is_row_clear(map, x, y, search.window.reach(map.heights[peak]), row)
  }

  flats.one_flat(map, peak, cell)
}

proof fn nearest_peak_is_top(search: Search, cells: [Int], peak: Int, best: Int) {
  spec map = search.map

  require is_listed_up_to(map, peak, cells, cells.size), cells.has(best), search.is_peak_cell(best)
  require every cell in cells {
    if search.is_peak_cell(cell) { is_no_farther(map, cells, best, cell) }
  }

  claim search.is_top(best)

  flats.listing_is_whole(map, peak, cells)
  flats.one_flat(map, peak, best)
  flat = flat_of(map, best)
  prove every cell in cells { remoteness(map, cells, cell) == remoteness(map, flat, cell) }
  prove every cell in flat { cells.has(cell) }
}

proof fn lone_peak_is_top(search: Search, peak: Int) {
  require search.is_peak_cell(peak)
  require every other in 0..search.map.heights.size { not are_level(search.map, peak, other) }
  claim search.is_top(peak) and search.is_small(peak)

  flats.listing_is_whole(search.map, peak, [peak])
}

// The nearest of the peaks among the flat's first `count` cells and this one.
spec fn Search.nearest_peak(self, flat: [Int], count: Int, peak: Int) -> Int {
  require 0 <= count <= flat.size, flat.has(peak), @is_peak_cell(peak)
  decreases count
  claim flat.has(result) and @is_peak_cell(result)
  claim every i in 0..count {
    if @is_peak_cell(flat[i]) { is_no_farther(@map, flat, result, flat[i]) }
  }

  if count == 0 { return peak }
  (best, last) = (@nearest_peak(flat, count - 1, peak), flat[count - 1])
  if @is_peak_cell(last) and is_no_farther(@map, flat, last, best) { last } else { best }
}

proof fn flat_has_one_top(search: Search, peak: Int) {
  require search.is_peak_cell(peak)

  spec flat = flat_of(search.map, peak)
  claim flat.count(cell => search.is_top(cell)) == 1

  top = search.nearest_peak(flat, flat.size, peak)
  flats.one_flat(search.map, peak, top)
  prove every cell in flat { search.is_top(cell) == (cell == top) } by {
    if search.is_top(cell) { only_one_top(search, top, cell) }
  }
}

// ## A row, and a band of rows

// The columns are those of the row's peaks, from west to east.
spec fn Search.are_peak_columns(self, columns: [Int], row: Int) -> Bool {
  (every j in 0..columns.size {
    every i in 0..j { columns[i] < columns[j] }
  })
    and (every column in columns { 0 <= column < @map.frame.columns })
    and every column in 0..@map.frame.columns {
      columns.has(column) == @is_peak_cell(cell_at(@map, column, row))
    }
}

proof fn peaks_are_listed(search: Search, row: Int, columns: [Int]) {
  spec map = search.map

  require 0 <= row < map.frame.rows,
    map.heights.size >= (map.frame.columns + 2) * (map.frame.rows + 2)
  require columns == peaks.peak_columns(map, search.window, search.canopy_height, row)

  claim search.are_peak_columns(columns, row)
}

// Where the search has got to, after `count` of the columns.
spec fn end_of(columns: [Int], count: Int) -> Int {
  if 0 < count <= columns.size { columns[count - 1] + 1 } else { 0 }
}

spec fn is_covered(map: Grid, flat_peaks: [Int], cell: Int) -> Bool {
  any peak in flat_peaks { are_joined(map, peak, cell) }
}

spec fn Search.is_large_peak(self, flat_peaks: [Int], cell: Int) -> Bool {
  @is_peak_cell(cell) and not @is_small(cell) and is_covered(@map, flat_peaks, cell)
}

spec fn Search.are_large_peaks(self, flat_peaks: [Int]) -> Bool {
  every peak in flat_peaks { @is_peak_cell(peak) and not @is_small(peak) }
}

// A top has been listed if its flat is small, and otherwise one of its flat's peaks has.
spec fn Search.is_settled(self, tops: [Top], flat_peaks: [Int], column: Int, row: Int) -> Bool {
  cell = cell_at(@map, column, row)
  times_listed(tops, column) == Int(@is_top(cell) and @is_small(cell))
    and if @is_top(cell) and not @is_small(cell) { is_covered(@map, flat_peaks, cell) }
}

spec fn Search.is_searched_up_to(self, tops: [Top], flat_peaks: [Int], row: Int, end: Int) -> Bool {
  opaque

  claim if result { @are_large_peaks(flat_peaks) }

  is_in_order(tops)
    and are_on_map(@map, tops, row)
    and @are_large_peaks(flat_peaks)
    and (every top in tops { top.column < end })
    and every column in 0..end { @is_settled(tops, flat_peaks, column, row) }
}

spec fn Search.is_searched(self, by_row: [List<Top>], flat_peaks: [Int], north: Int) -> Bool {
  @are_large_peaks(flat_peaks) and every line, tops in by_row {
    @is_searched_up_to(tops, flat_peaks, north + line, @map.frame.columns)
  }
}

proof fn next_peak_is_level(search: Search, flat_peaks: [Int], peak: Int) {
  require search.is_large_peak(flat_peaks, peak - 1),
    search.is_peak_cell(peak),
    search.are_large_peaks(flat_peaks)
  claim search.is_large_peak(flat_peaks, peak)

  map = search.map
  neighbors_are_level(search, peak)
  flats.joined_to_next(map, peak - 1, peak - 1, peak)
  flats.one_flat(map, peak - 1, peak)
}

proof fn neighbors_are_level(search: Search, peak: Int) {
  require search.is_peak_cell(peak - 1), search.is_peak_cell(peak)
  claim are_level(search.map, peak - 1, peak)
}

proof fn bands_join(
  search: Search,
  first: [List<Top>],
  first_peaks: [Int],
  second: [List<Top>],
  second_peaks: [Int],
  north: Int,
) {
  require search.is_searched(first, first_peaks, north),
    search.is_searched(second, second_peaks, north + first.size)
  claim search.is_searched(first + second, first_peaks + second_peaks, north)
}

// ## Large flats

proof fn no_large_flats(search: Search, by_row: [List<Top>], flat_peaks: [Int], north: Int) {
  require search.is_searched(by_row, flat_peaks, north), flat_peaks.size == 0
  claim every line, tops in by_row { search.lists_tops(tops, north + line) }
}

spec fn has_whole_flats(map: Grid, visited: Marks) -> Bool {
  opaque
  every a in 0..map.heights.size {
    every b in 0..map.heights.size {
      if are_joined(map, a, b) { visited.is_marked(a) == visited.is_marked(b) }
    }
  }
}

// The list has the row's tops whose flats are small or visited, in any order.
spec fn Search.has_tops_so_far(self, tops: [Top], row: Int, visited: Marks) -> Bool {
  opaque
  are_on_map(@map, tops, row) and every column in 0..@map.frame.columns {
    cell = cell_at(@map, column, row)
    times_listed(tops, column)
      == Int(@is_top(cell) and (@is_small(cell) or visited.is_marked(cell)))
  }
}

proof fn none_is_visited(
  search: Search,
  by_row: [List<Top>],
  flat_peaks: [Int],
  north: Int,
  visited: Marks,
) {
  require search.is_searched(by_row, flat_peaks, north)
  require every cell in 0..search.map.heights.size { not visited.is_marked(cell) }
  claim has_whole_flats(search.map, visited)
  claim every line, tops in by_row {
    search.has_tops_so_far(tops, north + line, visited) and is_in_order(tops)
  }
}

// `after` has the marks of `before`, and those of the peak's flat, which are new.
spec fn adds_flat(map: Grid, before: Marks, after: Marks, peak: Int) -> Bool {
  every cell in 0..map.heights.size {
    if are_joined(map, peak, cell) {
      after.is_marked(cell) and not before.is_marked(cell)
    } else {
      after.is_marked(cell) == before.is_marked(cell)
    }
  }
}

proof fn flat_is_visited(map: Grid, before: Marks, after: Marks, peak: Int, flat: [Int]) {
  require has_whole_flats(map, before),
    not before.is_marked(peak),
    is_listed_up_to(map, peak, flat, flat.size)
  require every cell in 0..map.heights.size {
    after.is_marked(cell) == (before.is_marked(cell) or flat.has(cell))
  }

  claim has_whole_flats(map, after) and adds_flat(map, before, after, peak)

  flats.listing_is_whole(map, peak, flat)
  prove every a in 0..map.heights.size {
    every b in 0..map.heights.size {
      if are_joined(map, a, b) { are_joined(map, peak, a) == are_joined(map, peak, b) }
    }
  } by {
    if are_joined(map, a, b) { flats.joined_back(map, a, b) }
  }
}

proof fn top_is_added(
  search: Search,
  tops: [Top],
  next: [Top],
  row: Int,
  before: Marks,
  after: Marks,
  peak: Int,
  top: Int,
  found: Top,
) {
  spec map = search.map

  require 0 <= row, search.has_tops_so_far(tops, row, before), adds_flat(map, before, after, peak)
  require search.is_peak_cell(peak),
    not search.is_small(peak),
    are_joined(map, peak, top),
    search.is_top(top)
  require found.column == x_of(map, top), found.height == map.heights[top]
  require next == if y_of(map, top) == row { tops + [found] } else { tops }

  claim search.has_tops_so_far(next, row, after)

  flats.one_flat(map, peak, top)

  prove every cell in 0..map.heights.size {
    if search.is_top(cell) and are_joined(map, top, cell) { cell == top }
  } by {
    only_one_top(search, top, cell)
  }
}

spec fn Search.has_visited_row(self, row: Int, visited: Marks) -> Bool {
  every column in 0..@map.frame.columns {
    cell = cell_at(@map, column, row)
    if @is_top(cell) { @is_small(cell) or visited.is_marked(cell) }
  }
}

proof fn all_are_visited(
  search: Search,
  by_row: [List<Top>],
  flat_peaks: [Int],
  north: Int,
  visited: Marks,
) {
  require search.is_searched(by_row, flat_peaks, north), has_whole_flats(search.map, visited)
  require every peak in flat_peaks { visited.is_marked(peak) }
  claim every line in 0..by_row.size { search.has_visited_row(north + line, visited) }

  prove every line in 0..by_row.size {
    search.is_searched_up_to(by_row[line], flat_peaks, north + line, search.map.frame.columns)
  }
}
