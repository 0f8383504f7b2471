import ./gaps { find_gaps }
import ./maps { Recipe, drawn, gap_places, places }

fn first_outline(picture: Str) -> List<List<(Int, Int)>> {
  map = drawn(picture)
  outline(map.frame, find_gaps(map, 500, 1)[0]).map(ring => ring.map(at => (at.column, at.row)))
}

test "a rectangle has four corners" {
  expect first_outline("000 000") == [[(0, 2), (3, 2), (3, 0), (0, 0)]]
}

test "an island has its own ring, even where it meets the outside at a corner" {
  expect first_outline("000 030 003")
    == [[(0, 3), (2, 3), (2, 2), (3, 2), (3, 0), (0, 0)], [(2, 2), (1, 2), (1, 1), (2, 1)]]
}

fn sides(ring: Ring) -> List<(Corner, Corner)> {
  List.filled_by(ring.size, n => (ring[n], ring[(n + 1) % ring.size]))
}

// The area in cells, which is negative if the ring runs clockwise.
fn signed_area(ring: Ring) -> Int { sides(ring).sum(((a, b)) => a.column * (a.row - b.row)) }

// Counts the sides that are due west of the cell's center.
fn is_enclosed(all_sides: [(Corner, Corner)], column: Int, row: Int) -> Bool {
  all_sides.count(((a, b)) => a.column <= column and (a.row <= row) != (b.row <= row)) % 2 == 1
}

test "an outline is a valid polygon that encloses exactly its gap" (recipe: Recipe, is_high: Bool) {
  map = recipe.map()
  for gap in find_gaps(map, if is_high { 4000 } else { 1001 }, 3) {
    rings = outline(map.frame, gap)
    all_sides = rings.flat_map(ring => sides(ring))
    expect places(map.frame).filter(((x, y)) => is_enclosed(all_sides, x, y))
      == gap_places(map.frame, gap)
    expect all_sides.all(((a, b)) => (a.column == b.column) != (a.row == b.row))
    expect rings.sum(ring => signed_area(ring)) == gap.cell_count
    for index, ring in rings {
      expect (signed_area(ring) > 0) == (index == 0)
      expect Set.of(ring.map(corner => (corner.column, corner.row))).size == ring.size
    }
  }
}
