# Notes

## Open questions
- **Are two peaks of exactly the same height one tree?** Only if cells of that height join them, at
  a side or a corner. With a dip between them they're two trees, even inside each other's window,
  since neither has a higher cell there and they aren't one flat top. This is judged after smoothing,
  which can put a dip in the narrow waist of a measured flat top, and so make it two trees. The other
  choice is to keep just one of two equal peaks that are in each other's window.
- **Is a level shelf beside a taller tree a tree?** Yes, if any of its cells has no higher cell in its
  window. Such shelves are commonest in a map that's rounded to whole meters. Rounding the demo forest
  adds 5% to its trees, or 60% with `--smooth 0`. The other choice is to need every cell of a flat to
  pass.
- **Should a crown take in a small bump that isn't a treetop?** The spec says downhill, so a crown
  goes around a bump and never climbs it. The bump's cap is then in no crown, and crown areas are
  low on a rough canopy. More smoothing leaves fewer bumps. With no crown floor, 2% of the demo's
  canopy is in no crown, or 8% with `--smooth 0`.
- **Should a cell be near a line if any part of it is?** Only its center counts. So if `--distance` is
  less than about 0.7 of a cell, a line can cross a gap that isn't listed, or missing data with no
  warning. The other choices are to measure to a cell's edge, or to refuse so short a distance.
- **Should a height far below 0 be refused?** It's read as 0. So a mark for missing data such as -99,
  if the header doesn't name it, is reported as a gap.
- **Should a map have to end with a newline?** It needn't, so one that's cut short inside its very last
  height is accepted, and that cell is wrong.
- **What are near, tall and a gap?** The spec gives no numbers, so each is an option. The defaults
  are 25 m from the line, 30 m high, and at least 10 m² that's lower than 5 m.

## Rules that must always hold
1. A treetop has no higher cell within its own window, and a taller tree never has a narrower one.
2. A flat top counts as one tree.
3. The list of tops matches a plain search exactly.
4. Each canopy cell belongs to at most one crown, and a crown only runs downhill from its top.
5. A gap's outline encloses exactly its cells, and ground with no data is never called a gap.
6. Every tree and gap near a line is listed for it once, and nothing farther away is.
7. A map with too few heights, too many or an unreadable one is refused. So is one whose file changes
   size or modification time while it's read.
8. No answer depends on how the work is divided into pieces, bands, strips or tiles.

## Other rules
- Heights are rounded to centimeters. One below 0 is read as 0, and one beyond 327.67 m either way is
  refused.
- A cell has no data if it's `nan` or the header's `NODATA_value`, which is -9999 if it's left out.
- A cell size below 1 mm is refused, since such a map is surely in degrees.
- In smoothing, a neighbor that has no data or is off the map counts as level with the middle cell.
- Gaps are found in the measured heights. Tops, crowns and the trees' reported heights use the
  smoothed ones, so a sharp top reads a little low unless `--smooth` is 0.
- A window includes its rim, and always has the eight neighboring cells.
- A flat top is placed on the cell nearest its middle that has no higher cell in its window. A tie
  goes to the northernmost, and then the westernmost.
- A cell that two crowns could take goes to the one that comes from the higher neighbor. Level ground
  goes to the crown that gets there first.
- A tree is near a line if its top's center is, and a gap if any of its cells' centers is. The
  distance is inclusive, and also reaches past a line's ends. Each is listed with its whole area.
- Distances from a line that differ by less than a micrometer count as equal, since a float can't hold
  most coordinates exactly. If two legs are equally near, as on a line that's walked out and back, the
  first one counts.
- What's nearest to a bend is on its outer side, so it's on the right of a turn to the left. Beyond a
  point where a line turns straight back, the side is that of the way out. What's dead ahead of a
  line's end may be given either side.
- A gap's `along` runs from the first to the last of its near cells, and its offset is the nearest
  one's. Its x and y are the middle of its widest west-to-east run of cells.
- Trees and gaps are numbered from 1, north to south, so one that's near two lines has one number.
- Rows with the same line name make one line, even if other rows come between them. A point that
  repeats the one before it is ignored, and a line with no length is refused.
