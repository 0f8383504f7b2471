# Notes

## Open questions
None.

## Rules that must always hold
1. A treetop has no higher cell within its own window, and a taller tree never has a narrower one.
2. A flat top counts as one tree.
3. The list of tops matches a plain search exactly.
4. Each canopy cell belongs to at most one crown, and a crown only runs downhill from its top.
5. A gap's outline encloses exactly its cells, and ground with no data is never called a gap, even if
   it's a filled speck.
6. Every tree and gap near a line is listed for it once, and nothing farther away is.
7. A map with too few heights, too many or an unreadable one is refused. So is one whose file changes
   size or modification time while it's read.
8. No answer depends on how the work is divided into pieces, bands, strips or tiles.
9. Every nest that's given is reported exactly once, or the run is refused. So the lines' counts and
   the rest add up to the file's.
10. A nest's tree has the same number, height and crown as in the whole map's report, whatever lines
    and distance are given.
11. Nests never change a treetop, a crown, a gap, or which of them a line lists.
12. Filling never changes a measured height, and gives a height to nothing but a speck.

## Other rules
- Heights are rounded to centimeters, and half a centimeter goes away from 0. So -49.995 has no data.
- A map needn't end with a newline, so one that's cut short inside its very last height is accepted.
- The header's `NODATA_value` is compared as a 32-bit float. If that's `-inf`, such a cell has no data,
  and isn't refused. A number that's too low for a 64-bit float is refused in the header, and has no
  data in a cell.
- The first line of heights is the one that has the first height, even if the header is on it too. It
  ends at an LF, a CR or the file's end. So a map of one column can't be all on one line, and a map of
  one row can't start with a line of one height, unless it's a single cell.
- A cell size below 1 mm is refused, since such a map is surely in degrees.
- For the default `--smooth`, cells fit in half a meter if together they're less than a micrometer
  too long. So cells of 0.1666667 m get 3 passes, and cells of 0.166667 m get 2.
- In smoothing, a neighbor that has no data or is off the map counts as level with the middle cell.
- Gaps are found in the measured heights. Tops, crowns and the trees' reported heights use the
  smoothed ones, so a sharp top reads a little low unless `--smooth` is 0.
- A window includes its rim, and always has the eight neighboring cells.
- Two peaks of exactly the same height are one tree only if cells of that height join them, at a side
  or a corner. With a dip between them they're two, even inside each other's window. This is judged
  after smoothing, which can put a dip in the narrow waist of a measured flat top.
- A level shelf beside a taller tree is a tree if any of its cells has no higher cell in its window.
- A flat top is placed on the cell nearest its middle that has no higher cell in its window. A tie
  goes to the northernmost, and then the westernmost.
- A cell that two crowns could take goes to the one that comes from the higher neighbor. Level ground
  goes to the crown that gets there first.
- A crown goes around a bump that isn't a treetop, and never climbs it, so its cap is in no crown.
- A tree is near a line if its top's center is, and a gap if any of its cells' centers is. The
  distance is inclusive, and also reaches past a line's ends. Each is listed with its whole area. So
  if `--distance` is less than about 0.7 of a cell, a line can cross a gap that isn't listed, or
  missing data with no warning.
- Distances from a line that differ by less than a micrometer count as equal, since a float can't hold
  most coordinates exactly. If two legs are equally near, as on a line that's walked out and back, the
  first one counts.
- What's nearest to a bend is on its outer side, so it's on the right of a turn to the left. Beyond a
  point where a line turns straight back, the side is that of the way out. What's dead ahead of a
  line's end may be given either side.
- A gap's `along` runs from the first to the last of its near cells, and its offset is the nearest
  one's. Its x and y are the middle of its widest west-to-east run of cells.
- Trees and gaps are numbered from 1, north to south, so one that's near two lines has one number.
- Rows with the same line name make one line, even if other rows come between them. A point that
  repeats the one before it is ignored, and a line with no length is refused.
- Whether a line is repeated is judged from all its own rows, before any point is ignored, so A A B A B
  is accepted. The points have to be exactly equal as numbers. A A is refused for having no length.

### Nests
- Names are trimmed, and a blank or repeated one is refused. A heading alone means no nests, but it
  has to have the three columns, so an empty file is refused.
- A nest's cell is the one that holds its point. A point on a border belongs to the cell east or south
  of it, so the map's east and south edges are off it.
- A nest's place is the first that fits of `off map`, `no data`, `in crown`, `near crown`, `in gap`
  and `no crown`. Only `in crown` and `near crown` give it a tree.
- A nest is near a crown if the center of one of its cells is within `--nest-reach` of the nest's
  point, inclusive. The nearest such cell gives the tree, and a tie goes to the lower tree number.
- A nest counts for the nearest line within `--distance` of its point, even off the map, and in a tie
  for the first listed. Its along, offset and side are its own point's, by the rules for treetops. Its
  tree may stand beyond the distance, and isn't then added to the line's trees.
- A line's nests are in walking order, with ties in the file's order. The rest are in the file's order.
- Less than a micrometer is no difference at a border, at the reach or the distance, or in a tie. A
  cell or a line ties if it's that close to the very nearest, and a nest in walking order if it's that
  close to the one before it.
- Counts in the text have commas, as in `Nests: 1,200`.
- A tree's `nest_count` is of all its nests, whichever line they count for, and is 0 if it has none.
- A nest's point is written like any other, to two decimals in text and at most four in CSV.

### Specks, with `--fill-specks`
- A speck is a cell with no data that has measured heights in at least six of its eight neighbors. One
  that's off the map isn't measured, and neither is another speck. So a lone row or column of missing
  cells is filled however long it is, except on the map's rim.
- A speck gets the mean of its measured neighbors as they were read, in whole centimeters, and half a
  centimeter rounds up.
- A filled speck has data for smoothing, treetops, crowns and their `edge` marks, a line's warning and
  a nest's place. For gaps it has none (rule 5), so a nest on it is never `in gap`.
- A speck that's filled lower than the canopy, and shares a side with a gap, keeps that height through
  smoothing, as a measured cell there would. So smoothing can't raise it into a tree in a clearing.
- The count of specks is of the whole map, whatever lines are given, and only the text report has it.
