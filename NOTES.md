# Notes

## Rules that must always hold
1. A treetop has no higher cell within its own window, and a taller tree never has a narrower one.
2. A flat top counts as one tree.
3. The list of tops matches a plain search exactly.
4. Each canopy cell belongs to at most one crown, and a crown only runs downhill from its top.
5. A gap's outline encloses exactly its cells, and ground with no data is never called a gap, even if
   it's a filled speck.
6. Every tree and gap near a line is listed for it once, and nothing farther away is.
7. A map with too few heights, too many or an unreadable one is refused. So is one whose file changes
   size or modification time while it's read.
8. No answer depends on how the work is divided into pieces, bands, slabs or tiles.
9. Every nest that's given is reported exactly once, or the run is refused. So the lines' counts and
   the rest add up to the file's.
10. A nest's tree has the same number, height and crown as in the whole map's report, whatever lines
    and distance are given.
11. Nests never change a treetop, a crown, a gap, or which of them a line lists.
12. Filling never changes a measured height, and gives a height to nothing but a speck.

## Other rules
These are the ones that neither SPEC.md nor README.md gives.

### Lengths and ties
- `--distance` and `--nest-reach` are inclusive.
- Lengths that differ by less than a micrometer are equal, since a float can't hold most coordinates
  exactly. That holds at a cell's border, at the distance and the reach, in a tie, and for the total
  length of the cells that fit in half a meter. So by default, cells of 0.1666667 m get 3 passes of
  smoothing, and cells of 0.166667 m get 2. A cell or a line ties if it's that close to the very
  nearest, and a nest in walking order if it's that close to the one before it.
- A tie goes to the first: the first leg of a line, as on one that's walked out and back, the first
  line or nest in its file, or the tree with the lower number.

### Reading the map
- Heights are rounded to centimeters, and half a centimeter goes away from 0. So -49.995 has no data.
- A map needn't end with a newline, so one that's cut short inside its very last height is accepted.
- The header's `NODATA_value` is compared as a 32-bit float. If that's `-inf`, such a cell has no data,
  and isn't refused. A number that's too low for a 64-bit float is refused in the header, and has no
  data in a cell.
- The first line of heights is the one that has the first height, even if the header is on it too. It
  ends at an LF, a CR or the file's end. So a map of one column can't be all on one line, and a map of
  one row can't start with a line of one height, unless it's a single cell.
- A cell size below 1 mm is refused, since such a map is surely in degrees.

### Specks and smoothing
- A speck's mean is of its neighbors as they were read. One that's off the map isn't measured, and
  neither is another speck. So a lone row or column of missing cells is filled however long it is,
  except on the map's rim.
- A filled speck is smoothed like a measured cell. So one that's lower than the canopy, and shares a
  side with a gap, keeps its height, and smoothing can't raise it into a tree in a clearing.
- In smoothing, a neighbor that has no data or is off the map counts as level with the middle cell.
- Tops, crowns and the trees' reported heights use the smoothed heights, so a sharp top reads a little
  low unless `--smooth` is 0.

### Trees and gaps
- Two peaks of exactly the same height are one tree only if cells of that height join them, at a side
  or a corner. With a dip between them they're two, even inside each other's window. This is judged
  after smoothing, which can put a dip in the narrow waist of a measured flat top.
- A level shelf beside a taller tree is a tree if any of its cells has no higher cell in its window.
  Where such cells are equally near a flat top's middle, the top is the northernmost, and then the
  westernmost.
- A cell that two crowns could take goes to the one that comes from the higher neighbor. Level ground
  goes to the crown that gets there first.
- A crown goes around a bump that isn't a treetop, and never climbs it, so its cap is in no crown.
- A gap's x and y are the middle of its widest west-to-east run of cells.
- Trees and gaps are numbered from 1, north to south, so one that's near two lines has one number.

### Lines
- Rows with the same line name make one line, even if other rows come between them. A point that
  repeats the one before it is ignored, and a line with no length, such as A A, is refused for that.
- Whether a line is repeated is judged from all its own rows, before any point is ignored, so A A B A B
  is accepted. The points have to be exactly equal as numbers.
- A tree is near a line if its top's cell is, and a gap if any of its cells is. The distance also
  reaches past a line's ends. Each is listed with its whole area.
- What's nearest to a bend is on its outer side, so it's on the right of a turn to the left. Beyond a
  point where a line turns straight back, the side is that of the way out. What's dead ahead of a
  line's end may be given either side.
- A gap's `along` runs from the first to the last of its near cells, and its offset is the nearest
  one's.

### Nests
- Names are trimmed, and a blank one is refused. A heading alone means no nests, but it has to have the
  three columns, so an empty file is refused.
- A nest's cell is the one that holds its point. A point on a border belongs to the cell east or south
  of it, so the map's east and south edges are off it.
- A nest's place is the first that fits of `off map`, `no data`, `in crown`, `near crown`, `in gap`
  and `no crown`. Only `in crown` and `near crown` give it a tree.
- A nest is near a crown if the center of one of its cells is within `--nest-reach` of the nest's
  point. The nearest such cell gives the tree.
- A nest's line, along, offset and side come from its own point, by the rules for treetops, even off
  the map. Its tree may stand beyond the distance, and isn't then added to the line's trees.
- A line's nests are in walking order, and the rest are in the file's order.
- A tree's `nest_count` is of all its nests, whichever line they count for, and is 0 if it has none.

### Numbers in the reports
- Counts in the text have commas, as in `Nests: 1,200`.
- Coordinates have two decimals in the text, and at most four in CSV.
