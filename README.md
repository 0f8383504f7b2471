# treetops

Picks individual trees out of a forest height map, and reports the tall crowns and canopy gaps along
each survey line.

    stet build -o tmp/treetops
    python3 demo/make_forest.py > tmp/forest.asc
    tmp/treetops tmp/forest.asc demo/lines.csv --distance 3
    tmp/treetops tmp/forest.asc demo/lines.csv --format csv > tmp/near_lines.csv
    tmp/treetops tmp/forest.asc > tmp/whole_map.txt

The first report begins like this:

    Map of 300 by 200 cells of 1 m: 385 trees (141 tall), 17 gaps

    Line Ridge, 240.0 m long: 7 trees (3 tall), 1 gap

    along m  offset m  tree          x          y  height m  crown m²  notes
       13.5     2.5 R    92  588043.50  547157.50     30.87    133.00  tall
       28.5     2.5 L    85  588058.50  547162.50     12.25     25.00
       32.5     1.5 L    89  588062.50  547161.50     12.28     42.00
       48.5     2.5 R    93  588078.50  547157.50     28.86    155.00
       96.5     2.5 L    86  588126.50  547162.50     49.69    272.00  tall
      138.5     2.5 L    87  588168.50  547162.50     32.66    182.00  tall
      231.5     1.5 R    90  588261.50  547158.50     29.59    103.00

    along m  offset m  gap          x          y  area m²  notes
    5.5-5.5     2.5 R    5  588039.50  547152.50   143.00

## Input
- **The map** is an Esri ASCII grid (AAIGrid in GDAL and QGIS) of heights above the ground. Heights
  and coordinates are in meters, and cells are square. `-` reads it from standard input.
- **The lines** are CSV with the columns `line`, `x` and `y`, in the map's coordinates. Each row is a
  point, in walking order. Without this file, every tree and gap on the map is listed.

## Output
`along` is the distance from the line's start, and `offset` is the distance from the line, to the
walker's left or right. `edge` marks a crown or a gap that touches the map's edge or missing data, and
so may be larger. A line gets a warning if the ground near it runs off the map, or a cell near it has no
data. A cell is near if its center is, so keep `--distance` at least as large as a cell.

With `--format csv`, the column `wkt` has each treetop's point and each gap's outline, for a GIS to
draw, and warnings go to standard error.

The exit code is 1 if a file's contents are wrong, and 2 for a wrong option, an unreadable file, a map
that's overwritten while it's read, or output that can't be written.

## What it does

| Step | Options, with their defaults |
|-|-|
| A gap is cells lower than the canopy that are joined by their sides. | `--canopy-height 5` (m), `--min-gap 10` (m²) |
| Heights outside the gaps are smoothed by a weighted 3 by 3 mean. | `--smooth 1` (passes) |
| A treetop is a canopy cell with no higher cell in a circle around it, whose radius grows with its height. A flat top is one tree. | `--window-base 1` (m), plus `--window-slope 10` (% of the height) |
| Crowns grow downhill, highest cells first, until they meet or reach their floor. | `--crown-floor 50` (% of the height) |
| Trees and gaps near each line are listed, and tall trees are marked. | `--distance 25` (m), `--tall 30` (m) |

The defaults haven't been calibrated on field data, so try them on a plot that you know.

## Speed
These are for a made-up forest of 20,000 by 10,000 cells, on four cores, with the file in the system's
cache. `python3 bench/time.py FOLDER PROGRAM` makes the maps and times them.

| Map | Report | Time | Memory |
|-|-|-|-|
| 1 m cells, two decimals, 1.2 GB | 100 lines of 2 km, as text or CSV | 0.5 s | 90 MB |
| The same | The whole map, as CSV | 0.9 s | 120 MB |
| 0.5 m cells, 20 digits, 4 GB | 100 lines of 2 km, as text | 0.9 s | 90 MB |

A file is scanned in strips, and only the crowns that are listed are grown. If a crown or a flat top
reaches too far beyond its strip, the file is read again, with more or all of the map in memory at two
bytes a cell. A pipe can't be read again, so its whole map is always kept.

Some maps are much slower than a forest. These have 4,000 by 4,000 cells, and a slope or a flat of
that size takes about 260 MB.

| Map | Time |
|-|-|
| One long slope | 1 s |
| One flat top, in cells of 1 m, 10 cm or 3 cm | 3 s, 15 s, or over a minute |
| One gap in 0.5 m cells, with 200,000 GPS points and a `--distance` of 25 or 200 | 5 s, or over a minute |

## What's proved and what's tested
A large map is searched in strips of rows, and its crowns are grown in plots of about 512 by 512 cells.

**Proved,** unless the program stops with an error:
- **In each strip, the tops match a plain search** of the smoothed heights. Each top is a canopy cell
  with no higher cell in its window, and each flat that has any such cell gets exactly one top, nearest
  its middle.
- **A window** is its circle, with the rim and the eight neighboring cells, and a taller tree's is
  never narrower.
- **No window, and no flat of more than eight cells, reaches beyond the rows** that the search was
  told are ready.
- **No two crowns in one plot count the same cell.**
- **A map is read only once from a pipe, and at most 15 times from a file.**

The proofs stop there. These are only tested:
- Reading the map and the options, smoothing, and working out which rows are ready.
- That the strips together give the whole map's tops, and that the report prints each in its place.
- That crowns of different plots never share a cell, and that a crown runs downhill and gets all the
  cells that it should.
- Everything about gaps and survey lines, and that a run comes to an end.

**Tested** on drawn and generated maps, against slow and plain versions:
- Scanning in strips gives a plain search's tops, and the whole map's crowns and gaps, with wide
  windows, long flats and thin gaps across the seams.
- No cell is in two crowns, and each crown runs downhill from its top. Growing crowns with vector
  code, in tiles, or only near the lines gives the same areas as flooding the whole map.
- What's near each line, beside which leg and on which side. A model in whole numbers checks the cells
  that are exactly at the distance, equally near two legs, or beyond a bend or a turning point.
- Reading heights with vector code, smoothing, the gaps, their outlines, and how numbers are written.
- A search and a flood in Python check the built program's tops and crowns, with its real vector code.

Refusing damaged files and the reports' layout are tested by examples. A simulation overwrites each
input file at each point in a run, and checks that no report mixes old and new. Indexes and arithmetic
that the compiler can't prove safe are checked at run time, and so is that a strip has enough rows
around it for the widest window.
