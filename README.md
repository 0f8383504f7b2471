# treetops

Picks individual trees out of a forest height map, and reports the tall crowns and canopy gaps along
each survey line. It also ties each nest that a team found to its tree and its line.

    stet build -o tmp/treetops
    python3 demo/make_forest.py > tmp/forest.asc
    tmp/treetops tmp/forest.asc demo/lines.csv --distance 3
    tmp/treetops tmp/forest.asc demo/lines.csv --format csv > tmp/near_lines.csv
    tmp/treetops tmp/forest.asc > tmp/whole_map.txt
    tmp/treetops tmp/forest.asc demo/lines.csv --distance 3 --nests demo/nests.csv

The first report begins like this:

    Map of 300 by 200 cells of 1 m: 385 trees (141 tall), 17 gaps

    Line Ridge, 240.0 m long: 7 trees (3 tall), 1 gap

    along m  offset m  tree          x          y  height m  crown m²  notes
       13.5     2.5 R    92  588043.50  547157.50     30.87    133.00  tall
       28.5     2.5 L    85  588058.50  547162.50     12.25     25.00
       32.5     1.5 L    89  588062.50  547161.50     12.28     42.00
       48.5     2.5 R    93  588078.50  547157.50     28.86    155.00
       96.5     2.5 L    86  588126.50  547162.50     49.69    272.00  tall
      138.5     2.5 L    87  588168.50  547162.50     32.66    182.00  tall
      231.5     1.5 R    90  588261.50  547158.50     29.59    103.00

    along m  offset m  gap          x          y  area m²  notes
    5.5-5.5     2.5 R    5  588039.50  547152.50   143.00

In the last report, that line's section goes on:

    Nests: 3 (12.5 per km). Nest trees: 2 (2 tall)

    along m  offset m          x          y     place  tree  height m  crown m²  nest
       16.2     1.1 R  588046.20  547158.90  in crown    92     30.87    133.00  K1
       91.7     1.3 L  588121.70  547161.30  in crown    86     49.69    272.00  K2
      101.0     2.4 L  588131.00  547162.40  in crown    86     49.69    272.00  K3

## Input
- **The map** is an Esri ASCII grid (AAIGrid in GDAL and QGIS) of heights above the ground. Heights
  and coordinates are in meters, and cells are square. `-` reads it from standard input.
  - A cell has no data if it's `nan`, the header's `NODATA_value`, or -50 or lower once it's rounded to
    centimeters, whatever the header says. Any other mark, such as 255, is taken as a height unless the
    header names it.
  - Other negative heights are read as 0. `-inf` and heights above 327.67 are refused.
  - A map is refused if `ncols` and `nrows` differ, and its first line of heights holds exactly `nrows`
    of them, since the two then seem to be swapped. Line breaks may otherwise fall anywhere.
- **The lines** are CSV with the columns `line`, `x` and `y`, in the map's coordinates. Each row is a
  point, in walking order. Without this file, every tree and gap on the map is listed. A line is refused
  if all its rows are one run of points given two or more times, such as A B A B. One that's walked out
  and back, A B A, or that only repeats in part, is accepted. Two visits with different points can't be
  told from one walk, so they need different names.
- **The nests,** given by `--nests FILE`, are CSV with the columns `nest`, `x` and `y`. Each needs a
  name of its own.

## Output
`along` is the distance from the line's start, and `offset` is the distance from the line, to the
walker's left or right. `edge` marks a crown or a gap that touches the map's edge or missing data, and
so may be larger. A line gets a warning if the ground near it runs off the map, or a cell near it has no
data. A cell is near if its center is, so keep `--distance` at least as large as a cell. If it's less than
about 0.7 of a cell, a line can cross a gap that isn't listed, or missing data with no warning.

With `--format csv`, the column `wkt` has each treetop's point and each gap's outline, for a GIS to
draw, and warnings go to standard error.

With `--nests`, each line's section ends with its nests, and those near no line come last. Nest trees
are the different trees of those nests. In CSV, each nest has a row of kind `nest`, with its own point
and its tree's height, area, and tall and edge marks. The columns `tree_id` and `place` are for nests,
and `nest_count` is for trees. NOTES.md has the rules for borders and ties.

With `--fill-specks`, the text report's first line ends with a count for the whole map, such as
`, 1,250 specks filled`. A filled speck can add to a crown or be its top. It doesn't mark a crown as
`edge`, count toward a line's warning, or place a nest as `no data`. Gaps stay as they were measured, so
a speck is never part of one, and still marks one that it touches as `edge`. **So specks can keep a small
clearing under `--min-gap`,** by taking from its area or cutting it in two, and then it isn't listed.

The exit code is 1 if a file's contents are wrong, and 2 for a wrong option, an unreadable file, a map
that's overwritten while it's read, or output that can't be written. An option that takes a value is
wrong if it's given twice, so put several teams' nests in one file.

## What it does

| Step | Options, with their defaults |
|-|-|
| A gap is cells lower than the canopy that are joined by their sides. | `--canopy-height 5` (m), `--min-gap 10` (m²) |
| If asked, a speck is given the mean of its measured neighbors. A speck is a cell with no data that has at least six of them. | `--fill-specks` (off) |
| Heights outside the gaps are smoothed by a weighted 3 by 3 mean. | `--smooth` (passes, by the cell size) |
| A treetop is a canopy cell with no higher cell in a circle around it, whose radius grows with its height. A flat top is one tree. | `--window-base 1` (m), plus `--window-slope 10` (% of the height) |
| Crowns grow downhill, highest cells first, until they meet or reach their floor. | `--crown-floor 50` (% of the height) |
| Trees and gaps near each line are listed, and tall trees are marked. | `--distance 25` (m), `--tall 30` (m) |
| A nest's tree is the one whose crown it's in, or else the nearest crown within reach. | `--nest-reach 3` (m, up to 100) |
| A nest counts for the nearest line that it's near. | `--distance 25` (m) |

Unless `--smooth` is given, the number of passes is the number of whole cells that fit in half a meter,
but at least 1 and at most 50. So cells of 1 m or 0.3 m get 1 pass, 0.25 m gets 2, and 0.1 m gets 5.
With too few passes, the bumps on a fine map fence its crowns in, and they come out far too small.

The defaults haven't been calibrated on field data, so try them on a plot that you know.

## Speed
These are for a made-up forest of 20,000 by 10,000 cells, on four cores, with the file in the system's
cache. `python3 bench/time.py FOLDER PROGRAM` makes the maps and times them.

| Map | Report | Time | Memory |
|-|-|-|-|
| 1 m cells, two decimals, 1.2 GB | 100 lines of 2 km, as text or CSV | 0.5 s | 90 MB |
| The same | The whole map, as CSV | 0.9 s | 120 MB |
| 0.5 m cells, 20 digits, 4 GB | 100 lines of 2 km, as text | 0.9 s | 90 MB |

5,000 nests all over the map add about half to the time of a report on lines, and a few MB.
`--fill-specks` adds about 0.1 s if 1% of the cells are blank, and about 0.5 s if a fifth or all are.
It can double the time for a map that's riddled with gaps.

Finer cells take longer, with more passes and more cells in each crown. Listing a whole map of that size
takes about 6 s and 270 MB in 10 cm cells (2.3 GB from a pipe), and 11 s and 2.5 GB in 1 cm cells.

A file is scanned in slabs, and only the crowns that are listed are grown, with the ground around
each nest. So nests that are dense all over a map take about as long as listing all of it. If a crown,
a flat top or the slope above a nest reaches too far beyond its slab, the file is read again, with
more or all of the map in memory at two bytes a cell. A pipe can't be read again, so its whole map is
always kept.

Some maps are much slower than a forest. These have 4,000 by 4,000 cells, and a slope or a flat of
that size takes about 260 MB.

| Map | Time |
|-|-|
| One long slope | 1 s |
| One long slope or one flat top in 1 m cells, with 5,000 nests, in up to 380 MB | 2 s or 5 s |
| One flat top, in cells of 1 m, 10 cm or 3 cm | 3 s, 15 s, or over a minute |
| One gap in 0.5 m cells, with 200,000 GPS points and a `--distance` of 25 or 200 | 5 s, or over a minute |

## What's proved and what's tested
A map is worked through in parts. Specks are filled and tops are found in slabs of rows. Crowns are
grown in plots of about 512 by 512 cells, and a crown that's too wide for its plot is grown again in a
larger one. The proofs about specks, tops and crowns are each about one slab or one plot.

**Proved,** unless the program stops with an error:
- **The tops match a plain search** of the smoothed heights. Each top is a canopy cell with no higher
  cell in its window. Level cells that touch get exactly one top if any of them qualifies: the
  qualifying cell that's nearest their middle.
- **A window** is its circle, with the rim and the eight neighboring cells, and a taller tree's is
  never narrower.
- **A top isn't judged from unfinished rows.** Its window stays within the rows that are marked as
  ready, and so does a flat top of more than eight cells.
- **No two crowns in one plot count the same cell.**
- **Filling changes no measured height,** and gives a height to nothing but a speck. Each speck gets
  the mean of its measured neighbors, and half a centimeter rounds up.
- **A map is read only once from a pipe, and at most 15 times from a file.** That doesn't count the
  first look at a file's header and first line.
- **Each nest that was read is put in exactly one list:** a line's, or that of the nests near no line.

The proofs stop there. These are only tested:
- Reading the map, the lines, the nests and the options, smoothing, and its default number of passes.
- That the parts add up to the whole map: each slab has the rows that it needs around it, only finished
  rows are marked as ready, and crowns of different plots never share a cell.
- That a crown runs downhill and gets all the cells that it should, and its `edge` mark.
- That a cell on the map's rim is never filled, the count of specks, how their heights are used, and
  that filling changes no gap.
- Each nest's place and tree, which line it counts for, its order there, and that nests change nothing
  else.
- That the reports print every tree and nest that they should, with the right numbers.
- Everything about gaps and survey lines, and that a run comes to an end.

**Tested** on drawn and generated maps, against slow and plain versions:
- Scanning in slabs gives a plain search's tops, and the whole map's crowns and gaps, with wide
  windows, long flats and thin gaps across the seams.
- No cell is in two crowns, and each crown runs downhill from its top. Growing crowns with vector
  code, in tiles, or only near the lines gives the same areas as flooding the whole map.
- What's near each line, beside which leg and on which side. A model in whole numbers checks the cells
  that are exactly at the distance, equally near two legs, or beyond a bend or a turning point.
- Each nest's place and tree, against a look at every cell of the whole map's flood, and its line,
  against the model in whole numbers. Many of the nests are on a border, at the reach or in a tie.
- Filling specks in slabs, against a map that's filled by hand, and the gaps against those without it.
- Reading heights with vector code, smoothing, the gaps, their outlines, and how numbers are written.
- That a rough tree keeps its crown with the defaults, in cells from 4 cm to 1 m.
- Which negative heights have no data, which lines are repeated, and which headers are swapped.
- A search and a flood in Python check the built program's tops, crowns and nests, with its real
  vector code. So does a map whose specks were filled in Python.

Refusing damaged files and the reports' layout are tested by examples. A simulation overwrites each
input file at each point in a run, and checks that no report mixes old and new. Indexes and arithmetic
that the compiler can't prove safe are checked at run time, and so is that a slab has enough rows
around it for the widest window and for a nest's reach.
