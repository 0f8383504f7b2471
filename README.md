# treetops

Teams that count orangutan nests in Borneo need to know which trees stand along the lines that they
walk. `treetops` is a command that picks the individual trees out of a map of canopy heights, and lists
the trees and canopy gaps near each survey line, with their heights and areas. It can also tie each nest
that a team found to its tree and its line.

## Running it
The main job is to list what's near each line. Run these commands from the project's top. They build the
program, make up a forest with Python, and list what's within 3 m of the two lines in demo/lines.csv.

    stet build -o tmp/treetops
    python3 demo/make_forest.py > tmp/forest.asc
    tmp/treetops tmp/forest.asc demo/lines.csv --distance 3

The report begins with the counts for the whole map. Then each line has its trees and its gaps, in
walking order:

    Map of 300 by 200 cells of 1 m: 385 trees (141 tall), 17 gaps

    Line Ridge, 240.0 m long: 7 trees (3 tall), 1 gap

    along m  offset m  tree          x          y  height m  crown m²  notes
       13.5     2.5 R    92  588043.50  547157.50     30.87    133.00  tall
       28.5     2.5 L    85  588058.50  547162.50     12.25     25.00
       32.5     1.5 L    89  588062.50  547161.50     12.28     42.00
       48.5     2.5 R    93  588078.50  547157.50     28.86    155.00
       96.5     2.5 L    86  588126.50  547162.50     49.69    272.00  tall
      138.5     2.5 L    87  588168.50  547162.50     32.66    182.00  tall
      231.5     1.5 R    90  588261.50  547158.50     29.59    103.00

    along m  offset m  gap          x          y  area m²  notes
    5.5-5.5     2.5 R    5  588039.50  547152.50   143.00

To see which tree each nest is in, add the file of nests:

    tmp/treetops tmp/forest.asc demo/lines.csv --distance 3 --nests demo/nests.csv

The section for Ridge then goes on like this:

    Nests: 3 (12.5 per km). Nest trees: 2 (2 tall)

    along m  offset m          x          y     place  tree  height m  crown m²  nest
       16.2     1.1 R  588046.20  547158.90  in crown    92     30.87    133.00  K1
       91.7     1.3 L  588121.70  547161.30  in crown    86     49.69    272.00  K2
      101.0     2.4 L  588131.00  547162.40  in crown    86     49.69    272.00  K3

To open the results in a spreadsheet or a GIS, ask for CSV:

    tmp/treetops tmp/forest.asc demo/lines.csv --format csv > tmp/near_lines.csv

To list every tree and gap on the map, leave out the lines:

    tmp/treetops tmp/forest.asc > tmp/whole_map.txt

## Input
- **The map** is an Esri ASCII grid (AAIGrid in GDAL and QGIS) of heights above the ground. Heights
  and coordinates are in meters, and cells are square. `-` reads it from standard input.
  - A cell has no data if it's `nan`, the header's `NODATA_value`, or -50 or lower once it's rounded to
    centimeters, whatever the header says. Any other mark, such as 255, is taken as a height unless the
    header names it.
  - Other negative heights are read as 0. `-inf` and heights above 327.67 are refused.
  - A map is refused if `ncols` and `nrows` differ, and its first line of heights holds exactly `nrows`
    of them, since the two then seem to be swapped. Line breaks may otherwise fall anywhere.
- **The lines** are CSV with the columns `line`, `x` and `y`, in the map's coordinates. Each row is a
  point, in walking order. Without this file, every tree and gap on the map is listed. A line is refused
  if all its rows are one run of points given two or more times, such as A B A B. One that's walked out
  and back, A B A, or that only repeats in part, is accepted. Two visits with different points can't be
  told from one walk, so they need different names.
- **The nests,** given by `--nests FILE`, are CSV with the columns `nest`, `x` and `y`. Each needs a
  name of its own.

## Output
`along` is the distance from the line's start, and `offset` is the distance from the line, to the
walker's left or right. `edge` marks a crown or a gap that touches the map's edge or missing data, and
so may be larger. A line gets a warning if the ground near it runs off the map, or a cell near it has no
data. A cell is near if its center is, so keep `--distance` at least as large as a cell. If it's less
than about 0.7 of a cell, a line can cross a gap that isn't listed, or missing data with no warning.

With `--format csv`, the column `wkt` has each treetop's point and each gap's outline, for a GIS to
draw, and warnings go to standard error. If the name of a line or a nest looks like a formula, CSV puts
`'` before it so that a spreadsheet won't run it. So the nest `+50m` becomes `'+50m`, and no longer
matches its name on a field sheet.

With `--nests`, each line's section ends with its nests, and those near no line come last. Nest trees
are the different trees of those nests. In CSV, each nest has a row of kind `nest`, with its own point
and its tree's height, area, and tall and edge marks. The columns `tree_id` and `place` are for nests,
and `nest_count` is for trees. NOTES.md has the rules for borders and ties.

With `--fill-specks`, the text report's first line ends with a count for the whole map, such as
`, 1,250 specks filled`. A filled speck can add to a crown or be its top. It doesn't mark a crown as
`edge`, count toward a line's warning, or place a nest as `no data`. Gaps stay as they were measured, so
a speck is never part of one, and still marks one that it touches as `edge`. **So specks can keep a small
clearing under `--min-gap`,** by taking from its area or cutting it in two, and then it isn't listed.

The exit code is 1 if a file's contents are wrong, and 2 for a wrong option, an unreadable file, a map
that's overwritten while it's read, or output that can't be written. An option that takes a value is
wrong if it's given twice, so put several teams' nests in one file.

## What it does
The program takes these steps, in order. `--help` lists all the options.

| Step | Options, with their defaults |
|-|-|
| A gap is cells lower than the canopy that are joined by their sides. | `--canopy-height 5` (m), `--min-gap 10` (m²) |
| If asked, a speck is given the mean of its measured neighbors. A speck is a cell with no data that has at least six of them. | `--fill-specks` (off) |
| Heights outside the gaps are smoothed by a weighted 3 by 3 mean. | `--smooth` (passes, by the cell size) |
| A treetop is a canopy cell with no higher cell in a circle around it, whose radius grows with its height. A flat top is one tree. | `--window-base 1` (m), plus `--window-slope 10` (% of the height) |
| Crowns grow downhill, highest cells first, until they meet or reach their floor. | `--crown-floor 50` (% of the height) |
| Trees and gaps near each line are listed, and tall trees are marked. | `--distance 25` (m), `--tall 30` (m) |
| A nest's tree is the one whose crown it's in, or else the nearest crown within reach. | `--nest-reach 3` (m, up to 100) |
| A nest counts for the nearest line that it's near. | `--distance 25` (m) |

Unless `--smooth` is given, the number of passes is the number of whole cells that fit in half a meter,
but at least 1 and at most 50. So cells of 1 m or 0.3 m get 1 pass, 0.25 m gets 2, and 0.1 m gets 5.
With too few passes, the bumps on a fine map fence its crowns in, and they come out far too small.

The defaults haven't been calibrated on field data, so try them on a plot that you know.

## Speed
These are for a made-up forest of 20,000 by 10,000 cells, on four cores, with the file in the system's
cache. `python3 bench/time.py FOLDER PROGRAM` makes the maps and times them.

| Map | Report | Time | Memory |
|-|-|-|-|
| 1 m cells, two decimals, 1.2 GB | 100 lines of 2 km, as text or CSV | 0.5 s | 90 MB |
| The same | The whole map, as CSV | 0.9 s | 120 MB |
| 0.5 m cells, 20 digits, 4 GB | 100 lines of 2 km, as text | 0.9 s | 90 MB |

5,000 nests all over the map add about half to the time of a report on lines, and a few MB.
`--fill-specks` adds about 0.1 s if 1% of the cells are blank, and about 0.5 s if a fifth or all are.
It can double the time for a map that's riddled with gaps.

Finer cells take longer, with more passes and more cells in each crown. Listing a whole map of that size
takes about 6 s and 270 MB in 10 cm cells (2.3 GB from a pipe), and 11 s and 2.5 GB in 1 cm cells.

A file is scanned in slabs of rows, and only the crowns that are listed are grown, with the ground
around each nest. So nests that are dense all over a map take about as long as listing all of it. If a
crown, a flat top or the slope above a nest reaches too far beyond its slab, the file is read again,
with more or all of the map in memory at two bytes a cell. A pipe can't be read again, so its whole map
is always kept.

Some maps are much slower than a forest. These have 4,000 by 4,000 cells, and a slope or a flat of
that size takes about 260 MB.

| Map | Time |
|-|-|
| One long slope | 1 s |
| One long slope or one flat top in 1 m cells, with 5,000 nests, in up to 380 MB | 2 s or 5 s |
| One flat top, in cells of 1 m, 10 cm or 3 cm | 3 s, 15 s, or over a minute |
| One gap in 0.5 m cells, with 200,000 GPS points and a `--distance` of 25 or 200 | 5 s, or over a minute |

## What's proved and what's tested
A map is worked through in parts. Specks are filled and tops are found in slabs of rows. Crowns are
grown in plots of about 512 by 512 cells, and a crown that's too wide for its plot is grown again in a
larger one. The proofs about specks, tops and crowns are each about one slab or one plot.

**These rules are proved** for every input, unless the program stops with an error:
- **The tops match a plain search** of the smoothed heights. Each top is a canopy cell with no higher
  cell in its window. Level cells that touch get exactly one top if any of them qualifies: the
  qualifying cell that's nearest their middle.
- **A window** is its circle, with the rim and the eight neighboring cells, and a taller tree's is
  never narrower.
- **A top isn't judged from unfinished rows.** Its window stays within the rows that are marked as
  ready, and so does a flat top of more than eight cells.
- **No two crowns in one plot count the same cell.**
- **Filling changes no measured height,** and gives a height to nothing but a speck. Each speck gets
  the mean of its measured neighbors, and half a centimeter rounds up.
- **A map is read only once from a pipe, and at most 15 times from a file.** That doesn't count the
  first look at a file's header and first line.
- **Each nest that was read is put in exactly one list:** a line's, or that of the nests near no line.

**Everything else is only tested,** mostly on drawn and generated maps, against slow and plain versions:
- **Reading the input.** The tests cover the options, the vector code that reads heights, which negative
  heights have no data, which lines are repeated and which headers are swapped. Damaged files are tested
  by examples. A simulation overwrites each input file at each point in a run, and checks that no report
  mixes old and new.
- **That the parts add up to the whole map.** Each slab has to have the rows that it needs around it,
  only finished rows may be marked as ready, and crowns of different plots may never share a cell. The
  tests put wide windows, long flats and thin gaps across the seams, and expect a plain search's tops
  and the whole map's crowns and gaps.
- **Smoothing, and its default number of passes.** One test checks that a rough tree keeps its crown
  with the defaults, in cells from 4 cm to 1 m.
- **That a crown runs downhill, gets all the cells that it should and has the right `edge` mark.** Growing
  crowns with vector code, in plots or only near the lines is compared with flooding the whole map.
- **The rest of filling specks.** The tests check that the map's rim is never filled, and that no gap
  changes. The count of specks and the use of their heights are compared with a map that's filled by hand.
- **Everything about gaps and survey lines,** including the outlines, and what's near each line, beside
  which leg and on which side. A model in whole numbers checks the cells that are exactly at the distance,
  equally near two legs, or beyond a bend or a turning point.
- **Each nest's place, tree, line and order, and that nests change nothing else.** They're compared with
  a look at every cell of the whole map's flood, and with the model in whole numbers. Many of the nests
  are on a border, at the reach or in a tie.
- **That a run ends, and its report has every tree and nest that it should, with the right numbers.** The
  layout is tested by examples. How numbers and CSV rows are written is compared with Stet's libraries.

Scripts in Python also check the built program, with its real vector code, against their own search,
flood and filling of specks.

Indexes and arithmetic that the compiler can't prove safe are checked at run time, and so is that a slab
has enough rows around it for the widest window and for a nest's reach.

`stet prove` checks the proofs, and `stet test --scripts` runs the tests.
