# Reviews

Each review is of the program as it was then. The owner has since settled case 1, and cases 5, 9, 11, 12
and 14 have been fixed.

## 2027-01-07, of the program with `--fill-specks`

**No bug found.**

### What was tried
- 26,000 small random maps, against a new Python model of NOTES.md's rules: specks, smoothing, tops,
  crowns, gaps, outlines, lines, warnings and nests, with mixed options, number formats and many ties.
  One answer differed, and the program was right: two legs tied to within a micrometer.
- 64 maps of about 20 million cells, wide, square and narrow, with specks, long flats and thin gaps. A
  file and a pipe gave the same bytes, and the lines' rows agreed with the whole map's.
- Forests in cells down to 3 cm, 430,000 jittery GPS points, and 50,000 nests. The slowest took 10 s.
- Sides at hairpins, extreme options and headers, and odd names and CSV. A map that's cut short, doubled,
  linked, overwritten or replaced during a run. The program's own reports as input, and a full disk.

### For the owner to decide
NOTES.md or README.md allows each of these, but each could mislead or hold up a team. The worst is first.
Cells are 1 m and options are the defaults, unless it says otherwise.

1. **With `--fill-specks`, a gap can be missed with no warning.** In a 20 m canopy, take a clearing of 4
   columns by 5 rows at 1 m, with its middle row missing all across the map, and a line through it. Each
   half is under `--min-gap`, so the line has 0 gaps. Without the option it warns of missing data, and
   with it there's no warning. One speck in a 10 m² clearing does the same. Also, with 1% of the demo
   forest blanked and filled, 11 to 14 gaps are marked `edge`, where 1 was. This is NOTES.md's open question.
2. **Heights in whole meters can multiply the trees.** Equal peaks with a dip between them are two trees,
   even inside each other's window. The demo forest, rounded to meters, has 816 trees (195 tall) with
   `--smooth 0`, where it had 509 (153). With the default smoothing it barely changes. But a made-up
   forest in 10 cm cells, cut to whole meters, went from 459 tall trees to 1,287 with the defaults.
3. **Smoothing can split a measured flat top,** though SPEC.md says that a flat top is one tree. Two blocks
   of 3 by 3 cells at 40 m, joined by one cell at 40 m, on ground at 1 m, are two tall trees. With
   `--smooth 0` they're one.
4. **Smoothing can hide a narrow tree.** One cell at 45 m in a 20 m canopy is reported as 26.25 m, and not
   as tall. NOTES.md calls that "a little low". One cell at 16 m in a clearing is no tree at all. Cells of
   5 m give the same 26.25 m, and there one cell may be a whole crown.
5. **Missing data that the header doesn't name becomes a gap.** A block of 4 by 5 cells of `-99` is listed
   as a gap of 20 m², with no `edge` mark and no warning.
6. **A short `--distance` can miss a gap that the line crosses.** With 5 m cells and `--distance 2`, a line
   that runs 0.2 m inside an open cell's edge lists no gap, and gives no warning.
7. **A map that's cut inside its last height is accepted,** so a last `30` that's cut to `3` is open ground.
8. **The slow maps in README.md are slow.** On 4,000 by 4,000 cells, one gap in 0.5 m cells with 200,000 GPS
   points and `--distance 200` took 138 s, on one core. One flat top in 3 cm cells took 34 s.

## 2027-01-07, a second review of the same program

**No bug found.** The first review checked only small maps against a model, so this one took large ones.

### What was tried
- 2,846 maps of up to a million cells, and 69 of 10 to 28 million, against a new C model that takes the
  whole map at once. They cross plots and strips, with wide crowns, flats, trails, specks, lines, nests
  and mixed options. Half ran on a build with `--no-avx512`. Two answers differed, and the program was
  right in both: two legs, and two lines, tied to within a micrometer.
- 26,000 rows of heights for the vector reader, most with a byte changed, added or lost, and many near
  half a centimeter or the mark for missing data. Each was read right, or refused at the right column.
- A map of 4.4 billion cells, with a forest in its last rows. It gave the same CSV as that forest alone.
- README.md's first table of speed and memory, which holds. One core gives the same report as four.
- Extreme options on 200 million cells, 50,000 lines, and nests in degrees. Plantations, and maps that
  were capped, resampled or in whole meters. The slowest took 18 s.
- Negative coordinates, other tools' marks for missing data, spreadsheets' CSV, a long file of lines with
  their rows mixed, and all three inputs from pipes.

### For the owner to decide
None of these breaks a written rule, and none gives a warning. The worst is first, and the numbers go on
from the first review's. Cells are 1 m and options are the defaults, unless it says otherwise.

9. **On a fine, rough map, crowns come out far too small.** A crown never climbs, so small bumps fence it
   in. On `demo/make_forest.py 1500 1000 0.1`, the median tall crown is 17 m², where the same area in
   1 m cells gives 160 m². Of 3,000 nests on its trees, 1,147 are `no crown`, where 1 was. `--smooth 10`
   gives 137 m² and 15 nests, but README.md doesn't say that finer cells need more passes.
10. **A tall tree beside a taller one can vanish, and leave its nests with no tree.** The demo forest has a
    dome 49 m high at 588254.5, 547058.5. Its window touches the flank of a 63 m tree whose top is 16 m
    away, so it has no top, and a nest at its very middle is `no crown`. `--window-slope 5` finds it. This
    is NOTES.md's "bump that isn't a treetop". A tenth of that forest's cells from 16 m up are in no crown.
11. **A line that's in the file twice gets a leg that nobody walked,** from its end back to its start, as
    when two visits share a name. With the rows of demo/lines.csv twice and `--distance 3`, Ridge is 720 m
    long and not 240, and has 4.2 nests per km and not 12.5. River lists 19 trees, where it had 8.
12. **If `--nests` is given twice, the first file is dropped.** `--nests a.csv --nests b.csv` counts only
    the nests of b.csv, so a second team's file silently replaces the first's.
13. **One stray high cell takes its tree's crown away.** Set a cell beside the top of a 35 m dome, 7 m in
    radius, to 255, a common mark for missing data that a header may not name. The tree becomes 89.63 m
    high, its crown falls from 137 m² to 9, and a nest 5 m from its top is `no crown`.
14. **A header with `ncols` and `nrows` swapped is accepted,** since line breaks aren't checked. The demo
    forest then has 309 trees and 77 gaps, and not 385 and 17.
15. **CSV changes a name that looks like a formula.** The nests `+50m` and `-20L` become `'+50m` and
    `'-20L`, so they won't match the field sheet in a GIS. It's deliberate and tested, but neither README.md
    nor NOTES.md says so.
