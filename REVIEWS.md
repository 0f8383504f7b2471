# Reviews

## 2027-01-07, of the program with `--fill-specks`

**No bug found.**

### What was tried
- 26,000 small random maps, against a new Python model of NOTES.md's rules: specks, smoothing, tops,
  crowns, gaps, outlines, lines, warnings and nests, with mixed options, number formats and many ties.
  One answer differed, and the program was right: two legs tied to within a micrometer.
- 64 maps of about 20 million cells, wide, square and narrow, with specks, long flats and thin gaps. A
  file and a pipe gave the same bytes, and the lines' rows agreed with the whole map's.
- Forests in cells down to 3 cm, 430,000 jittery GPS points, and 50,000 nests. The slowest took 10 s.
- Sides at hairpins, extreme options and headers, and odd names and CSV. A map that's cut short, doubled,
  linked, overwritten or replaced during a run. The program's own reports as input, and a full disk.

### For the owner to decide
NOTES.md or README.md allows each of these, but each could mislead or hold up a team. The worst is first.
Cells are 1 m and options are the defaults, unless it says otherwise.

1. **With `--fill-specks`, a gap can be missed with no warning.** In a 20 m canopy, take a clearing of 4
   columns by 5 rows at 1 m, with its middle row missing all across the map, and a line through it. Each
   half is under `--min-gap`, so the line has 0 gaps. Without the option it warns of missing data, and
   with it there's no warning. One speck in a 10 m² clearing does the same. Also, with 1% of the demo
   forest blanked and filled, 11 to 14 gaps are marked `edge`, where 1 was. This is NOTES.md's open question.
2. **Heights in whole meters can multiply the trees.** Equal peaks with a dip between them are two trees,
   even inside each other's window. The demo forest, rounded to meters, has 816 trees (195 tall) with
   `--smooth 0`, where it had 509 (153). With the default smoothing it barely changes. But a made-up
   forest in 10 cm cells, cut to whole meters, went from 459 tall trees to 1,287 with the defaults.
3. **Smoothing can split a measured flat top,** though SPEC.md says that a flat top is one tree. Two blocks
   of 3 by 3 cells at 40 m, joined by one cell at 40 m, on ground at 1 m, are two tall trees. With
   `--smooth 0` they're one.
4. **Smoothing can hide a narrow tree.** One cell at 45 m in a 20 m canopy is reported as 26.25 m, and not
   as tall. NOTES.md calls that "a little low". One cell at 16 m in a clearing is no tree at all. Cells of
   5 m give the same 26.25 m, and there one cell may be a whole crown.
5. **Missing data that the header doesn't name becomes a gap.** A block of 4 by 5 cells of `-99` is listed
   as a gap of 20 m², with no `edge` mark and no warning.
6. **A short `--distance` can miss a gap that the line crosses.** With 5 m cells and `--distance 2`, a line
   that runs 0.2 m inside an open cell's edge lists no gap, and gives no warning.
7. **A map that's cut inside its last height is accepted,** so a last `30` that's cut to `3` is open ground.
8. **The slow maps in README.md are slow.** On 4,000 by 4,000 cells, one gap in 0.5 m cells with 200,000 GPS
   points and `--distance 200` took 138 s, on one core. One flat top in 3 cm cells took 34 s.
