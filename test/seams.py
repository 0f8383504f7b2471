#!/usr/bin/env python3
"""Draws shapes whose trees are known across the seams between the built program's slabs."""
from tool import csv_rows, write_map

COLUMNS, ROWS = 16_000, 1200  # This is three slabs, of up to 544 rows.
STARTS = range(400, 1000, 5)  # Each shape is drawn from each of these rows, to meet the seams.


def features(shape, spacing, *options, starts=STARTS):
    """Returns what's found in the copy from each start, as (kind, row in the shape, area).

    The shape has heights by (column, row), and the rest of the map has no data.
    """
    by_row = [["nan"] * COLUMNS for _ in range(ROWS)]
    for copy, start in enumerate(starts):
        for (x, y), height in shape.items():
            by_row[start + y][copy * spacing + x] = str(height)

    write_map(COLUMNS, ROWS, by_row)
    found = {start: [] for start in starts}
    for row in csv_rows("map.asc", *options):
        copy, y = int(float(row["x"])) // spacing, ROWS - 1 - int(float(row["y"]))
        found[starts[copy]].append((row["kind"], y - starts[copy], float(row["area_m2"])))
    return found


def expect_in_each(found, expected):
    for start, each in found.items():
        assert each == expected, f"from row {start}, these differ: {set(each) ^ set(expected)}"


# A tree is overshadowed by one that's 34 m to its south.
found = features({(0, 0): 60, (0, 34): 61}, 100, "--smooth", "0", "--window-slope", "100")
expect_in_each(found, [("tree", 34, 1)])

# A long flat's only peak is its northern end. The next 37 cells are overshadowed from the side, and
# the rest from farther south than the rows that are kept around the peak.
flat = {(0, y): 40 for y in range(80)} | {(57, 19): 41, (0, 98): 41}
options = ["--smooth", "0", "--window-base", "60", "--window-slope", "0"]

# Near the second seam, a crown makes the file be read again whole, which would hide a lost tree.
for starts in (STARTS, range(400, 600, 5)):
    found = features(flat, 125, *options, starts=starts)
    expect_in_each(found, [("tree", 0, 80), ("tree", 19, 1), ("tree", 98, 1)])

# A thin gap is only known to be one at its last row. Until then, it's smoothed into the crowns.
aisle = {(x, y): 0 if x == 1 else 30 - 4 * abs(y % 9 - 4) for x in range(3) for y in range(198)}
found = features(aisle, 100, "--min-gap", "198", "--window-slope", "0")
trees = [("tree", y, 9) for y in range(4, 198, 9) for _ in range(2)]
expect_in_each(found, trees + [("gap", 0, 198)])
