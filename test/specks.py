#!/usr/bin/env python3
"""Compares --fill-specks with filling a map by hand, across the built program's slabs."""
import random

from tool import csv_rows, report, write_map

COLUMNS, ROWS = 4000, 2400  # This is two slabs, and many bands.
NEIGHBORS = [(dx, dy) for dy in (-1, 0, 1) for dx in (-1, 0, 1) if dx or dy]
rng = random.Random(1)


def rough_height(x, y):
    """Returns centimeters, in a pattern of domes and gaps."""
    if x < 7 and y % 53 < 9:
        return 100 + rng.randrange(100)
    return 3000 - 16 * ((x % 13 - 6) ** 2 + (y % 11 - 5) ** 2) + rng.randrange(100)


def filled(rows, holes):
    """Returns the rows with their specks filled, and how many there were."""
    result, count = [row[:] for row in rows], 0
    for x, y in holes:
        near = [rows[y + dy][x + dx] for dx, dy in NEIGHBORS if 0 <= x + dx < COLUMNS and 0 <= y + dy < ROWS]
        measured = [height for height in near if height is not None]
        if len(measured) >= 6:
            result[y][x] = int(sum(measured) / len(measured) + 0.5)
            count += 1
    return result, count


def write_heights(name, rows):
    words = {height: f"{height / 100:.2f}" for height in range(10_000)} | {None: "-9999"}
    return write_map(COLUMNS, ROWS, (map(words.get, row) for row in rows), name)


def gap_rows(*arguments):
    return [row for row in csv_rows(*arguments) if row["kind"] == "gap"]


pattern = [[rough_height(x, y) for x in range(200)] for y in range(317)]
rows = [pattern[y % 317] * (COLUMNS // 200) for y in range(ROWS)]

# The holes are dense enough in the west for many to have just six measured neighbors, or five.
holes = {(rng.randrange(width), rng.randrange(ROWS)) for width in (400, COLUMNS) for _ in range(100_000)}
for x, y in holes:
    rows[y][x] = None

by_hand, count = filled(rows, holes)
write_heights("map.asc", rows)
write_heights("by_hand.asc", by_hand)

with open("lines.csv", "w") as file:
    file.write(f"line,x,y\nA,50,50\nA,{COLUMNS - 50},{ROWS - 50}\n")

with open("nests.csv", "w") as file:
    file.write("nest,x,y\n")
    file.writelines(f"{n},{x + 0.5},{ROWS - y - 0.5}\n" for n, (x, y) in enumerate(sorted(holes)[::100]))

# With no gap large enough to count, only the count tells the two maps' reports apart.
for passes in "012":
    options = ["lines.csv", "--nests", "nests.csv", "--smooth", passes, "--min-gap", "1000"]
    expected = report("by_hand.asc", *options).replace("\n", f", {count:,} specks filled\n", 1)
    assert "Warning: the map has no data" in expected and "in crown" in expected
    assert report("map.asc", "--fill-specks", *options) == expected, passes

# The gaps are those of the map as it was measured.
gaps = gap_rows("map.asc", "--fill-specks")
assert len(gaps) > 900 and gaps == gap_rows("map.asc") != gap_rows("by_hand.asc")

# A pipe's map is kept whole. A ridge that's longer than a slab makes a file be read again, and its
# specks are still counted once.
ridged = [row[:1000] + [0, 0, 9000 - y, 9000 - y, 9000 - y, 0, 0] + row[1007:] for y, row in enumerate(rows)]
for each in (rows, ridged):
    text = write_heights("map.asc", each)
    options = ["--fill-specks", "--smooth", "3"]
    assert report("map.asc", *options) == report("-", *options, piped=text)
