#!/usr/bin/env python3
"""Runs a map of 25 square kilometers, which crosses many blocks of input and many tiles."""
import collections

from tool import csv_rows, refusal, write_map

PLOT, PLOTS = 25, 200  # The map is 200 by 200 plots, each with one tree and one gap.
SIDE = PLOT * PLOTS


def height(x, y):
    if 1 <= x < 5 and 1 <= y < 5:
        return 0.5
    return 40.25 - max(abs(x - 12), abs(y - 12)) if 6 <= min(x, y) and max(x, y) <= 18 else -9999


pattern = [[str(height(x, y)) for x in range(PLOT)] * PLOTS for y in range(PLOT)]
write_map(SIDE, SIDE, pattern * PLOTS)

with open("lines.csv", "w") as file:
    file.write("line,x,y\n" + "".join(f"A,{x},{12.5 + 50 * PLOT}\n" for x in range(SIDE + 1)))


def count_rows(*arguments):
    rows = csv_rows("map.asc", *arguments, "--smooth", "0")
    return collections.Counter((row["kind"], row["height_m"], row["area_m2"]) for row in rows)


TREE, GAP = ("tree", "40.25", "169.00"), ("gap", "", "16.00")
assert count_rows() == {TREE: PLOTS**2, GAP: PLOTS**2}
assert count_rows("lines.csv", "--distance", "25") == {TREE: 3 * PLOTS, GAP: 2 * PLOTS}

# Every fifth plot has a nest: in its crown, in its gap or on missing data, by turns.
with open("nests.csv", "w") as file:
    file.write("nest,x,y\n")
    for nest in range(7998):
        (row, column), inset = divmod(5 * nest, PLOTS), (7, 2, 22)[nest % 3]
        file.write(f"N{nest},{column * PLOT + inset},{SIDE - row * PLOT - inset}\n")

for reach, trees in (("3", 2666), ("100", 2 * 2666)):
    nests = {("nest", *TREE[1:]): trees, ("nest", "", ""): 7998 - trees}
    found = count_rows("lines.csv", "--nests", "nests.csv", "--nest-reach", reach)
    assert found == {TREE: 3 * PLOTS, GAP: 2 * PLOTS} | nests, found

# A GPS stands still for most of a line whose size has many factors, and the line is given again.
with open("lines.csv", "w") as file:
    file.write("line,x,y\n" + ("A,0,0\n" * 55439 + "A,9,9\n") * 13)
assert "line A is repeated" in refusal("map.asc", "lines.csv")

# This map's first line is longer than a block of a pipe.
swapped = write_map(2, 10**6, [["23.45"] * 10**6] * 2)
assert "swapped" in refusal("map.asc") and "swapped" in refusal("-", piped=swapped)
