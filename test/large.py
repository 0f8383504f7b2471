#!/usr/bin/env python3
"""Runs a map of 25 square kilometers, which crosses many blocks of input and many tiles."""
import collections
import csv
import os
import subprocess

PLOT, PLOTS = 25, 200  # The map is 200 by 200 plots, each with one tree and one gap.
SIDE = PLOT * PLOTS


def height(x, y):
    if 1 <= x < 5 and 1 <= y < 5:
        return 0.5
    return 40.25 - max(abs(x - 12), abs(y - 12)) if 6 <= min(x, y) and max(x, y) <= 18 else -9999


with open("map.asc", "w") as file:
    file.write(f"ncols {SIDE}\nnrows {SIDE}\nxllcorner 0\nyllcorner 0\ncellsize 1\n")
    rows = ("".join(f"{height(x, y)} " for x in range(PLOT)) * PLOTS + "\n" for y in range(PLOT))
    file.writelines(["".join(rows)] * PLOTS)

with open("lines.csv", "w") as file:
    file.write("line,x,y\n" + "".join(f"A,{x},{12.5 + 50 * PLOT}\n" for x in range(SIDE + 1)))


def count_rows(*arguments):
    command = [os.environ["PROGRAM"], "map.asc", *arguments, "--format", "csv", "--smooth", "0"]
    output = subprocess.run(command, capture_output=True, text=True, check=True, timeout=120).stdout
    rows = csv.DictReader(output.splitlines())
    return collections.Counter((row["kind"], row["height_m"], row["area_m2"]) for row in rows)


TREE, GAP = ("tree", "40.25", "169.00"), ("gap", "", "16.00")
assert count_rows() == {TREE: PLOTS**2, GAP: PLOTS**2}
assert count_rows("lines.csv", "--distance", "25") == {TREE: 3 * PLOTS, GAP: 2 * PLOTS}
