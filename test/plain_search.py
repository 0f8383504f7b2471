#!/usr/bin/env python3
"""Compares the built program's tops with a plain search, which checks the real vector code."""
import random
from fractions import Fraction

from tool import csv_rows, map_text, words_in_meters

NEIGHBORS = [(dx, dy) for dy in (-1, 0, 1) for dx in (-1, 0, 1) if dx or dy]


def make_map(rng, columns, rows, step):
    """Returns centimeters by (column, row), without the missing cells. A large step makes ties."""
    domes = [(rng.randrange(columns), rng.randrange(rows), rng.randrange(6000)) for _ in range(25)]
    heights = {}
    for y in range(rows):
        for x in range(columns):
            height = max(top - 25 * ((x - a) ** 2 + (y - b) ** 2) for a, b, top in domes)
            if rng.random() > 0.02:
                heights[x, y] = (max(height, 300) + rng.randrange(400)) // step * step
    return heights


def smoothed(heights):
    def mean(x, y, own):
        near = sum((1 if dx and dy else 2) * heights.get((x + dx, y + dy), own) for dx, dy in NEIGHBORS)
        return (4 * own + near + 8) // 16

    return {(x, y): mean(x, y, own) for (x, y), own in heights.items()}


def is_peak(heights, x, y, cell_size):
    own = heights[x, y]
    radius = (1 + Fraction(own, 1000)) / cell_size
    reach = max(int(radius * radius), 2)
    span = range(-int(radius) - 1, int(radius) + 2)
    return own >= 500 and not any(
        dx * dx + dy * dy <= reach and heights.get((x + dx, y + dy), 0) > own
        for dy in span
        for dx in span
    )


def plain_tops(heights, cell_size):
    peaks = {cell for cell in heights if is_peak(heights, *cell, cell_size)}
    tops = []
    while peaks:
        flat = [peaks.pop()]
        rivals = flat[:]
        for x, y in flat:
            for cell in ((x + dx, y + dy) for dx, dy in NEIGHBORS):
                if heights.get(cell) == heights[x, y] and cell not in flat:
                    flat.append(cell)
        rivals += peaks.intersection(flat)
        peaks.difference_update(flat)
        _, y, x = min((sum((x - a) ** 2 + (y - b) ** 2 for a, b in flat), y, x) for x, y in rivals)
        tops.append((y, x, heights[x, y]))
    return sorted(tops)


def program_tops(heights, columns, rows, cell_size, passes):
    text = map_text(columns, rows, words_in_meters(columns, rows, heights), cell_size)

    # With no gap large enough to count, the whole map is smoothed.
    options = ["--smooth", str(passes), "--min-gap", "1000000"]
    return [
        (
            rows - 1 - int(float(row["y"]) / cell_size),
            int(float(row["x"]) / cell_size),
            round(float(row["height_m"]) * 100),
        )
        for row in csv_rows("-", *options, piped=text)
    ]


rng = random.Random(1)
for cell_size in ("0.25", "0.3", "1", "5"):
    for step, passes in ((1, 0), (1, 1), (200, 0), (200, 1)):
        columns, rows = rng.randrange(60, 140), rng.randrange(20, 50)
        heights = make_map(rng, columns, rows, step)
        expected = plain_tops(smoothed(heights) if passes else heights, Fraction(cell_size))
        found = program_tops(heights, columns, rows, float(cell_size), passes)
        assert expected and found == expected, (cell_size, step, passes, set(found) ^ set(expected))
