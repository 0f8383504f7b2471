#!/usr/bin/env python3
"""Compares the built program's crowns and nests with a plain flood of the map, across real tiles."""
import heapq
import random

from tool import csv_rows, words_in_meters, write_map

COLUMNS, ROWS = 640, 560  # This is four tiles.
REACH = 4
NEIGHBORS = [(dx, dy) for dy in (-1, 0, 1) for dx in (-1, 0, 1) if dx or dy]


def make_map(rng, step):
    """Returns centimeters by (column, row), without the missing cells. A large step makes ties."""
    heights = {(x, y): 400 for y in range(ROWS) for x in range(COLUMNS)}

    # A few crowns are far wider than a plot's margin.
    for radius in [70] * 6 + [rng.randrange(4, 12) for _ in range(2500)]:
        a, b, top = rng.randrange(COLUMNS), rng.randrange(ROWS), 50 * radius + rng.randrange(2000, 3000)
        for y in range(max(b - radius, 0), min(b + radius, ROWS)):
            for x in range(max(a - radius, 0), min(a + radius, COLUMNS)):
                dome = top - top * ((x - a) ** 2 + (y - b) ** 2) // radius**2
                heights[x, y] = max(heights[x, y], dome)
    return {
        cell: (height + rng.randrange(30)) // step * step
        for cell, height in heights.items()
        if rng.random() > 0.001
    }


def plain_crowns(heights, tops, floor_percent):
    """Returns each top's area and whether it's at an edge, and then each cell's one owner."""
    owners = {top: top for top in tops}
    waiting = [(-heights[top], turn, top) for turn, top in enumerate(tops)]
    heapq.heapify(waiting)
    areas, at_edge = dict.fromkeys(tops, 0), set()
    while waiting:
        x, y = heapq.heappop(waiting)[2]
        top = owners[x, y]
        areas[top] += 1
        for cell in ((x + dx, y + dy) for dx, dy in NEIGHBORS):
            height = heights.get(cell)
            if height is None:
                at_edge.add(top)
            elif cell not in owners and 500 <= height <= heights[x, y]:
                if 100 * height >= floor_percent * heights[top]:
                    heapq.heappush(waiting, (-height, len(owners), cell))
                    owners[cell] = top
    return {top: (areas[top], top in at_edge) for top in tops}, owners


def plain_nest(heights, owners, x, y):
    """Returns the place and the top of a nest that's x and y quarter cells from the north-west."""
    cell = x // 4, y // 4
    if cell not in heights:
        return "no data" if 0 <= cell[0] < COLUMNS and 0 <= cell[1] < ROWS else "off map", None
    if cell in owners:
        return "in crown", owners[cell]

    # Tops are numbered by row, and then by column.
    steps = range(-REACH - 1, REACH + 2)
    around = ((cell[0] + dx, cell[1] + dy) for dx in steps for dy in steps)
    near = [
        ((4 * a + 2 - x) ** 2 + (4 * b + 2 - y) ** 2, owners[a, b][::-1])
        for a, b in around
        if (a, b) in owners
    ]
    if near and min(near)[0] <= (4 * REACH) ** 2:
        return "near crown", min(near)[1][::-1]
    return "in gap" if heights[cell] < 500 else "no crown", None


def program_rows(floor_percent, *arguments):
    return csv_rows("map.asc", *arguments, "--smooth", "0", "--crown-floor", str(floor_percent))


def program_crowns(floor_percent, *arguments):
    crowns = {}
    for row in program_rows(floor_percent, *arguments):
        if row["kind"] == "tree":
            top = int(float(row["x"])), ROWS - 1 - int(float(row["y"]))
            crowns[top] = float(row["area_m2"]), row["is_at_edge"] == "true"
    return crowns


with open("lines.csv", "w") as file:
    file.write(f"line,x,y\nA,0,0\nA,{COLUMNS},{ROWS}\nB,0,{ROWS // 2}\nB,{COLUMNS},{ROWS // 2}\n")

rng = random.Random(2)
nests = [(rng.randint(-9, 4 * COLUMNS + 9), rng.randint(-9, 4 * ROWS + 9)) for _ in range(3000)]
with open("nests.csv", "w") as file:
    file.write("nest,x,y\n")
    file.writelines(f"{name},{x / 4},{ROWS - y / 4}\n" for name, (x, y) in enumerate(nests))

rng = random.Random(1)
for step, floor_percent in ((1, 50), (20, 10), (300, 50)):
    heights = make_map(rng, step)
    write_map(COLUMNS, ROWS, words_in_meters(COLUMNS, ROWS, heights))

    found = program_crowns(floor_percent)
    expected, owners = plain_crowns(heights, list(found), floor_percent)
    wrong = [(top, found[top], expected[top]) for top in found if found[top] != expected[top]]
    assert len(found) > 1000 and not wrong, (step, len(found), wrong[:5])

    # With lines, only the ground around the trees near them is grown.
    near = program_crowns(floor_percent, "lines.csv", "--distance", "6")
    assert len(near) > 20 and near.items() <= expected.items(), (step, len(near))

    # Most nests' trees are far from the lines. With no smallest gap, all open ground is in one.
    options = ["lines.csv", "--distance", "6", "--min-gap", "0"]
    rows = program_rows(floor_percent, *options, "--nests", "nests.csv", "--nest-reach", str(REACH))
    nest_rows = [row for row in rows if row["kind"] == "nest"]
    assert sorted(int(row["id"]) for row in nest_rows) == list(range(len(nests)))
    assert len({row["place"] for row in nest_rows}) >= 5, step

    numbers = {top: number for number, top in enumerate(found, 1)}
    for row in nest_rows:
        place, top = plain_nest(heights, owners, *nests[int(row["id"])])
        assert (row["place"], row["tree_id"]) == (place, str(numbers.get(top, ""))), (step, row)
        if top:
            assert round(100 * float(row["height_m"])) == heights[top], (step, row)
            assert (float(row["area_m2"]), row["is_at_edge"] == "true") == expected[top], (step, row)

    # The other rows are as they were without nests.
    plain_rows = program_rows(floor_percent, *options)
    others = [{name: row[name] for name in plain_rows[0]} for row in rows if row["kind"] != "nest"]
    assert others == plain_rows, step
