"""Prints a made-up rainforest as an Esri ASCII grid.

usage: python3 make_forest.py [COLUMNS ROWS CELL_SIZE]
"""
import math
import random
import sys

WEST, SOUTH = 588000, 547000  # These are in UTM zone 50N, in Sabah.


def make_heights(columns, rows, cell_size, seed=1):
    """Returns rows of heights in meters: rough domes over an understory, with some fallen trees."""
    rng = random.Random(seed)
    heights = [[12.0] * columns for _ in range(rows)]
    hectares = columns * rows * cell_size**2 / 10_000

    def disc(radius):
        """Yields the cells of a disc in a random place, and how far out each is, from 0 to 1."""
        x, y, reach = rng.random() * columns, rng.random() * rows, radius / cell_size
        for row in range(max(int(y - reach), 0), min(int(y + reach) + 1, rows)):
            for column in range(max(int(x - reach), 0), min(int(x + reach) + 1, columns)):
                share = math.hypot(column + 0.5 - x, row + 0.5 - y) / reach
                if share <= 1:
                    yield column, row, share

    for _ in range(round(160 * hectares)):
        top = 40 + 25 * rng.random() if rng.random() < 0.04 else 16 + 18 * rng.random()
        for column, row, share in disc(1 + 0.17 * top):
            heights[row][column] = max(heights[row][column], top * (1 - 0.3 * share**2))

    for _ in range(round(3 * hectares)):
        for column, row, share in disc(3 + 6 * rng.random()):
            if heights[row][column] < 20 + 40 * (1 - share):
                heights[row][column] = 1.0

    return [[max(height + rng.gauss(0, 0.5), 0) for height in row] for row in heights]


def header(columns, rows, cell_size):
    return (
        f"ncols {columns}\nnrows {rows}\nxllcorner {WEST}\nyllcorner {SOUTH}\n"
        f"cellsize {cell_size}\nNODATA_value -9999\n"
    )


def row_text(row):
    return " ".join(f"{height:.2f}" for height in row)


if __name__ == "__main__":
    columns, rows, cell_size = sys.argv[1:] or (300, 200, 1)
    size = (int(columns), int(rows), float(cell_size))
    print(header(*size) + "\n".join(row_text(row) for row in make_heights(*size)))
