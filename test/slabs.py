#!/usr/bin/env python3
"""Checks that a file, which is scanned in slabs, gives what the same map does whole from a pipe."""
import random

from tool import report, write_map

COLUMNS, ROWS = 4000, 2400  # This is two slabs, of up to 2,112 rows.


def rough_rows(word):
    """Returns rows of domes and gaps, in a pattern whose size doesn't divide a slab's."""
    rng = random.Random(1)

    def height(x, y):
        if x < 7 and y % 53 < 9:
            return 1 + rng.random()
        return 30 - ((x % 13 - 6) ** 2 + (y % 11 - 5) ** 2) / 6 + rng.gauss(0, 0.5)

    pattern = [[word(height(x, y)) for x in range(200)] for y in range(317)]
    return [pattern[y % 317] * (COLUMNS // 200) for y in range(ROWS)]


def same_report(rows, *options):
    """Returns the report, which has to be the same from a file and from a pipe."""
    text = write_map(COLUMNS, ROWS, rows)
    from_file = report("map.asc", *options)
    assert from_file == report("-", *options, piped=text), options
    return from_file


with open("lines.csv", "w") as file:
    file.write("line,x,y\n" + "".join(f"A,{n * 7 + n % 3},{n * 4}\n" for n in range(600)))

with open("nests.csv", "w") as file:
    file.write("nest,x,y\nfoot,101.5,0.5\n")
    file.writelines(f"{n},{n * 37 % COLUMNS}.25,{n / 2}\n" for n in range(2 * ROWS))

rows = rough_rows(lambda height: f"{height:.2f}")
assert same_report(rows, "--format", "csv").count("POLYGON") > 900
assert "Line A" in same_report(rows, "lines.csv")
assert "near crown" in same_report(rows, "lines.csv", "--nests", "nests.csv", "--nest-reach", "100")

# A ridge that falls from north to south is one crown. It's longer than the rows that are kept, so
# the file has to be read again.
for y, row in enumerate(rows):
    row[100:103] = ["0", f"{90 - y / 100:.2f}", "0"]
assert f",90.00,{ROWS}.00,true,true," in same_report(rows, "--format", "csv", "--smooth", "0")

# So it does for a nest at the ridge's foot, though no line is near its top.
found = same_report(rows, "lines.csv", "--nests", "nests.csv", "--format", "csv", "--smooth", "0")
assert f",foot,101.5,0.5,90.00,{ROWS}.00,true,true," in found

# The second reading uses the blocks near the lines that the first one listed.
with open("lines.csv", "a") as file:
    file.write(f"B,101,{ROWS}\nB,{COLUMNS},0\n")
assert f",90.00,{ROWS}.00,true,true," in same_report(rows, "lines.csv", "--format", "csv", "--smooth", "0")
