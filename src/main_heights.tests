// How the real main reads, fills and smooths a map's heights.
import csv
import math { pi }
import random
import server/scenarios { CommandResult, run_command }
import ./main { one_tree_map, with_tool }

// ## Reading

test "line breaks may otherwise fall anywhere" with scenarios {
  map = """
    ncols 6 nrows 4 xllcorner 0 yllcorner 0 cellsize 1
    20 22 24 22 20
    18 22 28 32
    28 22 18 20
    22 24 22 20 18 18 18 18 18 18 18
    """
  with_tool(one_tree_map, () => {
    report = run_command("map.asc")
    expect report.exit_code == 0 and run_command("-", input: map) == report
  })
}

test "a map from Windows may give a cell's center, and its own mark for missing data"
    with scenarios {
  map = """
    NCOLS 8
    NROWS 4
    XLLCENTER 101
    YLLCENTER 201
    CELLSIZE 2
    NODATA_VALUE 255
    20 24 20 1 1 12 14 12
    24 32 24 1 1 14 18 14
    20 24 20 1 1 12 14 12
    255 18 18 1 1 10 10 10
    """
  stdout = """
    Map of 8 by 4 cells of 2 m: 2 trees (1 tall), 1 gap

    tree       x       y  height m  crown m²  notes
       1  103.00  205.00     32.00     44.00  tall, edge
       2  113.00  205.00     18.00     48.00  edge

    gap       x       y  area m²  notes
      1  107.00  207.00    32.00  edge

    """
  with_tool(() => {
    expect run_command("- --smooth 0 --min-gap 4", input: "{map}\n".replace("\n", "\r\n"))
      == CommandResult { stdout }
  })
}

test "cells of -50 or lower have no data, and are no gap" with scenarios {
  map = """
    ncols 9
    nrows 5
    xllcorner 0
    yllcorner 0
    cellsize 1
    NODATA_value -3.4028234663852886e+38
    20 22 24 22 20 20 1 -49.99 1
    22 28 32 28 22 20 1 -3 1
    20 22 24 22 20 20 20 20 20
    -99 -99 -99 -50 -3.402823e+38 18 18 18 18
    -99 -99 -99 -32768 -99 18 18 18 18
    """
  stdout = """
    Map of 9 by 5 cells of 1 m: 2 trees (1 tall), 1 gap

    Line A, 5.0 m long: 2 trees (1 tall), 1 gap
    Warning: the map has no data for 9.00 m² near this line

    along m  offset m  tree     x     y  height m  crown m²  notes
        0.5     1.1 L     1  2.50  3.50     32.00     19.00  tall, edge
        5.0     0.5 L     2  7.50  2.50     20.00     10.00  edge

    along m  offset m  gap     x     y  area m²  notes
    4.5-5.0     1.1 L    1  7.50  4.50     6.00  edge

    """
  with_tool(map, lines: "line,x,y\nA,2,2.4\nA,7,2.4\n", () => {
    expect run_command("map.asc lines.csv --smooth 0 --distance 2 --min-gap 4")
      == CommandResult { stdout }
  })
}

// ## Specks

const speck_map = """
  ncols 7
  nrows 7
  xllcorner 0
  yllcorner 0
  cellsize 1
  NODATA_value -9999
  0 0 0 0 0 0 0
  0 20 22 24 22 20 0
  0 22 27 -9999 27 22 0
  0 24 29 32 29 24 0
  0 22 27 29 27 22 0
  0 20 22 24 22 20 0
  0 0 0 0 0 0 0
  """

test "a filled speck adds to its crown, and no longer marks it as edge" with scenarios {
  filled = """
    Map of 7 by 7 cells of 1 m: 1 tree (1 tall), 1 gap, 1 speck filled

    tree     x     y  height m  crown m²  notes
       1  3.50  3.50     32.00     25.00  tall

    gap     x     y  area m²  notes
      1  3.50  6.50    24.00  edge

    """
  unfilled = """
    Map of 7 by 7 cells of 1 m: 1 tree (1 tall), 1 gap

    tree     x     y  height m  crown m²  notes
       1  3.50  3.50     32.00     24.00  tall, edge

    gap     x     y  area m²  notes
      1  3.50  6.50    24.00  edge

    """
  with_tool(speck_map, () => {
    expect run_command("map.asc --fill-specks --smooth 0") == CommandResult { stdout: filled }
    expect run_command("map.asc --smooth 0") == CommandResult { stdout: unfilled }
  })
}

test "half a centimeter rounds up, and a speck can be a top" with scenarios {
  map = """
    ncols 5
    nrows 5
    xllcorner 0
    yllcorner 0
    cellsize 1
    NODATA_value -9999
    15 15 15 15 15
    15 20.01 20 20.01 15
    15 20 nan 20 15
    15 20.01 20 20.01 15
    15 15 15 15 15
    """
  stdout = """
    Map of 5 by 5 cells of 1 m: 1 tree (0 tall), 0 gaps, 1 speck filled

    tree     x     y  height m  crown m²  notes
       1  2.50  2.50     20.01     25.00  edge

    """
  with_tool(map, () => {
    expect run_command("map.asc --smooth 0 --fill-specks") == CommandResult { stdout }
  })
}

test "a line is only warned of the cells that weren't filled" with scenarios {
  map = """
    ncols 14
    nrows 6
    xllcorner 0
    yllcorner 0
    cellsize 1
    NODATA_value -9999
    20 20 20 -9999 20 20 20 20 20 20 20 20 20 20
    20 20 20 20 20 20 20 20 20 20 20 20 20 20
    20 -9999 -9999 -9999 20 -9999 -9999 20 20 -9999 -9999 -9999 -9999 20
    20 20 20 20 20 -9999 -9999 20 20 20 -9999 20 20 20
    20 20 20 20 20 20 20 20 20 20 20 20 20 20
    20 20 20 20 20 20 25 20 20 20 20 20 20 20
    """
  stdout = """
    Map of 14 by 6 cells of 1 m: 1 tree (0 tall), 0 gaps, 5 specks filled

    Line A, 10.0 m long: 1 tree (0 tall), 0 gaps
    Warning: the map has no data for 7.00 m² near this line

    along m  offset m  tree     x     y  height m  crown m²  notes
        4.5     1.9 R     1  6.50  0.50     25.00     76.00  edge

    """
  with_tool(map, lines: "line,x,y\nA,2,2.4\nA,12,2.4\n", () => {
    expect run_command("map.asc lines.csv --fill-specks --smooth 0 --distance 2 --window-base 20")
      == CommandResult { stdout }
  })
}

test "a nest on a filled speck has its tree, and CSV has the same columns" with scenarios {
  text = """
    Map of 7 by 7 cells of 1 m: 1 tree (0 tall), 1 gap, 1 speck filled

    Line A, 5.0 m long: 1 tree (0 tall), 1 gap

    along m  offset m  tree     x     y  height m  crown m²  notes
        2.5     0.0       1  3.50  3.50     28.94     21.00

    along m  offset m  gap     x     y  area m²  notes
    0.0-5.0     0.5 R    1  3.50  6.50    24.00  edge

    Nests: 1 (200.0 per km). Nest trees: 1 (0 tall)

    along m  offset m     x     y     place  tree  height m  crown m²  nest
        2.4     0.9 L  3.40  4.40  in crown     1     28.94     21.00  K1

    """
  rows = """
    line,along_m,along_end_m,offset_m,side,kind,id,x,y,height_m,area_m2,is_tall,is_at_edge,tree_id,place,nest_count,wkt
    A,2.50,,0.00,,tree,1,3.5,3.5,28.94,21.00,false,false,,,1,POINT (3.5 3.5)
    A,0.00,5.00,0.50,right,gap,1,3.5,6.5,,24.00,,true,,,,"POLYGON ((0 0, 7 0, 7 7, 0 7, 0 0), (6 1, 1 1, 1 6, 6 6, 6 1))"
    A,2.40,,0.90,left,nest,K1,3.4,4.4,28.94,21.00,false,false,1,in crown,,POINT (3.4 4.4)

    """
  with_tool(
    speck_map,
    lines: "line,x,y\nA,1,3.5\nA,6,3.5\n",
    nests: "nest,x,y\nK1,3.4,4.4\n",
    () => {
      expect run_command("map.asc lines.csv --fill-specks --distance 1 --nests nests.csv")
        == CommandResult { stdout: text }
      expect run_command(
        "--fill-specks map.asc lines.csv --distance 1 --nests nests.csv --format csv"
      ) == CommandResult { stdout: rows }
    },
  )
}

test "a cell on the rim isn't filled, and the count is still given" with scenarios {
  map = """
    ncols 3
    nrows 3
    xllcorner 0
    yllcorner 0
    cellsize 1
    NODATA_value -9999
    -9999 10 10
    10 12 10
    10 10 10
    """
  stdout = """
    Map of 3 by 3 cells of 1 m: 1 tree (0 tall), 0 gaps, 0 specks filled

    tree     x     y  height m  crown m²  notes
       1  1.50  1.50     12.00      8.00  edge

    """
  with_tool(map, () => {
    expect run_command("map.asc --fill-specks --smooth 0") == CommandResult { stdout }
  })
}

test "a large count of specks has commas" with scenarios {
  rows = ["9 ", "nan ", "9 "].map(word => word.repeat(1252)).join("")
  with_tool("ncols 1252 nrows 3 xllcorner 0 yllcorner 0 cellsize 1\n{rows}", () => {
    expect run_command("map.asc --fill-specks").stdout
      .lines()[0]
      .ends_with(" 0 gaps, 1,250 specks filled")
  })
}

test "a filled speck in a clearing is still no part of the gap" with scenarios {
  map = """
    ncols 5 nrows 5 xllcorner 0 yllcorner 0 cellsize 1
    20 20  20 20 20
    20  1   1  1 20
    20  1 nan  1 20
    20  1   1  1 20
    20 20  20 20 20
    """
  with_tool(map, nests: "nest,x,y\na,2.5,2.5\n", () => {
    command = "map.asc --fill-specks --min-gap 8 --nests nests.csv --nest-reach 0 --format csv"
    expect run_command(command).stdout.lines().last_items(2) == [
      `,,,,,gap,1,2.5,3.5,,8.00,,true,,,,"POLYGON ((1 1, 4 1, 4 4, 1 4, 1 1), (3 2, 2 2, 2 3, 3 3, 3 2))"`,
      ",,,,,nest,a,2.5,2.5,,,,,,no crown,,POINT (2.5 2.5)",
    ]
  })
}

test "a speck in a clearing isn't smoothed into a tree" with scenarios {
  map = """
    ncols 7
    nrows 7
    xllcorner 0
    yllcorner 0
    cellsize 1
    38 39 40 41 40 39 38
    37 38 39 40 39 38 37
    36 37 0 0 0 37 36
    35 36 0 -9999 0 36 35
    34 35 0 0 0 35 34
    33 34 35 36 35 34 33
    32 33 34 35 34 33 32
    """
  stdout = """
    Map of 7 by 7 cells of 1 m: 2 trees (2 tall), 1 gap, 1 speck filled

    tree     x     y  height m  crown m²  notes
       1  0.50  6.50     37.48     17.00  tall, edge
       2  6.50  6.50     37.48     14.00  tall, edge

    gap     x     y  area m²  notes
      1  3.50  4.50     8.00  edge

    """
  with_tool(map, () => {
    expect run_command("map.asc --fill-specks --min-gap 8 --smooth 3") == CommandResult { stdout }
  })
}

test "a block of -99 is no gap, and a lone one is a speck" with scenarios {
  header = "ncols 4 nrows 5 xllcorner 0 yllcorner 0 cellsize 1\n"
  with_tool(speck_map, () => {
    expect run_command("-", input: header + "-99 -99 -99 -99\n".repeat(5)).stdout
      == "Map of 4 by 5 cells of 1 m: 0 trees (0 tall), 0 gaps\n"
    expect run_command("- --fill-specks", input: speck_map.replace("27 -9999", "27 -99"))
      == run_command("map.asc --fill-specks")
  })
}

// ## Smoothing

const rough_map = """
  ncols 13
  nrows 11
  xllcorner 0
  yllcorner 0
  cellsize 0.1
  27.59 28.37 27.99 28.92 29.58 29.29 30.25 28.25 28.89 28.08 27.73 27.85 27.74
  28.26 28.77 30.51 29.69 27.92 29.48 28.86 28.91 30.24 28.82 27.16 28.61 27.69
  27.26 27.90 28.50 29.26 29.14 29.66 31.11 28.96 28.83 29.08 29.88 28.08 29.35
  27.35 28.01 29.16 28.79 29.19 30.16 30.42 29.89 29.46 30.56 29.52 28.65 29.37
  27.80 29.09 29.85 29.59 29.34 30.20 29.53 29.44 28.98 30.64 28.88 29.88 28.82
  28.35 29.53 29.58 29.75 28.74 30.02 30.72 30.35 30.64 30.83 29.69 30.58 27.35
  28.33 26.94 29.98 29.68 31.15 29.63 28.34 30.94 28.73 28.59 29.18 29.46 28.11
  28.55 27.34 30.58 29.43 29.78 30.27 29.98 29.96 28.94 29.39 29.55 29.67 28.30
  28.27 28.91 29.46 29.45 29.28 29.19 30.54 29.84 29.50 32.06 29.71 29.32 28.32
  27.11 29.27 28.65 29.04 30.02 30.13 29.55 29.33 30.88 29.46 27.90 28.96 28.04
  27.59 28.55 28.55 30.24 29.00 29.16 29.93 28.51 29.65 28.59 29.31 27.32 27.90
  """

test "a fine map is smoothed more, unless the passes are given" with scenarios {
  five_passes = """
    Map of 13 by 11 cells of 0.1 m: 1 tree (0 tall), 0 gaps

    tree     x     y  height m  crown m²  notes
       1  0.65  0.55     29.82      1.43  edge

    """
  one_pass = """
    Map of 13 by 11 cells of 0.1 m: 1 tree (1 tall), 0 gaps

    tree     x     y  height m  crown m²  notes
       1  0.95  0.25     30.10      0.68  tall, edge

    """
  two_passes = """
    Map of 13 by 11 cells of 0.2 m: 1 tree (0 tall), 0 gaps

    tree     x     y  height m  crown m²  notes
       1  1.30  1.30     29.93      5.64  edge

    """
  with_tool(rough_map, () => {
    expect run_command("map.asc") == CommandResult { stdout: five_passes }
    expect run_command("map.asc --smooth 1") == CommandResult { stdout: one_pass }
    expect run_command("-", input: rough_map.replace("cellsize 0.1", "cellsize 0.2"))
      == CommandResult { stdout: two_passes }
  })
}

type CellCentimeters = Int where 4 <= it <= 100

test "a rough tree keeps its crown in cells of any size" (size: CellCentimeters, seed: u32)
    with scenarios {
  // It's a dome like the demo forest's, 8 m wide, on open ground.
  (cell, side, radius) = (F64(size) / 100.0, 800.ceil_div(size), 4.0)
  var rng = random.new(seed)
  var map = "ncols {side} nrows {side} xllcorner 0 yllcorner 0 cellsize {cell}\n"
  for n in 0..side * side {
    (x, y) = ((F64(n % side) + 0.5) * cell, (F64(n / side) + 0.5) * cell)
    out = (x - radius).hypot(y - radius) / radius
    height = if out <= 1.0 { 40.0 - 12.0 * out * out } else { 1.0 }
    map.add("{(height + 0.5 * rng.normal()).to_fixed(2)} ")
  }

  with_tool(map, () => {
    trees =
      csv.rows(run_command("map.asc --format csv").stdout, ',').filter(row => row[5] == "tree")
    area = trees.sum(row => row[10].to_float() else panic("an area is a number"))
    expect area >= 0.8 * pi * radius * radius
  })
}

test "the default passes are the whole cells in half a meter, from 1 to 50" with scenarios {
  (cell_size, passes) = each(
    ("30", 1),
    ("1", 1),
    ("0.5", 1),
    ("0.3", 1),
    ("0.2500006", 1),
    ("0.2500004", 2),
    ("0.25", 2),
    ("0.166667", 2),  // Three of these are a whole micrometer too long.
    ("0.1666667", 3),
    ("0.1000003", 4),
    ("0.10000000149011612", 5),
    ("0.1", 5),
    ("0.09999999", 5),
    ("0.03", 16),
    ("0.0101", 49),
    ("0.01", 50),
    ("0.001", 50),
  )

  // Each pass lowers this map's peak.
  heights = "5 ".repeat(220) + "320" + " 5".repeat(220)
  map = "ncols 21 nrows 21 xllcorner 0 yllcorner 0 cellsize {cell_size}\n{heights}"
  with_tool(map, () => {
    report = run_command("map.asc")
    for given in passes - 1..=passes + 1 {
      expect (run_command("map.asc --smooth {given}") == report) == (given == passes)
    }
  })
}

test "three cells that are a whole micrometer too long don't fit in half a meter" with scenarios {
  map = """
    ncols 5
    nrows 5
    xllcorner 0
    yllcorner 0
    cellsize 0.166667
    20 20 20 20 20
    20 20 20 20 20
    20 20 36 20 20
    20 20 20 20 20
    20 20 20 20 20
    """
  stdout = """
    Map of 5 by 5 cells of 0.166667 m: 1 tree (0 tall), 0 gaps

    tree     x     y  height m  crown m²  notes
       1  0.42  0.42     22.25      0.69  edge

    """
  with_tool(map, () => { expect run_command("map.asc") == CommandResult { stdout } })
}
