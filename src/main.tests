// These tests run the real main on a simulated machine. Those about heights, nests and refusals are
// in the other main_*.tests files.
import server/scenarios { CommandResult, run_command }

pub const small_map = """
  ncols 10
  nrows 6
  xllcorner 1000
  yllcorner 2000
  cellsize 2
  8  8  8  8 8 8 8  8  8   8
  8 30 35 30 8 0 0  8  8   8
  8 35 40 35 8 0 1  8 20   8
  8 30 35 30 8 8 8 15 20  15
  8  8  8  8 8 8 8  8 15   8
  8  8  8  8 8 8 8  8  8 nan
  """

pub const small_lines = "line,x,y\nA,1004,2006\nA,1016,2006\nB,1019,2000\nB,1019,2010\n"

pub const one_tree_map = """
  ncols 6
  nrows 4
  xllcorner 0
  yllcorner 0
  cellsize 1
  20 22 24 22 20 18
  22 28 32 28 22 18
  20 22 24 22 20 18
  18 18 18 18 18 18
  """

pub const two_tree_map = """
  ncols 8
  nrows 4
  xllcorner 0
  yllcorner 0
  cellsize 1
  20 24 20 1 1 12 14 12
  24 32 24 1 1 14 18 14
  20 24 20 1 1 12 14 12
  18 18 18 1 1 10 10 10
  """

// Runs the scene on a machine that has these texts as map.asc, lines.csv and nests.csv.
pub fn with_tool(map: Str = small_map, lines: Str = small_lines, nests: Str = "", scene: fn()) {
  files = [("map.asc", map), ("lines.csv", lines), ("nests.csv", nests)]
  scenarios.run(main, autostart: false, files: files.map(x => (x.0, x.1.bytes)), scene)
}

// ## The text report

test "each line has its trees, its gaps and any warnings" with scenarios {
  stdout = """
    Map of 10 by 6 cells of 2 m: 2 trees (1 tall), 1 gap

    Line A, 12.0 m long: 2 trees (1 tall), 1 gap

    along m  offset m  tree        x        y  height m  crown m²  notes
        1.0     1.0 L     1  1005.00  2007.00     35.00     36.00  tall
       12.0     1.4 R     2  1017.00  2005.00     15.13     96.00  edge

    along m  offset m  gap        x        y  area m²  notes
    7.0-9.0     1.0 L    1  1011.00  2009.00    16.00

    Line B, 10.0 m long: 1 tree (0 tall), 0 gaps
    Warning: the strip along this line isn't all on the map
    Warning: the map has no data for 4.00 m² near this line

    along m  offset m  tree        x        y  height m  crown m²  notes
        5.0     2.0 L     2  1017.00  2005.00     15.13     96.00  edge

    """
  with_tool(() => {
    expect run_command("map.asc lines.csv --distance 3") == CommandResult { stdout }
    expect run_command("- lines.csv --distance 3", input: small_map) == CommandResult { stdout }
  })
}

test "without lines, the whole map is listed" with scenarios {
  stdout = """
    Map of 10 by 6 cells of 2 m: 2 trees (1 tall), 1 gap

    tree        x        y  height m  crown m²  notes
       1  1005.00  2007.00     40.00     36.00  tall
       2  1017.00  2007.00     20.00     20.00  edge

    gap        x        y  area m²  notes
      1  1011.00  2009.00    16.00

    """
  with_tool(() => {
    expect run_command("map.asc --smooth 0 --window-base 6").stdout == stdout
  })
}

test "a line may be walked out and back, or repeat in part" with scenarios {
  lines = "line,x,y\nBack,1,2\nBack,5,2\nBack,1,2\nPart,1,2\nPart,5,2\nPart,1,2\nPart,5,2\nPart,5,3"
  stdout = """
    Map of 6 by 4 cells of 1 m: 1 tree (1 tall), 0 gaps

    Line Back, 8.0 m long: 1 tree (1 tall), 0 gaps

    along m  offset m  tree     x     y  height m  crown m²  notes
        1.5     0.5 L     1  2.50  2.50     32.00     24.00  tall, edge

    Line Part, 13.0 m long: 1 tree (1 tall), 0 gaps

    along m  offset m  tree     x     y  height m  crown m²  notes
        1.5     0.5 L     1  2.50  2.50     32.00     24.00  tall, edge

    """
  with_tool(one_tree_map, lines: lines, () => {
    expect run_command("map.asc lines.csv --smooth 0 --distance 1") == CommandResult { stdout }
  })
}

test "a line with a bend may come from a spreadsheet" with scenarios {
  lines = "\u{feff}Y, X ,Line,note\r\n0,2,Bend,start\r\n0,2,Bend,rest\r\n,,,\r\n2,5,Bend,\r\n4,3,Bend ,end\r\n"
  stdout = """
    Map of 8 by 4 cells of 1 m: 2 trees (1 tall), 1 gap

    Line Bend, 6.4 m long: 2 trees (1 tall), 1 gap
    Warning: the strip along this line isn't all on the map

    along m  offset m  tree     x     y  height m  crown m²  notes
        3.6     1.6 R     2  6.50  2.50     18.00     12.00  edge
        6.4     2.1 L     1  1.50  2.50     32.00     12.00  tall, edge

    along m  offset m  gap     x     y  area m²  notes
    1.5-5.7     0.0      1  3.50  3.50     8.00  edge

    """
  with_tool(two_tree_map, lines: lines, () => {
    expect run_command("map.asc lines.csv --smooth 0 --distance 3 --min-gap 4")
      == CommandResult { stdout }
  })
}

test "each option has its effect" with scenarios {
  with_tool(() => {
    for (options, expected) in [
      ("--tall 35", "2 trees (1 tall)"),
      ("--tall 35.01", "2 trees (0 tall)"),
      ("--min-gap 16", "1 gap\n"),
      ("--min-gap 17", "0 gaps\n"),
      ("--canopy-height 16", "1 tree (1 tall)"),
      ("--window-base 12", "1 tree (1 tall)"),
      ("--window-slope 100", "1 tree (1 tall)"),
      ("--crown-floor 100", "35.00      4.00"),
    ] {
      expect run_command("map.asc {options}").stdout.contains(expected)
    }
  })
}

// ## CSV

test "CSV has the outlines, and its warnings go to standard error" with scenarios {
  stdout = """
    line,along_m,along_end_m,offset_m,side,kind,id,x,y,height_m,area_m2,is_tall,is_at_edge,wkt
    A,1.00,,1.00,left,tree,1,1005,2007,35.00,36.00,true,false,POINT (1005 2007)
    A,12.00,,1.41,right,tree,2,1017,2005,15.13,96.00,false,true,POINT (1017 2005)
    A,7.00,9.00,1.00,left,gap,1,1011,2009,,16.00,,false,"POLYGON ((1010 2006, 1014 2006, 1014 2010, 1010 2010, 1010 2006))"
    B,5.00,,2.00,left,tree,2,1017,2005,15.13,96.00,false,true,POINT (1017 2005)

    """
  stderr = """
    treetops: warning: line B: the strip along this line isn't all on the map
    treetops: warning: line B: the map has no data for 4.00 m² near this line

    """
  with_tool(() => {
    expect run_command("map.asc lines.csv --distance 3 --format csv")
      == CommandResult { stdout, stderr }
    expect run_command("map.asc --format csv").stdout.lines()[1]
      == ",,,,,tree,1,1005,2007,35.00,36.00,true,false,POINT (1005 2007)"
  })
}

test "a gap that's near two lines has its outline in both rows" with scenarios {
  with_tool(() => {
    expect run_command("map.asc lines.csv --format csv").stdout.count("POLYGON ((1010 2006, ") == 2
  })
}

test "a line's name can't run as a formula, or control the terminal" with scenarios {
  with_tool(() => {
    scenarios.write_file("odd.csv", small_lines.replace("A", "=A\u{1b}"))
    expect run_command("map.asc odd.csv --format csv").stdout.contains("'=A")
    expect not run_command("map.asc odd.csv").stdout.has(0x1b)
  })
}
