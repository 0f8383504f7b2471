// These tests run the real main on a simulated machine.
import csv
import math { pi }
import random
import sim
import tasks
import server/scenarios { CommandResult, run_command }

const small_map = """
  ncols 10
  nrows 6
  xllcorner 1000
  yllcorner 2000
  cellsize 2
  8  8  8  8 8 8 8  8  8   8
  8 30 35 30 8 0 0  8  8   8
  8 35 40 35 8 0 1  8 20   8
  8 30 35 30 8 8 8 15 20  15
  8  8  8  8 8 8 8  8 15   8
  8  8  8  8 8 8 8  8  8 nan
  """

const small_lines = "line,x,y\nA,1004,2006\nA,1016,2006\nB,1019,2000\nB,1019,2010\n"

// Runs the scene on a machine that has these texts as map.asc, lines.csv and nests.csv.
fn with_tool(map: Str = small_map, lines: Str = small_lines, nests: Str = "", scene: fn()) {
  files = [("map.asc", map), ("lines.csv", lines), ("nests.csv", nests)]
  scenarios.run(main, autostart: false, files: files.map(x => (x.0, x.1.bytes)), scene)
}

test "each line has its trees, its gaps and any warnings" with scenarios {
  stdout = """
    Map of 10 by 6 cells of 2 m: 2 trees (1 tall), 1 gap

    Line A, 12.0 m long: 2 trees (1 tall), 1 gap

    along m  offset m  tree        x        y  height m  crown m²  notes
        1.0     1.0 L     1  1005.00  2007.00     35.00     36.00  tall
       12.0     1.4 R     2  1017.00  2005.00     15.13     96.00  edge

    along m  offset m  gap        x        y  area m²  notes
    7.0-9.0     1.0 L    1  1011.00  2009.00    16.00

    Line B, 10.0 m long: 1 tree (0 tall), 0 gaps
    Warning: the strip along this line isn't all on the map
    Warning: the map has no data for 4.00 m² near this line

    along m  offset m  tree        x        y  height m  crown m²  notes
        5.0     2.0 L     2  1017.00  2005.00     15.13     96.00  edge

    """
  with_tool(() => {
    expect run_command("map.asc lines.csv --distance 3") == CommandResult { stdout }
    expect run_command("- lines.csv --distance 3", input: small_map) == CommandResult { stdout }
  })
}

test "without lines, the whole map is listed" with scenarios {
  stdout = """
    Map of 10 by 6 cells of 2 m: 2 trees (1 tall), 1 gap

    tree        x        y  height m  crown m²  notes
       1  1005.00  2007.00     40.00     36.00  tall
       2  1017.00  2007.00     20.00     20.00  edge

    gap        x        y  area m²  notes
      1  1011.00  2009.00    16.00

    """
  with_tool(() => {
    expect run_command("map.asc --smooth 0 --window-base 6").stdout == stdout
  })
}

test "CSV has the outlines, and its warnings go to standard error" with scenarios {
  stdout = """
    line,along_m,along_end_m,offset_m,side,kind,id,x,y,height_m,area_m2,is_tall,is_at_edge,wkt
    A,1.00,,1.00,left,tree,1,1005,2007,35.00,36.00,true,false,POINT (1005 2007)
    A,12.00,,1.41,right,tree,2,1017,2005,15.13,96.00,false,true,POINT (1017 2005)
    A,7.00,9.00,1.00,left,gap,1,1011,2009,,16.00,,false,"POLYGON ((1010 2006, 1014 2006, 1014 2010, 1010 2010, 1010 2006))"
    B,5.00,,2.00,left,tree,2,1017,2005,15.13,96.00,false,true,POINT (1017 2005)

    """
  stderr = """
    treetops: warning: line B: the strip along this line isn't all on the map
    treetops: warning: line B: the map has no data for 4.00 m² near this line

    """
  with_tool(() => {
    expect run_command("map.asc lines.csv --distance 3 --format csv")
      == CommandResult { stdout, stderr }
    expect run_command("map.asc --format csv").stdout.lines()[1]
      == ",,,,,tree,1,1005,2007,35.00,36.00,true,false,POINT (1005 2007)"
  })
}

test "a gap that's near two lines has its outline in both rows" with scenarios {
  with_tool(() => {
    expect run_command("map.asc lines.csv --format csv").stdout.count("POLYGON ((1010 2006, ") == 2
  })
}

test "a line's name can't run as a formula, or control the terminal" with scenarios {
  with_tool(() => {
    scenarios.write_file("odd.csv", small_lines.replace("A", "=A\u{1b}"))
    expect run_command("map.asc odd.csv --format csv").stdout.contains("'=A")
    expect not run_command("map.asc odd.csv").stdout.has(0x1b)
  })
}

test "each option has its effect" with scenarios {
  with_tool(() => {
    for (options, expected) in [
      ("--tall 35", "2 trees (1 tall)"),
      ("--tall 35.01", "2 trees (0 tall)"),
      ("--min-gap 16", "1 gap\n"),
      ("--min-gap 17", "0 gaps\n"),
      ("--canopy-height 16", "1 tree (1 tall)"),
      ("--window-base 12", "1 tree (1 tall)"),
      ("--window-slope 100", "1 tree (1 tall)"),
      ("--crown-floor 100", "35.00      4.00"),
    ] {
      expect run_command("map.asc {options}").stdout.contains(expected)
    }
  })
}

test "a damaged file exits with 1" with scenarios {
  with_tool(() => {
    expect run_command("-", input: small_map.replace("40", "4O")) == CommandResult {
      exit_code: 1,
      stderr: "treetops: -: row 3, column 3 isn't a height in meters from -327.67 to 327.67\n",
    }

    scenarios.write_file("one.csv", "line,x,y\nA,1,1\n")
    expect run_command("map.asc one.csv") == CommandResult {
      exit_code: 1,
      stderr: "treetops: one.csv: line A needs at least two different points\n",
    }
  })
}

test "a map with too few heights or too many gets no report" with scenarios {
  (map, problem) = each((small_map.trim_suffix("nan"), "fewer"), (small_map + " 8", "more"))
  with_tool(() => {
    scenarios.write_file("map.asc", map)
    for name in ["map.asc", "-"] {
      stderr = "treetops: {name}: there are {problem} heights than ncols times nrows\n"
      expect run_command(name, input: map) == CommandResult { exit_code: 1, stderr }
    }
  })
}

test "a missing file or a wrong option exits with 2" with scenarios {
  with_tool(() => {
    expect run_command(each("x", "map.asc x"))
      == CommandResult { exit_code: 2, stderr: "treetops: x: no such file or folder\n" }
    for option in ["--distance 0", "--tall 400", "--smooth -1", "--crown-floor 101"] {
      expect run_command("map.asc {option}").exit_code == 2
    }
  })
}

test "a file that's overwritten during a run never gives a mixed report" with scenarios {
  // Each file takes several reads, and changes at both of its ends.
  blanks = "\n".repeat(100_000)
  map = small_map.replace("cellsize 2", "cellsize 2{blanks}")
  lines = small_lines.replace("\nB", "{blanks}B")
  nests = "nest,x,y\nA,1005,2007{blanks}B,1017,2005\n"
  (name, first, edited) = each(
    ("map.asc", map, map.replace("1000", "1002").replace("40", "48")),
    ("lines.csv", lines, lines.replace("1004", "1002").replace("2010", "2011")),
    ("nests.csv", nests, nests.replace("1005", "1003").replace("2005", "2006")),
  )

  command = "map.asc lines.csv" + if name == "nests.csv" { " --nests nests.csv" } else { "" }
  second = each(edited, edited + blanks, edited.replace(blanks, "\n"))
  with_tool(() => {
    reports = [first, second].map(text => {
      scenarios.write_file(name, text)
      run_command(command)
    })

    expect reports[0] != reports[1] and reports.all(report => report.exit_code == 0)
    refusal = CommandResult {
      exit_code: 2,
      stderr: "treetops: {name}: it has changed since it was read\n",
    }

    for operation in 1..1000 {
      scenarios.write_file(name, first)
      (report, change) = sim.pause_at_file_operation(
        operation,
        1m,
        () => run_command(command),
        _ => {
          _ = tasks.sleep(1s)
          scenarios.write_file(name, second)
        },
      )

      if change is none { return }
      expect reports.has(report) or report == refusal
    }

    panic("a run has fewer file operations")
  })
}

// ## Nests

const nest_map = """
  ncols 10
  nrows 7
  xllcorner 1000
  yllcorner 2000
  cellsize 2
  30 32 34 32 30 28 1 1 1 1
  32 36 38 36 32 29 14 15 1 1
  34 38 40 38 34 30 15 18 14 1
  32 36 38 36 32 29 14 15 1 1
  30 32 34 32 30 28 1 1 1 1
  12 12 12 12 12 1 1 -9999 1 1
  8 8 8 8 8 1 1 1 1 1
  """

test "a line ends with its nests, and the report with those near no line" with scenarios {
  lines = "line,x,y\nEast,1014,2004\nEast,1014,2010\n"
  nests = """
    nest,x,y
    N1,1011.4,2009
    N2,1015,2008.2
    N3,1014,2005.2
    N4,1003,2013
    N5,1017.8,2004.2
    N6,1010,2007
    N7,1003,2001
    """
  stdout = """
    Map of 10 by 7 cells of 2 m: 2 trees (1 tall), 1 gap

    Line East, 6.0 m long: 1 tree (0 tall), 1 gap
    Warning: the map has no data for 4.00 m² near this line

    along m  offset m  tree        x        y  height m  crown m²  notes
        5.0     1.0 R     2  1015.00  2009.00     18.00     28.00

    along m  offset m  gap        x        y  area m²  notes
    0.0-6.0     1.0 L    1  1015.00  2001.00    88.00  edge

    Nests: 5 (833.3 per km). Nest trees: 2 (1 tall)

    along m  offset m        x        y       place  tree  height m  crown m²  nest
        0.2     3.8 R  1017.80  2004.20      in gap                            N5
        1.2     0.0    1014.00  2005.20  near crown     2     18.00     28.00  N3
        3.0     4.0 L  1010.00  2007.00    in crown     1     40.00    120.00  N6
        4.2     1.0 R  1015.00  2008.20    in crown     2     18.00     28.00  N2
        5.0     2.6 L  1011.40  2009.00    in crown     1     40.00    120.00  N1

    Nests near no line: 2. Nest trees: 1 (1 tall)

          x        y     place  tree  height m  crown m²  nest
    1003.00  2013.00  in crown     1     40.00    120.00  N4
    1003.00  2001.00  no crown                            N7

    """
  with_tool(nest_map, lines: lines, nests: nests, () => {
    expect run_command("map.asc lines.csv --nests nests.csv --distance 4 --smooth 0")
      == CommandResult { stdout }
  })
}

test "a nest off the map counts for its line, and a line may have none" with scenarios {
  lines = "line,x,y\nLong,1002,2009\nLong,1032,2009\nEmpty,1003,2002\nEmpty,1007,2002\n"
  nests = "nest,x,y\nbeyond,1030,2010.5\nb,1007,2010\na,1007,2008\n"
  stdout = """
    Map of 10 by 7 cells of 2 m: 2 trees (1 tall), 1 gap

    Line Long, 30.0 m long: 2 trees (1 tall), 1 gap
    Warning: the strip along this line isn't all on the map

    along m  offset m  tree        x        y  height m  crown m²  notes
        3.0     0.0       1  1005.00  2009.00     40.00    120.00  tall, edge
       13.0     0.0       2  1015.00  2009.00     18.00     28.00

      along m  offset m  gap        x        y  area m²  notes
    15.0-17.0     0.0      1  1015.00  2001.00    88.00  edge

    Nests: 3 (100.0 per km). Nest trees: 1 (1 tall)

    along m  offset m        x        y     place  tree  height m  crown m²  nest
        5.0     1.0 L  1007.00  2010.00  in crown     1     40.00    120.00  b
        5.0     1.0 R  1007.00  2008.00  in crown     1     40.00    120.00  a
       28.0     1.5 L  1030.00  2010.50   off map                            beyond

    Line Empty, 4.0 m long: 0 trees (0 tall), 0 gaps

    Nests: 0 (0.0 per km). Nest trees: 0 (0 tall)

    """
  with_tool(nest_map, lines: lines, nests: nests, () => {
    expect run_command("map.asc lines.csv --nests nests.csv --distance 2 --smooth 0")
      == CommandResult { stdout }
  })
}

test "without lines, all the nests are listed, and a border's are east or south of it"
    with scenarios {
  nests = """
    nest,x,y
    border east,1012,2009
    border south,1005,2004
    northwest corner,1000,2014
    east edge,1020,2009
    south edge,1005,2000
    just west,999.9,2009
    hole,1015,2004
    clearing,1019,2001
    Sarang Ü,1005,2009
    """
  stdout = """
    Map of 10 by 7 cells of 2 m: 2 trees (1 tall), 1 gap

    tree        x        y  height m  crown m²  notes
       1  1005.00  2009.00     40.00    120.00  tall, edge
       2  1015.00  2009.00     18.00     28.00

    gap        x        y  area m²  notes
      1  1015.00  2001.00    88.00  edge

    Nests: 9. Nest trees: 2 (1 tall)

          x        y       place  tree  height m  crown m²  nest
    1012.00  2009.00    in crown     2     18.00     28.00  border east
    1005.00  2004.00  near crown     1     40.00    120.00  border south
    1000.00  2014.00    in crown     1     40.00    120.00  northwest corner
    1020.00  2009.00     off map                            east edge
    1005.00  2000.00     off map                            south edge
     999.90  2009.00     off map                            just west
    1015.00  2004.00     no data                            hole
    1019.00  2001.00      in gap                            clearing
    1005.00  2009.00    in crown     1     40.00    120.00  Sarang Ü

    """
  with_tool(nest_map, nests: nests, () => {
    expect run_command("map.asc --nests nests.csv --smooth 0") == CommandResult { stdout }
  })
}

test "a nest on a border that no float holds is still east or south of it" with scenarios {
  map = "ncols 7\nnrows 1\nxllcorner 588000\nyllcorner 9900000\ncellsize 0.1\n30 28 26 10 12 11 0\n"
  nests = """
    nest,x,y
    a,588000.29,9900000.05
    b,588000.3,9900000.05
    c,588000.6,9900000.05
    d,588000.2,9900000.1
    e,588000.7,9900000.05
    """
  stdout = """
    Map of 7 by 1 cells of 0.1 m: 2 trees (1 tall), 0 gaps

    tree          x           y  height m  crown m²  notes
       1  588000.05  9900000.05     30.00      0.03  tall, edge
       2  588000.45  9900000.05     12.00      0.03  edge

    Nests: 5. Nest trees: 2 (1 tall)

            x           y     place  tree  height m  crown m²  nest
    588000.29  9900000.05  in crown     1     30.00      0.03  a
    588000.30  9900000.05  in crown     2     12.00      0.03  b
    588000.60  9900000.05  no crown                            c
    588000.20  9900000.10  in crown     1     30.00      0.03  d
    588000.70  9900000.05   off map                            e

    """
  with_tool(map, nests: nests, () => {
    expect run_command(
      "map.asc --nests nests.csv --nest-reach 0 --window-base 0 --window-slope 0 --smooth 0"
    ) == CommandResult { stdout }
  })
}

test "a heading alone means no nests" with scenarios {
  nests = "nest,x,y\n"
  stdout = """
    Map of 10 by 7 cells of 2 m: 2 trees (1 tall), 1 gap

    tree        x        y  height m  crown m²  notes
       1  1005.00  2009.00     40.00    120.00  tall, edge
       2  1015.00  2009.00     18.00     28.00

    gap        x        y  area m²  notes
      1  1015.00  2001.00    88.00  edge

    Nests: 0. Nest trees: 0 (0 tall)

    """
  with_tool(nest_map, nests: nests, () => {
    expect run_command("map.asc --nests nests.csv --smooth 0") == CommandResult { stdout }
  })
}

test "a repeated or blank name exits with 1, and a wrong reach or a missing file with 2"
    with scenarios {
  nests = "nest,x,y\nK17,1005,2009\nK18,1005,2009\n K17 ,1015,2009\n"
  with_tool(nest_map, nests: nests, () => {
    expect run_command("map.asc --nests nests.csv") == CommandResult {
      exit_code: 1,
      stderr: "treetops: nests.csv: nest K17 is listed more than once\n",
    }

    scenarios.write_file("nests.csv", "nest,x,y\n ,1005,2009\n")
    expect run_command("map.asc --nests nests.csv") == CommandResult {
      exit_code: 1,
      stderr: "treetops: nests.csv: nest: can't be blank, on line 2\n",
    }

    for option in ["--nests x", "--nest-reach -0.01", "--nest-reach 100.01", "--nest-reach 1.005"] {
      expect run_command("map.asc {option}").exit_code == 2
    }
  })
}

test "a nest reaches 3 m unless it's told otherwise" with scenarios {
  with_tool(nest_map, nests: "nest,x,y\na,1005,2002\nb,1005,2001.99\n", () => {
    for (option, count) in [("", 1), ("--nest-reach 2.99", 0), ("--nest-reach 100", 2)] {
      report = run_command("map.asc --nests nests.csv --smooth 0 {option}").stdout
      expect report.count("near crown") == count
    }
  })
}

test "each of many lines gets its own nest" with scenarios {
  lines = "line,x,y\n" + List.filled_by(70, n => "L{n},{n},0\nL{n},{n},1\n").join("")
  nests = "nest,x,y\n" + List.filled_by(70, n => "N{n},{n},0\n").reversed().join("")
  with_tool(nest_map, lines: lines, nests: nests, () => {
    sections =
      run_command("map.asc lines.csv --nests nests.csv").stdout.split_text("\nLine ").list()
    expect sections.size == 71
    for n, section in sections[1..] {
      expect section.starts_with("L{n},") and section.ends_with(" N{n}\n")
      expect section.contains("\nNests: 1 (1000.0 per km). ")
    }

    rows = csv.rows(run_command("map.asc lines.csv --nests nests.csv --format csv").stdout, ',')
    expect rows[1..].map(row => "{row[0]} {row[6]}") == List.filled_by(70, n => "L{n} N{n}")
  })
}

test "a nest's name can't control the terminal" with scenarios {
  with_tool(nest_map, nests: "nest,x,y\n\"a\u{1b}\nb\",0,0\n", () => {
    expect run_command("map.asc --nests nests.csv").stdout.ends_with("  a\u{fffd}\u{fffd}b\n")
  })
}

test "CSV has each nest after its line's gaps, and counts a tree's nests on any line"
    with scenarios {
  lines = "line,x,y\nWest,1006,2004\nWest,1006,2010\nEast,1012,2010\nEast,1012,2004\n"
  nests = """
    Y,age,Nest,X
    2007,old,Between,1009
    2009,fresh,"Big, fresh",1009.5
    2007,old,Twin,1003
    2009.25,old,Small,1015
    2013,old,Far,1001
    2001,old,Low,1001
    """
  stdout = """
    line,along_m,along_end_m,offset_m,side,kind,id,x,y,height_m,area_m2,is_tall,is_at_edge,tree_id,place,nest_count,wkt
    West,5.00,,1.00,left,tree,1,1005,2009,40.00,120.00,true,true,,,4,POINT (1005 2009)
    West,3.00,,3.00,right,nest,Between,1009,2007,40.00,120.00,true,true,1,in crown,,POINT (1009 2007)
    West,3.00,,3.00,left,nest,Twin,1003,2007,40.00,120.00,true,true,1,in crown,,POINT (1003 2007)
    East,1.00,,3.00,left,tree,2,1015,2009,18.00,28.00,false,false,,,1,POINT (1015 2009)
    East,0.00,6.00,1.00,left,gap,1,1015,2001,,88.00,,true,,,,"POLYGON ((1012 2012, 1016 2012, 1016 2010, 1018 2010, 1018 2008, 1016 2008, 1016 2006, 1012 2006, 1012 2004, 1010 2004, 1010 2000, 1020 2000, 1020 2014, 1012 2014, 1012 2012), (1016 2002, 1014 2002, 1014 2004, 1016 2004, 1016 2002))"
    East,0.75,,3.00,left,nest,Small,1015,2009.25,18.00,28.00,false,false,2,in crown,,POINT (1015 2009.25)
    East,1.00,,2.50,right,nest,"Big, fresh",1009.5,2009,40.00,120.00,true,true,1,in crown,,POINT (1009.5 2009)
    ,,,,,nest,Far,1001,2013,40.00,120.00,true,true,1,in crown,,POINT (1001 2013)
    ,,,,,nest,Low,1001,2001,,,,,,no crown,,POINT (1001 2001)

    """
  with_tool(nest_map, lines: lines, nests: nests, () => {
    expect run_command(
      "map.asc lines.csv --nests nests.csv --distance 4 --format csv --smooth 0"
    ).stdout == stdout
  })
}

test "CSV without lines has the nests last, with ties and the reach as in the text" with scenarios {
  map = "ncols 13\nnrows 1\nxllcorner 0\nyllcorner 0\ncellsize 1\n20 18 0 0 0 0 31 33 35 0 0 0 0\n"
  nests = """
    nest,x,y
    tie,4,0.5
    nearer east,4.01,0.5
    at the reach,11,0.5
    past the reach,11.01,0.5
    """
  stdout = """
    line,along_m,along_end_m,offset_m,side,kind,id,x,y,height_m,area_m2,is_tall,is_at_edge,tree_id,place,nest_count,wkt
    ,,,,,tree,1,0.5,0.5,20.00,2.00,false,true,,,1,POINT (0.5 0.5)
    ,,,,,tree,2,8.5,0.5,35.00,3.00,true,true,,,2,POINT (8.5 0.5)
    ,,,,,nest,tie,4,0.5,20.00,2.00,false,true,1,near crown,,POINT (4 0.5)
    ,,,,,nest,nearer east,4.01,0.5,35.00,3.00,true,true,2,near crown,,POINT (4.01 0.5)
    ,,,,,nest,at the reach,11,0.5,35.00,3.00,true,true,2,near crown,,POINT (11 0.5)
    ,,,,,nest,past the reach,11.01,0.5,,,,,,no crown,,POINT (11.01 0.5)

    """
  with_tool(map, nests: nests, () => {
    expect run_command("map.asc --nests nests.csv --nest-reach 2.5 --format csv --smooth 0").stdout
      == stdout
  })
}

test "an odd name or a negative point keeps its cell, and can't run as a formula" with scenarios {
  name = each("=A1", "-x", "a,b", "a\"b", "a\nb", "a;@b", "é")
  cell = "\"{name.replace("\"", "\"\"")}\""
  lines = "line,x,y\n{cell},1014,2004\n{cell},1014,2010\n"
  with_tool(nest_map, lines: lines, nests: "nest,x,y\n{cell},1005,2009\nfar,-5,-0.5\n", () => {
    report = run_command("map.asc lines.csv --nests nests.csv --smooth 0 --format csv").stdout
    rows = csv.rows(report, ',')
    expect rows.all(row => row.size == 17)
    expect rows[1..].map(row => (row[5], row[15]))
      == [("tree", "1"), ("tree", "0"), ("gap", ""), ("nest", ""), ("nest", "")]
    expect rows[4][6] == rows[1][0] and csv.unescape_formula(rows[4][6]) == name
    expect not rows[4][6].starts_with("=")
    expect rows[5].join("|") == "|||||nest|far|-5|-0.5||||||off map||POINT (-5 -0.5)"
  })
}

// ## Specks

const speck_map = """
  ncols 7
  nrows 7
  xllcorner 0
  yllcorner 0
  cellsize 1
  NODATA_value -9999
  0 0 0 0 0 0 0
  0 20 22 24 22 20 0
  0 22 27 -9999 27 22 0
  0 24 29 32 29 24 0
  0 22 27 29 27 22 0
  0 20 22 24 22 20 0
  0 0 0 0 0 0 0
  """

test "a filled speck adds to its crown, and no longer marks it as edge" with scenarios {
  filled = """
    Map of 7 by 7 cells of 1 m: 1 tree (1 tall), 1 gap, 1 speck filled

    tree     x     y  height m  crown m²  notes
       1  3.50  3.50     32.00     25.00  tall

    gap     x     y  area m²  notes
      1  3.50  6.50    24.00  edge

    """
  unfilled = """
    Map of 7 by 7 cells of 1 m: 1 tree (1 tall), 1 gap

    tree     x     y  height m  crown m²  notes
       1  3.50  3.50     32.00     24.00  tall, edge

    gap     x     y  area m²  notes
      1  3.50  6.50    24.00  edge

    """
  with_tool(speck_map, () => {
    expect run_command("map.asc --fill-specks --smooth 0") == CommandResult { stdout: filled }
    expect run_command("map.asc --smooth 0") == CommandResult { stdout: unfilled }
  })
}

test "half a centimeter rounds up, and a speck can be a top" with scenarios {
  map = """
    ncols 5
    nrows 5
    xllcorner 0
    yllcorner 0
    cellsize 1
    NODATA_value -9999
    15 15 15 15 15
    15 20.01 20 20.01 15
    15 20 nan 20 15
    15 20.01 20 20.01 15
    15 15 15 15 15
    """
  stdout = """
    Map of 5 by 5 cells of 1 m: 1 tree (0 tall), 0 gaps, 1 speck filled

    tree     x     y  height m  crown m²  notes
       1  2.50  2.50     20.01     25.00  edge

    """
  with_tool(map, () => {
    expect run_command("map.asc --smooth 0 --fill-specks") == CommandResult { stdout }
  })
}

test "a line is only warned of the cells that weren't filled" with scenarios {
  map = """
    ncols 14
    nrows 6
    xllcorner 0
    yllcorner 0
    cellsize 1
    NODATA_value -9999
    20 20 20 -9999 20 20 20 20 20 20 20 20 20 20
    20 20 20 20 20 20 20 20 20 20 20 20 20 20
    20 -9999 -9999 -9999 20 -9999 -9999 20 20 -9999 -9999 -9999 -9999 20
    20 20 20 20 20 -9999 -9999 20 20 20 -9999 20 20 20
    20 20 20 20 20 20 20 20 20 20 20 20 20 20
    20 20 20 20 20 20 25 20 20 20 20 20 20 20
    """
  stdout = """
    Map of 14 by 6 cells of 1 m: 1 tree (0 tall), 0 gaps, 5 specks filled

    Line A, 10.0 m long: 1 tree (0 tall), 0 gaps
    Warning: the map has no data for 7.00 m² near this line

    along m  offset m  tree     x     y  height m  crown m²  notes
        4.5     1.9 R     1  6.50  0.50     25.00     76.00  edge

    """
  with_tool(map, lines: "line,x,y\nA,2,2.4\nA,12,2.4\n", () => {
    expect run_command("map.asc lines.csv --fill-specks --smooth 0 --distance 2 --window-base 20")
      == CommandResult { stdout }
  })
}

test "a nest on a filled speck has its tree, and CSV has the same columns" with scenarios {
  text = """
    Map of 7 by 7 cells of 1 m: 1 tree (0 tall), 1 gap, 1 speck filled

    Line A, 5.0 m long: 1 tree (0 tall), 1 gap

    along m  offset m  tree     x     y  height m  crown m²  notes
        2.5     0.0       1  3.50  3.50     28.94     21.00

    along m  offset m  gap     x     y  area m²  notes
    0.0-5.0     0.5 R    1  3.50  6.50    24.00  edge

    Nests: 1 (200.0 per km). Nest trees: 1 (0 tall)

    along m  offset m     x     y     place  tree  height m  crown m²  nest
        2.4     0.9 L  3.40  4.40  in crown     1     28.94     21.00  K1

    """
  rows = """
    line,along_m,along_end_m,offset_m,side,kind,id,x,y,height_m,area_m2,is_tall,is_at_edge,tree_id,place,nest_count,wkt
    A,2.50,,0.00,,tree,1,3.5,3.5,28.94,21.00,false,false,,,1,POINT (3.5 3.5)
    A,0.00,5.00,0.50,right,gap,1,3.5,6.5,,24.00,,true,,,,"POLYGON ((0 0, 7 0, 7 7, 0 7, 0 0), (6 1, 1 1, 1 6, 6 6, 6 1))"
    A,2.40,,0.90,left,nest,K1,3.4,4.4,28.94,21.00,false,false,1,in crown,,POINT (3.4 4.4)

    """
  with_tool(
    speck_map,
    lines: "line,x,y\nA,1,3.5\nA,6,3.5\n",
    nests: "nest,x,y\nK1,3.4,4.4\n",
    () => {
      expect run_command("map.asc lines.csv --fill-specks --distance 1 --nests nests.csv")
        == CommandResult { stdout: text }
      expect run_command(
        "--fill-specks map.asc lines.csv --distance 1 --nests nests.csv --format csv"
      ) == CommandResult { stdout: rows }
    },
  )
}

test "a cell on the rim isn't filled, and the count is still given" with scenarios {
  map = """
    ncols 3
    nrows 3
    xllcorner 0
    yllcorner 0
    cellsize 1
    NODATA_value -9999
    -9999 10 10
    10 12 10
    10 10 10
    """
  stdout = """
    Map of 3 by 3 cells of 1 m: 1 tree (0 tall), 0 gaps, 0 specks filled

    tree     x     y  height m  crown m²  notes
       1  1.50  1.50     12.00      8.00  edge

    """
  with_tool(map, () => {
    expect run_command("map.asc --fill-specks --smooth 0") == CommandResult { stdout }
  })
}

test "a large count of specks has commas" with scenarios {
  rows = ["9 ", "nan ", "9 "].map(word => word.repeat(1252)).join("")
  with_tool("ncols 1252 nrows 3 xllcorner 0 yllcorner 0 cellsize 1\n{rows}", () => {
    expect run_command("map.asc --fill-specks").stdout
      .lines()[0]
      .ends_with(" 0 gaps, 1,250 specks filled")
  })
}

test "a filled speck in a clearing is still no part of the gap" with scenarios {
  map = """
    ncols 5 nrows 5 xllcorner 0 yllcorner 0 cellsize 1
    20 20  20 20 20
    20  1   1  1 20
    20  1 nan  1 20
    20  1   1  1 20
    20 20  20 20 20
    """
  with_tool(map, nests: "nest,x,y\na,2.5,2.5\n", () => {
    command = "map.asc --fill-specks --min-gap 8 --nests nests.csv --nest-reach 0 --format csv"
    expect run_command(command).stdout.lines().last_items(2) == [
      `,,,,,gap,1,2.5,3.5,,8.00,,true,,,,"POLYGON ((1 1, 4 1, 4 4, 1 4, 1 1), (3 2, 2 2, 2 3, 3 3, 3 2))"`,
      ",,,,,nest,a,2.5,2.5,,,,,,no crown,,POINT (2.5 2.5)",
    ]
  })
}

// ## Smoothing by the cell size

const rough_map = """
  ncols 13
  nrows 11
  xllcorner 0
  yllcorner 0
  cellsize 0.1
  27.59 28.37 27.99 28.92 29.58 29.29 30.25 28.25 28.89 28.08 27.73 27.85 27.74
  28.26 28.77 30.51 29.69 27.92 29.48 28.86 28.91 30.24 28.82 27.16 28.61 27.69
  27.26 27.90 28.50 29.26 29.14 29.66 31.11 28.96 28.83 29.08 29.88 28.08 29.35
  27.35 28.01 29.16 28.79 29.19 30.16 30.42 29.89 29.46 30.56 29.52 28.65 29.37
  27.80 29.09 29.85 29.59 29.34 30.20 29.53 29.44 28.98 30.64 28.88 29.88 28.82
  28.35 29.53 29.58 29.75 28.74 30.02 30.72 30.35 30.64 30.83 29.69 30.58 27.35
  28.33 26.94 29.98 29.68 31.15 29.63 28.34 30.94 28.73 28.59 29.18 29.46 28.11
  28.55 27.34 30.58 29.43 29.78 30.27 29.98 29.96 28.94 29.39 29.55 29.67 28.30
  28.27 28.91 29.46 29.45 29.28 29.19 30.54 29.84 29.50 32.06 29.71 29.32 28.32
  27.11 29.27 28.65 29.04 30.02 30.13 29.55 29.33 30.88 29.46 27.90 28.96 28.04
  27.59 28.55 28.55 30.24 29.00 29.16 29.93 28.51 29.65 28.59 29.31 27.32 27.90
  """

test "a fine map is smoothed more, unless the passes are given" with scenarios {
  five_passes = """
    Map of 13 by 11 cells of 0.1 m: 1 tree (0 tall), 0 gaps

    tree     x     y  height m  crown m²  notes
       1  0.65  0.55     29.82      1.43  edge

    """
  one_pass = """
    Map of 13 by 11 cells of 0.1 m: 1 tree (1 tall), 0 gaps

    tree     x     y  height m  crown m²  notes
       1  0.95  0.25     30.10      0.68  tall, edge

    """
  two_passes = """
    Map of 13 by 11 cells of 0.2 m: 1 tree (0 tall), 0 gaps

    tree     x     y  height m  crown m²  notes
       1  1.30  1.30     29.93      5.64  edge

    """
  with_tool(rough_map, () => {
    expect run_command("map.asc") == CommandResult { stdout: five_passes }
    expect run_command("map.asc --smooth 1") == CommandResult { stdout: one_pass }
    expect run_command("-", input: rough_map.replace("cellsize 0.1", "cellsize 0.2"))
      == CommandResult { stdout: two_passes }
  })
}

type CellCentimeters = Int where 4 <= it <= 100

test "a rough tree keeps its crown in cells of any size" (size: CellCentimeters, seed: u32)
    with scenarios {
  // It's a dome like the demo forest's, 8 m wide, on open ground.
  (cell, side, radius) = (F64(size) / 100.0, 800.ceil_div(size), 4.0)
  var rng = random.new(seed)
  var map = "ncols {side} nrows {side} xllcorner 0 yllcorner 0 cellsize {cell}\n"
  for n in 0..side * side {
    (x, y) = ((F64(n % side) + 0.5) * cell, (F64(n / side) + 0.5) * cell)
    out = (x - radius).hypot(y - radius) / radius
    height = if out <= 1.0 { 40.0 - 12.0 * out * out } else { 1.0 }
    map.add("{(height + 0.5 * rng.normal()).to_fixed(2)} ")
  }

  with_tool(map, () => {
    trees =
      csv.rows(run_command("map.asc --format csv").stdout, ',').filter(row => row[5] == "tree")
    area = trees.sum(row => row[10].to_float() else panic("an area is a number"))
    expect area >= 0.8 * pi * radius * radius
  })
}

test "the default passes are the whole cells in half a meter, from 1 to 50" with scenarios {
  (cell_size, passes) = each(
    ("30", 1),
    ("1", 1),
    ("0.5", 1),
    ("0.3", 1),
    ("0.2500006", 1),
    ("0.2500004", 2),
    ("0.25", 2),
    ("0.166667", 2),  // Three of these are a whole micrometer too long.
    ("0.1666667", 3),
    ("0.1000003", 4),
    ("0.10000000149011612", 5),
    ("0.1", 5),
    ("0.09999999", 5),
    ("0.03", 16),
    ("0.0101", 49),
    ("0.01", 50),
    ("0.001", 50),
  )

  // Each pass lowers this map's peak.
  heights = "5 ".repeat(220) + "320" + " 5".repeat(220)
  map = "ncols 21 nrows 21 xllcorner 0 yllcorner 0 cellsize {cell_size}\n{heights}"
  with_tool(map, () => {
    report = run_command("map.asc")
    for given in passes - 1..=passes + 1 {
      expect (run_command("map.asc --smooth {given}") == report) == (given == passes)
    }
  })
}

// ## Repeated lines

const one_tree_map = """
  ncols 6
  nrows 4
  xllcorner 0
  yllcorner 0
  cellsize 1
  20 22 24 22 20 18
  22 28 32 28 22 18
  20 22 24 22 20 18
  18 18 18 18 18 18
  """

test "a line that's in the file twice exits with 1" with scenarios {
  lines = "line,x,y\nRiver,1,1\nRidge,1,2\nRidge,5,2\nRiver,5,1\nRidge,1.0,2.00\nRidge,5,2\n"
  stderr =
    "treetops: lines.csv: line Ridge is repeated: its rows give the same walk more than once\n"
  with_tool(one_tree_map, lines: lines, () => {
    expect run_command("map.asc lines.csv") == CommandResult { exit_code: 1, stderr }
  })
}

test "a line may be walked out and back, or repeat in part" with scenarios {
  lines = "line,x,y\nBack,1,2\nBack,5,2\nBack,1,2\nPart,1,2\nPart,5,2\nPart,1,2\nPart,5,2\nPart,5,3"
  stdout = """
    Map of 6 by 4 cells of 1 m: 1 tree (1 tall), 0 gaps

    Line Back, 8.0 m long: 1 tree (1 tall), 0 gaps

    along m  offset m  tree     x     y  height m  crown m²  notes
        1.5     0.5 L     1  2.50  2.50     32.00     24.00  tall, edge

    Line Part, 13.0 m long: 1 tree (1 tall), 0 gaps

    along m  offset m  tree     x     y  height m  crown m²  notes
        1.5     0.5 L     1  2.50  2.50     32.00     24.00  tall, edge

    """
  with_tool(one_tree_map, lines: lines, () => {
    expect run_command("map.asc lines.csv --smooth 0 --distance 1") == CommandResult { stdout }
  })
}

// ## Repeated options

test "a second file of nests exits with 2" with scenarios {
  with_tool(one_tree_map, nests: "nest,x,y\nA1,2.5,2.5\n", () => {
    scenarios.write_file("b.csv", "nest,x,y\nB1,3.5,2.5\n")
    report = run_command("map.asc --nests nests.csv --nests b.csv")
    expect report.exit_code == 2 and report.stdout == ""
    expect report.stderr.contains("--nests was given twice")
  })
}

test "of the options in the help, only a flag may be given twice" with scenarios {
  with_tool(one_tree_map, nests: "nest,x,y\n", () => {
    help = run_command("--help").stdout
    usages = help.lines().filter(line => line.starts_with("  --"))
    expect usages.size >= 12
    for usage in usages {
      (name, kind) = usage.trim().cut_text("  ").0.cut(' ')
      value = match kind else "" {
        "" => ""
        "NAME" => "csv"
        "FILE" => "nests.csv"
        else => "2"
      }

      once = run_command("map.asc {name} {value}")
      expect once.exit_code == 0
      if kind is none {
        expect run_command("{name} map.asc {name}") == once
        continue
      }

      twice = run_command("{name}={value} map.asc {name} {value}")
      expect twice.exit_code == 2 and twice.stderr.contains("{name} was given twice")
    }
  })
}

// ## Missing data that the header doesn't name

test "cells of -50 or lower have no data, and are no gap" with scenarios {
  map = """
    ncols 9
    nrows 5
    xllcorner 0
    yllcorner 0
    cellsize 1
    NODATA_value -3.4028234663852886e+38
    20 22 24 22 20 20 1 -49.99 1
    22 28 32 28 22 20 1 -3 1
    20 22 24 22 20 20 20 20 20
    -99 -99 -99 -50 -3.402823e+38 18 18 18 18
    -99 -99 -99 -32768 -99 18 18 18 18
    """
  stdout = """
    Map of 9 by 5 cells of 1 m: 2 trees (1 tall), 1 gap

    Line A, 5.0 m long: 2 trees (1 tall), 1 gap
    Warning: the map has no data for 9.00 m² near this line

    along m  offset m  tree     x     y  height m  crown m²  notes
        0.5     1.1 L     1  2.50  3.50     32.00     19.00  tall, edge
        5.0     0.5 L     2  7.50  2.50     20.00     10.00  edge

    along m  offset m  gap     x     y  area m²  notes
    4.5-5.0     1.1 L    1  7.50  4.50     6.00  edge

    """
  with_tool(map, lines: "line,x,y\nA,2,2.4\nA,7,2.4\n", () => {
    expect run_command("map.asc lines.csv --smooth 0 --distance 2 --min-gap 4")
      == CommandResult { stdout }
  })
}

test "a block of -99 is no gap, and a lone one is a speck" with scenarios {
  header = "ncols 4 nrows 5 xllcorner 0 yllcorner 0 cellsize 1\n"
  with_tool(speck_map, () => {
    expect run_command("-", input: header + "-99 -99 -99 -99\n".repeat(5)).stdout
      == "Map of 4 by 5 cells of 1 m: 0 trees (0 tall), 0 gaps\n"
    expect run_command("- --fill-specks", input: speck_map.replace("27 -9999", "27 -99"))
      == run_command("map.asc --fill-specks")
  })
}

// ## Swapped sides

test "a header with ncols and nrows swapped exits with 1" with scenarios {
  map = one_tree_map.replace("ncols 6\nnrows 4", "ncols 4\nnrows 6")
  problem = "ncols and nrows seem to be swapped, since the first line has nrows heights"
  with_tool(map, () => {
    for name in ["map.asc", "-"] {
      expect run_command(name, input: map)
        == CommandResult { exit_code: 1, stderr: "treetops: {name}: {problem}\n" }
    }
  })
}

test "line breaks may otherwise fall anywhere" with scenarios {
  map = """
    ncols 6 nrows 4 xllcorner 0 yllcorner 0 cellsize 1
    20 22 24 22 20
    18 22 28 32
    28 22 18 20
    22 24 22 20 18 18 18 18 18 18 18
    """
  with_tool(one_tree_map, () => {
    report = run_command("map.asc")
    expect report.exit_code == 0 and run_command("-", input: map) == report
  })
}
