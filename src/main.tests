// These tests run the real main on a simulated machine.
import sim
import tasks
import server/scenarios { CommandResult, run_command }

const small_map = """
  ncols 10
  nrows 6
  xllcorner 1000
  yllcorner 2000
  cellsize 2
  8  8  8  8 8 8 8  8  8   8
  8 30 35 30 8 0 0  8  8   8
  8 35 40 35 8 0 1  8 20   8
  8 30 35 30 8 8 8 15 20  15
  8  8  8  8 8 8 8  8 15   8
  8  8  8  8 8 8 8  8  8 nan
  """

const small_lines = "line,x,y\nA,1004,2006\nA,1016,2006\nB,1019,2000\nB,1019,2010\n"

fn with_tool(scene: fn()) {
  files = [("map.asc", small_map), ("lines.csv", small_lines)]
  scenarios.run(main, autostart: false, files: files.map(x => (x.0, x.1.bytes)), scene)
}

test "each line has its trees, its gaps and any warnings" with scenarios {
  stdout = """
    Map of 10 by 6 cells of 2 m: 2 trees (1 tall), 1 gap

    Line A, 12.0 m long: 2 trees (1 tall), 1 gap

    along m  offset m  tree        x        y  height m  crown m²  notes
        1.0     1.0 L     1  1005.00  2007.00     35.00     36.00  tall
       12.0     1.4 R     2  1017.00  2005.00     15.13     96.00  edge

    along m  offset m  gap        x        y  area m²  notes
    7.0-9.0     1.0 L    1  1011.00  2009.00    16.00

    Line B, 10.0 m long: 1 tree (0 tall), 0 gaps
    Warning: the strip along this line isn't all on the map
    Warning: the map has no data for 4.00 m² near this line

    along m  offset m  tree        x        y  height m  crown m²  notes
        5.0     2.0 L     2  1017.00  2005.00     15.13     96.00  edge

    """
  with_tool(() => {
    expect run_command("map.asc lines.csv --distance 3") == CommandResult { stdout }
    expect run_command("- lines.csv --distance 3", input: small_map) == CommandResult { stdout }
  })
}

test "without lines, the whole map is listed" with scenarios {
  stdout = """
    Map of 10 by 6 cells of 2 m: 2 trees (1 tall), 1 gap

    tree        x        y  height m  crown m²  notes
       1  1005.00  2007.00     40.00     36.00  tall
       2  1017.00  2007.00     20.00     20.00  edge

    gap        x        y  area m²  notes
      1  1011.00  2009.00    16.00

    """
  with_tool(() => {
    expect run_command("map.asc --smooth 0 --window-base 6").stdout == stdout
  })
}

test "CSV has the outlines, and its warnings go to standard error" with scenarios {
  stdout = """
    line,along_m,along_end_m,offset_m,side,kind,id,x,y,height_m,area_m2,is_tall,is_at_edge,wkt
    A,1.00,,1.00,left,tree,1,1005,2007,35.00,36.00,true,false,POINT (1005 2007)
    A,12.00,,1.41,right,tree,2,1017,2005,15.13,96.00,false,true,POINT (1017 2005)
    A,7.00,9.00,1.00,left,gap,1,1011,2009,,16.00,,false,"POLYGON ((1010 2006, 1014 2006, 1014 2010, 1010 2010, 1010 2006))"
    B,5.00,,2.00,left,tree,2,1017,2005,15.13,96.00,false,true,POINT (1017 2005)

    """
  stderr = """
    treetops: warning: line B: the strip along this line isn't all on the map
    treetops: warning: line B: the map has no data for 4.00 m² near this line

    """
  with_tool(() => {
    expect run_command("map.asc lines.csv --distance 3 --format csv")
      == CommandResult { stdout, stderr }
    expect run_command("map.asc --format csv").stdout.lines()[1]
      == ",,,,,tree,1,1005,2007,35.00,36.00,true,false,POINT (1005 2007)"
  })
}

test "a gap that's near two lines has its outline in both rows" with scenarios {
  with_tool(() => {
    expect run_command("map.asc lines.csv --format csv").stdout.count("POLYGON ((1010 2006, ") == 2
  })
}

test "a line's name can't run as a formula, or control the terminal" with scenarios {
  with_tool(() => {
    scenarios.write_file("odd.csv", small_lines.replace("A", "=A\u{1b}"))
    expect run_command("map.asc odd.csv --format csv").stdout.contains("'=A")
    expect not run_command("map.asc odd.csv").stdout.has(0x1b)
  })
}

test "each option has its effect" with scenarios {
  with_tool(() => {
    for (options, expected) in [
      ("--tall 35", "2 trees (1 tall)"),
      ("--tall 35.01", "2 trees (0 tall)"),
      ("--min-gap 16", "1 gap\n"),
      ("--min-gap 17", "0 gaps\n"),
      ("--canopy-height 16", "1 tree (1 tall)"),
      ("--window-base 12", "1 tree (1 tall)"),
      ("--window-slope 100", "1 tree (1 tall)"),
      ("--crown-floor 100", "35.00      4.00"),
    ] {
      expect run_command("map.asc {options}").stdout.contains(expected)
    }
  })
}

test "a damaged file exits with 1" with scenarios {
  with_tool(() => {
    expect run_command("-", input: small_map.replace("40", "4O")) == CommandResult {
      exit_code: 1,
      stderr: "treetops: -: row 3, column 3 isn't a height in meters from -327.67 to 327.67\n",
    }

    scenarios.write_file("one.csv", "line,x,y\nA,1,1\n")
    expect run_command("map.asc one.csv") == CommandResult {
      exit_code: 1,
      stderr: "treetops: one.csv: line A needs at least two different points\n",
    }
  })
}

test "a map with too few heights or too many gets no report" with scenarios {
  (map, problem) = each((small_map.trim_suffix("nan"), "fewer"), (small_map + " 8", "more"))
  with_tool(() => {
    scenarios.write_file("map.asc", map)
    for name in ["map.asc", "-"] {
      stderr = "treetops: {name}: there are {problem} heights than ncols times nrows\n"
      expect run_command(name, input: map) == CommandResult { exit_code: 1, stderr }
    }
  })
}

test "a missing file or a wrong option exits with 2" with scenarios {
  with_tool(() => {
    expect run_command(each("x", "map.asc x"))
      == CommandResult { exit_code: 2, stderr: "treetops: x: no such file or folder\n" }
    for option in ["--distance 0", "--tall 400", "--smooth -1", "--crown-floor 101"] {
      expect run_command("map.asc {option}").exit_code == 2
    }
  })
}

test "a file that's overwritten during a run never gives a mixed report" with scenarios {
  // Each file takes several reads, and changes at both of its ends.
  blanks = "\n".repeat(100_000)
  map = small_map.replace("cellsize 2", "cellsize 2{blanks}")
  lines = small_lines.replace("\nB", "{blanks}B")
  (name, first, edited) = each(
    ("map.asc", map, map.replace("1000", "1002").replace("40", "48")),
    ("lines.csv", lines, lines.replace("1004", "1002").replace("2010", "2011")),
  )

  second = each(edited, edited + blanks, edited.replace(blanks, "\n"))
  with_tool(() => {
    reports = [first, second].map(text => {
      scenarios.write_file(name, text)
      run_command("map.asc lines.csv")
    })

    expect reports[0] != reports[1] and reports.all(report => report.exit_code == 0)
    refusal = CommandResult {
      exit_code: 2,
      stderr: "treetops: {name}: it has changed since it was read\n",
    }

    for operation in 1..1000 {
      scenarios.write_file(name, first)
      (report, change) = sim.pause_at_file_operation(
        operation,
        1m,
        () => run_command("map.asc lines.csv"),
        _ => {
          _ = tasks.sleep(1s)
          scenarios.write_file(name, second)
        },
      )

      if change is none { return }
      expect reports.has(report) or report == refusal
    }

    panic("a run has fewer file operations")
  })
}
