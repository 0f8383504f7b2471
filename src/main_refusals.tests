// The runs of the real main that are refused, with their messages and exit codes.
import sim
import tasks
import server/scenarios { CommandResult, run_command }
import ./main { one_tree_map, small_lines, small_map, two_tree_map, with_tool }
import ./main_nests { nest_map }

// ## Wrong contents

test "a damaged file exits with 1" with scenarios {
  with_tool(() => {
    expect run_command("-", input: small_map.replace("40", "4O")) == CommandResult {
      exit_code: 1,
      stderr: "treetops: -: row 3, column 3 isn't a height in meters from -327.67 to 327.67\n",
    }

    scenarios.write_file("one.csv", "line,x,y\nA,1,1\n")
    expect run_command("map.asc one.csv") == CommandResult {
      exit_code: 1,
      stderr: "treetops: one.csv: line A needs at least two different points\n",
    }
  })
}

test "a map with too few heights or too many gets no report" with scenarios {
  (map, problem) = each((small_map.trim_suffix("nan"), "fewer"), (small_map + " 8", "more"))
  with_tool(() => {
    scenarios.write_file("map.asc", map)
    for name in ["map.asc", "-"] {
      stderr = "treetops: {name}: there are {problem} heights than ncols times nrows\n"
      expect run_command(name, input: map) == CommandResult { exit_code: 1, stderr }
    }
  })
}

test "a header with ncols and nrows swapped exits with 1" with scenarios {
  map = one_tree_map.replace("ncols 6\nnrows 4", "ncols 4\nnrows 6")
  problem = "ncols and nrows seem to be swapped, since the first line has nrows heights"
  with_tool(map, () => {
    for name in ["map.asc", "-"] {
      expect run_command(name, input: map)
        == CommandResult { exit_code: 1, stderr: "treetops: {name}: {problem}\n" }
    }
  })
}

test "a swapped header from Windows exits with 1 too" with scenarios {
  map = two_tree_map.replace("ncols 8\nnrows 4", "ncols 4\nnrows 8")
  stderr =
    "treetops: -: ncols and nrows seem to be swapped, since the first line has nrows heights\n"
  with_tool(() => {
    expect run_command("-", input: "{map}\n".replace("\n", "\r\n"))
      == CommandResult { exit_code: 1, stderr }
  })
}

test "a line that's in the file twice exits with 1" with scenarios {
  lines = "line,x,y\nRiver,1,1\nRidge,1,2\nRidge,5,2\nRiver,5,1\nRidge,1.0,2.00\nRidge,5,2\n"
  stderr =
    "treetops: lines.csv: line Ridge is repeated: its rows give the same walk more than once\n"
  with_tool(one_tree_map, lines: lines, () => {
    expect run_command("map.asc lines.csv") == CommandResult { exit_code: 1, stderr }
  })
}

test "a file of lines isn't taken for one of no nests" with scenarios {
  stderr = "treetops: nests.csv: nest: there's no column with this name\n"
  with_tool(two_tree_map, nests: "line,x,y\n", () => {
    expect run_command("map.asc --nests nests.csv") == CommandResult { exit_code: 1, stderr }
  })
}

test "lines or nests that aren't UTF-8 exit with 1" with scenarios {
  stderr = "treetops: odd.csv: the file isn't UTF-8 text\n"
  with_tool(() => {
    scenarios.write_file("odd.csv", [0xff])
    expect run_command(each("map.asc odd.csv", "map.asc --nests odd.csv"))
      == CommandResult { exit_code: 1, stderr }
  })
}

test "a repeated or blank name exits with 1, and a wrong reach or a missing file with 2"
    with scenarios {
  nests = "nest,x,y\nK17,1005,2009\nK18,1005,2009\n K17 ,1015,2009\n"
  with_tool(nest_map, nests: nests, () => {
    expect run_command("map.asc --nests nests.csv") == CommandResult {
      exit_code: 1,
      stderr: "treetops: nests.csv: nest K17 is listed more than once\n",
    }

    scenarios.write_file("nests.csv", "nest,x,y\n ,1005,2009\n")
    expect run_command("map.asc --nests nests.csv") == CommandResult {
      exit_code: 1,
      stderr: "treetops: nests.csv: nest: can't be blank, on line 2\n",
    }

    for option in ["--nests x", "--nest-reach -0.01", "--nest-reach 100.01", "--nest-reach 1.005"] {
      expect run_command("map.asc {option}").exit_code == 2
    }
  })
}

// ## Wrong options and missing files

test "a missing file or a wrong option exits with 2" with scenarios {
  with_tool(() => {
    expect run_command(each("x", "map.asc x"))
      == CommandResult { exit_code: 2, stderr: "treetops: x: no such file or folder\n" }
    for option in ["--distance 0", "--tall 400", "--smooth -1", "--crown-floor 101"] {
      expect run_command("map.asc {option}").exit_code == 2
    }
  })
}

test "a second file of nests exits with 2" with scenarios {
  with_tool(one_tree_map, nests: "nest,x,y\nA1,2.5,2.5\n", () => {
    scenarios.write_file("b.csv", "nest,x,y\nB1,3.5,2.5\n")
    report = run_command("map.asc --nests nests.csv --nests b.csv")
    expect report.exit_code == 2 and report.stdout == ""
    expect report.stderr.contains("--nests was given twice")
  })
}

test "of the options in the help, only a flag may be given twice" with scenarios {
  with_tool(one_tree_map, nests: "nest,x,y\n", () => {
    help = run_command("--help").stdout
    usages = help.lines().filter(line => line.starts_with("  --"))
    expect usages.size >= 12
    for usage in usages {
      (name, kind) = usage.trim().cut_text("  ").0.cut(' ')
      value = match kind else "" {
        "" => ""
        "NAME" => "csv"
        "FILE" => "nests.csv"
        else => "2"
      }

      once = run_command("map.asc {name} {value}")
      expect once.exit_code == 0
      if kind is none {
        expect run_command("{name} map.asc {name}") == once
        continue
      }

      twice = run_command("{name}={value} map.asc {name} {value}")
      expect twice.exit_code == 2 and twice.stderr.contains("{name} was given twice")
    }
  })
}

// ## Files that change

test "a file that's overwritten during a run never gives a mixed report" with scenarios {
  // Each file takes several reads, and changes at both of its ends.
  blanks = "\n".repeat(100_000)
  map = small_map.replace("cellsize 2", "cellsize 2{blanks}")
  lines = small_lines.replace("\nB", "{blanks}B")
  nests = "nest,x,y\nA,1005,2007{blanks}B,1017,2005\n"
  (name, first, edited) = each(
    ("map.asc", map, map.replace("1000", "1002").replace("40", "48")),
    ("lines.csv", lines, lines.replace("1004", "1002").replace("2010", "2011")),
    ("nests.csv", nests, nests.replace("1005", "1003").replace("2005", "2006")),
  )

  command = "map.asc lines.csv" + if name == "nests.csv" { " --nests nests.csv" } else { "" }
  second = each(edited, edited + blanks, edited.replace(blanks, "\n"))
  with_tool(() => {
    reports = [first, second].map(text => {
      scenarios.write_file(name, text)
      run_command(command)
    })

    expect reports[0] != reports[1] and reports.all(report => report.exit_code == 0)
    refusal = CommandResult {
      exit_code: 2,
      stderr: "treetops: {name}: it has changed since it was read\n",
    }

    for operation in 1..1000 {
      scenarios.write_file(name, first)
      (report, change) = sim.pause_at_file_operation(
        operation,
        1m,
        () => run_command(command),
        _ => {
          _ = tasks.sleep(1s)
          scenarios.write_file(name, second)
        },
      )

      if change is none { return }
      expect reports.has(report) or report == refusal
    }

    panic("a run has fewer file operations")
  })
}
