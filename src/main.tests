// These tests run the real main on a simulated machine.
import server/scenarios { CommandResult, run_command }

const small_map = "ncols 3\nnrows 1\nxllcorner 0\nyllcorner 0\ncellsize 1\n10 20 10\n"

fn with_tool(scene: fn()) {
  scenarios.run(main, autostart: false, files: [("small.asc", small_map)], scene)
}

test "a map comes from a file or from standard input" with scenarios {
  with_tool(() => {
    expect run_command("small.asc") == CommandResult { stdout: "3 by 1 cells\n" }
    expect run_command("-", input: small_map) == run_command("small.asc")
  })
}

test "a damaged map exits with 1, and a missing one with 2" with scenarios {
  with_tool(() => {
    expect run_command("-", input: small_map.replace("20", "2O")) == CommandResult {
      exit_code: 1,
      stderr: "treetops: -: row 1, column 2 isn't a height in meters from -327.67 to 327.67\n",
    }

    expect run_command("x.asc")
      == CommandResult { exit_code: 2, stderr: "treetops: x.asc: no such file or folder\n" }
  })
}
