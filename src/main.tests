// These tests run the real main on a simulated machine.
import server/scenarios { CommandResult, run_command, write_file }
import ./examples { header, isolation }

fn with_tool(scene: fn()) {
  scenarios.run(
    main,
    autostart: false,
    files: [("lots.csv", header), ("isolation.csv", isolation)],
    scene,
  )
}

test "the lots and distances are counted" with scenarios {
  with_tool(() => {
    expect run_command("lots.csv isolation.csv")
      == CommandResult { stdout: "0 lots, 2 isolation distances\n" }
  })
}

test "a file that's missing or has mistakes is refused" with scenarios {
  with_tool(() => {
    expect run_command("gone.csv isolation.csv")
      == CommandResult { exit_code: 2, stderr: "seedcheck: gone.csv: no such file or folder\n" }

    write_file("bad.csv", "species,distance_m\nbean,-6\n")
    expect run_command("lots.csv bad.csv") == CommandResult {
      exit_code: 2,
      stderr: "seedcheck: bad.csv, line 2: distance_m is negative\n",
    }
  })
}
