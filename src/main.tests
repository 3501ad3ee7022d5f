// These tests run the real main on a simulated machine.
import server/scenarios { CommandResult, run_command, write_file }
import ./examples { header, isolation, lots_file }

fn with_tool(scene: fn()) {
  scenarios.run(
    main,
    autostart: false,
    files: [("lots.csv", header), ("isolation.csv", isolation)],
    scene,
  )
}

fn check(rows: [Str]) -> CommandResult {
  write_file("lots.csv", lots_file(rows))
  run_command("lots.csv isolation.csv")
}

test "a flag and its chain are reported, with exit code 1" with scenarios {
  with_tool(() => {
    expect check([
      "D20,,squash,Delicata,0,0,2020-07-01,2020-08-15",
      "D21,D20,squash,Delicata,0,0,2021-07-01,2021-08-15",
      "A21,,squash,Acorn,300,400,2021-07-20,2021-08-30",
      "D22,D21,squash,Delicata,0,0,2022-07-01,2022-08-15",
    ])
      == CommandResult {
        exit_code: 1,
        stdout: """
          CLEAN    D20  Delicata (squash)
          FLAGGED  D21  Delicata (squash)
            D21 grew 500 m from A21 (Acorn), within 800 m; both bloomed 2021-07-20 to 2021-08-15
          FLAGGED  A21  Acorn (squash)
            A21 grew 500 m from D21 (Delicata), within 800 m; both bloomed 2021-07-20 to 2021-08-15
          FLAGGED  D22  Delicata (squash)
            inherits a flag: D22 <- D21
              D21 grew 500 m from A21 (Acorn), within 800 m; both bloomed 2021-07-20 to 2021-08-15

          4 lots: 0 error, 3 flagged, 0 unknown, 1 clean

          """,
      }
  })
}

test "the exit code is 0 only if every lot is clean" with scenarios {
  with_tool(() => {
    expect check([])
      == CommandResult { stdout: "\n0 lots: 0 error, 0 flagged, 0 unknown, 0 clean\n" }
    expect check(["A,,bean,Pinto,0,0,2020-07-01,2020-08-15"]).exit_code == 0
    expect check(["A,,bean,Pinto,0,0,2020-07-01,"]).exit_code == 1
  })
}

test "--lot reports on one lot, and the exit code is that lot's" with scenarios {
  with_tool(() => {
    write_file("lots.csv", lots_file([
      "A,,bean,Pinto,0,0,2020-07-01,2020-08-15", "B,A,bean,Pinto,,,2021-07-01,2021-08-15",
    ]))
    expect run_command("lots.csv isolation.csv --lot a")
      == CommandResult { stdout: "CLEAN    A  Pinto (bean)\n" }
    expect run_command("lots.csv isolation.csv --lot B")
      == CommandResult { exit_code: 1, stdout: "UNKNOWN  B  Pinto (bean)\n  B has no location\n" }
    expect run_command("lots.csv isolation.csv --lot C")
      == CommandResult { exit_code: 2, stderr: "seedcheck: there's no lot named C\n" }
  })
}

test "a second --lot is a bad command line, even with the same name" with scenarios {
  command = each(
    "lots.csv isolation.csv --lot A --lot C",
    "lots.csv isolation.csv --lot C --lot C",
    "--lot=A lots.csv isolation.csv --lot=C",
  )
  with_tool(() => {
    write_file("lots.csv", lots_file([
      "A,,bean,Red,0,0,2024-07-01,2024-07-31",
      "B,,bean,White,2,0,2024-07-01,2024-07-31",
      "C,,bean,Red,0,0,2025-07-01,2025-07-31",
    ]))
    refusal = run_command(command)
    expect refusal.exit_code == 2 and refusal.stdout == ""
    expect refusal.stderr.contains("--lot was given twice")
  })
}
