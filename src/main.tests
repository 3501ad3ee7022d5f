// The command's report, exit codes and options. The folder command/ has its tests for each other
// topic.
import server/scenarios
import ./command/runs { check, check_files, refused, reported }
import ./examples { lots_file }

with scenarios

test "a flag and its chain are reported, with exit code 1" {
  expect check([
    "D20,,squash,Delicata,0,0,2020-07-01,2020-08-15",
    "D21,D20,squash,Delicata,0,0,2021-07-01,2021-08-15",
    "A21,,squash,Acorn,300,400,2021-07-20,2021-08-30",
    "D22,D21,squash,Delicata,0,0,2022-07-01,2022-08-15",
  ])
    == reported(1, """
      CLEAN    D20  Delicata (squash)
      FLAGGED  D21  Delicata (squash)
        D21 grew 500 m from A21 (Acorn), within 800 m; both bloomed 2021-07-20 to 2021-08-15
      FLAGGED  A21  Acorn (squash)
        A21 grew 500 m from D21 (Delicata), within 800 m; both bloomed 2021-07-20 to 2021-08-15
      FLAGGED  D22  Delicata (squash)
        inherits a flag: D22 <- D21
          D21 grew 500 m from A21 (Acorn), within 800 m; both bloomed 2021-07-20 to 2021-08-15

      4 lots: 0 error, 3 flagged, 0 unknown, 1 clean

      """)
}

test "the exit code is 0 only if every lot is clean" {
  expect check([]) == reported(0, "\n0 lots: 0 error, 0 flagged, 0 unknown, 0 clean\n")
  expect check(["A,,bean,Pinto,0,0,2020-07-01,2020-08-15"]).exit_code == 0
  expect check(["A,,bean,Pinto,0,0,2020-07-01,"]).exit_code == 1
}

test "--lot reports on one lot, and the exit code is that lot's" {
  rows = ["A,,bean,Pinto,0,0,2020-07-01,2020-08-15", "B,A,bean,Pinto,,,2021-07-01,2021-08-15"]
  expect check(rows, options: "--lot a") == reported(0, "CLEAN    A  Pinto (bean)\n")
  expect check(rows, options: "--lot B")
    == reported(1, "UNKNOWN  B  Pinto (bean)\n  B has no location\n")
  expect check(rows, options: "--lot C") == refused("there's no lot named C")
}

test "a second --lot is a bad command line, even with the same name" {
  arguments = each(
    "lots.csv isolation.csv --lot A --lot C",
    "lots.csv isolation.csv --lot C --lot C",
    "--lot=A lots.csv isolation.csv --lot=C",
  )
  lots = lots_file([
    "A,,bean,Red,0,0,2024-07-01,2024-07-31",
    "B,,bean,White,2,0,2024-07-01,2024-07-31",
    "C,,bean,Red,0,0,2025-07-01,2025-07-31",
  ])
  refusal = check_files(lots, arguments: arguments)
  expect refusal.exit_code == 2 and refusal.stdout == ""
  expect refusal.stderr.contains("--lot was given twice")
}
