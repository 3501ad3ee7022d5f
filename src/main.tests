// The command's report, exit codes and options. The folder command/ has its tests for each other
// topic.
import server/scenarios
import ./command/runs { check, check_files, refused, reported }
import ./examples { lots_file }

with scenarios

test "a flag and its chain are reported, with exit code 1" {
  expect check([
    "D20,,squash,Delicata,0,0,2020-07-01,2020-08-15",
    "D21,D20,squash,Delicata,0,0,2021-07-01,2021-08-15",
    "A21,,squash,Acorn,300,400,2021-07-20,2021-08-30",
    "D22,D21,squash,Delicata,0,0,2022-07-01,2022-08-15",
  ])
    == reported(1, """
      CLEAN    D20  Delicata (squash)
      FLAGGED  D21  Delicata (squash)
        D21 grew 500 m from A21 (Acorn), within 800 m; both bloomed 2021-07-20 to 2021-08-15
      FLAGGED  A21  Acorn (squash)
        A21 grew 500 m from D21 (Delicata), within 800 m; both bloomed 2021-07-20 to 2021-08-15
      FLAGGED  D22  Delicata (squash)
        inherits a flag: D22 <- D21
          D21 grew 500 m from A21 (Acorn), within 800 m; both bloomed 2021-07-20 to 2021-08-15

      4 lots: 0 error, 3 flagged, 0 unknown, 1 clean

      """)
}

const readme: [u8] = embed "../README.md"
const sample_lots: [u8] = embed "../sample/lots.csv"
const sample_isolation: [u8] = embed "../sample/isolation.csv"

test "the example in README.md runs as shown" {
  outcome = check_files(sample_lots, sample_isolation)
  expect outcome.exit_code == 2
  for block in [sample_lots, sample_isolation, outcome.stdout.bytes] {
    expect readme.contains(concat(["```\n", block, "```\n"]))
  }
}

test "both files are read as a spreadsheet saves them" {
  lots = [
    "\u{feff},,",
    "Variety,Species,LOT,,Parents,Bloom_End,Bloom_Start,Y_m,X_m,",
    "\"Red, tall\",Bean,A,x,,2024-07-31,2024-07-01,-1,-1,",
    ",,,,,,,,,",
    "White,BEAN,B,,,2024-08-15,2024-07-31,0,0,y",
    "Snap,pea,P,,,2024-07-31,2024-07-01,0,0,",
    "",
  ].join("\r\n")
  isolation = "Distance_m,Species\r\n1.500,bean\r\n3,Pea\r\n"
  expect check_files(lots, isolation) == reported(1, """
    FLAGGED  A  Red, tall (Bean)
      A grew 1.414 m from B (White), within 1.5 m; both bloomed on 2024-07-31
    FLAGGED  B  White (BEAN)
      B grew 1.414 m from A (Red, tall), within 1.5 m; both bloomed on 2024-07-31
    CLEAN    P  Snap (pea)

    3 lots: 0 error, 2 flagged, 0 unknown, 1 clean

    """)
}

test "the exit code is 0 only if every lot is clean" {
  expect check([]) == reported(0, "\n0 lots: 0 error, 0 flagged, 0 unknown, 0 clean\n")
  expect check(["A,,bean,Pinto,0,0,2020-07-01,2020-08-15"]).exit_code == 0
  expect check(["A,,bean,Pinto,0,0,2020-07-01,"]).exit_code == 1
}

test "--lot reports on one lot, and the exit code is that lot's" {
  rows = ["A,,bean,Pinto,0,0,2020-07-01,2020-08-15", "B,A,bean,Pinto,,,2021-07-01,2021-08-15"]
  expect check(rows, options: "--lot a") == reported(0, "CLEAN    A  Pinto (bean)\n")
  expect check(rows, options: "--lot B")
    == reported(1, "UNKNOWN  B  Pinto (bean)\n  B has no location\n")
  expect check(rows, options: "--lot C") == refused("there's no lot named C")
}

test "--lot leaves out no reason" {
  rows = [
    "K,Gone,kale,Nero,5,,,",
    "R,,kale,Red,9000,0,2024-05-01,2024-05-31",
  ]
  expect check(rows, options: "--lot k") == reported(1, """
    UNKNOWN  K  Nero (kale)
      K has no location
      K has no date for the start of its bloom
      K has no date for the end of its bloom
      K has no isolation distance for its species, kale
      K was sown from Gone, which isn't in the records
      K may have bloomed near R (Red): too little is recorded to tell

    """)
}

test "a second --lot is a bad command line, even with the same name" {
  arguments = each(
    "lots.csv isolation.csv --lot A --lot C",
    "lots.csv isolation.csv --lot C --lot C",
    "--lot=A lots.csv isolation.csv --lot=C",
  )
  lots = lots_file([
    "A,,bean,Red,0,0,2024-07-01,2024-07-31",
    "B,,bean,White,2,0,2024-07-01,2024-07-31",
    "C,,bean,Red,0,0,2025-07-01,2025-07-31",
  ])
  refusal = check_files(lots, arguments: arguments)
  expect refusal.exit_code == 2 and refusal.stdout == ""
  expect refusal.stderr.contains("--lot was given twice")
}
