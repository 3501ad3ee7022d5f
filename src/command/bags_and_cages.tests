// What the command makes of `bagged`, `caged` and `cage_works`.
import server/scenarios
import ./runs { check, refused, reported }

with scenarios

const cages_work = "species,distance_m,cage_works\nsquash,800,yes\n"

test "a bag protects a lot's own seed, but not its neighbor's, and clears no inherited flag" {
  isolation = "species,distance_m\nsquash,800\n"
  rows = [
    "D,,squash,Delicata,0,0,2023-07-01,2023-07-31,yes",
    "Z,,squash,Zucchini,10,0,2023-07-10,2023-08-10,no",
    "D2,D,squash,Delicata,0,0,2024-07-01,2024-07-31,YES",
    "Z2,Z,squash,Zucchini,10,0,2024-07-10,2024-08-10,Yes",
    "D3,D2,squash,Delicata,0,0,2025-07-01,2025-07-31,",
  ]
  expect check(rows, isolation, more_columns: ["bagged"]) == reported(1, """
    CLEAN    D  Delicata (squash) [bagged]
    FLAGGED  Z  Zucchini (squash)
      Z grew 10 m from D (Delicata), within 800 m; both bloomed 2023-07-10 to 2023-07-31
    CLEAN    D2  Delicata (squash) [bagged]
    FLAGGED  Z2  Zucchini (squash) [bagged]
      inherits a flag: Z2 <- Z
        Z grew 10 m from D (Delicata), within 800 m; both bloomed 2023-07-10 to 2023-07-31
    CLEAN    D3  Delicata (squash)

    5 lots: 0 error, 2 flagged, 0 unknown, 3 clean

    """)
}

test "one cage protects both plantings, and two can take turns" {
  rows = [
    "A,,squash,Delicata,0,0,2023-07-01,2023-07-31,Yes",
    "B,,squash,Zucchini,10,0,2023-07-10,2023-08-10,no",
    "A2,A,squash,Delicata,0,0,2024-07-01,2024-07-06,2024-07-05;2024-07-01 to 2024-07-01; 2024-07-03",
    "B2,B,squash,Zucchini,10,0,2024-06-25,2024-07-30,2024-07-02;2024-07-04;2024-07-06 TO 2024-08-20",
  ]
  expect check(rows, cages_work, more_columns: ["caged"]) == reported(0, """
    CLEAN    A  Delicata (squash) [caged]
    CLEAN    B  Zucchini (squash)
    CLEAN    A2  Delicata (squash) [caged]
    CLEAN    B2  Zucchini (squash) [caged]

    4 lots: 0 error, 0 flagged, 0 unknown, 4 clean

    """)
}

test "a cage rules out a cross only if it covers whatever could fill the blanks" {
  rows = [
    "A,,squash,Delicata,0,0,2024-07-01,,,2024-07-01 to 2024-07-31",
    "B,,squash,Zucchini,-500,0,2024-06-20,2024-07-31,,",
    "C,,squash,Acorn,500,0,2024-06-20,2024-08-01,,",
    "N,,squash,Crookneck,,,,,,yes",
    "G,,squash,Pattypan,,,2023-07-01,2023-07-31,yes,",
    "H,,squash,Acorn,0,0,2023-07-01,2023-07-31,,",
  ]
  expect check(rows, cages_work, more_columns: ["bagged", "caged"]) == reported(1, """
    UNKNOWN  A  Delicata (squash) [caged]
      A has no date for the end of its bloom
      A may have bloomed near C (Acorn): too little is recorded to tell
    CLEAN    B  Zucchini (squash)
    UNKNOWN  C  Acorn (squash)
      C may have bloomed near A (Delicata): too little is recorded to tell
    UNKNOWN  N  Crookneck (squash) [caged]
      N has no location
      N has no date for the start of its bloom
      N has no date for the end of its bloom
    UNKNOWN  G  Pattypan (squash) [bagged]
      G has no location
    UNKNOWN  H  Acorn (squash)
      H may have bloomed near G (Pattypan): too little is recorded to tell

    6 lots: 0 error, 0 flagged, 5 unknown, 1 clean

    """)
}

test "bags and cages protect unidentified plantings, but not from a parent" {
  rows = [
    "U,,squash,unknown,0,0,2023-07-01,2023-07-31,,yes",
    "V,,squash,?,10,0,2023-07-01,2023-07-31,,",
    "W,,squash,?,0,0,2024-07-01,2024-07-31,2024-07-01 to 2024-07-15,",
    "X,,squash,?,10,0,2024-07-01,2024-07-31,2024-07-16 to 2024-07-31,",
    "Y,U,squash,Delicata,0,0,2025-07-01,2025-07-31,yes,yes",
  ]
  expect check(rows, cages_work, more_columns: ["caged", "bagged"]) == reported(1, """
    CLEAN    U  unknown (squash) [bagged]
    UNKNOWN  V  ? (squash)
      V may have crossed with U: the variety of neither is known
    CLEAN    W  ? (squash) [caged]
    CLEAN    X  ? (squash) [caged]
    FLAGGED  Y  Delicata (squash) [bagged, caged]
      Y was sown from U, which is unknown (squash)

    5 lots: 0 error, 1 flagged, 1 unknown, 3 clean

    """)
}

test "a flag says how many of its days the cages left open, and the first" {
  rows = [
    "A,,squash,Delicata,0,0,2024-07-01,2024-07-31,2024-07-12 to 2024-07-20;2024-06-25 to 2024-07-15",
    "B,,squash,Zucchini,10,0,2024-07-01,2024-08-10,2024-07-25;2024-07-18 to 2024-07-19",
    "C,,squash,Acorn,10,20,2024-08-05,2024-08-20,",
    "A2,A,squash,Delicata,0,0,2025-07-01,2025-07-31,yes",
  ]
  expect check(rows, cages_work, more_columns: ["caged"]) == reported(1, """
    FLAGGED  A  Delicata (squash) [caged]
      A grew 10 m from B (Zucchini), within 800 m; both bloomed 2024-07-01 to 2024-07-31; neither was caged on 10 of those days, first on 2024-07-21
    FLAGGED  B  Zucchini (squash) [caged]
      B grew 10 m from A (Delicata), within 800 m; both bloomed 2024-07-01 to 2024-07-31; neither was caged on 10 of those days, first on 2024-07-21
      B grew 20 m from C (Acorn), within 800 m; both bloomed 2024-08-05 to 2024-08-10
    FLAGGED  C  Acorn (squash)
      C grew 20 m from B (Zucchini), within 800 m; both bloomed 2024-08-05 to 2024-08-10
    FLAGGED  A2  Delicata (squash) [caged]
      inherits a flag: A2 <- A
        A grew 10 m from B (Zucchini), within 800 m; both bloomed 2024-07-01 to 2024-07-31; neither was caged on 10 of those days, first on 2024-07-21

    4 lots: 0 error, 4 flagged, 0 unknown, 0 clean

    """)
}

test "a flag says that a cage didn't count, but a bag counts for every species" {
  isolation = "species,distance_m,cage_works\ncorn,1600,no\nbeet,1600,\n"
  rows = [
    "A,,corn,Bantam,0,0,2024-07-01,2024-07-20,,yes",
    "B,,corn,Hopi Blue,30,40,2024-07-10,2024-07-30,,",
    "C,,beet,Chioggia,0,0,2024-06-01,2024-06-30,yes,2024-06-30",
    "D,,beet,Detroit,5,0,2024-06-30,2024-07-15,,",
    "E,,beet,Golden,10,0,2024-07-15,2024-07-31,,2024-07-16 to 2024-07-31",
  ]
  expect check(rows, isolation, more_columns: ["bagged", "caged"]) == reported(1, """
    FLAGGED  A  Bantam (corn) [caged]
      A grew 50 m from B (Hopi Blue), within 1600 m; both bloomed 2024-07-10 to 2024-07-20; a cage counts only where cage_works is yes
    FLAGGED  B  Hopi Blue (corn)
      B grew 50 m from A (Bantam), within 1600 m; both bloomed 2024-07-10 to 2024-07-20; a cage counts only where cage_works is yes
    CLEAN    C  Chioggia (beet) [bagged, caged]
    FLAGGED  D  Detroit (beet)
      D grew 5 m from C (Chioggia), within 1600 m; both bloomed on 2024-06-30; a cage counts only where cage_works is yes
      D grew 5 m from E (Golden), within 1600 m; both bloomed on 2024-07-15
    FLAGGED  E  Golden (beet) [caged]
      E grew 5 m from D (Detroit), within 1600 m; both bloomed on 2024-07-15

    5 lots: 0 error, 4 flagged, 0 unknown, 1 clean

    """)
}

test "a bagged cell that isn't yes or no is refused" {
  rows = ["A,,squash,Delicata,0,0,2024-07-01,2024-07-31,mostly"]
  expect check(rows, cages_work, more_columns: ["bagged"])
    == refused("lots.csv, line 2: bagged is \"mostly\", but should be yes or no")
}

test "a period that ends before it starts is refused" {
  rows = ["A,,squash,Delicata,0,0,2024-07-01,2024-07-31,2024-07-01;2024-07-20 to 2024-07-10"]
  expect check(rows, cages_work, more_columns: ["caged"]) == refused(
    "lots.csv, line 2: caged has \"2024-07-20 to 2024-07-10\", which ends before it starts"
  )
}
