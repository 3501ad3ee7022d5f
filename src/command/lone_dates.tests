// What the command makes of a bloom with just a start or just an end, given no `bloom_days`.
import server/scenarios
import ./runs { check, reported }

with scenarios

test "a lone start within another variety's bloom flags both lots" {
  expect check([
    "A,,bean,Pinto,0,0,2024-07-10,",
    "B,,bean,Navy,1,0,2024-07-01,2024-08-01",
  ])
    == reported(1, """
      FLAGGED  A  Pinto (bean)
        A grew 1 m from B (Navy), within 6 m; both bloomed on 2024-07-10
        A has no date for the end of its bloom
      FLAGGED  B  Navy (bean)
        B grew 1 m from A (Pinto), within 6 m; both bloomed on 2024-07-10

      2 lots: 0 error, 2 flagged, 0 unknown, 0 clean

      """)
}

test "a lone end on another variety's first day flags both lots, and a descendant" {
  expect check([
    "A,,bean,Pinto,0,0,,2024-07-01",
    "B,,bean,Navy,0,6,2024-07-01,2024-08-01",
    "C,B,bean,Navy,0,6,2025-07-01,2025-08-01",
  ])
    == reported(1, """
      FLAGGED  A  Pinto (bean)
        A grew 6 m from B (Navy), within 6 m; both bloomed on 2024-07-01
        A has no date for the start of its bloom
      FLAGGED  B  Navy (bean)
        B grew 6 m from A (Pinto), within 6 m; both bloomed on 2024-07-01
      FLAGGED  C  Navy (bean)
        inherits a flag: C <- B
          B grew 6 m from A (Pinto), within 6 m; both bloomed on 2024-07-01

      3 lots: 0 error, 3 flagged, 0 unknown, 0 clean

      """)
}

test "two lone dates on the same day flag both lots" {
  expect check([
    "A,,bean,Pinto,0,0,2024-07-20,",
    "B,,bean,Navy,3,4,,2024-07-20",
  ])
    == reported(1, """
      FLAGGED  A  Pinto (bean)
        A grew 5 m from B (Navy), within 6 m; both bloomed on 2024-07-20
        A has no date for the end of its bloom
      FLAGGED  B  Navy (bean)
        B grew 5 m from A (Pinto), within 6 m; both bloomed on 2024-07-20
        B has no date for the start of its bloom

      2 lots: 0 error, 2 flagged, 0 unknown, 0 clean

      """)
}

test "--lot shows both the flag and the doubt that come from a lone date" {
  rows = [
    "A,,bean,Pinto,0,0,2024-08-01,",
    "B,,bean,Navy,2,0,2024-07-01,2024-08-01",
    "C,A,bean,Pinto,0,0,2025-07-01,2025-08-01",
    "D,C,bean,Pinto,0,0,2026-07-01,2026-08-01",
  ]
  expect check(rows, options: "--lot D") == reported(1, """
    FLAGGED  D  Pinto (bean)
      inherits a flag: D <- C <- A
        A grew 2 m from B (Navy), within 6 m; both bloomed on 2024-08-01
      inherits a doubt: D <- C <- A
        A has no date for the end of its bloom

    """)
}

test "an overlap that depends on a blank date is only a doubt" {
  expect check([
    "A,,bean,Pinto,0,0,2024-06-30,",
    "B,,bean,Navy,1,0,2024-07-01,2024-08-01",
  ])
    == reported(1, """
      UNKNOWN  A  Pinto (bean)
        A has no date for the end of its bloom
        A may have bloomed near B (Navy): too little is recorded to tell
      UNKNOWN  B  Navy (bean)
        B may have bloomed near A (Pinto): too little is recorded to tell

      2 lots: 0 error, 0 flagged, 2 unknown, 0 clean

      """)

  expect check([
    "A,,bean,Pinto,0,0,2024-07-10,",
    "B,,bean,Navy,1,0,,2024-07-20",
  ])
    == reported(1, """
      UNKNOWN  A  Pinto (bean)
        A has no date for the end of its bloom
        A may have bloomed near B (Navy): too little is recorded to tell
      UNKNOWN  B  Navy (bean)
        B has no date for the start of its bloom
        B may have bloomed near A (Pinto): too little is recorded to tell

      2 lots: 0 error, 0 flagged, 2 unknown, 0 clean

      """)
}

test "a lone date flags nothing that's too far away, or has no location" {
  expect check([
    "A,,bean,Pinto,0,0,2024-07-10,",
    "B,,bean,Navy,6.001,0,2024-07-01,2024-08-01",
    "C,,bean,Navy,,,2024-07-01,2024-08-01",
  ])
    == reported(1, """
      UNKNOWN  A  Pinto (bean)
        A has no date for the end of its bloom
        A may have bloomed near C (Navy): too little is recorded to tell
      CLEAN    B  Navy (bean)
      UNKNOWN  C  Navy (bean)
        C has no location
        C may have bloomed near A (Pinto): too little is recorded to tell

      3 lots: 0 error, 0 flagged, 2 unknown, 1 clean

      """)
}
