// What the command makes of varieties that are written as `unknown` or `?`.
import server/scenarios
import ./runs { check, reported }

with scenarios

test "two unidentified plantings that could have crossed are in doubt, and so is a child" {
  expect check([
    "A,,bean,unknown,0,0,2024-07-01,2024-08-01",
    "B,,bean,?,6,0,2024-08-01,2024-09-01",
    "C,A,bean,Unknown,0,0,2025-07-01,2025-08-01",
    "D,,bean,unknown,-6.001,0,2024-07-01,2024-08-01",
    "E,D,bean,?,0,0,2025-08-02,2025-09-01",
  ])
    == reported(1, """
      UNKNOWN  A  unknown (bean)
        A may have crossed with B: the variety of neither is known
      UNKNOWN  B  ? (bean)
        B may have crossed with A: the variety of neither is known
      UNKNOWN  C  Unknown (bean)
        inherits a doubt: C <- A
          A may have crossed with B: the variety of neither is known
      CLEAN    D  unknown (bean)
      CLEAN    E  ? (bean)

      5 lots: 0 error, 0 flagged, 3 unknown, 2 clean

      """)
}

test "an unidentified variety differs from a named one, and other words are names" {
  expect check([
    "N,,bean,Navy,1,0,2024-07-01,2024-08-01",
    "A,,bean,unknown,0,0,2024-07-01,2024-08-01",
    "B,,bean,unknown,,,2024-07-01,2024-08-01",
    "U,,bean,unnamed,0,0,2025-07-01,2025-08-01",
    "V,,bean,unnamed,1,0,2025-07-01,2025-08-01",
  ])
    == reported(1, """
      FLAGGED  N  Navy (bean)
        N grew 1 m from A (unknown), within 6 m; both bloomed 2024-07-01 to 2024-08-01
        N may have bloomed near B (unknown): too little is recorded to tell
      FLAGGED  A  unknown (bean)
        A grew 1 m from N (Navy), within 6 m; both bloomed 2024-07-01 to 2024-08-01
        A may have crossed with B: the variety of neither is known
      UNKNOWN  B  unknown (bean)
        B has no location
        B may have bloomed near N (Navy): too little is recorded to tell
        B may have crossed with A: the variety of neither is known
      CLEAN    U  unnamed (bean)
      CLEAN    V  unnamed (bean)

      5 lots: 0 error, 2 flagged, 1 unknown, 2 clean

      """)
}

test "a blend of two unidentified lots is in doubt, even if it's bagged, and so is its child" {
  rows = [
    "A,,bean,?,0,0,2023-07-01,2023-07-31,,\"tall, early\"",
    "B,,bean,unknown,100,0,2023-07-01,2023-07-31,,\"wet\nthen dry\"",
    "C,B;A,bean,?,0,0,2024-07-01,2024-07-31,yes,",
    "D,A;a,bean,?,100,0,2024-07-01,2024-07-31,,",
    "E,C,bean,?,0,0,2025-07-01,2025-07-31,,",
    "F,X;A;B;D,bean,?,100,0,2025-07-01,2025-07-31,,",
    "G,,bean,?,102,0,2025-07-01,2025-07-31,,",
  ]
  expect check(rows, more_columns: ["bagged", "notes"]) == reported(1, """
    CLEAN    A  ? (bean)
    CLEAN    B  unknown (bean)
    UNKNOWN  C  ? (bean) [bagged]
      C was sown from both B and A: the variety of neither is known
    CLEAN    D  ? (bean)
    UNKNOWN  E  ? (bean)
      inherits a doubt: E <- C
        C was sown from both B and A: the variety of neither is known
    UNKNOWN  F  ? (bean)
      F was sown from X, which isn't in the records
      F was sown from both A and B: the variety of neither is known
      F may have crossed with G: the variety of neither is known
    UNKNOWN  G  ? (bean)
      G may have crossed with F: the variety of neither is known

    7 lots: 0 error, 0 flagged, 4 unknown, 3 clean

    """)
}

test "a blend's doubt follows the parents that hadn't finished, and counts as a reason" {
  expect check([
    "A,,bean,?,100,0,2024-07-01,2024-07-31",
    "B,,bean,?,200,0,2024-07-01,2024-07-31",
    "C,A;B,bean,?,0,0,2024-07-31,2024-08-31",
    "N,,bean,?,1,0,2024-08-01,2024-08-31",
  ])
    == reported(1, """
      CLEAN    A  ? (bean)
      CLEAN    B  ? (bean)
      UNKNOWN  C  ? (bean)
        C began to bloom on 2024-07-31, but its parent A bloomed until 2024-07-31
        C began to bloom on 2024-07-31, but its parent B bloomed until 2024-07-31
        C was sown from both A and B: the variety of neither is known
        and 1 more reason, which --lot lists
      UNKNOWN  N  ? (bean)
        N may have crossed with C: the variety of neither is known

      4 lots: 0 error, 0 flagged, 2 unknown, 2 clean

      """)
}
