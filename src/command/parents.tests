// What the command makes of parents that can't be right: loops, and those that bloomed too late.
import server/scenarios
import ./runs { check, reported }

with scenarios

test "a loop is an error, and the other lots are still checked" {
  expect check([
    "A,B,bean,Pinto,0,0,2020-07-01,2020-08-15",
    "B,A,bean,Pinto,0,0,2021-07-01,2021-08-15",
    "Child,B,bean,Pinto,0,0,2022-07-01,2022-08-15",
    "Other,,bean,Pinto,0,0,2022-07-01,2022-08-15",
  ])
    == reported(2, """
      ERROR    A  Pinto (bean)
        A is its own ancestor: A <- B <- A
        A began to bloom on 2020-07-01, but its parent B bloomed until 2021-08-15
      ERROR    B  Pinto (bean)
        B is its own ancestor: B <- A <- B
      UNKNOWN  Child  Pinto (bean)
        inherits a doubt: Child <- B
          B is its own ancestor: B <- A <- B
      CLEAN    Other  Pinto (bean)

      4 lots: 2 error, 0 flagged, 1 unknown, 1 clean

      """)
}

test "a flag passes through a loop, and only --lot lists the doubts that an ERROR inherits" {
  rows = [
    "S,,bean,Red,0,0,2021-07-01,2021-07-31",
    "N,,bean,White,3,4,2021-07-20,2021-08-10",
    "A,S;B,bean,Red,0,0,2022-07-01,2022-07-31",
    "B,A,bean,Red,0,0,2023-07-01,2023-07-31",
    "C,B,bean,Red,0,0,2024-07-01,2024-07-31",
  ]
  expect check(rows) == reported(2, """
    FLAGGED  S  Red (bean)
      S grew 5 m from N (White), within 6 m; both bloomed 2021-07-20 to 2021-07-31
    FLAGGED  N  White (bean)
      N grew 5 m from S (Red), within 6 m; both bloomed 2021-07-20 to 2021-07-31
    ERROR    A  Red (bean)
      inherits a flag: A <- S
        S grew 5 m from N (White), within 6 m; both bloomed 2021-07-20 to 2021-07-31
      A is its own ancestor: A <- B <- A
      A began to bloom on 2022-07-01, but its parent B bloomed until 2023-07-31
    ERROR    B  Red (bean)
      inherits a flag: B <- A <- S
        S grew 5 m from N (White), within 6 m; both bloomed 2021-07-20 to 2021-07-31
      B is its own ancestor: B <- A <- B
    FLAGGED  C  Red (bean)
      inherits a flag: C <- B <- A <- S
        S grew 5 m from N (White), within 6 m; both bloomed 2021-07-20 to 2021-07-31
      inherits a doubt: C <- B
        B is its own ancestor: B <- A <- B

    5 lots: 2 error, 3 flagged, 0 unknown, 0 clean

    """)

  expect check(rows, options: "--lot B") == reported(2, """
    ERROR    B  Red (bean)
      inherits a flag: B <- A <- S
        S grew 5 m from N (White), within 6 m; both bloomed 2021-07-20 to 2021-07-31
      B is its own ancestor: B <- A <- B
      inherits a doubt: B <- A
        A is its own ancestor: A <- B <- A
        A began to bloom on 2022-07-01, but its parent B bloomed until 2023-07-31

    """)
}

test "a lot with its parent's year is in doubt, and so is its child" {
  expect check([
    "A,,bean,Pinto,0,0,2023-07-01,2023-08-01",
    "B,A,bean,Pinto,0,0,2023-07-03,2023-08-05",
    "N,,bean,Navy,1,0,2024-07-01,2024-08-01",
    "C,B,bean,Pinto,0,0,2025-07-01,2025-08-01",
  ])
    == reported(1, """
      CLEAN    A  Pinto (bean)
      UNKNOWN  B  Pinto (bean)
        B began to bloom on 2023-07-03, but its parent A bloomed until 2023-08-01
      CLEAN    N  Navy (bean)
      UNKNOWN  C  Pinto (bean)
        inherits a doubt: C <- B
          B began to bloom on 2023-07-03, but its parent A bloomed until 2023-08-01

      4 lots: 0 error, 0 flagged, 2 unknown, 2 clean

      """)
}

test "a start on the parent's last day is too early, and a blank or the lot itself isn't" {
  expect check([
    "A,,bean,Pinto,0,0,2023-07-01,2023-08-01",
    "B,A,bean,Pinto,0,0,2023-08-01,2023-09-01",
    "C,A,bean,Pinto,0,0,2023-08-02,2023-09-01",
    "D,A,bean,Pinto,0,0,,2014-08-01",
    "E,,bean,Pinto,0,0,2024-07-01,",
    "F,E,bean,Pinto,0,0,2014-07-01,2014-08-01",
    "G,G,bean,Pinto,0,0,2025-07-01,2025-08-01",
  ])
    == reported(2, """
      CLEAN    A  Pinto (bean)
      UNKNOWN  B  Pinto (bean)
        B began to bloom on 2023-08-01, but its parent A bloomed until 2023-08-01
      CLEAN    C  Pinto (bean)
      UNKNOWN  D  Pinto (bean)
        D has no date for the start of its bloom
      UNKNOWN  E  Pinto (bean)
        E has no date for the end of its bloom
      UNKNOWN  F  Pinto (bean)
        inherits a doubt: F <- E
          E has no date for the end of its bloom
      ERROR    G  Pinto (bean)
        G is its own ancestor: G <- G

      7 lots: 1 error, 0 flagged, 4 unknown, 2 clean

      """)
}

test "parents that bloomed too late come after unlisted ones, in the order listed" {
  expect check([
    "P,,bean,Pinto,0,0,2022-07-01,2022-08-01",
    "Q,,bean,Pinto,0,0,2023-07-01,2023-08-01",
    "R,,bean,Pinto,0,0,2012-07-01,2012-08-01",
    "M,Q;R;X;P,bean,Pinto,0,0,2014-07-01,2014-08-01",
    "N,,bean,Navy,,,2014-07-10,2014-08-10",
  ])
    == reported(1, """
      CLEAN    P  Pinto (bean)
      CLEAN    Q  Pinto (bean)
      CLEAN    R  Pinto (bean)
      UNKNOWN  M  Pinto (bean)
        M was sown from X, which isn't in the records
        M began to bloom on 2014-07-01, but its parent Q bloomed until 2023-08-01
        M began to bloom on 2014-07-01, but its parent P bloomed until 2022-08-01
        and 1 more reason, which --lot lists
      UNKNOWN  N  Navy (bean)
        N has no location
        N may have bloomed near M (Pinto): too little is recorded to tell

      5 lots: 0 error, 0 flagged, 2 unknown, 3 clean

      """)
}
