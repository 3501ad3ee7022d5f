// What the command makes of `bloom_days`.
import server/scenarios
import ./runs { check, refused, reported }

with scenarios

const sixty_days = "species,distance_m,bloom_days\nbean,6,60\n"

test "a forgotten end puts no later year in doubt, given bloom_days" {
  rows = [
    "A,,bean,Red,0,0,2019-07-01,",
    "B,,bean,White,2,0,2020-07-01,2020-07-31",
    "C,B,bean,White,2,0,2021-07-01,2021-07-31",
  ]
  expect check(rows, sixty_days) == reported(1, """
    UNKNOWN  A  Red (bean)
      A has no date for the end of its bloom
    CLEAN    B  White (bean)
    CLEAN    C  White (bean)

    3 lots: 0 error, 0 flagged, 1 unknown, 2 clean

    """)
}

test "the last of a planting's bloom_days is in doubt, and the next day isn't" {
  rows = [
    "A,,bean,Red,,,2024-07-01,",
    "B,,bean,White,2,0,2024-08-29,2024-09-20",
    "C,,bean,White,4,0,2024-08-30,2024-09-20",
  ]
  expect check(rows, sixty_days) == reported(1, """
    UNKNOWN  A  Red (bean)
      A has no location
      A has no date for the end of its bloom
      A may have bloomed near B (White): too little is recorded to tell
    UNKNOWN  B  White (bean)
      B may have bloomed near A (Red): too little is recorded to tell
    CLEAN    C  White (bean)

    3 lots: 0 error, 0 flagged, 2 unknown, 1 clean

    """)
}

test "bloom_days counts back from a lone end, for unidentified plantings too" {
  rows = [
    "A,,bean,unknown,0,0,,2024-08-29",
    "B,,bean,unknown,5,0,2024-06-01,2024-06-30",
    "C,,bean,unknown,-5,0,2024-06-01,2024-07-01",
  ]
  expect check(rows, sixty_days) == reported(1, """
    UNKNOWN  A  unknown (bean)
      A has no date for the start of its bloom
      A may have crossed with C: the variety of neither is known
    CLEAN    B  unknown (bean)
    UNKNOWN  C  unknown (bean)
      C may have crossed with A: the variety of neither is known

    3 lots: 0 error, 0 flagged, 2 unknown, 1 clean

    """)
}

test "a cage need only cover a planting's bloom_days" {
  isolation = "species,distance_m,cage_works,bloom_days\npepper,150,yes,60\n"
  rows = [
    "A,,pepper,Bell,0,0,2024-07-01,,2024-07-01 to 2024-08-29",
    "B,,pepper,Cayenne,10,0,2024-07-10,2024-09-30,",
  ]
  expect check(rows, isolation, more_columns: ["caged"], options: "--lot B")
    == reported(0, "CLEAN    B  Cayenne (pepper)\n")
}

test "a bloom with both dates is taken as written, even if it outlasts bloom_days" {
  rows = [
    "A,,bean,Red,0,0,2024-06-01,2024-09-30",
    "B,,bean,White,2,0,2024-09-20,2024-10-05",
  ]
  expect check(rows, sixty_days) == reported(1, """
    FLAGGED  A  Red (bean)
      A grew 2 m from B (White), within 6 m; both bloomed 2024-09-20 to 2024-09-30
    FLAGGED  B  White (bean)
      B grew 2 m from A (Red), within 6 m; both bloomed 2024-09-20 to 2024-09-30

    2 lots: 0 error, 2 flagged, 0 unknown, 0 clean

    """)
}

test "bloom_days doesn't limit an undated planting, or a species that leaves it blank" {
  isolation = "species,distance_m,bloom_days\nbean,6,60\npea,6,\n"
  rows = [
    "A,,bean,Red,0,0,,",
    "B,,bean,White,2,0,2024-07-01,2024-07-31",
    "P,,pea,Snap,0,0,2019-06-01,",
    "Q,,pea,Snow,2,0,2024-06-01,2024-06-30",
  ]
  expect check(rows, isolation) == reported(1, """
    UNKNOWN  A  Red (bean)
      A has no date for the start of its bloom
      A has no date for the end of its bloom
      A may have bloomed near B (White): too little is recorded to tell
    UNKNOWN  B  White (bean)
      B may have bloomed near A (Red): too little is recorded to tell
    UNKNOWN  P  Snap (pea)
      P has no date for the end of its bloom
      P may have bloomed near Q (Snow): too little is recorded to tell
    UNKNOWN  Q  Snow (pea)
      Q may have bloomed near P (Snap): too little is recorded to tell

    4 lots: 0 error, 0 flagged, 4 unknown, 0 clean

    """)
}

test "an overlap that rests on bloom_days is only a doubt, and a blank is still inherited" {
  rows = [
    "A,,bean,Red,0,0,2024-07-01,",
    "B,,bean,White,2,0,2024-07-02,2024-07-31",
    "C,,bean,White,4,0,2024-06-20,2024-07-31",
    "D,A,bean,Red,0,0,2025-07-01,2025-07-31",
  ]
  expect check(rows, sixty_days) == reported(1, """
    FLAGGED  A  Red (bean)
      A grew 4 m from C (White), within 6 m; both bloomed on 2024-07-01
      A has no date for the end of its bloom
      A may have bloomed near B (White): too little is recorded to tell
    UNKNOWN  B  White (bean)
      B may have bloomed near A (Red): too little is recorded to tell
    FLAGGED  C  White (bean)
      C grew 4 m from A (Red), within 6 m; both bloomed on 2024-07-01
    FLAGGED  D  Red (bean)
      inherits a flag: D <- A
        A grew 4 m from C (White), within 6 m; both bloomed on 2024-07-01
      inherits a doubt: D <- A
        A has no date for the end of its bloom
        A may have bloomed near B (White): too little is recorded to tell

    4 lots: 0 error, 3 flagged, 1 unknown, 0 clean

    """)
}

test "a bloom_days of 0 is refused" {
  isolation = "species,distance_m,bloom_days\nbean,6,0\n"
  rows = ["A,,bean,Red,0,0,2024-07-01,2024-07-31"]
  expect check(rows, isolation) == refused(
    "isolation.csv, line 2: bloom_days is \"0\", but should be a whole number from 1 to 9999"
  )
}
