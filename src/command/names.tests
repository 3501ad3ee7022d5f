// Which spellings the command takes for the same name.
import server/scenarios
import ./runs { check, refused, reported }

with scenarios

test "a species that's pasted in with a no-break space is still that species" {
  isolation = "species,distance_m\nCucurbita pepo,800\n"
  rows = [
    "A,,Cucurbita pepo,Delicata,0,0,2025-07-01,2025-07-31",
    "B,,Cucurbita\u{a0}pepo,Zucchini,1,0,2025-07-01,2025-07-31",
  ]
  expect check(rows, isolation) == reported(1, """
    FLAGGED  A  Delicata (Cucurbita pepo)
      A grew 1 m from B (Zucchini), within 800 m; both bloomed 2025-07-01 to 2025-07-31
    FLAGGED  B  Zucchini (Cucurbita\u{a0}pepo)
      B grew 1 m from A (Delicata), within 800 m; both bloomed 2025-07-01 to 2025-07-31

    2 lots: 0 error, 2 flagged, 0 unknown, 0 clean

    """)
}

test "a curled apostrophe matches a straight one, but a missing one doesn't" {
  isolation = "species,distance_m\nhog‘s bean,6\n"
  rows = [
    "RUBY'23,,hog's bean,Ruby's Red,0,0,2023-07-01,2023-08-01",
    "RUBY’24,RUBY‘23,hog’s bean,Ruby’s Red,0,0,2024-07-01,2024-08-01",
    "SIDE-24,,hog's bean,Ruby‘s Red,1,0,2024-07-01,2024-08-01",
    "RUBY-25,RUBY'24,hog's bean,Rubys Red,0,0,2025-07-01,2025-08-01",
  ]
  expect check(rows, isolation) == reported(1, """
    CLEAN    RUBY'23  Ruby's Red (hog's bean)
    CLEAN    RUBY’24  Ruby’s Red (hog’s bean)
    CLEAN    SIDE-24  Ruby‘s Red (hog's bean)
    FLAGGED  RUBY-25  Rubys Red (hog's bean)
      RUBY-25 was sown from RUBY’24, which is Ruby’s Red (hog’s bean)

    4 lots: 0 error, 1 flagged, 0 unknown, 3 clean

    """)

  expect check(rows, isolation, options: `--lot "ruby'24"`)
    == reported(0, "CLEAN    RUBY’24  Ruby’s Red (hog’s bean)\n")
}

test "two lots or two species that differ only in an apostrophe are repeats" {
  expect check([
    "R'24,,bean,Pinto,0,0,2024-07-01,2024-08-01",
    "R’24,,bean,Pinto,0,0,2024-07-01,2024-08-01",
  ]) == refused("lots.csv, line 3: R’24 is already listed on line 2")

  isolation = "species,distance_m\nhog‘s bean,6\nhog's bean,8\n"
  expect check([], isolation)
    == refused("isolation.csv, line 3: hog's bean is already listed on line 2")
}
