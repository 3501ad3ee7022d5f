// The files that the command refuses.
import server/scenarios
import /src/examples { header, quotes_message, zeros_message }
import ./runs { check, check_files, refused, refused_for_each }

with scenarios

test "a file that's missing or has mistakes is refused" {
  expect check_files(arguments: "gone.csv isolation.csv")
    == refused("gone.csv: no such file or folder")
  expect check([], isolation: "species,distance_m\nbean,-6\n")
    == refused("isolation.csv, line 2: distance_m is negative")
}

test "a message names the file as the command line does" {
  swapped = check_files("species,distance_m\nbean,-6\n", header, "isolation.csv lots.csv")
  expect swapped == refused("lots.csv, line 2: distance_m is negative")
}

test "each bad row gets a message, with the line on which it starts" {
  expect check([
    "A,,bean,Red,0,0,2024-02-30,2024-07-31",
    "B,,bean,\"White,\ntall\",2,0,2024-07-01,2024-07-31",
    "C,,bean,Red,0,0,2025-07-31,2025-07-01",
  ])
    == refused_for_each([
      "lots.csv, line 2: bloom_start is \"2024-02-30\", but should be a date such as 2026-07-31",
      "lots.csv, line 3: {quotes_message}",
      "lots.csv, line 5: bloom_end is before bloom_start",
    ])
}

test "two columns with the same name are refused, even if they'd be ignored" {
  isolation = "\nspecies,distance_m,notes,Notes\nbean,6,,\n"
  expect check(["A,,bean,Red,0,0,2024-07-01,2024-07-31"], isolation)
    == refused("isolation.csv, line 2: two columns have the same name")
}

// ## Stray quotes

test "two ditto marks don't hide the planting between them" {
  lots = """
    lot,parents,species,variety,x_m,y_m,bloom_start,bloom_end,notes
    K,,bean,Kidney,50,0,2025-07-01,2025-07-31,a wet year
    A,,bean,Pinto,0,0,2025-07-01,2025-07-31,"
    B,,bean,Navy,1,0,2025-07-01,2025-07-31,"

    """
  expect check_files(lots) == refused("lots.csv, line 3: {quotes_message}")
}

test "two ditto marks don't give a species the next one's distance" {
  isolation = "species,source,distance_m\nbean,handbook,6\nsquash,\",800\nlettuce,\",3\n"
  rows = [
    "A,,squash,Delicata,0,0,2024-07-01,2024-07-31",
    "B,,squash,Zucchini,20,0,2024-07-01,2024-07-31",
  ]
  expect check(rows, isolation) == refused("isolation.csv, line 3: {quotes_message}")
}

test "stray quotes hide no planting, in a spaced or short row, or after the header or a note" {
  spaced = """
    garden, lot, parents, species, variety, x_m, y_m, bloom_start, bloom_end
    home, A, , bean, Red, 0, 0, 2024-07-01, 2024-07-31
    ", B, , bean, White, 2, 0, 2024-07-01, 2024-07-31
    ", C, A, bean, Red, 0, 0, 2025-07-01, 2025-07-31

    """
  short = """
    garden,lot,parents,species,variety,x_m,y_m,bloom_start,bloom_end,notes
    home,A,,bean,Red,0,0,2024-07-01,2024-07-31,from a packet
    ",B,,bean,White,2,0,2024-07-01,2024-07-31
    ",C,A,bean,Red,0,0,2025-07-01,2025-07-31,good year

    """
  after_header = """
    lot,parents,species,variety,x_m,y_m,bloom_start,bloom_end,"notes
    B,,bean,White,2,0,2024-07-01,2024-07-31,pods 6"
    A,,bean,Red,0,0,2024-07-01,2024-07-31,

    """
  after_note = """
    lot,notes,garden,parents,species,variety,x_m,y_m,bloom_start,bloom_end
    A,,home,,bean,Red,0,0,2024-07-01,2024-07-31
    B,"a
    b",",,bean,White,2,0,2024-07-01,2024-07-31
    C,,",A,bean,Red,0,0,2025-07-01,2025-07-31

    """
  (text, line) = each((spaced, 3), (short, 3), (after_header, 1), (after_note, 3))
  expect check_files(text) == refused("lots.csv, line {line}: {quotes_message}")
}

// ## Zero bytes

test "a file that turns to zeros in the middle of a note is refused" {
  row = "A,,bean,Red,0,0,2024-07-01,2024-07-31,from a " + "\u{0}".repeat(12)
  expect check([row], more_columns: ["notes"]) == refused("lots.csv, line 2: {zeros_message}")
}

test "zeros anywhere in either file get just one message, with the line of the first" (
  is_in_lots: Bool,
  has_bad_row: Bool,
  position: u8,
  length: u8,
) {
  lots = "{header.trim()},notes\nA,,bean,Red,0,0,,,\"wet\nthen dry\"\n\nB,A,bean,Red,,,,,tall\n"
  isolation = "source,species,distance_m\r\n\"a\rb\",bean,6\r\n,,\r\nhandbook,pea,3\r\n"
  (file, whole): (Str, Str) = if is_in_lots {
    ("lots.csv", lots)
  } else {
    ("isolation.csv", isolation)
  }

  var damaged = concat([whole, if has_bad_row { "too,short\nunclosed,\"quote" } else { "" }])
  first = Int(position) % damaged.size
  for at in first..min(first + 1 + length, damaged.size) { damaged[at] = 0 }

  line = damaged[..first].split('\n').count()
  outcome = if is_in_lots { check_files(lots: damaged) } else { check_files(isolation: damaged) }
  expect outcome == refused("{file}, line {line}: {zeros_message}")
}
