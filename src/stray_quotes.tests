// Two stray quotes make one cell of all that's between them. These tests check that sheet.stet lets
// no row be lost that way, and still takes ordinary notes.
import ./examples { header, isolation_mistakes, lot_mistakes, lots_file, quotes_message }
import ./reading { read_isolations, read_lots }

// A file's cells, just as they're typed. Row 0 is the header.
data Grid { rows: List<List<Text>> }

fn Grid.new(lines: [Str]) -> Grid {
  Grid { rows: lines.map(line => line.split(',').map(cell => copy cell)) }
}

// `cells` has the column's name, and then its cell in each row.
fn Grid.insert_column(edit self, at: Int, cells: [Str]) {
  for row, cell in cells { @rows[row].insert(at, cell) }
}

fn Grid.text(self, line_end: Str = "\n") -> Text {
  @rows.map(cells => cells.join(",")).join(line_end)
}

// A lots file with a planting for each name, and the same note on each.
fn plantings(names: [Str], note: Str = "wet", note_column: Int = 8) -> Grid {
  rows = names.map(name => "{name},,bean,Pinto,0,0,2025-07-01,2025-07-31")
  var grid = Grid(lots_file(rows.map(row => row[..])).lines())
  grid.insert_column(note_column, ["notes"] + names.map(_ => note))
  grid
}

// ## Quotes that are meant

test "a note may have several lines or many commas, in any column" {
  note = each(
    "wet\nthen dry",
    "wet and cold\r\n\r\nthen 1600 seeds\r\n",
    "wet\rthen dry",
    "red, tall, early, sweet, hardy, flat, long, thin, waxy, and stringless",
    "12,14,9,11,13,12,10,15,8,9",
  )
  expect read_lots(plantings(["A"], "\"{note}\"", each(0..=8)).text() + "\n")
    == read_lots(lots_file(["A,,bean,Pinto,0,0,2025-07-01,2025-07-31"]))
}

test "a note can't have both a comma and a line break, in any column" {
  note = each(
    "wet, cold\r\n\r\nthen 1,600 seeds\r\n",
    "Traits:\nred, tall, early, sweet, hardy, flat, long, thin, waxy, and stringless",
    "wet, cold\rthen dry",
    ",\n",
  )
  expect lot_mistakes(plantings(["A"], "\"{note}\"", each(0..=8)).text() + "\n")
    == ["2: {quotes_message}"]
}

test "a row with such a cell is listed by its first line, among the other mistakes" {
  expect isolation_mistakes(
    "species,distance_m,notes\npea,-3,\"a\nb\"\n\",6,\n\",8,\nkale,\"9,\n\"\ncorn,-1,\n"
  )
    == [
      "2: distance_m is negative",
      "4: {quotes_message}",
      "6: {quotes_message}",
      "8: distance_m is negative",
    ]
}

test "a column's name may have commas or line breaks, but not both" {
  expect isolation_mistakes("species,distance_m,\"a,b\",\"c\nd\"\npea,3,\"e\nf\",\"g,h\"\n")
    .is_empty()
  expect isolation_mistakes("\nspecies,\"distance_m\npea,3\"\nbean,6\n") == ["2: {quotes_message}"]
}

// ## Quotes that aren't

fn expect_no_row_lost(grid: Grid) {
  lots = read_lots(grid.text()) catch _ { return }
  expect lots.size == grid.rows.size - 1
}

test "a file with ditto marks is refused, or has a lot for each line" {
  text_columns = [1, 2, 3, 8]
  for choice in 0..(1 << 12) {
    var grid = plantings(["A", "B", "C"])
    for bit in 0..12 {
      if (choice >> bit) % 2 == 1 { grid.rows[1 + bit / 4][text_columns[bit % 4]] = "\"" }
    }

    expect_no_row_lost(grid)
  }
}

test "a file with two stray quotes is refused, or has a lot for each line" {
  for opening in 0..27 {
    for closing in 0..27 {
      var grid = plantings(["A", "B", "C"])
      grid.rows[1 + opening / 9][opening % 9].insert(0, "\"")
      grid.rows[1 + closing / 9][closing % 9].add("\"")
      expect_no_row_lost(grid)
    }
  }
}

// What may be typed in a column that's ignored.
table Remark | typed: Str          | is_stray: Bool {
  empty      | ""                  | false
  commas     | "\"tall, early\""   | false
  two_lines  | "\"wet\nthen dry\"" | false
  ditto      | "\""                | true
  opening    | "\"wet"             | true
  closing    | "pods 6\""          | true
}

data TypedRow { garden: Remark, notes: Remark, is_spaced: Bool, is_short: Bool }
type Place = first | second | last

// A way to type a file of four rows, with two more columns. The last row is left plain, since
// quotes that join every row to the header's end make a valid file with no rows (see README.md).
data Typing {
  places: (Place, Place),
  has_quote_in_header: Bool,
  rows: [TypedRow; 3],
  is_crlf: Bool,
}

fn Place.column_in(self, grid: Grid) -> Int {
  match self {
    :first => 0
    :second => 1
    :last => grid.rows[0].size
  }
}

fn Typing.text(self, plain: [Str; 5]) -> Text {
  var grid = Grid(plain)
  for at, row in @rows {
    if not row.is_spaced { continue }
    for edit cell in grid.rows[1 + at][1..] { cell.insert(0, " ") }
  }

  notes_name = if @has_quote_in_header { "\"notes" } else { "notes" }
  gardens = ["garden"] + @rows.map(row => row.garden.typed) + [""]
  notes = [notes_name] + @rows.map(row => row.notes.typed) + [""]
  grid.insert_column(@places.0.column_in(grid), gardens)
  grid.insert_column(@places.1.column_in(grid), notes)
  for at, row in @rows {
    if row.is_short { _ = grid.rows[1 + at].pop() }
  }

  grid.text(if @is_crlf { "\r\n" } else { "\n" })
}

fn Typing.has_slip(self) -> Bool {
  @has_quote_in_header
    or @rows.any(row => row.is_short or row.garden.is_stray or row.notes.is_stray)
}

test "however a lots file is typed, every planting is read, or a slip stops the run" (
  typings: [Typing; 100],
) {
  plain = [
    header.trim(),
    "A,,bean,Red,0,0,2024-07-01,2024-07-31",
    "B,,bean,White,2,0,2024-07-01,",
    "C,A,bean,Red,0,0,2025-07-01,2025-07-31",
    "D,,pea,Snap,,,,",
  ]
  for typing in typings {
    lots = read_lots(typing.text(plain)) catch _ {
      expect typing.has_slip()
      continue
    }

    expect lots == read_lots(plain.join("\n"))
  }
}

test "however an isolation file is typed, every species is read, or a slip stops the run" (
  typings: [Typing; 100],
) {
  plain = [
    "species,distance_m,cage_works,bloom_days",
    "corn,1600,no,14",
    "squash,800,yes,",
    "lettuce,3,,30",
    "pea,6,,",
  ]
  for typing in typings {
    isolations = read_isolations(typing.text(plain)) catch _ {
      expect typing.has_slip()
      continue
    }

    expect isolations == read_isolations(plain.join("\n"))
  }
}
