// The header, blank rows and zero bytes, tried on an isolation file. Stray quotes are in
// stray_quotes.tests.
import ./examples { isolation_mistakes, zeros_message }
import ./reading { read_isolations }

test "an isolation file is read as a spreadsheet saves it" {
  isolations = read_isolations(
    "\u{feff}Notes, Distance_M ,Species\r\n\"wind, mostly\",1600, Zea Mays \r\n,,\r\n,0.5,Pea\r\n"
  )
  expect isolations.size == 2
  expect isolations["zea mays"].distance == 1600 and isolations["pea"].distance == 0.5
}

test "a file without the right header is refused" {
  expect isolation_mistakes("") == ["1: the header lacks species, distance_m"]
  expect isolation_mistakes("species,feet\n") == ["1: the header lacks distance_m"]
}

test "the header is the first row that isn't blank" {
  expect isolation_mistakes("\n\nspecies,feet\n") == ["3: the header lacks distance_m"]
  expect isolation_mistakes(",\nspecies,distance_m\npea,3\n").is_empty()
}

test "two columns can't have the same name, unless it's blank" {
  expect isolation_mistakes("species,distance_m,{each("Species", "notes,Notes")}\n")
    == ["1: two columns have the same name"]
  expect isolation_mistakes("species,distance_m,,\npea,3,,\n").is_empty()
}

test "blank lines and unnamed columns may have spaces in them" {
  expect isolation_mistakes("species,distance_m, , \npea,3, , \n").is_empty()
  expect isolation_mistakes("species,distance_m\npea,3\n \n").is_empty()
}

table Blank | cell: Str {
  empty     | ""
  space     | " "
  tab       | "\t"
  unseen    | "\u{200b}"
}

// Up to three cells that show nothing.
fn blank_cells(cells: [Blank]) -> List<Text> { cells.first_items(3).map(blank => copy blank.cell) }

test "blank rows and unnamed columns change nothing but the line numbers" (
  above: [List<List<Blank>>; 3],
  unnamed: List<Blank>,
  is_header_bad: Bool,
  is_row_bad: Bool,
) {
  rows: List<Text> = [
    if is_header_bad { "species,feet" } else { "species,distance_m" },
    "pea,3",
    if is_row_bad { "bean,-6" } else { "bean,6" },
  ]
  var lines = List<Text>(), line_numbers = List<Int>()
  for at, row in rows {
    for blanks in above[at] { lines.push(blank_cells(blanks).join(",")) }
    lines.push(row + blank_cells(unnamed).map(cell => ",{cell}").join(""))
    line_numbers.push(lines.size)
  }

  text = lines.join("\n")
  if is_header_bad {
    expect isolation_mistakes(text) == ["{line_numbers[0]}: the header lacks distance_m"]
  } else if is_row_bad {
    expect isolation_mistakes(text) == ["{line_numbers[2]}: distance_m is negative"]
  } else {
    expect read_isolations(text) == read_isolations(rows.join("\n"))
  }
}

test "the zeros that a crash leaves in a file aren't blank" {
  expect isolation_mistakes("species,distance_m\npea,3\n\u{0}\u{0}\u{0}") == ["3: {zeros_message}"]
  expect isolation_mistakes("species,distance_m\npea,\u{0}\u{0}\u{0}") == ["2: {zeros_message}"]
}
