import ./examples { header, isolation_mistakes, lot_mistakes, lots_file, zeros_message }

test "an isolation file is read as a spreadsheet saves it" {
  isolations = read_isolations(
    "\u{feff}Notes, Distance_M ,Species\r\n\"wind, mostly\",1600, Zea Mays \r\n,,\r\n,0.5,Pea\r\n"
  )
  expect isolations.size == 2
  expect isolations["zea mays"].distance == 1600 and isolations["pea"].distance == 0.5
}

// Each species as it's typed, and the key that it has to be filed under.
const spellings: List<(Text, Text)> = [
  ("Zea Mays", "zea mays"),
  (" pea", "pea"),
  ("PEAR", "pear"),
  ("Ma\u{302}che", "mâche"),
]

test "each species gets the distance on its own row" (lengths: [u32?; 4], is_reversed: Bool) {
  var rows = List.filled_by(4, at => {
    cell = lengths[at].map(mm => "{mm / 1000}.{Int(mm % 1000).zero_pad(3)}") else ""
    "{cell},{spellings[at].0}\n"
  })

  if is_reversed { rows.reverse() }

  isolations = read_isolations("distance_m,species\n" + rows.join(""))
  expect isolations.size == 4
  for at, (_, key) in spellings {
    expect isolations[key].distance.map(distance => distance.units)
      == lengths[at].map(mm => Int(mm))
  }
}

test "a blank distance is missing, and a missing cage_works column means no" {
  expect read_isolations("species,distance_m\npea,\n")
    == Map.of_pairs([("pea", Isolation { distance: none, cage_works: false })])
}

test "cage_works is read in any case, with or without a distance" {
  (cell, cage_works) = each(("yes", true), (" YES", true), ("No", false), (" ", false))
  isolations = read_isolations("species,Cage_Works,distance_m\npea,{cell},{each("3", "")}\n")
  expect isolations["pea"].cage_works == cage_works
}

test "any other cage_works is a mistake, with or without a distance" {
  cell = each("y", "true", "yes no", "2024-07-01")
  expect isolation_mistakes("species,distance_m,cage_works\npea,{each("3", "")},{cell}\n")
    == ["2: cage_works is \"{cell}\", but should be yes or no"]
}

test "bloom_days is read with or without a distance, and may be blank" {
  (cell, bloom_days): (Str, BloomDays?) =
    each(("1", 1), (" 60 ", 60), ("00060", 60), ("9999", 9999), ("", none), (" ", none))
  isolations = read_isolations("species,Bloom_Days,distance_m\npea,{cell},{each("3", "")}\n")
  expect isolations["pea"].bloom_days == bloom_days
}

test "any other bloom_days is a mistake, with or without a distance" {
  cell = each(
    "0",
    "10000",
    "99999999999999999999",
    "-1",
    "+60",
    "60.0",
    "6e1",
    "6 0",
    "1,000",
    "1_000",
    "60 days",
    "٦٠",
  )
  expect isolation_mistakes("species,distance_m,bloom_days\npea,{each("3", "")},\"{cell}\"\n")
    == ["2: bloom_days is \"{cell}\", but should be a whole number from 1 to 9999"]
}

test "every mistake in an isolation file is listed with its line" {
  expect isolation_mistakes("species,distance_m\npea,3\nPEA,4\n,5\nbean,-1\ncorn,far\nkale\n") == [
    "3: PEA is already listed on line 2",
    "4: species is blank",
    "5: distance_m is negative",
    "6: distance_m is \"far\", but should be meters with at most 3 decimals, such as 12.5",
    "7: a row has a different number of cells than the header",
  ]
}

test "a file without the right header is refused" {
  expect isolation_mistakes("") == ["1: the header lacks species, distance_m"]
  expect isolation_mistakes("species,feet\n") == ["1: the header lacks distance_m"]
}

test "two columns can't have the same name, unless it's blank" {
  expect isolation_mistakes("species,distance_m,{each("Species", "notes,Notes")}\n")
    == ["1: two columns have the same name"]
  expect isolation_mistakes("species,distance_m,,\npea,3,,\n").is_empty()
}

test "columns that differ in an apostrophe aren't repeats" {
  expect isolation_mistakes("species,distance_m,Jo's,Jo’s\npea,3,,\n").is_empty()
}

test "blank lines and unnamed columns may have spaces in them" {
  expect isolation_mistakes("species,distance_m, , \npea,3, , \n").is_empty()
  expect isolation_mistakes("species,distance_m\npea,3\n \n").is_empty()
}

test "the zeros that a crash leaves in a file aren't blank" {
  expect isolation_mistakes("species,distance_m\npea,3\n\u{0}\u{0}\u{0}") == ["3: {zeros_message}"]
  expect isolation_mistakes("species,distance_m\npea,\u{0}\u{0}\u{0}") == ["2: {zeros_message}"]
}

test "the header is the first row that isn't blank" {
  expect isolation_mistakes("\n\nspecies,feet\n") == ["3: the header lacks distance_m"]
  expect isolation_mistakes(",\nspecies,distance_m\npea,3\n").is_empty()
}

table Blank | cell: Str {
  empty     | ""
  space     | " "
  tab       | "\t"
  unseen    | "\u{200b}"
}

// Up to three cells that show nothing.
fn blank_cells(cells: [Blank]) -> List<Text> { cells.first_items(3).map(blank => copy blank.cell) }

test "blank rows and unnamed columns change nothing but the line numbers" (
  above: [List<List<Blank>>; 3],
  unnamed: List<Blank>,
  is_header_bad: Bool,
  is_row_bad: Bool,
) {
  rows: List<Text> = [
    if is_header_bad { "species,feet" } else { "species,distance_m" },
    "pea,3",
    if is_row_bad { "bean,-6" } else { "bean,6" },
  ]
  var lines = List<Text>(), line_numbers = List<Int>()
  for at, row in rows {
    for blanks in above[at] { lines.push(blank_cells(blanks).join(",")) }
    lines.push(row + blank_cells(unnamed).map(cell => ",{cell}").join(""))
    line_numbers.push(lines.size)
  }

  text = lines.join("\n")
  if is_header_bad {
    expect isolation_mistakes(text) == ["{line_numbers[0]}: the header lacks distance_m"]
  } else if is_row_bad {
    expect isolation_mistakes(text) == ["{line_numbers[2]}: distance_m is negative"]
  } else {
    expect read_isolations(text) == read_isolations(rows.join("\n"))
  }
}

test "each cell of a lot goes to its field" {
  expect read_lots("{header}C-3, A ; b;;a,Bean,Tiger Eye,-1.5,20,2025-12-20,2026-01-10") == [
    Lot {
      name: Name { text: "C-3", key: "c-3" },
      parents: [Name("A"), Name("b")],
      species: Name("Bean"),
      variety: Name("Tiger Eye"),
      location: Location { x: -1.5, y: 20 },
      bloom: Bloom { start: Date.of(2025, 12, 20), end: Date.of(2026, 1, 10) },
    },
  ]
}

// What a name may be typed or pasted from, and what a person sees of it.
table Piece    | typed: Str | seen: Str {
  capital      | "P"        | "p"
  small        | "o"        | "o"
  accented     | "É"        | "é"
  hyphen       | "-"        | "-"
  straight     | "'"        | "'"
  opening      | "‘"        | "'"
  closing      | "’"        | "'"
  backtick     | "`"        | "`"
  prime        | "′"        | "′"
  double_curl  | "”"        | "”"
  space        | " "        | " "
  tab          | "\t"       | " "
  line_break   | "\r\n"     | " "
  no_break     | "\u{a0}"   | " "
  narrow_space | "\u{202f}" | " "
  wide_space   | "\u{3000}" | " "
  soft_hyphen  | "\u{ad}"   | ""
  zero_width   | "\u{200b}" | ""
  direction    | "\u{200e}" | ""
  order_mark   | "\u{feff}" | ""
  control      | "\u{1f}"   | ""
}

test "a name is known by the words that can be seen, in every column" (pieces: List<Piece>) {
  typed = "\"{pieces.map(piece => piece.typed).join("")}\""
  seen = pieces.map(piece => piece.seen).join("").words().list().join(" ")
  row = "{typed},{typed},{typed},{typed},,,,"
  isolation = "species,distance_m\n{typed},6\n"
  if seen.is_empty() {
    expect lot_mistakes(lots_file([
      "{typed},,bean,Pinto,,,,",
      "B,,{typed},Pinto,,,,",
      "C,,bean,{typed},,,,",
    ])).map(mistake => mistake.cut(' ').1 else "")
      == ["lot is blank", "species is blank", "variety is blank"]
    expect read_lots(lots_file(["A,{typed},bean,Pinto,,,,"]))[0].parents.is_empty()
    expect read_lots(lots_file(["A,\"B;{typed[1..]},bean,Pinto,,,,"]))[0].parents == [Name("B")]
    expect isolation_mistakes(isolation) == ["2: species is blank"]
  } else {
    [lot] = read_lots(lots_file([row])) else panic("there's one")
    expect lot.name.key == seen and lot.species.key == seen and lot.variety.key == seen
    expect lot.parents.map(parent => parent.key) == [seen]
    expect read_isolations(isolation).keys() == [seen]
  }
}

test "only as a variety is ? the same name as unknown, and no other word is" {
  [a, b] = read_lots(lots_file(["?,unknown,?,?,,,,", "unknown,?,unknown,unknown,,,,"]))
    else panic("there are two")
  expect a.variety.key == b.variety.key and a.variety.text == "?"
  expect a.species.key != b.species.key and a.parents[0].key != b.parents[0].key

  word = each("unnamed", "??", "unknown?", "unknown 2", "? bean")
  expect read_lots(lots_file(["A,,bean,{word},,,,"]))[0].variety.key == word
}

test "blank dates are missing, and so is half a location" {
  [lot] = read_lots("{header}A,,bean,Pinto,{each("1,", ",1", ",")}, ,") else panic("there's one")
  expect lot.parents.is_empty() and lot.location is none
  expect lot.bloom == Bloom { start: none, end: none }
}

test "every mistake in a lots file is listed with its line" {
  expect lot_mistakes(lots_file([
    "A,,bean,Pinto,0,0,2025-07-01,2025-07-01",
    "a,,bean,Pinto,0,0,,",
    ",,bean,Pinto,0,0,,",
    "B;C,,bean,Pinto,0,0,,",
    "D,,,Pinto,0,0,,",
    "E,,bean,,0,0,,",
    "F,,bean,Pinto,,45.12345,,",
    "G,,bean,Pinto,0,0,2025-02-29,",
    "H,,bean,Pinto,0,0,2025-07-02,2025-07-01",
  ]))
    == [
      "3: a is already listed on line 2",
      "4: lot is blank",
      "5: a lot's name can't have a semicolon",
      "6: species is blank",
      "7: variety is blank",
      "8: y_m is \"45.12345\", but should be meters with at most 3 decimals, such as 12.5",
      "9: bloom_start is \"2025-02-29\", but should be a date such as 2026-07-31",
      "10: bloom_end is before bloom_start",
    ]
}

fn caged_file(cell: Str) -> Text { lots_file(["A,,bean,Pinto,,,,,\"{cell}\""], ["Caged"]) }

fn july(first: Int, last: Int) -> Days {
  Days {
    first: Date { year: 2024, month: 7, day: first },
    last: Date { year: 2024, month: 7, day: last },
  }
}

test "caged is yes, no or periods, in any case and with any spaces" {
  expect read_lots(caged_file(each("yes", " YES ")))[0].cage == Cage([records.all_days])
  expect read_lots(caged_file(each("", " ", "no", "No")))[0].cage == Cage([])

  cell = each(
    "2024-07-01 to 2024-07-20;2024-07-25",
    "2024-07-25 to 2024-07-25 ;\n2024-07-01\u{a0}TO  2024-07-20",
  )
  expect read_lots(caged_file(cell))[0].cage == Cage([july(1, 20), july(25, 25)])
}

test "any other caged cell is a mistake" {
  cell = each(
    "mostly",
    ";",
    "2024-07-01;",
    "2024-07-01;;2024-07-03",
    "yes;2024-07-01",
    "2024-02-30",
    "2024-07-01 to",
    "to 2024-07-20",
    "2024-07-01to2024-07-20",
    "2024-07-01 - 2024-07-20",
    "2024-07-01 2024-07-20",
    "2024-07-01, 2024-07-20",
    "2024-07-01 to 2024-07-20 to 2024-07-25",
  )
  hint = "yes, no or periods such as 2026-07-01 to 2026-07-20; 2026-07-25"
  expect lot_mistakes(caged_file(cell)) == ["2: caged is \"{cell}\", but should be {hint}"]
}
