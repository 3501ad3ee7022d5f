// What the cells of each file mean.
import ./examples { header, isolation_mistakes, lot_mistakes, lots_file }

// ## The isolation file

// Each species as it's typed, and the key that it has to be filed under.
const spellings: List<(Text, Text)> = [
  ("Zea Mays", "zea mays"),
  (" pea", "pea"),
  ("PEAR", "pear"),
  ("Ma\u{302}che", "mâche"),
]

test "each species gets the distance on its own row" (lengths: [u32?; 4], is_reversed: Bool) {
  var rows = List.filled_by(4, at => {
    cell = lengths[at].map(mm => "{mm / 1000}.{Int(mm % 1000).zero_pad(3)}") else ""
    "{cell},{spellings[at].0}\n"
  })

  if is_reversed { rows.reverse() }

  isolations = read_isolations("distance_m,species\n" + rows.join(""))
  expect isolations.size == 4
  for at, (_, key) in spellings {
    expect isolations[key].distance.map(distance => distance.units)
      == lengths[at].map(mm => Int(mm))
  }
}

test "a blank distance is missing, and a missing cage_works column means no" {
  expect read_isolations("species,distance_m\npea,\n")
    == Map.of_pairs([("pea", Isolation { distance: none, cage_works: false })])
}

test "cage_works is read in any case, with or without a distance" {
  (cell, cage_works) = each(("yes", true), (" YES", true), ("No", false), (" ", false))
  isolations = read_isolations("species,Cage_Works,distance_m\npea,{cell},{each("3", "")}\n")
  expect isolations["pea"].cage_works == cage_works
}

test "any other cage_works is a mistake, with or without a distance" {
  cell = each("y", "true", "yes no", "2024-07-01")
  expect isolation_mistakes("species,distance_m,cage_works\npea,{each("3", "")},{cell}\n")
    == ["2: cage_works is \"{cell}\", but should be yes or no"]
}

test "bloom_days is read with or without a distance, and may be blank" {
  (cell, bloom_days): (Str, BloomDays?) =
    each(("1", 1), (" 60 ", 60), ("00060", 60), ("9999", 9999), ("", none), (" ", none))
  isolations = read_isolations("species,Bloom_Days,distance_m\npea,{cell},{each("3", "")}\n")
  expect isolations["pea"].bloom_days == bloom_days
}

test "any other bloom_days is a mistake, with or without a distance" {
  cell = each(
    "0",
    "10000",
    "99999999999999999999",
    "-1",
    "+60",
    "60.0",
    "6e1",
    "6 0",
    "1,000",
    "1_000",
    "60 days",
    "٦٠",
  )
  expect isolation_mistakes("species,distance_m,bloom_days\npea,{each("3", "")},\"{cell}\"\n")
    == ["2: bloom_days is \"{cell}\", but should be a whole number from 1 to 9999"]
}

test "every mistake in an isolation file is listed with its line" {
  expect isolation_mistakes("species,distance_m\npea,3\nPEA,4\n,5\nbean,-1\ncorn,far\nkale\n") == [
    "3: PEA is already listed on line 2",
    "4: species is blank",
    "5: distance_m is negative",
    "6: distance_m is \"far\", but should be meters with at most 3 decimals, such as 12.5",
    "7: a row has a different number of cells than the header",
  ]
}

// ## The lots file

test "each cell of a lot goes to its field" {
  expect read_lots("{header}C-3, A ; b;;a,Bean,Tiger Eye,-1.5,20,2025-12-20,2026-01-10") == [
    Lot {
      name: Name { text: "C-3", key: "c-3" },
      parents: [Name("A"), Name("b")],
      species: Name("Bean"),
      variety: Name("Tiger Eye"),
      location: Location { x: -1.5, y: 20 },
      bloom: Bloom { start: Date.of(2025, 12, 20), end: Date.of(2026, 1, 10) },
    },
  ]
}

test "only as a variety is ? the same name as unknown, and no other word is" {
  [a, b] = read_lots(lots_file(["?,unknown,?,?,,,,", "unknown,?,unknown,unknown,,,,"]))
    else panic("there are two")
  expect a.variety.key == b.variety.key and a.variety.text == "?"
  expect a.species.key != b.species.key and a.parents[0].key != b.parents[0].key

  word = each("unnamed", "??", "unknown?", "unknown 2", "? bean")
  expect read_lots(lots_file(["A,,bean,{word},,,,"]))[0].variety.key == word
}

test "blank dates are missing, and so is half a location" {
  [lot] = read_lots("{header}A,,bean,Pinto,{each("1,", ",1", ",")}, ,") else panic("there's one")
  expect lot.parents.is_empty() and lot.location is none
  expect lot.bloom == Bloom { start: none, end: none }
}

test "every mistake in a lots file is listed with its line" {
  expect lot_mistakes(lots_file([
    "A,,bean,Pinto,0,0,2025-07-01,2025-07-01",
    "a,,bean,Pinto,0,0,,",
    ",,bean,Pinto,0,0,,",
    "B;C,,bean,Pinto,0,0,,",
    "D,,,Pinto,0,0,,",
    "E,,bean,,0,0,,",
    "F,,bean,Pinto,,45.12345,,",
    "G,,bean,Pinto,0,0,2025-02-29,",
    "H,,bean,Pinto,0,0,2025-07-02,2025-07-01",
  ]))
    == [
      "3: a is already listed on line 2",
      "4: lot is blank",
      "5: a lot's name can't have a semicolon",
      "6: species is blank",
      "7: variety is blank",
      "8: y_m is \"45.12345\", but should be meters with at most 3 decimals, such as 12.5",
      "9: bloom_start is \"2025-02-29\", but should be a date such as 2026-07-31",
      "10: bloom_end is before bloom_start",
    ]
}

fn caged_file(cell: Str) -> Text { lots_file(["A,,bean,Pinto,,,,,\"{cell}\""], ["Caged"]) }

fn july(first: Int, last: Int) -> Days {
  Days {
    first: Date { year: 2024, month: 7, day: first },
    last: Date { year: 2024, month: 7, day: last },
  }
}

test "caged is yes, no or periods, in any case and with any spaces" {
  expect read_lots(caged_file(each("yes", " YES ")))[0].cage == Cage([records.all_days])
  expect read_lots(caged_file(each("", " ", "no", "No")))[0].cage == Cage([])

  cell = each(
    "2024-07-01 to 2024-07-20;2024-07-25",
    "2024-07-25 to 2024-07-25 ;\n2024-07-01\u{a0}TO  2024-07-20",
  )
  expect read_lots(caged_file(cell))[0].cage == Cage([july(1, 20), july(25, 25)])
}

test "any other caged cell is a mistake" {
  cell = each(
    "mostly",
    ";",
    "2024-07-01;",
    "2024-07-01;;2024-07-03",
    "yes;2024-07-01",
    "2024-02-30",
    "2024-07-01 to",
    "to 2024-07-20",
    "2024-07-01to2024-07-20",
    "2024-07-01 - 2024-07-20",
    "2024-07-01 2024-07-20",
    "2024-07-01, 2024-07-20",
    "2024-07-01 to 2024-07-20 to 2024-07-25",
  )
  hint = "yes, no or periods such as 2026-07-01 to 2026-07-20; 2026-07-25"
  expect lot_mistakes(caged_file(cell)) == ["2: caged is \"{cell}\", but should be {hint}"]
}
