import ./sheet { BadSheet }

fn distance_mistakes(text: Str) -> List<Text> {
  _ = read_distances(text) catch bad { return describe(bad) }
  []
}

fn describe(bad: BadSheet) -> List<Text> {
  bad.mistakes.map(mistake => "{mistake.line}: {mistake.message}")
}

test "distances are read as a spreadsheet saves them" {
  distances = read_distances(
    "\u{feff}Notes, Distance_M ,Species\r\n\"wind, mostly\",1600, Zea Mays \r\n,,\r\n,0.5,Pea\r\n"
  )
  expect distances.size == 2
  expect distances["zea mays"] == 1600 and distances["pea"] == 0.5
}

test "a blank distance is left out" {
  expect read_distances("species,distance_m\npea,\n").is_empty()
}

test "every mistake in the distances is listed with its line" {
  expect distance_mistakes("species,distance_m\npea,3\nPEA,4\n,5\nbean,-1\ncorn,far\nkale\n") == [
    "3: PEA is already listed on line 2",
    "4: species is blank",
    "5: distance_m is negative",
    "6: distance_m is \"far\", but should be meters with at most 3 decimals, such as 12.5",
    "7: a row has a different number of cells than the header",
  ]
}

test "a file without the right header is refused" {
  expect distance_mistakes("") == ["1: the header lacks species, distance_m"]
  expect distance_mistakes("species,feet\n") == ["1: the header lacks distance_m"]
}
