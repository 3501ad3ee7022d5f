// Turns the user's files into records. A blank cell may be missing data, but a cell that can't be
// understood is always a mistake.
import time { Date }
import unicode
import ./cages { Cage }
import ./records {
  Bloom, BloomDays, Days, Distance, Isolation, Location, Lot, Meters, Name, has_unique_names,
}
import ./sheet { BadRow, Row }
import ./spelling

// Returns each row under its species' key.
pub fn read_isolations(text: Str) -> Map<Text, Isolation> {
  claim if succeeds { not text.has(0) }

  var isolations = Map<Text, Isolation>(), lines = Map<Text, Int>()
  sheet.each_row(text, ["species", "distance_m"], row => {
    species = Name(row.required("species"))
    refuse_repeat(edit lines, species, row)
    isolations[species.key] = Isolation {
      distance: read_distance(row),
      cage_works: read_yes_or_no(row, "cage_works"),
      bloom_days: read_bloom_days(row),
    }
  })

  isolations
}

fn read_distance(row: Row) -> Distance? {
  meters = try read_meters(row, "distance_m")
  Distance.of(meters) else fail BadRow { message: "distance_m is negative" }
}

fn read_bloom_days(row: Row) -> BloomDays? {
  cell = try row.optional("bloom_days")
  if cell.parse_digits(10) is some(number) and BloomDays.of(number) is some(days) { return days }
  fail BadRow { message: "bloom_days is \"{cell}\", but should be a whole number from 1 to 9999" }
}

pub fn read_lots(text: Str) -> List<Lot> {
  claim if succeeds { has_unique_names(result) }
  claim if succeeds { not text.has(0) }

  columns = ["lot", "parents", "species", "variety", "x_m", "y_m", "bloom_start", "bloom_end"]
  var lots = List<Lot>(), lines = Map<Text, Int>()
  sheet.each_row(text, columns, row => {
    invariant has_unique_names(lots) and every lot in lots { lines.has(lot.name.key) }

    name = Name(row.required("lot"))
    if name.text.has(';') {
      fail BadRow { message: "a lot's name can't have a semicolon" }
    }

    refuse_repeat(edit lines, name, row)
    lots.push(Lot {
      name,
      parents: read_parents(row),
      species: Name(row.required("species")),
      variety: Name.of_variety(row.required("variety")),
      location: read_location(row),
      bloom: read_bloom(row),
      is_bagged: read_yes_or_no(row, "bagged"),
      cage: read_cage(row),
    })
  })

  lots
}

fn read_parents(row: Row) -> List<Name> {
  cell = row.optional("parents") else return []
  var parents = List<Name>(), seen = Set<Text>()
  for part in cell.split(';') {
    parent = Name(unicode.trim(part))
    if not parent.key.is_empty() and seen.add(parent.key) { parents.push(parent) }
  }

  parents
}

fn read_location(row: Row) -> Location? {
  // Both are read first, so that a blank in one can't hide a mistake in the other.
  x = read_meters(row, "x_m")
  y = read_meters(row, "y_m")
  Location { x: try x, y: try y }
}

fn read_bloom(row: Row) -> Bloom {
  start = read_date(row, "bloom_start")
  end = read_date(row, "bloom_end")
  if not records.is_in_order(start, end) {
    fail BadRow { message: "bloom_end is before bloom_start" }
  }

  Bloom { start, end }
}

fn read_cage(row: Row) -> Cage {
  cell = row.optional("caged") else return Cage([])
  if yes_or_no(cell) is some(is_caged) {
    return if is_caged { Cage([records.all_days]) } else { Cage([]) }
  }

  var periods = List<Days>()
  for part in cell.split(';') {
    period = parse_period(part) else fail BadRow {
      message: "caged is \"{cell}\", but should be yes, no or periods such as "
        + "2026-07-01 to 2026-07-20; 2026-07-25",
    }

    if period.last < period.first {
      fail BadRow { message: "caged has \"{unicode.trim(part)}\", which ends before it starts" }
    }

    periods.push(period)
  }

  Cage(periods)
}

fn parse_period(text: Str) -> Days? {
  (first, last) = match unicode.words(text) {
    [day] => (day, day)
    [start, word, end] if spelling.key(word) == "to" => (start, end)
    else => return none
  }

  Days { first: try Date.parse(first), last: try Date.parse(last) }
}

// `lines` has the line on which each name so far was first listed.
fn refuse_repeat(edit lines: Map<Text, Int>, name: Name, row: Row) {
  if lines.get(name.key) is some(line) {
    fail BadRow { message: "{name.text} is already listed on line {line}" }
  }

  lines[name.key] = row.line()
}

fn read_yes_or_no(row: Row, column: Str) -> Bool {
  cell = row.optional(column) else return false
  yes_or_no(cell) else fail BadRow { message: "{column} is \"{cell}\", but should be yes or no" }
}

fn yes_or_no(cell: Str) -> Bool? {
  match spelling.key(cell) {
    "yes" => true
    "no" => false
    else => none
  }
}

fn read_meters(row: Row, column: Str) -> Meters? {
  cell = try row.optional(column)
  Meters.read(cell) else fail BadRow {
    message: "{column} is \"{cell}\", but should be meters with at most 3 decimals, such as 12.5",
  }
}

fn read_date(row: Row, column: Str) -> Date? {
  cell = try row.optional(column)
  Date.parse(cell)
    else fail BadRow { message: "{column} is \"{cell}\", but should be a date such as 2026-07-31" }
}
