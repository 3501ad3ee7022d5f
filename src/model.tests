// Compares the whole path from CSV text to report with a slow model that's written from the spec's
// words. The values are few, so that plots, blooms and names often coincide.
import ./assessment { Assessment, assess }
import ./collection { Collection }
import ./examples { isolation, lots_file }
import ./reading
import ./report

// The isolation distances are those in examples.tests, which has none for kale.
table Species | distance: Int? {
  bean        | 6
  squash      | 800
  kale        | none
}

type Variety = red | white
type Coordinate = Int where -4 <= it <= 4
type Day = Int where 1 <= it <= 9
type Number = Int where 0 <= it <= 7

// Values from 11 up leave some cells blank. The rest leave none, so that clean lots are common too.
type Gap = Int where 0 <= it <= 15

data Row {
  parents: (Number?, Number?),
  species: Species,
  variety: Variety,
  x: Coordinate,
  y: Coordinate,
  days: (Day, Day),
  gap: Gap,
}

fn Row.parent_list(self) -> List<Int> {
  [@parents.0, @parents.1].filter_map(parent => parent.map(n => Int(n)))
}

fn Row.has_location(self) -> Bool { @gap is not 11 | 15 }
fn Row.has_start(self) -> Bool { @gap is not 12 | 14 | 15 }
fn Row.has_end(self) -> Bool { @gap is not 13 | 14 | 15 }
fn Row.is_complete(self) -> Bool { @has_location() and @has_start() and @has_end() }
fn Row.start(self) -> Int { min(@days.0, @days.1) }
fn Row.end(self) -> Int { max(@days.0, @days.1) }

fn Row.may_bloom_on(self, day: Int) -> Bool {
  (not @has_start() or @start() <= day) and (not @has_end() or day <= @end())
}

// Every first and last day that the blanks could be filled with, from a day before any that a row
// has to a day after.
fn Row.possible_blooms(self) -> List<(Int, Int)> {
  var blooms = List<(Int, Int)>()
  for start in 0..=10 {
    for end in start..=10 {
      if (not @has_start() or start == @start()) and (not @has_end() or end == @end()) {
        blooms.push((start, end))
      }
    }
  }

  blooms
}

fn Row.must_bloom_on(self, day: Int) -> Bool {
  @possible_blooms().all(((start, end)) => start <= day <= end)
}

fn Row.text(self, number: Int) -> Text {
  parents = @parent_list().map(parent => "L{parent}").join(";")
  location = if @has_location() { "{@x},{@y}" } else { "," }
  start = if @has_start() { "2025-07-0{@start()}" } else { "" }
  end = if @has_end() { "2025-07-0{@end()}" } else { "" }
  "L{number},{parents},{@species.name},{@variety.name},{location},{start},{end}"
}

fn may_have_crossed(a: Row, b: Row) -> Bool {
  meters = F64((a.x - b.x).pow(2) + (a.y - b.y).pow(2)).sqrt()
  is_far = a.has_location()
    and b.has_location()
    and a.species.distance is some(limit)
    and meters > F64(limit)
  days = List.filled_by(9, index => index + 1)
  a.species == b.species
    and a.variety != b.variety
    and not is_far
    and days.any(day => a.may_bloom_on(day) and b.may_bloom_on(day))
}

// Whether the two would be flagged whatever dates filled their blanks.
fn must_be_flagged(a: Row, b: Row) -> Bool {
  a.has_location()
    and b.has_location()
    and a.species.distance is not none
    and may_have_crossed(a, b)
    and a.possible_blooms().all(((start, end)) => {
      b.possible_blooms()
        .all(((other_start, other_end)) => start <= other_end and other_start <= end)
    })
}

fn listed_parents(rows: [Row], number: Int) -> List<Int> {
  rows[number].parent_list().filter(parent => parent < rows.size)
}

fn ancestors(rows: [Row], number: Int) -> Set<Int> {
  var found = Set.of(listed_parents(rows, number))
  for _ in rows {
    for ancestor in found.keys() { found.extend(listed_parents(rows, ancestor)) }
  }

  found
}

fn is_suspect(rows: [Row], number: Int) -> Bool {
  row = rows[number]
  rows.any(other => must_be_flagged(row, other)) or listed_parents(rows, number).any(parent => {
    rows[parent].species != row.species or rows[parent].variety != row.variety
  })
}

fn is_beyond_doubt(rows: [Row], number: Int) -> Bool {
  row = rows[number]
  row.is_complete()
    and row.species.distance is not none
    and row.parent_list().all(parent => parent < rows.size)
    and not ancestors(rows, number).has(number)
    and not rows.any(other => may_have_crossed(row, other))
}

fn expected_grade(rows: [Row], number: Int) -> Str {
  if ancestors(rows, number).has(number) { return "ERROR" }
  family = ancestors(rows, number).keys() + [number]
  if family.any(member => is_suspect(rows, member)) { return "FLAGGED" }
  if family.all(member => is_beyond_doubt(rows, member)) { "CLEAN" } else { "UNKNOWN" }
}

// Checks each flag's chain in a lot's report, and returns the lots that they end at.
fn checked_sources(rows: [Row], number: Int, text: Str) -> Set<Int> {
  var sources = Set<Int>()
  for line in text.lines() {
    names = line.strip_prefix("  inherits a flag: L") else continue
    chain = names.split_text(" <- L").map(name => name.to_int() else panic("it's a lot's number"))
    expect chain[0] == number and is_suspect(rows, chain[chain.size - 1])
    for at in 1..chain.size { expect rows[chain[at - 1]].parent_list().has(chain[at]) }
    _ = sources.add(chain[chain.size - 1])
  }

  sources
}

fn assess_rows(rows: [Row]) -> Assessment {
  lines = List.filled_by(rows.size, number => rows[number].text(number))
  lots = reading.read_lots(lots_file(lines.map(line => line[..])))
  assess(Collection(lots, reading.read_distances(isolation)))
}

fn check_against_model(rows: [Row]) {
  assessment = assess_rows(rows)
  for number in 0..rows.size {
    entry = report.entry(assessment, number)
    var history = ""
    report.history(assessment, number, piece => history.add(piece))
    expect entry.words().first() == expected_grade(rows, number)
    expect history.lines().first() == entry.lines().first()

    suspects = ancestors(rows, number).filter(other => other != number and is_suspect(rows, other))
    expect checked_sources(rows, number, history) == suspects
    shown = checked_sources(rows, number, entry)
    if not is_suspect(rows, number) { expect shown.is_empty() == suspects.is_empty() }
  }
}

test "grades and chains match the model, for any records" (rows: List<Row>) {
  check_against_model(rows.first_items(8))
}

// Those records mostly have loops and mixed blends, which outrank what else there is to find.
test "grades and chains match the model, for well-kept pedigrees" (rows: [Row; 8]) {
  var tidy = List<Row>()
  for row in rows {
    is_fit = tidy.map(earlier => earlier.variety == row.variety)
    parents =
      row.parent_list().filter(parent => is_fit.get(parent) == true).map(parent => Number(parent))
    tidy.push(Row { ..row, species: :bean, parents: (parents.get(0), parents.get(1)) })
  }

  check_against_model(tidy)
}

// A bean with each bloom that fits in four days, and each choice of dates left blank.
fn beans(variety: Variety, x: Coordinate) -> List<Row> {
  var rows = List<Row>()
  for start in 1..=4 {
    for end in start..=4 {
      for gap in [0, 12, 13, 14] {
        rows.push(Row {
          parents: (none, none),
          species: :bean,
          variety,
          x,
          y: 0,
          days: (start, end),
          gap,
        })
      }
    }
  }

  rows
}

test "an entry has just the overlap that the records show, and every blank, for all small blooms" {
  for row in beans(:red, 0) {
    for other in beans(:white, 1) {
      var reasons = List<Text>()
      is_flagged = must_be_flagged(row, other)
      if is_flagged {
        days = List
          .filled_by(9, index => index + 1)
          .filter(day => row.must_bloom_on(day) and other.must_bloom_on(day))
          .map(day => "2025-07-0{day}")
        span = if days.size == 1 { "on {days[0]}" } else { "{days[0]} to {days[days.size - 1]}" }
        reasons.push("grew 1 m from L1 (white), within 6 m; both bloomed {span}")
      }

      if not row.has_start() { reasons.push("has no date for the start of its bloom") }
      if not row.has_end() { reasons.push("has no date for the end of its bloom") }
      if not is_flagged and may_have_crossed(row, other) {
        reasons.push("may have bloomed near L1 (white): too little is recorded to tell")
      }

      heading = "{expected_grade([row, other], 0).pad_end(7)}  L0  red (bean)\n"
      expect report.entry(assess_rows([row, other]), 0)
        == heading + reasons.map(reason => "  L0 {reason}\n").join("")
    }
  }
}

test "a damaged file is refused or reported, with no crash or hang" (position: u16, new_byte: u8?) {
  var input = lots_file([
    "A,,bean,\"Pinto, tall\",0,-1.5,2025-07-01,2025-07-31",
    "B,A;C,bean,Navy,3,0,2025-07-01,2025-07-31",
    "C,B,bean,Navy,,,,2025-07-31",
  ]).into_bytes()
  index = Int(position) % input.size
  if new_byte is some(byte) { input[index] = byte } else { input.truncate(index) }

  lots = reading.read_lots(input.utf8_lossy()) catch bad {
    expect not bad.mistakes.is_empty()
    return
  }

  assessment = assess(Collection(lots, reading.read_distances(isolation)))
  for id in 0..assessment.collection.lots.size {
    expect not report.entry(assessment, id).is_empty()
  }
}
