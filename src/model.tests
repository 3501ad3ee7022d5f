// Compares the whole path from CSV text to report with a slow model that's written from the spec's
// words.
import ./assessment { Assessment, assess }
import ./collection { Collection }
import ./drafts { Draft, Limit, Number, Row, Spelling, Variety, WholeMeters, date_text }
import ./examples { isolation, lots_file }
import ./reading
import ./report

fn Row.is_complete(self) -> Bool { @has_location() and @has_start() and @has_end() }

fn Row.may_bloom_on(self, day: Int) -> Bool {
  (not @has_start() or @start() <= day) and (not @has_end() or day <= @end())
}

// Every first and last day that the blanks could be filled with, from a day before any that a row
// has to a day after.
fn Row.possible_blooms(self) -> List<(Int, Int)> {
  var blooms = List<(Int, Int)>()
  for start in 0..=10 {
    for end in start..=10 {
      if (not @has_start() or start == @start()) and (not @has_end() or end == @end()) {
        blooms.push((start, end))
      }
    }
  }

  blooms
}

fn Row.must_bloom_on(self, day: Int) -> Bool {
  @possible_blooms().all(((start, end)) => start <= day <= end)
}

fn Draft.limit(self, row: Row) -> Int? { @limits[row.species].millimeters }

// In square millimeters.
fn squared_gap(a: Row, b: Row) -> Int {
  (a.east() - b.east()).pow(2) + (a.north() - b.north()).pow(2)
}

fn Draft.may_have_crossed(self, a: Row, b: Row) -> Bool {
  is_far = a.has_location()
    and b.has_location()
    and @limit(a) is some(limit)
    and F64(squared_gap(a, b)).sqrt() > F64(limit)
  days = List.filled_by(9, index => index + 1)
  a.species == b.species
    and a.variety != b.variety
    and not is_far
    and days.any(day => a.may_bloom_on(day) and b.may_bloom_on(day))
}

// Whether the two would be flagged whatever dates filled their blanks.
fn Draft.must_be_flagged(self, a: Row, b: Row) -> Bool {
  a.has_location()
    and b.has_location()
    and @limit(a) is not none
    and @may_have_crossed(a, b)
    and a.possible_blooms().all(((start, end)) => {
      b.possible_blooms()
        .all(((other_start, other_end)) => start <= other_end and other_start <= end)
    })
}

fn Draft.listed_parents(self, number: Int) -> List<Int> {
  @rows[number].parent_list().filter(parent => parent < @rows.size)
}

fn Draft.ancestors(self, number: Int) -> Set<Int> {
  var found = Set.of(@listed_parents(number))
  for _ in @rows {
    for ancestor in found.keys() { found.extend(@listed_parents(ancestor)) }
  }

  found
}

fn Draft.is_suspect(self, number: Int) -> Bool {
  row = @rows[number]
  @rows.any(other => @must_be_flagged(row, other)) or @listed_parents(number).any(parent => {
    @rows[parent].species != row.species or @rows[parent].variety != row.variety
  })
}

fn Draft.is_beyond_doubt(self, number: Int) -> Bool {
  row = @rows[number]
  row.is_complete()
    and @limit(row) is not none
    and row.parent_list().all(parent => parent < @rows.size)
    and not @ancestors(number).has(number)
    and not @rows.any(other => @may_have_crossed(row, other))
}

fn Draft.expected_grade(self, number: Int) -> Str {
  if @ancestors(number).has(number) { return "ERROR" }
  family = @ancestors(number).keys() + [number]
  if family.any(member => @is_suspect(member)) { return "FLAGGED" }
  if family.all(member => @is_beyond_doubt(member)) { "CLEAN" } else { "UNKNOWN" }
}

fn Draft.number_of(self, name: Str) -> Int {
  List.filled_by(@rows.size, number => @name(number)).find_where(own => own == name)
    else panic("no lot is named {name}")
}

// Checks each flag's chain in a lot's report, and returns the lots that they end at.
fn Draft.checked_sources(self, number: Int, text: Str) -> Set<Int> {
  var sources = Set<Int>()
  for line in text.lines() {
    names = line.strip_prefix("  inherits a flag: ") else continue
    chain = names.split_text(" <- ").map(name => @number_of(name))
    expect chain[0] == number and @is_suspect(chain[chain.size - 1])
    for at in 1..chain.size { expect @rows[chain[at - 1]].parent_list().has(chain[at]) }
    _ = sources.add(chain[chain.size - 1])
  }

  sources
}

fn assess_draft(draft: Draft) -> Assessment {
  assess(
    Collection(reading.read_lots(draft.lots_text()), reading.read_distances(draft.isolation_text()))
  )
}

fn check_against_model(draft: Draft) {
  assessment = assess_draft(draft)
  for number in 0..draft.rows.size {
    entry = report.entry(assessment, number)
    var history = ""
    report.history(assessment, number, piece => history.add(piece))
    expect entry.words().first() == draft.expected_grade(number)
    expect history.lines().first() == entry.lines().first()

    suspects = draft.ancestors(number).filter(other => other != number and draft.is_suspect(other))
    expect draft.checked_sources(number, history) == suspects
    shown = draft.checked_sources(number, entry)
    if not draft.is_suspect(number) { expect shown.is_empty() == suspects.is_empty() }
  }
}

test "grades and chains match the model, for any records" (draft: Draft) {
  check_against_model(Draft { ..draft, rows: draft.rows.first_items(8) })
}

// Those records mostly have loops and mixed blends, which outrank what else there is to find.
test "grades and chains match the model, for well-kept pedigrees" (
  rows: [Row; 8],
  limit: Limit,
  spelling: Spelling,
) {
  var tidy = List<Row>()
  for row in rows {
    is_fit = tidy.map(earlier => earlier.variety == row.variety)
    parents =
      row.parent_list().filter(parent => is_fit.get(parent) == true).map(parent => Number(parent))
    tidy.push(Row { ..row, species: 1, parents: (parents.get(0), parents.get(1)) })
  }

  check_against_model(Draft { rows: tidy, limits: [:far, limit, :zero], spelling })
}

// A bean with each bloom that fits in four days, and each choice of dates left blank.
fn beans(variety: Variety, x: WholeMeters) -> List<Row> {
  var rows = List<Row>()
  for start in 1..=4 {
    for end in start..=4 {
      for gap in [0, 12, 13, 14] {
        rows.push(Row { variety, x: (x, :exact), days: (start, end), gap })
      }
    }
  }

  rows
}

test "an entry has just the overlap that the records show, and every blank, for all small blooms" {
  for row in beans(0, 0) {
    for other in beans(1, 1) {
      draft = Draft { rows: [row, other], limits: [:six; 3] }
      var reasons = List<Text>()
      is_flagged = draft.must_be_flagged(row, other)
      if is_flagged {
        days = List
          .filled_by(9, index => index + 1)
          .filter(day => row.must_bloom_on(day) and other.must_bloom_on(day))
          .map(day => date_text(day))
        span = if days.size == 1 { "on {days[0]}" } else { "{days[0]} to {days[days.size - 1]}" }
        reasons.push("grew 1 m from Épi (Rosé), within 6 m; both bloomed {span}")
      }

      if not row.has_start() { reasons.push("has no date for the start of its bloom") }
      if not row.has_end() { reasons.push("has no date for the end of its bloom") }
      if not is_flagged and draft.may_have_crossed(row, other) {
        reasons.push("may have bloomed near Épi (Rosé): too little is recorded to tell")
      }

      heading = "{draft.expected_grade(0).pad_end(7)}  L0  Rose (bean)\n"
      expect report.entry(assess_draft(draft), 0)
        == heading + reasons.map(reason => "  L0 {reason}\n").join("")
    }
  }
}

test "a damaged file is refused or reported, with no crash or hang" (position: u16, new_byte: u8?) {
  var input = lots_file([
    "A,,bean,\"Pinto, tall\",0,-1.5,2025-07-01,2025-07-31",
    "B,A;C,bean,Navy,3,0,2025-07-01,2025-07-31",
    "C,B,bean,Navy,,,,2025-07-31",
  ]).into_bytes()
  index = Int(position) % input.size
  if new_byte is some(byte) { input[index] = byte } else { input.truncate(index) }

  lots = reading.read_lots(input.utf8_lossy()) catch bad {
    expect not bad.mistakes.is_empty()
    return
  }

  assessment = assess(Collection(lots, reading.read_distances(isolation)))
  for id in 0..assessment.collection.lots.size {
    expect not report.entry(assessment, id).is_empty()
  }
}
