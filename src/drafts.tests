// Generated records, and the CSV files that a user would write for them. The values are few, so
// that plots, blooms and names often coincide, but they're written in many ways.
import ./examples { header }

// Four ways to write each name: they differ in case, in whether an accent is a character of its
// own, in the kind of apostrophe, or in ways that can't be seen. Names that differ by an accent are
// different names.
pub type Spelling = Int where 0 <= it <= 3

const lot_names: List<List<Text>> = [
  ["L0", "l0", "L0", "\u{200b}L0"],
  ["Épi", "éPI", "E\u{301}pi", "É\u{ad}pi"],
  ["Epi", "EPI", "epi", "Epi\u{2060}"],
  ["Боб 3", "БОБ 3", "боб 3", "Боб\u{a0}3"],
  ["Jo's, \"old\"", "JO’S, \"OLD\"", "jo‘s, \"old\"", "Jo's,  \"old\""],
  ["Ñ-5", "ñ-5", "n\u{303}-5", "N\u{200d}\u{303}-5"],
  ["豆 a", "豆 A", "豆 a", "豆\u{3000}a"],
  ["L’07", "l'07", "L‘07", "L'07 \u{feff}"],
]

const species_names: List<List<Text>> = [
  ["bean", "BEAN", "Bean", "bean\u{200b}"],
  ["Mâche d'or", "MÂCHE D’OR", "ma\u{302}che d‘or", "Mâ\u{ad}che d'or"],
  ["Mache d'or", "MACHE D‘OR", "mache d'or", "\u{feff}Mache d’or"],
]

const variety_names: List<List<Text>> = [
  ["'Rose'", "‘ROSE’", "’rose’", "'Ro\u{ad}se‘"],
  ["'Rosé'", "‘ROSÉ’", "’rose\u{301}'", "‘Rosé\u{200b}‘"],
  ["unknown", "?", "UnKnown", "\u{200b}?"],
]

// The variety of a planting that nobody has identified.
pub const unidentified: Variety = 2

// Only the order of days matters to a cross. These cross the ends of months and years, and a leap
// day.
const calendar: List<Text> = [
  "0999-12-31", "2023-12-31", "2024-01-01", "2024-01-02", "2024-02-29", "2024-03-01", "2024-10-01",
  "2025-01-01", "9999-12-30",
]

// All of time, cut into those days and the times between them. A bloom includes a stretch if it
// runs from day `from` to day `to`, where 0 is before any in the calendar, and 10 after any.
pub table Stretch | from: Int | to: Int | first: Str   | last: Str {
  before          | 0         | 1       | "0000-01-01" | "0999-12-30"
  day_1           | 1         | 1       | "0999-12-31" | "0999-12-31"
  after_1         | 1         | 2       | "1000-01-01" | "2023-12-30"
  day_2           | 2         | 2       | "2023-12-31" | "2023-12-31"
  day_3           | 3         | 3       | "2024-01-01" | "2024-01-01"
  day_4           | 4         | 4       | "2024-01-02" | "2024-01-02"
  after_4         | 4         | 5       | "2024-01-03" | "2024-02-28"
  day_5           | 5         | 5       | "2024-02-29" | "2024-02-29"
  day_6           | 6         | 6       | "2024-03-01" | "2024-03-01"
  after_6         | 6         | 7       | "2024-03-02" | "2024-09-30"
  day_7           | 7         | 7       | "2024-10-01" | "2024-10-01"
  after_7         | 7         | 8       | "2024-10-02" | "2024-12-31"
  day_8           | 8         | 8       | "2025-01-01" | "2025-01-01"
  after_8         | 8         | 9       | "2025-01-02" | "9999-12-29"
  day_9           | 9         | 9       | "9999-12-30" | "9999-12-30"
  after_9         | 9         | 10      | "9999-12-31" | "9999-12-31"
}

pub type Day = Int where 1 <= it <= 9
pub type Number = Int where 0 <= it <= 7
pub type Species = Int where 0 <= it <= 2
pub type Variety = Int where 0 <= it <= 2
pub type WholeMeters = Int where -4 <= it <= 4

// Added to whole meters, so that plots are often at a distance, or a millimeter to either side of
// it.
pub table Offset | millimeters: Int {
  exact          | 0
  over           | 1
  under          | -1
  odd            | 370
}

pub table Limit | millimeters: Int? {
  six           | 6_000
  five          | 5_000
  over_three    | 3_001
  under_one     | 999
  zero          | 0
  far           | 800_000
  blank         | none
}

// Which of a row's cells are blank. It's drawn as a number, and every value without a name here
// leaves none blank, so that clean lots are common too.
pub type Blanks = Int where 0 <= it <= 15

pub const no_blanks: Blanks = 0
const blank_location: Blanks = 11
pub const blank_start: Blanks = 12
pub const blank_end: Blanks = 13
pub const blank_dates: Blanks = 14
const all_blank: Blanks = 15

// Most plantings have no bags, so that flags are still common.
pub table Bag | is_used: Bool {
  blank       | false
  spaces      | false
  no          | false
  yes         | true
}

// A period runs from the earlier of two stretches to the later.
pub type Caging = blank | no | yes | during(Periods)
pub type Periods = List<(Stretch, Stretch)> where it.size > 0

const yes_words: List<Text> = ["yes", "YES", " Yes ", "yes\u{200b}"]
const no_words: List<Text> = ["no", "NO", " No ", "\u{feff}no"]

pub data Row {
  parents: (Number?, Number?) = (none, none),
  species: Species = 0,
  variety: Variety,
  x: (WholeMeters, Offset),
  y: (WholeMeters, Offset) = (0, :exact),
  days: (Day, Day),
  blanks: Blanks = no_blanks,
  spelling: Spelling = 0,
  bag: Bag = :blank,
  caging: Caging = :blank,
}

// The model goes through these days one by one. They're enough to span the calendar's recent ones.
pub type BloomDays = Int where 1 <= it <= 400

// Each species has the limit, the cage_works and the bloom_days in its place, and the isolation
// file has a spelling of its own.
pub data Draft {
  rows: List<Row>,
  limits: [Limit; 3],
  spelling: Spelling = 0,
  cage_works: [Bool; 3] = [false; 3],
  bloom_days: [BloomDays?; 3] = [none; 3],
}

pub fn Row.parent_list(self) -> List<Int> {
  [@parents.0, @parents.1].filter_map(parent => parent.map(n => Int(n)))
}

pub fn Row.has_location(self) -> Bool { not [blank_location, all_blank].has(@blanks) }
pub fn Row.has_start(self) -> Bool { not [blank_start, blank_dates, all_blank].has(@blanks) }
pub fn Row.has_end(self) -> Bool { not [blank_end, blank_dates, all_blank].has(@blanks) }
pub fn Row.start(self) -> Int { min(@days.0, @days.1) }
pub fn Row.end(self) -> Int { max(@days.0, @days.1) }

// In millimeters.
pub fn Row.east(self) -> Int { @x.0 * 1000 + @x.1.millimeters }
pub fn Row.north(self) -> Int { @y.0 * 1000 + @y.1.millimeters }

pub fn Row.species_name(self) -> Text { species_names[@species][@spelling] }
pub fn Row.variety_name(self) -> Text { variety_names[@variety][@spelling] }

// A lot's name, as this row writes it.
pub fn Row.lot_name(self, number: Int) -> Text { lot_name(number, @spelling) }

pub fn Draft.name(self, number: Int) -> Text { @rows[number].lot_name(number) }

pub fn lot_name(number: Int, spelling: Spelling) -> Text { lot_names[number][spelling] }

pub fn date_text(day: Int) -> Text { calendar[day - 1] }

pub fn meters_text(millimeters: Int) -> Text {
  sign = if millimeters < 0 { "-" } else { "" }
  var decimals = (millimeters.abs() % 1000).zero_pad(3)
  while decimals.ends_with("0") { decimals.truncate(decimals.size - 1) }
  "{sign}{millimeters.abs() / 1000}" + if decimals.is_empty() { "" } else { ".{decimals}" }
}

fn quoted(cell: Str) -> Text { "\"{cell.replace("\"", "\"\"")}\"" }

fn Row.text(self, number: Int) -> Text {
  parents = @parent_list().map(parent => @lot_name(parent)).join(" ; ")
  location = if @has_location() { "{meters_text(@east())},{meters_text(@north())}" } else { "," }
  start = if @has_start() { date_text(@start()) } else { "" }
  end = if @has_end() { date_text(@end()) } else { "" }
  "{quoted(@lot_name(number))},{quoted(parents)},{@species_name()}, {@variety_name()}\u{a0},{location},{start},{end}"
}

fn Row.bagged_cell(self) -> Text {
  match @bag {
    :blank => ""
    :spaces => "  "
    :no => no_words[@spelling]
    :yes => yes_words[@spelling]
  }
}

fn Row.caged_cell(self) -> Text {
  match @caging {
    :blank => ""
    :no => no_words[@spelling]
    :yes => yes_words[@spelling]
    :during(periods) => periods
      .map(((a, b)) => {
        first = min(a.first, b.first)
        last = max(a.last, b.last)
        if first == last {
          "{first}"
        } else {
          "{first} {["to", "TO", " To", "to"][@spelling]} {last}"
        }
      })
      .join(if @spelling == 0 { ";" } else { " ; " })
  }
}

// Adds a column to a file's lines, unless all its cells are empty.
fn add_column(edit lines: List<Text>, name: Str, cells: [Text]) {
  if cells.all(cell => cell.is_empty()) { return }
  lines[0].add(",{name}")
  for at, cell in cells { lines[at + 1].add(",{cell}") }
}

pub fn Draft.lots_text(self) -> Text {
  var lines: List<Text> = [header.trim()]
  for number, row in @rows { lines.push(row.text(number)) }
  add_column(edit lines, "bagged", @rows.map(row => row.bagged_cell()))
  add_column(edit lines, "caged", @rows.map(row => row.caged_cell()))
  lines.join("\n")
}

pub fn Draft.isolation_text(self) -> Text {
  var lines: List<Text> = ["species,distance_m"]
  for species, limit in @limits {
    cell = limit.millimeters.map(millimeters => meters_text(millimeters)) else ""
    lines.push("{species_names[species][@spelling]},{cell}")
  }

  no: Text = if @spelling == 0 { "" } else { no_words[@spelling] }
  cells = @cage_works.map(works => if works { yes_words[@spelling] } else { no })
  add_column(edit lines, "cage_works", cells)
  add_column(edit lines, "bloom_days", @bloom_days.map(most => most.map(days => "{days}") else ""))
  lines.join("\n")
}
