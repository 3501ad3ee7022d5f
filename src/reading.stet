// Turns the user's files into records. A blank cell may be missing data, but a cell that can't be
// understood is always a mistake.
import ./records { Distance, Meters, Name }
import ./sheet { BadRow, Row }

// Returns each isolation distance under its species' key.
pub fn read_distances(text: Str) -> Map<Text, Distance> {
  var distances = Map<Text, Distance>(), lines = Map<Text, Int>()
  sheet.each_row(text, ["species", "distance_m"], row => {
    species = Name(row.required("species"))
    refuse_repeat(edit lines, species, row)
    meters = read_meters(row, "distance_m") else return
    distances[species.key] = Distance.of(meters)
      else fail BadRow { message: "distance_m is negative" }
  })

  distances
}

// `lines` has the line on which each name so far was first listed.
fn refuse_repeat(edit lines: Map<Text, Int>, name: Name, row: Row) {
  if lines.get(name.key) is some(line) {
    fail BadRow { message: "{name.text} is already listed on line {line}" }
  }

  lines[name.key] = row.line()
}

fn read_meters(row: Row, column: Str) -> Meters? {
  cell = try row.optional(column)
  Meters.read(cell) else fail BadRow {
    message: "{column} is \"{cell}\", but should be meters with at most 3 decimals, such as 12.5",
  }
}
