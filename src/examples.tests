// Builds records for tests, from rows as a user would write them.
import ./collection { Collection }
import ./reading
import ./sheet { BadSheet }

pub const header = "lot,parents,species,variety,x_m,y_m,bloom_start,bloom_end\n"
pub const isolation = "species,distance_m\nsquash,800\nbean,6\n"

pub const quotes_message = "a quoted cell has both a comma and a line break: "
  + "remove any stray quote marks, or put the cell on one line"

pub const zeros_message = "the file has a zero byte, so it's damaged or isn't UTF-8"

pub fn lots_file(rows: [Str], more_columns: [Str] = []) -> Text {
  ([header.trim()] + more_columns).join(",") + "\n" + rows.join("\n")
}

pub fn collection_of(rows: [Str]) -> Collection {
  Collection(reading.read_lots(lots_file(rows)), reading.read_isolations(isolation))
}

// Each mistake in a lots file, after its line number.
pub fn lot_mistakes(text: Str) -> List<Text> {
  _ = reading.read_lots(text) catch bad { return describe(bad) }
  []
}

// The same, for an isolation file.
pub fn isolation_mistakes(text: Str) -> List<Text> {
  _ = reading.read_isolations(text) catch bad { return describe(bad) }
  []
}

fn describe(bad: BadSheet) -> List<Text> {
  bad.mistakes.map(mistake => "{mistake.line}: {mistake.message}")
}
