// Reads a CSV file that a person keeps by hand, and collects its mistakes with their line numbers.
import csv
import unicode
import ./spelling

pub data Mistake { line: Int, message: Text }

// Every mistake that was found in one file, in order.
pub data BadSheet { mistakes: List<Mistake> }

// What a row's handler fails with. The rows after it are still read.
pub data BadRow { message: Text }

pub type Row { reader: read csv.Reader }

pub fn Row.line(self) -> Int { @reader.line }

// Returns the cell without the spaces around it, or none if it's blank.
pub fn Row.optional(self, column: Str) -> Text? {
  cell = unicode.trim(@reader.get(column) else panic("each_row has checked the header"))
  if spelling.looks_blank(cell) { none } else { cell }
}

pub fn Row.required(self, column: Str) -> Text {
  @optional(column) else fail BadRow { message: "{column} is blank" }
}

// Two stray quotes, such as ditto marks, are valid CSV, and make one cell of all that's between
// them. That shows as several lines that each have the commas of a whole row. A real note can have
// as many, but with a space after each.
pub fn Row.hides_other_rows(self) -> Bool {
  cells = @reader.row
  whole_rows = cells.join(",").lines().count(line => {
    commas = line.count(",")
    commas >= cells.size - 1 and commas > line.count(", ")
  })

  whole_rows > 1
}

// Passes on each row that isn't blank. The header has to name all of `columns`, in any order and
// any case, and may have others.
pub fn each_row(text: Str, columns: [Str], handle: fn(Row) fails BadRow) {
  var mistakes = List<Mistake>()
  {
    var reader = csv.named_reader(text, ',')
    reader.rename_columns(name => spelling.key(name))
    missing = columns.filter(column => not reader.names.any(name => name == column))
    if not missing.is_empty() {
      message = "the header lacks {missing.join(", ")}"
      fail BadSheet { mistakes: [Mistake { line: 1, message }] }
    }

    while reader.next() {
      if reader.row.all(cell => spelling.looks_blank(cell)) { continue }
      handle(Row { reader }) catch bad {
        mistakes.push(Mistake { line: reader.line, message: bad.message })
      }
    }
  } catch csv.ParseError(e) {
    mistakes.push(Mistake { line: e.line, message: "{e.kind.message()}" })
  }

  if not mistakes.is_empty() { fail BadSheet { mistakes } }
}
