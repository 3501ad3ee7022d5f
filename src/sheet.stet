// Reads a CSV file that a person keeps by hand, and collects its mistakes with their line numbers.
import csv
import unicode
import ./spelling

pub data Mistake { line: Int, message: Text }

// Every mistake that was found in one file, in order.
pub data BadSheet { mistakes: List<Mistake> }

// A mistake in one row, which its handler can also fail with. The rows after it are still read.
pub data BadRow { message: Text }

// A mistake that ends the reading, and so is the last to be listed.
data Unreadable { line: Int, message: Text }

pub type Row { reader: read csv.Reader, names: [Text] }

pub fn Row.line(self) -> Int { @reader.line }

// Returns the cell without the spaces around it, or none if it's blank or the file lacks the
// column.
pub fn Row.optional(self, column: Str) -> Text? {
  at = try @names.find_where(name => name == column)
  cell = unicode.trim(@reader.row[at])
  if spelling.looks_blank(cell) { none } else { cell }
}

pub fn Row.required(self, column: Str) -> Text {
  @optional(column) else fail BadRow { message: "{column} is blank" }
}

// Passes on each row that isn't blank. The header has to name all of `columns`, in any order and
// any case, and may have others.
pub fn each_row(text: Str, columns: [Str], handle: fn(Row) fails BadRow) {
  var mistakes = List<Mistake>()
  {
    refuse_zero_byte(text)

    // A `named_reader` would judge the header and the rows before blank ones could be skipped.
    var reader = csv.reader(text, ',')
    names = read_header(edit reader, columns)
    while next_row(edit reader) {
      handle(whole_row(reader, names)) catch BadRow(bad) {
        mistakes.push(Mistake { line: reader.line, message: bad.message })
      }
    }
  } catch Unreadable(last) {
    mistakes.push(Mistake { line: last.line, message: last.message })
  }

  if not mistakes.is_empty() { fail BadSheet { mistakes } }
}

// A crash can leave zeros in place of any number of rows.
fn refuse_zero_byte(text: Str) {
  at = text.find(0) else return
  fail Unreadable {
    line: text[..at].count("\n") + 1,
    message: "the file has a zero byte, so it's damaged or isn't UTF-8",
  }
}

// Returns the key of each column's name.
fn read_header(edit reader: csv.Reader, columns: [Str]) -> List<Text> {
  names: List<Text> = if next_row(edit reader) {
    reader.row.map(name => spelling.key(name))
  } else {
    []
  }

  line = reader.line
  if reader.row.any(cell => could_hide_row(cell)) {
    fail Unreadable { line, message: hidden_row_message }
  }

  named = names.filter(name => not name.is_empty())
  if Set.of(named).size < named.size {
    fail Unreadable { line, message: "two columns have the same name" }
  }

  missing = columns.filter(column => not names.any(name => name == column))
  if not missing.is_empty() {
    fail Unreadable { line, message: "the header lacks {missing.join(", ")}" }
  }

  names
}

// Returns the reader's row, if it's sure to be just one, with a cell for each column.
fn whole_row(reader: csv.Reader, names: [Text]) -> Row {
  if reader.row.any(cell => could_hide_row(cell)) { fail BadRow { message: hidden_row_message } }

  if reader.row.size != names.size {
    fail Unreadable {
      line: reader.line,
      message: "a row has a different number of cells than the header",
    }
  }

  Row { reader, names }
}

// Two stray quotes, such as ditto marks, are valid CSV, and make one cell of all that's between
// them. No file can say whether they were meant, so any cell that could hold a row is a mistake.
fn could_hide_row(cell: Str) -> Bool { cell.has(',') and (cell.has('\n') or cell.has('\r')) }

const hidden_row_message = "a quoted cell has both a comma and a line break: "
  + "remove any stray quote marks, or put the cell on one line"

// Moves to the next row that isn't blank, and says whether there is one.
fn next_row(edit reader: csv.Reader) -> Bool {
  loop {
    has_row = reader.next() catch e {
      fail Unreadable { line: e.line, message: "{e.kind.message()}" }
    }

    if not has_row { return false }
    if not reader.row.all(cell => spelling.looks_blank(cell)) { return true }
  }
}
