// Reads a CSV file that a person keeps by hand, and collects its mistakes with their line numbers.
import csv
import unicode
import ./spelling

pub data Mistake { line: Int, message: Text }

// Every mistake that was found in one file, in order.
pub data BadSheet { mistakes: List<Mistake> }

// What a row's handler fails with. The rows after it are still read.
pub data BadRow { message: Text }

pub type Row { reader: read csv.Reader, names: [Text] }

pub fn Row.line(self) -> Int { @reader.line }

// Returns the cell without the spaces around it, or none if it's blank or the file lacks the
// column.
pub fn Row.optional(self, column: Str) -> Text? {
  at = try @names.find_where(name => name == column)
  cell = unicode.trim(@reader.row[at])
  if spelling.looks_blank(cell) { none } else { cell }
}

pub fn Row.required(self, column: Str) -> Text {
  @optional(column) else fail BadRow { message: "{column} is blank" }
}

// Passes on each row that isn't blank. The header has to name all of `columns`, in any order and
// any case, and may have others.
pub fn each_row(text: Str, columns: [Str], handle: fn(Row) fails BadRow) {
  // A crash can leave zeros in place of any number of rows.
  if text.find(0) is some(at) {
    message = "the file has a zero byte, so it's damaged or isn't UTF-8"
    fail BadSheet { mistakes: [Mistake { line: text[..at].count("\n") + 1, message }] }
  }

  var mistakes = List<Mistake>()
  {
    // A `named_reader` would judge the header and the rows before blank ones could be skipped.
    var reader = csv.reader(text, ',')
    names = read_header(edit reader, columns)
    while next_row(edit reader) {
      if check_quotes(reader) is some(mistake) {
        mistakes.push(mistake)
        continue
      }

      if reader.row.size != names.size {
        fail csv.ParseError { line: reader.line, kind: :wrong_cell_count }
      }

      handle(Row { reader, names }) catch bad {
        mistakes.push(Mistake { line: reader.line, message: bad.message })
      }
    }
  } catch csv.ParseError(e) {
    mistakes.push(Mistake { line: e.line, message: "{e.kind.message()}" })
  }

  if not mistakes.is_empty() { fail BadSheet { mistakes } }
}

// Returns the key of each column's name.
fn read_header(edit reader: csv.Reader, columns: [Str]) -> List<Text> {
  names: List<Text> = if next_row(edit reader) {
    reader.row.map(name => spelling.key(name))
  } else {
    []
  }

  if check_quotes(reader) is some(mistake) { fail BadSheet { mistakes: [mistake] } }

  named = names.filter(name => not name.is_empty())
  if Set.of(named).size < named.size {
    fail csv.ParseError { line: reader.line, kind: :duplicate_column }
  }

  missing = columns.filter(column => not names.any(name => name == column))
  if not missing.is_empty() {
    message = "the header lacks {missing.join(", ")}"
    fail BadSheet { mistakes: [Mistake { line: reader.line, message }] }
  }

  names
}

// Two stray quotes, such as ditto marks, are valid CSV, and make one cell of all that's between
// them. No file can say whether they were meant, so any cell that could hold a row is a mistake.
fn check_quotes(reader: csv.Reader) -> Mistake? {
  if not reader.row.any(cell => cell.has(',') and (cell.has('\n') or cell.has('\r'))) {
    return none
  }

  Mistake {
    line: reader.line,
    message: "a quoted cell has both a comma and a line break: "
      + "remove any stray quote marks, or put the cell on one line",
  }
}

// Moves to the next row that isn't blank, and says whether there is one.
fn next_row(edit reader: csv.Reader) -> Bool {
  while reader.next() {
    if not reader.row.all(cell => spelling.looks_blank(cell)) { return true }
  }

  false
}
