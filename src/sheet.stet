// Reads the CSV files that people export from a spreadsheet.
import csv
import unicode
import ./spelling { is_blank, lower_case, name_key }

// Something that the user has to mend in a file. A mistake in the file as a whole has no line.
pub data Mistake { line: Int?, message: Text }

// A column is found by its key, but a message gives its name. A key would read oddly there, since
// it changes letters such as ı. Both are empty if the heading is blank.
pub data Column { name: Text, key: Text }

fn Column.new(heading: Str) -> Column {
  Column { name: if is_blank(heading) { "" } else { lower_case(heading) }, key: name_key(heading) }
}

// A CSV file with a header. Its columns are found by name, however it's typed.
pub type Sheet { text: Str, reader: csv.Reader, pub readonly columns: List<Column> = [] }

// `csv.named_reader` won't do, since it takes an empty row for the header, or refuses its width.
pub fn open(text: Str) -> Sheet {
  var rows = Sheet { text, reader: csv.reader(text, ',') }, seen = Set<Text>()
  if not rows.next_filled_row(:header) { return rows }
  rows.columns = rows.reader.row.map(heading => Column(heading))
  for column in rows.columns {
    if not column.key.is_empty() and not seen.add(column.key) {
      fail rows.mistake("two columns have the same name")
    }
  }

  rows
}

pub fn Sheet.find_column(self, name: Str) -> Int? {
  key = name_key(name)
  @columns.find_where(column => column.key == key)
}

pub fn Sheet.column(self, name: Str) -> Int {
  @find_column(name) else fail Mistake { line: none, message: "there's no column named '{name}'" }
}

// Moves to the next row, or returns false at the end.
pub fn Sheet.next_row(edit self) -> Bool {
  claim if succeeds and result { @reader.row.size == @columns.size }

  if not @next_filled_row(:body) { return false }
  if @reader.row.size != @columns.size {
    fail @mistake("a row has a different number of cells than the header")
  }

  true
}

pub fn Sheet.cell(self, column: Int) -> Str { unicode.trim(@reader.row[column]) }

// A mistake in the current row.
pub fn Sheet.mistake(self, message: Str) -> Mistake { Mistake { line: @reader.line, message } }

// The kind of row that's being looked for.
type Wanted = header | body

// Skips the rows of empty cells that spreadsheets leave behind.
fn Sheet.next_filled_row(edit self, wanted: Wanted) -> Bool {
  loop {
    var error: csv.ParseError? = none
    has_row = @reader.next() catch e {
      error = e
      true
    }

    if not has_row { return false }
    if @has_stray_quote(wanted, error) {
      fail @mistake("a stray quote, such as a ditto mark, joins this row to a later one")
    }

    if error is some(e) { fail Mistake { line: e.line, message: "{e.kind.message()}" } }
    if is_filled(@reader.row) { return true }
  }
}

fn is_filled(row: [Text]) -> Bool { row.any(cell => not unicode.trim(cell).is_empty()) }

// Whether the current row, which the reader may have tripped on, is really several.
fn Sheet.has_stray_quote(self, wanted: Wanted, error: csv.ParseError?) -> Bool {
  match (wanted, error) {
    (:body, none) => hides_a_row(@reader.row, @columns.size)

    // A stray quote may only trip the reader many lines later, at the next quote.
    (:body, some(e)) => are_several_rows(@text.lines()[@reader.line - 1..e.line], @columns.size)

    // The header has no width to go by but its own, and an empty row above it has none at all.
    (:header, none) => is_filled(@reader.row) and hides_a_row(@reader.row, @reader.row.size)
    (:header, some(_)) => false
  }
}

// CSV takes all that's between two stray quotes for one cell, even if it's whole rows.
fn hides_a_row(row: [Text], width: Int) -> Bool {
  if not row.any(cell => cell.has('\n')) { return false }
  whole_row = row.join(",")
  if are_several_rows(whole_row.lines(), width) { return true }

  // Counting by lines misses ditto marks if another cell's line break has split one of their rows.
  whole_row.count(",") >= 2 * (width - 1) and row.any(cell => is_between_ditto_marks(cell))
}

fn are_several_rows(lines: [Str], width: Int) -> Bool {
  lines.count(line => line.count(",") >= width - 1) >= 2
}

// The cell's quotes are on different lines, and each stands alone between commas or line breaks.
fn is_between_ditto_marks(cell: Str) -> Bool {
  cell.has('\n')
    and cell.bytes.first() is some(',' | '\r' | '\n')
    and cell.bytes.last() is some(',' | '\n')
}
