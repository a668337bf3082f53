// Reads the CSV files that people export from a spreadsheet.
import csv
import unicode
import ./spelling { is_blank, lower_case, name_key }

// Something that the user has to mend in a file. A mistake in the file as a whole has no line.
pub data Mistake { line: Int?, message: Text }

// A CSV file with a header. Its columns are found by name, however it's typed.
pub type Sheet { text: Str, reader: csv.Reader, names: List<Text> = [], keys: List<Text> = [] }

// `csv.named_reader` won't do, since it takes an empty row for the header, or refuses its width.
pub fn open(text: Str) -> Sheet {
  var rows = Sheet { text, reader: csv.reader(text, ',') }, seen = Set<Text>()
  if not rows.next_filled_row() { return rows }
  if has_stray_quote(rows.reader.row, rows.reader.row.size) { fail rows.mistake(stray_quote) }
  rows.names = rows.reader.row.map(name => if is_blank(name) { "" } else { lower_case(name) })
  rows.keys = rows.reader.row.map(name => name_key(name))
  for key in rows.keys {
    if not key.is_empty() and not seen.add(key) {
      fail rows.mistake("two columns have the same name")
    }
  }

  rows
}

pub fn Sheet.column_names(self) -> [Text] { @names }

pub fn Sheet.find_column(self, name: Str) -> Int? { @keys.find(name_key(name)) }

pub fn Sheet.column(self, name: Str) -> Int {
  @find_column(name) else fail Mistake { line: none, message: "there's no column named '{name}'" }
}

// Moves to the next row, or returns false at the end.
pub fn Sheet.next_row(edit self) -> Bool {
  claim if succeeds and result { @reader.row.size == @names.size }

  if not @next_filled_row() { return false }
  if @reader.row.size != @names.size {
    fail @mistake("a row has a different number of cells than the header")
  }

  true
}

// Skips the rows of empty cells that spreadsheets leave behind.
fn Sheet.next_filled_row(edit self) -> Bool {
  loop {
    has_row = @reader.next() catch e { fail @unreadable_row(e) }
    if not has_row { return false }
    if not @names.is_empty() and has_stray_quote(@reader.row, @names.size) {
      fail @mistake(stray_quote)
    }

    if @reader.row.any(cell => not unicode.trim(cell).is_empty()) { return true }
  }
}

// A stray quote may only trip the reader many lines later, at the next quote.
fn Sheet.unreadable_row(self, error: csv.ParseError) -> Mistake {
  lines = @text.lines()[@reader.line - 1..error.line]
  if not @names.is_empty() and are_several_rows(lines, @names.size) { return @mistake(stray_quote) }
  Mistake { line: error.line, message: "{error.kind.message()}" }
}

const stray_quote = "a stray quote, such as a ditto mark, joins this row to a later one"

// CSV takes all that's between two stray quotes for one cell, even if it's whole rows.
fn has_stray_quote(row: [Text], width: Int) -> Bool {
  if not row.any(cell => cell.has('\n')) { return false }
  whole_row = row.join(",")
  if are_several_rows(whole_row.lines(), width) { return true }

  // Counting by lines misses ditto marks if another cell's line break has split one of their rows.
  whole_row.count(",") >= 2 * (width - 1) and row.any(cell => is_between_ditto_marks(cell))
}

fn are_several_rows(lines: [Str], width: Int) -> Bool {
  lines.count(line => line.count(",") >= width - 1) >= 2
}

// The cell's quotes are on different lines, and each stands alone between commas or line breaks.
fn is_between_ditto_marks(cell: Str) -> Bool {
  cell.has('\n')
    and cell.bytes.first() is some(',' | '\r' | '\n')
    and cell.bytes.last() is some(',' | '\n')
}

pub fn Sheet.cell(self, column: Int) -> Str { unicode.trim(@reader.row[column]) }

// A mistake in the current row.
pub fn Sheet.mistake(self, message: Str) -> Mistake { Mistake { line: @reader.line, message } }
