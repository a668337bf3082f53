// Reads the CSV files that people export from a spreadsheet.
import csv
import unicode
import ./spelling { is_blank, lower_case, name_key }

// Something that the user has to mend in a file. A mistake in the file as a whole has no line.
pub data Mistake { line: Int?, message: Text }

// A CSV file with a header. Its columns are found by name, however it's typed.
pub type Sheet { reader: csv.Reader, names: List<Text> = [], keys: List<Text> = [] }

// `csv.named_reader` won't do, since it takes an empty row for the header, or refuses its width.
pub fn open(text: Str) -> Sheet {
  var rows = Sheet { reader: csv.reader(text, ',') }, seen = Set<Text>()
  if not rows.next_filled_row() { return rows }
  rows.names = rows.reader.row.map(name => if is_blank(name) { "" } else { lower_case(name) })
  rows.keys = rows.reader.row.map(name => name_key(name))
  for key in rows.keys {
    if not key.is_empty() and not seen.add(key) {
      fail rows.mistake("two columns have the same name")
    }
  }

  rows
}

pub fn Sheet.column_names(self) -> [Text] { @names }

pub fn Sheet.find_column(self, name: Str) -> Int? { @keys.find(name_key(name)) }

pub fn Sheet.column(self, name: Str) -> Int {
  @find_column(name) else fail Mistake { line: none, message: "there's no column named '{name}'" }
}

// Moves to the next row, or returns false at the end.
pub fn Sheet.next_row(edit self) -> Bool {
  claim if succeeds and result { @reader.row.size == @names.size }

  if not @next_filled_row() { return false }
  if @reader.row.size != @names.size {
    fail @mistake("a row has a different number of cells than the header")
  }

  true
}

// Skips the rows of empty cells that spreadsheets leave behind.
fn Sheet.next_filled_row(edit self) -> Bool {
  loop {
    has_row = @reader.next() catch e {
      fail Mistake { line: e.line, message: "{e.kind.message()}" }
    }

    if not has_row { return false }
    if @reader.row.any(cell => not unicode.trim(cell).is_empty()) { return true }
  }
}

pub fn Sheet.cell(self, column: Int) -> Str { unicode.trim(@reader.row[column]) }

// A mistake in the current row.
pub fn Sheet.mistake(self, message: Str) -> Mistake { Mistake { line: @reader.line, message } }
