// Reads the CSV files that people export from a spreadsheet.
import csv
import unicode

// Something that the user has to mend in a file. A mistake in the file as a whole has no line.
pub data Mistake { line: Int?, message: Text }

// A CSV file with a header. Its columns are found by name, whatever their case and spacing.
pub type Sheet { reader: csv.Reader }

pub fn open(text: Str) -> Sheet {
  var reader = csv.named_reader(text, ',') catch e { fail malformed(e) }
  reader.rename_columns(name => unicode.name_key(name)) catch e { fail malformed(e) }
  Sheet { reader }
}

fn malformed(error: csv.ParseError) -> Mistake {
  Mistake { line: error.line, message: "{error.kind.message()}" }
}

pub fn Sheet.column_names(self) -> [Text] { @reader.names }

pub fn Sheet.find_column(self, name: Str) -> Int? { @reader.names.find(unicode.name_key(name)) }

pub fn Sheet.column(self, name: Str) -> Int {
  @find_column(name) else fail Mistake { line: none, message: "there's no column named '{name}'" }
}

// Moves to the next row, or returns false at the end. It skips the rows of empty cells that
// spreadsheets leave behind.
pub fn Sheet.next_row(edit self) -> Bool {
  loop {
    has_row = @reader.next() catch e { fail malformed(e) }
    if not has_row { return false }
    if @reader.row.any(cell => not unicode.trim(cell).is_empty()) { return true }
  }
}

pub fn Sheet.cell(self, column: Int) -> Str { unicode.trim(@reader.row[column]) }

// A mistake in the current row.
pub fn Sheet.mistake(self, message: Str) -> Mistake { Mistake { line: @reader.line, message } }
