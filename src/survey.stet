// The samples, read from their file and gathered by site.
import time { Date }
import ./ions { Ion }
import ./sheet { Mistake, Sheet }
import ./spelling { is_blank, name_key }
import ./water { Solute, Water }

// An incomplete analysis says what it lacks, such as "no value for Mg".
pub type Analysis = complete(Water) | incomplete(reason: Text)

pub data Sample { date: Date, analysis: Analysis }

pub type Site { pub readonly name: Text, pub readonly samples: List<Sample> }
  claim every later in 0..@samples.size {
    every earlier in 0..later { @samples[earlier].date <= @samples[later].date }
  }

// Puts the samples in date order. Those from one day keep the order that they came in.
pub fn Site.new(take name: Text, samples: [Sample]) -> Site {
  claim result.name == old name
  claim is_permutation(result.samples, samples)
  claim keeps_ties(result.samples, samples, (a, b) => a.date < b.date)

  Site { name, samples: samples.sorted_by(sample => sample.date) }
}

pub data Survey {
  sites: List<Site>,  // In the order in which the file first names them.
  unused_columns: List<Text>,
}

// Reads a CSV file with the columns site and date, and a concentration in mg/L for each ion.
pub fn parse(text: Str, ions: [Ion]) -> Survey {
  // There's a sample for each row. The last call of `next_row` is the one that finds the end.
  claim if succeeds {
    result.sites.sum(site => site.samples.size) == Sheet.next_row.calls.size - 1
  }

  claim if succeeds { last Sheet.next_row returned false }

  // Each ion is read from the column with its name, which is never the sites' or the dates'.
  claim before read_analysis(source, wanted, columns) {
    wanted == ions and every at, ion in ions { is_own_column(source, ion, columns[at]) }
  }

  var rows = sheet.open(text), by_site = Map<Text, (Text, List<Sample>)>()
  site_column = rows.column("site")
  date_column = rows.column("date")
  ion_columns = find_ion_columns(rows, ions)
  var has_value = List.filled(rows.columns.size, false)
  while rows.next_row() {
    invariant by_site.values().sum(group => group.1.size) == Sheet.next_row.calls.size
    invariant every at, ion in ions { is_own_column(rows, ion, ion_columns[at]) }

    name = rows.cell(site_column)
    if is_blank(name) { fail rows.mistake("the sample has no site") }
    date = Date.parse(rows.cell(date_column))
      else fail rows.mistake("'{rows.cell(date_column)}' isn't a date such as 2026-03-14")
    sample = Sample { date, analysis: read_analysis(rows, ions, ion_columns) }
    by_site.get_or_insert(name_key(name), (name, [])).1.push(sample)
    note_values(rows, edit has_value)
  }

  if by_site.is_empty() { fail Mistake { line: none, message: "there are no samples" } }
  var unused_columns = List<Text>()
  for at, column in rows.columns {
    if at == site_column or at == date_column or ion_columns.has(at) { continue }
    if not column.name.is_empty() {
      unused_columns.push(column.name)
    } else if has_value[at] {
      unused_columns.push("column {at + 1} (no name)")
    }
  }

  Survey { sites: by_site.map((_, (name, samples)) => Site(name, samples)), unused_columns }
}

// Marks each column that has a value in the current row.
fn note_values(rows: Sheet, edit has_value: [Bool]) {
  for column in 0..has_value.size {
    if not has_value[column] { has_value[column] = not rows.cell(column).is_empty() }
  }
}

spec fn is_own_column(rows: Sheet, ion: Ion, column: Int) -> Bool {
  rows.find_column(ion.name) == column
    and rows.find_column("site") != column
    and rows.find_column("date") != column
}

fn find_ion_columns(rows: Sheet, ions: [Ion]) -> List<Int> {
  claim if succeeds {
    result.size == ions.size and every at, ion in ions { is_own_column(rows, ion, result[at]) }
  }

  var columns = List<Int>()
  for ion in ions {
    column = rows.column(ion.name)
    if rows.find_column("site") == column or rows.find_column("date") == column {
      message = "the ion '{ion.name}' needs a column of its own: rename it in the ion table"
      fail Mistake { line: none, message }
    }

    columns.push(column)
  }

  columns
}

spec fn is_read_from(solute: Solute, rows: Sheet, ion: Ion, column: Int) -> Bool {
  not rows.cell(column).is_empty()
    and solute.corner == ion.corner
    and read_solute(rows, ion, column) returns found
    and solute == found
}

fn read_analysis(rows: Sheet, ions: [Ion], columns: [Int]) -> Analysis {
  require columns.size == ions.size

  // A blank is never taken for 0, and each ion's charge goes to that ion's own corner.
  claim if succeeds and result is :complete(measured) {
    measured.solutes.size == ions.size
      and every at, ion in ions { is_read_from(measured.solutes[at], rows, ion, columns[at]) }
  }

  var solutes = List<Solute>(), unmeasured = List<Text>()
  for at, ion in ions {
    invariant solutes.size + unmeasured.size == at
    invariant if unmeasured.is_empty() {
      every done in 0..at { is_read_from(solutes[done], rows, ions[done], columns[done]) }
    }

    if rows.cell(columns[at]).is_empty() {
      unmeasured.push(ion.name)
    } else {
      solutes.push(read_solute(rows, ion, columns[at]))
    }
  }

  // This comes first, so that a blank can't hide an impossible total of the other ions.
  analysis = Analysis.complete(Water(solutes)) catch problem {
    match problem {
      :no_positive_charge => :incomplete("no positive ions")
      :no_negative_charge => :incomplete("no negative ions")
      :too_concentrated => fail rows.mistake("the ions add up to more than any water can hold")
    }
  }

  if unmeasured.is_empty() { analysis } else { :incomplete("no value for {unmeasured.join(", ")}") }
}

// A laboratory writes <0.05 for an ion that it looked for and couldn't detect. That counts as 0.
fn read_solute(rows: Sheet, ion: Ion, column: Int) -> Solute {
  cell = rows.cell(column)
  number = cell.trim_prefix("<").trim().to_float()
    else fail rows.mistake("{ion.name} is '{cell}', which isn't a number")
  if number < 0.0 { fail rows.mistake("{ion.name} is {cell}, which is below 0") }
  if cell.starts_with("<") or (number == 0.0 and is_written_as_zero(cell)) {
    return Solute.absent(ion)
  }

  Solute.found(ion, number)
    else fail rows.mistake("{ion.name} is {cell}, which is more than any water can hold")
}

// A float can't say, since it takes 1e-400 for 0.
fn is_written_as_zero(number: Str) -> Bool {
  not number.lower_ascii().cut('e').0.bytes.any(digit => digit is '1'..='9')
}
