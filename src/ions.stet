// The ion table: each ion's mass and charge, and the corner of the diagram that it counts toward.
import unicode
import ./sheet { Mistake, Sheet }
import ./spelling { is_blank, name_key }

// The corners of the two triangles, each named for the ion that usually fills it.
pub table Corner | symbol: Str | is_positive: Bool {
  calcium        | "Ca"        | true
  magnesium      | "Mg"        | true
  sodium         | "Na"        | true
  bicarbonate    | "HCO3"      | false
  sulfate        | "SO4"       | false
  chloride       | "Cl"        | false
}

pub type Mass = F64 where it > 0.0  // In grams per mole.

pub data Ion { name: Text, mass: Mass, charge: Int, corner: Corner }
  where charge != 0 and corner.is_positive == (charge > 0)

// Reads a CSV file with the columns ion, mass and charge, and perhaps corner.
pub fn parse(text: Str) -> List<Ion> {
  var rows = sheet.open(text), ions = List<Ion>(), seen = Set<Text>()
  name_column = rows.column("ion")
  mass_column = rows.column("mass")
  charge_column = rows.column("charge")
  corner_column = rows.find_column("corner")
  while rows.next_row() {
    name = rows.cell(name_column)
    if is_blank(name) { fail rows.mistake("the ion has no name") }
    if not seen.add(name_key(name)) { fail rows.mistake("{name} is listed twice") }
    mass = parse_mass(rows.cell(mass_column))
      else fail rows.mistake("the mass of {name} must be a number above 0, in g/mol")
    charge = parse_charge(rows.cell(charge_column)) else fail rows.mistake(
      "the charge of {name} must be a whole number such as 2 or -1, but not 0"
    )
    corner = if corner_column is some(column) and not is_blank(rows.cell(column)) {
      chosen_corner(rows, column, charge)
    } else {
      usual_corner(name, charge)
    }

    ions.push(Ion { name, mass, charge, corner })
  }

  // An empty corner most likely means that its ion went by a name that we don't know, and has
  // landed in another one.
  for corner in Corner.all {
    if ions.any(ion => ion.corner == corner) { continue }
    message =
      "no ion is in the {corner.symbol} corner: add one, or place one with a 'corner' column"
    fail Mistake { line: none, message }
  }

  ions
}

fn parse_mass(cell: Str) -> Mass? { Mass.of(try cell.to_float()) }

fn parse_charge(cell: Str) -> Int? {
  charge = try cell.to_int()
  if charge == 0 { none } else { charge }
}

fn chosen_corner(rows: Sheet, column: Int, charge: Int) -> Corner {
  allowed = Corner.all.filter(corner => corner.is_positive == (charge > 0))
  if allowed.first_where(corner => name_key(corner.symbol) == name_key(rows.cell(column)))
      is some(found) {
    return found
  }

  symbols = allowed.map(corner => corner.symbol).join(", ")
  fail rows.mistake("with a charge of {charge}, the corner must be one of {symbols}")
}

// The runs of letters in the name's key. A bracket or the word "as" begins a unit or a remark,
// which is left out since it may name another ion, as in Nitrate as CaCO3.
fn words_before_remark(name: Str) -> List<Text> {
  var words = unicode
    .split_where(name_key(name).cut('(').0, c => not unicode.is_letter(c))
    .map(word => Text(word))
  if words.find("as") is some(at) { words.truncate(at) }
  words
}

// Any of the words can say what the ion is, so that Ca, Ca2+ and Total calcium are all calcium.
fn usual_corner(name: Str, charge: Int) -> Corner {
  claim result.is_positive == (charge > 0)

  words = words_before_remark(name)
  if charge > 0 {
    if words.any(word => word is "ca" | "calcium") { return :calcium }
    return if charge == 1 { :sodium } else { :magnesium }
  }

  if words.any(word => names_bicarbonate(word)) { return :bicarbonate }
  if charge < -1 or words.any(word => names_sulfate(word)) { :sulfate } else { :chloride }
}

// Alkalinity is often reported as CaCO3.
fn names_bicarbonate(word: Str) -> Bool {
  word is "hco" | "co" | "caco" | "alk" | "alkalinity" or word.ends_with("carbonate")
}

fn names_sulfate(word: Str) -> Bool {
  word == "hso" or word.ends_with("sulfate") or word.ends_with("sulphate")
}
