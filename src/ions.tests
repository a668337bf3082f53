import ./fixtures { unit_ions }

fn corner_of(name: Str, charge: Int) -> Corner { parse("{unit_ions}{name},10,{charge}")[6].corner }

test "an ion has a name, a mass and a charge" {
  ions = parse("{unit_ions}Fe,55.845,+2")
  expect ions.map(ion => ion.corner) == Corner.all.map(corner => corner) + [Corner.magnesium]
  expect ions[6] == Ion { name: "Fe", mass: 55.845, charge: 2, corner: :magnesium }
}

test "a spreadsheet's capitals, spaces and empty rows don't matter" {
  exported = "\u{feff}" + unit_ions.replace("ion,mass", "Ion, MASS").replace("\n", " \r\n,,\r\n")
  expect parse(exported) == parse(unit_ions)
}

test "an ion finds its corner by its name, or else by its charge" {
  expect corner_of(each("Ca2+", "ca++", "Calcium"), 2) == :calcium
  expect corner_of(each("Cadmium", "Fe", "Co3+"), each(2, 3)) == :magnesium
  expect corner_of(each("K", "H+", "NH4"), 1) == :sodium
  expect corner_of(each("HCO3-", "CO3", "Alkalinity", "Bicarbonate", "carbonate"), each(-1, -2))
    == :bicarbonate
  expect corner_of("HSO4", -1) == :sulfate
  expect corner_of("PO4", -3) == :sulfate
  expect corner_of("NO3", -1) == :chloride
}

test "a corner column overrides the usual corner, within the ion's own triangle" {
  placed = unit_ions.replace("\n", ",\n").replace("charge,", "charge,corner")
  expect parse("{placed}Fe,55.8,2,ca")[6].corner == :calcium
  expect parse("{placed}Fe,55.8,2,{each("SO4", "Zn")}") fails Mistake {
    line: 8,
    message: "with a charge of 2, the corner must be one of Ca, Mg, Na",
  }
}

test "a row that isn't an ion is refused, with its line" {
  row = each(",1,1", "ca,40,2", "K,0,1", "K,-39,1", "K,NaN,1", "K,,1", "K,39,0", "K,39,1.5", "K,39")
  expect parse("{unit_ions}{row}") fails Mistake { line: 8, .. }
}

test "a table needs its columns, and an ion in each corner" {
  expect parse("ion,charge\n") fails Mistake {
    line: none,
    message: "there's no column named 'mass'",
  }

  expect parse("") fails Mistake { .. }
  expect parse(unit_ions.replace("Ca,", "Kalzium,")) fails Mistake {
    line: none,
    message: "no ion is in the Ca corner: add one, or place one with a 'corner' column",
  }
}

test "total alkalinity counts as bicarbonate, and not as chloride" {
  ions = parse(unit_ions.replace("HCO3,", "Total alkalinity,") + "CO3,60,-2")
  expect ions[3].corner == :bicarbonate
}

// How laboratories write an ion, with its charge and the corner that README.md gives it.
const spellings: List<(List<Text>, Int, Corner)> = [
  (["Ca", "Ca2+", "Calcium"], 2, :calcium),
  (["Mg", "Fe(II)", "Cadmium", "Co", "Hardness"], 2, :magnesium),
  (["Na", "K+", "Caesium", "Hydrogen"], 1, :sodium),
  (["HCO3", "HCO₃⁻", "Bicarbonate", "Hydrogen carbonate", "Hydrogencarbonate"], -1, :bicarbonate),
  (["Alkalinity", "Alk"], -1, :bicarbonate),
  (["CO3", "Carbonate", "Alkalinity as CaCO3", "CaCO3"], -2, :bicarbonate),
  (["HSO4", "Bisulfate", "Bisulphate", "Hydrogen sulfate"], -1, :sulfate),
  (["SO4", "Sulfate", "Chromate"], -2, :sulfate),
  (["Cl", "NO3", "Nitrate as N", "Hydroxide"], -1, :chloride),
]

test "an ion keeps its corner, whatever a laboratory writes around its name" {
  (names, charge, corner) = spellings[each(0..spellings.size)]
  before = each("", "Total ", "Diss. ", "field_", "0.45µm-", "Calculated total ")
  after = each("", " (dissolved)", "_mg_L", " corrected")
  for name in names {
    written = "{before}{name}{after}*"  // The star keeps it apart from the table's other ions.
    expect corner_of(written, charge) == corner
    expect corner_of(written.upper_ascii(), charge) == corner
  }
}

test "nitrate as CaCO3 counts as chloride, and calcium-corrected Mg as magnesium" {
  expect corner_of("Nitrate as CaCO3", -1) == :chloride
  expect corner_of("Mg (Ca-corrected)", 2) == :magnesium
}

test "an ion that's named only in brackets needs the corner column" {
  hardness = unit_ions.replace("Ca,", "Hardness (Ca),")
  expect parse(hardness) fails Mistake {
    line: none,
    message: "no ion is in the Ca corner: add one, or place one with a 'corner' column",
  }

  placed = hardness.replace("\n", ",\n").replace("charge,", "charge,corner")
  expect parse(placed.replace("(Ca),2,2,", "(Ca),2,2,Ca"))[0].corner == :calcium
}

test "nothing after a bracket or the word 'as' changes an ion's corner" (remark: Text, pick: u16) {
  all_names = spellings.flat_map(spelling => spelling.0)
  other = all_names[Int(pick) % all_names.size]
  for (names, charge, corner) in spellings {
    for opening in ["(", " (", " as ", " AS ", "_As_", ", aS\u{a0}", " (x) ", " as x ("] {
      for name in names {
        expect usual_corner("{name}{opening}{other} {remark}", charge) == corner
      }
    }
  }
}

test "only the whole word 'as' begins a remark" {
  (names, charge, corner) = spellings[each(0..spellings.size)]
  before = each("Gas ", "Assayed ", "Measured ", "Éas ", "A s ")
  for name in names { expect corner_of("{before}{name}", charge) == corner }
}

test "a name that's all remark, such as arsenic's, goes by its charge" {
  name = each("As", "As(III)", "(Ca)", "(total) alkalinity", "as CaCO3")
  expect [3, 1, -1, -3].map(charge => corner_of(name, charge))
    == [Corner.magnesium, :sodium, :chloride, :sulfate]
}
