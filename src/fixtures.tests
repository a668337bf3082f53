// Inputs that the tests of several modules share.
import ./export
import ./figure { Figure }
import ./ions { Corner }
import ./mixing { Mixing }
import ./source { Pin }
import ./survey { Survey }
import ./tracers
import ./water { FineCharge, Percent, Solute, Water }

// Each mass equals the size of the charge, so a concentration in mg/L is also the charge in meq/L.
pub const unit_ions = "ion,mass,charge\nCa,2,2\nMg,2,2\nNa,1,1\nHCO3,1,-1\nSO4,2,-2\nCl,1,-1\n"

// The same charges, in the units that a fit uses.
pub fn fine(charges: [Int]) -> List<FineCharge> {
  List.filled_by(charges.size, i => i128(charges[i]) * 1_000_000_000_000_000_000)
}

// Takes the charges of Ca, Mg, Na, HCO3, SO4 and Cl, and gives them the masses in `unit_ions`.
pub fn water_of(charges: [Int]) -> Water {
  Water(List.filled_by(6, i => Solute {
    corner: Corner.all[i],
    charge: charges[i],
    fine_charge: fine(charges)[i],
    concentration: F64(charges[i]) / 1e6,
  }))
}

pub const header = "site,date,Ca,Mg,Na,HCO3,SO4,Cl\n"

pub fn survey_of(rows: Str) -> Survey { survey.parse(header + rows, ions.parse(unit_ions)) }

pub const csv_header = "site,number,date,positive_meq_l,negative_meq_l,imbalance_pct,note"

// The CSV's header with --mix, for an ion table with these names.
pub fn mixing_header(ion_names: [Str]) -> Text {
  changes = ion_names.map(name => "{name} change").join(",")
  "{csv_header},source,share_pct,misfit_pct,worst_ion,first_date,second_date,{changes}"
}

// The command's options, for a test that goes round the command.
pub data Choices {
  tolerance: Percent = 5,
  mix: (Text, Text)? = none,
  max_misfit: Percent = 10,
  tracers: List<Text> = [],
  pins: List<Pin> = [],
}

// Parses both files, and sets up any mixing.
fn contents_of(ion_file: Str, sample_file: Str, choices: Choices) -> Figure {
  ion_table = ions.parse(ion_file)
  found = survey.parse(sample_file, ion_table)
  var mix: Mixing? = none
  if choices.mix is some(names) {
    fitted = tracers.find(ion_table, choices.tracers)
    mix = Mixing(found.sites, names, choices.tolerance, choices.max_misfit, fitted, choices.pins)
  }

  Figure { title: "Test", ions: ion_table, survey: found, tolerance: choices.tolerance, mix }
}

pub fn svg_from(ion_file: Str, sample_file: Str, choices: Choices) -> Text {
  contents_of(ion_file, sample_file, choices).svg()
}

pub fn csv_from(ion_file: Str, sample_file: Str, choices: Choices) -> Text {
  shown = contents_of(ion_file, sample_file, choices)
  export.table_csv(shown.ions, shown.survey.sites, shown.tolerance, shown.mix)
}

// Each piece of the text that's between `start` and the next `end`.
pub fn between(text: Str, start: Str, end: Str) -> List<Text> {
  text.split_text(start)[1..].map(rest => Text(rest.cut_text(end).0))
}
