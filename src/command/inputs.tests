// The files that the command's tests share, and the headers of the CSV that they give.
import ../fixtures { mixing_header }

// For `unit_ions`. The weir is a quarter adit water, then flagged, and then incomplete.
pub const unit_rows = """
  Adit,2026-01-10,8,10,2,0,19,1
  Spring,2026-01-10,1.4,0.4,0.2,1.6,0.2,0.2
  Weir,2026-01-10,3.05,2.8,0.65,1.2,4.9,0.4
  Weir,2026-02-10,3.05,2.8,0.65,1.2,3.9,0.4
  Weir,2026-03-10,3.05,,0.65,1.2,4.9,0.4
  """

// The usual ions, with masses that make round charges. Their samples begin with `header`.
pub const round_ions = """
  ion,mass,charge
  Ca,40,2
  Mg,24,2
  Na,23,1
  HCO3,61,-1
  SO4,96,-2
  Cl,35.5,-1
  """

pub const round_csv_header = mixing_header(["Ca", "Mg", "Na", "HCO3", "SO4", "Cl"])

// The same with iron.
pub const iron_ions =
  "ion,mass,charge\nCa,40,2\nMg,24,2\nNa,23,1\nFe,56,2\nHCO3,61,-1\nSO4,96,-2\nCl,35.5,-1\n"

pub const iron_header = "site,date,Ca,Mg,Na,Fe,HCO3,SO4,Cl\n"
pub const iron_csv_header = mixing_header(["Ca", "Mg", "Na", "Fe", "HCO3", "SO4", "Cl"])

// The weir is a quarter adit water, but has lost all of its iron and half of its bicarbonate.
pub const reacted_rows = """
  Adit,2026-01-10,160,60,46,168,0,960,35.5
  Upstream,2026-01-10,60,12,23,<0.1,244,24,17.75
  Weir,2026-01-10,85,24,28.75,<0.1,91.5,258,22.1875
  """
