// Says which ions the shares are fitted on.
import ./ions { Ion }
import ./spelling { name_key }
import ./water { Charge, Water }

// `named` has an entry for each row of the ion table.
pub type Tracers = every_ion | named(is_tracer: List<Bool>)

pub data UnknownTracer { name: Text }

// With no names, every ion is fitted.
pub fn find(ions: [Ion], names: [Text]) -> Tracers {
  claim succeeds == every name in names {
    any ion in ions { name_key(ion.name) == name_key(name) }
  }

  claim if succeeds { (result is :every_ion) == names.is_empty() }
  claim if succeeds and not names.is_empty() {
    every at, ion in ions {
      result.has(at) == any name in names { name_key(name) == name_key(ion.name) }
    }
  }

  if names.is_empty() { return :every_ion }
  ion_keys = ions.map(ion => name_key(ion.name))
  if names.first_where(name => not ion_keys.has(name_key(name))) is some(name) {
    fail UnknownTracer { name }
  }

  keys = names.map(name => name_key(name))
  :named(ion_keys.map(key => keys.has(key)))
}

// Takes the ion's place in the ion table.
pub fn Tracers.has(self, ion: Int) -> Bool {
  match self {
    :every_ion => true
    :named(is_tracer) => is_tracer[ion]
  }
}

// All that a fit sees of a water. The other ions have no charge, so that each keeps its place.
pub fn Tracers.charges_in(self, water: Water) -> List<Charge> {
  claim result.size == water.solutes.size
  claim every ion, solute in water.solutes {
    result[ion] == if @has(ion) { solute.charge } else { 0 }
  }

  List.filled_by(water.solutes.size, ion => if @has(ion) { water.solutes[ion].charge } else { 0 })
}

// The ions that were named as tracers, in the ion table's order and spelling.
pub fn Tracers.names(self, ions: [Ion]) -> List<Text> {
  var names = List<Text>()
  for at, ion in ions {
    if self is :named(_) and @has(at) { names.push(ion.name) }
  }

  names
}
