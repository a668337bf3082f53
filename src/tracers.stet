// Says which ions the shares are fitted on.
import ./ions { Ion }
import ./spelling { name_key }
import ./water { FineCharge, Water }

// An ion is known by its place in the ion table.
pub type Tracers = every_ion | named(ions: List<Int>)

pub data UnknownTracer { name: Text }

// With no names, every ion is fitted.
pub fn find(ions: [Ion], names: [Text]) -> Tracers {
  claim succeeds == every name in names {
    any ion in ions { name_key(ion.name) == name_key(name) }
  }

  claim if succeeds { (result is :every_ion) == names.is_empty() }
  claim if succeeds and not names.is_empty() {
    every at, ion in ions {
      result.has(at) == any name in names { name_key(name) == name_key(ion.name) }
    }
  }

  if names.is_empty() { return :every_ion }
  ion_keys = ions.map(ion => name_key(ion.name))
  if names.first_where(name => not ion_keys.has(name_key(name))) is some(name) {
    fail UnknownTracer { name }
  }

  keys = names.map(name => name_key(name))
  var named = List<Int>()
  for at, key in ion_keys {
    invariant every ion in named { 0 <= ion < at }
    invariant every done in 0..at { named.has(done) == keys.has(ion_keys[done]) }

    if keys.has(key) { named.push(at) }
  }

  :named(named)
}

pub fn Tracers.has(self, ion: Int) -> Bool {
  match self {
    :every_ion => true
    :named(ions) => ions.has(ion)
  }
}

// All that a fit sees of a water. The other ions have no charge, so that each keeps its place.
pub fn Tracers.charges_in(self, water: Water) -> List<FineCharge> {
  claim result.size == water.solutes.size
  claim every ion, solute in water.solutes {
    result[ion] == if @has(ion) { solute.fine_charge } else { 0 }
  }

  List.filled_by(water.solutes.size, ion => if @has(ion) {
    water.solutes[ion].fine_charge
  } else {
    0
  })
}

// The ions that were named as tracers, in the ion table's order and spelling.
pub fn Tracers.names(self, ions: [Ion]) -> List<Text> {
  if self is :named(named) { named.map(ion => ions[ion].name) } else { [] }
}
