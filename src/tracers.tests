import ./fixtures { fine, unit_ions, water_of }
import ./ions

fn charges_with(names: [Text]) -> List<FineCharge> {
  find(ions.parse(unit_ions), names).charges_in(water_of([1, 2, 3, 4, 5, 6]))
}

test "a fit sees only the tracers, whatever their order, case or repeats" {
  expect charges_with(["SO4", "Mg"]) == fine([0, 2, 0, 0, 5, 0])
  expect charges_with([" mg ", "so4", "Mg"]) == fine([0, 2, 0, 0, 5, 0])
}

test "with no names, a fit sees every ion" { expect charges_with([]) == fine([1, 2, 3, 4, 5, 6]) }

test "a name that isn't in the ion table is refused as it was written" {
  expect charges_with(["SO4", "Bromide", "pH"]) fails UnknownTracer { name: "Bromide" }
}
