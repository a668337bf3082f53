import ./fixtures { fine, water_of }

const sulfate = Ion { name: "SO4", mass: 96.06, charge: -2, corner: :sulfate }

test "a concentration becomes charge by the ion's mass and the size of its charge" {
  expect charge_of(sulfate, 48.03) == 1_000_000
  expect charge_of(sulfate, 250.0) == 5_205_080
  expect charge_of(Ion { name: "Al", mass: 26.982, charge: 3, corner: :magnesium }, 26.982)
    == 3_000_000
  expect charge_of(sulfate, 0.0) == 0
}

expect charge_of(sulfate, each(-1e-12, -1.0, 1e9, 1e308)) is none

test "a fine charge keeps 13 figures, however strong or faint it is" {
  expect fine_charge_of(sulfate, 48.03e6) == fine([max_charge])[0]
  expect fine_charge_of(sulfate, 250.0) == 5_205_080_158_234_000_000_000_000
  expect fine_charge_of(sulfate, 250e-12) == 5_205_080_158_234
  expect fine_charge_of(sulfate, 250e-15) == 5_205_080_158
}

test "an ion that was found has some charge in a fit, however faint it is" {
  expect Solute.found(sulfate, each(0.0, 5e-324, 1e-30))?.fine_charge == 1
  expect Solute.absent(sulfate).fine_charge == 0
}

test "each triangle has its own shares" {
  sample = water_of([5, 3, 2, 1, 2, 5])
  expect Corner.all.map(corner => Int(sample.share(corner)))
    == [500_000, 300_000, 200_000, 125_000, 250_000, 625_000]
}

test "ions in the same corner add up" {
  iron = Solute {
    corner: :magnesium,
    charge: 1,
    fine_charge: fine([1])[0],
    concentration: 0.000028,
  }

  sample = Water(water_of([2, 1, 0, 0, 4, 0]).solutes + [iron])
  expect sample.share(:magnesium) == 500_000 and sample.imbalance() == 0.0
}

test "a sample that's exactly at the tolerance is balanced" {
  expect water_of([1050, 0, 0, 950, 0, 0]).imbalance() == 5.0
  expect water_of([950, 0, 0, 1050, 0, 0]).imbalance() == -5.0
  expect water_of([1_050_001, 0, 0, 950_000, 0, 0]).imbalance() == 5.01
  expect water_of([1050, 0, 0, 950, 0, 0]).is_balanced(5)
  expect water_of([950, 0, 0, 1050, 0, 0]).is_balanced(5)
  expect not water_of([1051, 0, 0, 950, 0, 0]).is_balanced(5)
  expect not water_of([950, 0, 0, 1051, 0, 0]).is_balanced(5)
}

test "water needs charge of both signs, and can hold only so much" {
  expect water_of([0, 0, 0, 1, 1, 1]) fails :no_positive_charge
  expect water_of([1, 1, 1, 0, 0, 0]) fails :no_negative_charge
  expect water_of([max_charge, 0, 0, 1, 0, 0]) fails :too_concentrated
  strongest = water_of([max_charge - 1, 0, 0, 1, 0, 0])
  expect strongest.share(:calcium) == whole and strongest.is_balanced(100)
}
