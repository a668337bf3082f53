import ./fixtures { fine }
import ./water { Charge }

fn fit_charges(sample: [Charge], first: [Charge], second: [Charge], max_misfit: Percent) -> Fit {
  fit(fine(sample), fine(first), fine(second), max_misfit)
}

const seep: List<Charge> = [8000, 10_000, 2000, 0, 19_000, 1000]
const spring: List<Charge> = [1400, 400, 200, 1600, 200, 200]

fn fit_of(charges: [Charge], max_misfit: Percent = 10) -> Fit {
  fit_charges(charges, seep, spring, max_misfit)
}

expect fit_of([3050, 2800, 650, 1200, 4900, 400]) == :close(250_000, 0)

test "the sources themselves are the ends of the range" {
  expect fit_of(seep) == :close(whole, 0)
  expect fit_of(spring) == :close(0, 0)
}

test "a share just outside the range isn't reported, however close the fit" {
  expect fit_of([8000, 10_000, 2000, 0, 19_001, 1000]) == :beyond_first(1)
  expect fit_of([1400, 400, 200, 1600, 199, 200]) == :beyond_second(3)
}

test "a third source spoils the fit" {
  salted: List<Charge> = [3050, 2800, 3650, 1200, 4900, 3400]
  expect fit_of(salted) is :poor(_, misfit) and 3000 < misfit < 4000
}

test "a misfit that's exactly at the limit is close" {
  first: List<Charge> = [200, 0, 0, 0, 200, 0]
  second: List<Charge> = [100, 0, 0, 0, 100, 0]
  sample: List<Charge> = [135, 0, 15, 0, 135, 15]
  expect fit_charges(sample, first, second, 10) == :close(350_000, 1000)
  expect fit_charges(sample, first, second, 9.99) == :poor(350_000, 1000)
}

test "sources that can't be told apart give no share" {
  first: List<Charge> = [100, 0, 0, 0, 100, 0]
  expect fit_charges(first, first, first, 10) == :sources_alike
  expect fit_charges(first, first, [95, 0, 0, 0, 95, 0], 10) == :sources_alike
  expect fit_charges(first, first, [95, 0, 0, 0, 94, 0], 5) == :close(whole, 0)
}

test "a sample with none of the tracers has no share, unless the sources are too alike to say" {
  nothing: List<Charge> = [0, 0, 0, 0, 0, 0]
  expect fit_charges(nothing, seep, spring, 100) == :no_tracers
  expect fit_charges(nothing, spring, seep, 100) == :no_tracers
  expect fit_charges(nothing, seep, nothing, 100) == :no_tracers
  expect fit_charges(nothing, seep, seep, 100) == :sources_alike
  expect fit_charges(nothing, nothing, nothing, 100) == :sources_alike
}

test "under 1e-15 meq/L in the sample or in both sources is too dilute, and no more is" {
  (least, less) = (1_000_000_000, 999_999_999)
  expect fit([least, 0], [least, 0], [0, 0], 10) == :close(whole, 0)
  expect fit([least, 0], [1, 0], [least, 0], 10) == :close(0, 0)
  expect fit([each(1, less), 0], [least, 0], [0, 0], 10) == :too_dilute
  expect fit([least, 0], [each(1, less), 0], [0, each(0, less)], 10) == :too_dilute
}

test "a source needn't have any of the tracers" {
  expect fit_charges([10, 0, 30], [40, 0, 120], [0, 0, 0], 0) == :close(250_000, 0)
  expect fit_charges([10, 0, 30], [0, 0, 0], [0, 0, 0], 0) == :sources_alike
}

// A misfit limit, and the largest difference in 20,000 at which sources are too alike under it.
const alike_up_to: List<(Percent, Int)> = [
  (0, 1000),
  (4.99, 1000),
  (5.01, 1002),
  (10, 2000),
  (24.99, 4998),
  (25.01, 5000),
  (100, 5000),
]

test "sources are too alike up to the misfit limit, which counts as 5% to 25%" {
  (limit, gap) = alike_up_to[each(0..alike_up_to.size)]
  strong: List<Charge> = [10_000, 0, 0, 0, 10_000, 0]
  near: List<Charge> = [10_000 - gap / 2, 0, 0, 0, 10_000 - gap / 2, 0]
  apart: List<Charge> = [10_000 - gap / 2, 0, 0, 0, 9999 - gap / 2, 0]
  expect fit_charges(strong, strong, near, limit) == :sources_alike
  expect fit_charges(strong, near, strong, limit) == :sources_alike
  expect fit_charges(strong, strong, apart, limit) == :close(whole, 0)
  expect fit_charges(strong, apart, strong, limit) == :close(0, 0)
}

test "the strongest and the weakest waters don't overflow" {
  most = water.max_charge - 1
  waters: List<List<Charge>> = [[most, 0, 0, 1, 0, 0], [0, 1, 0, 0, most, 0], [0, 0, 1, 0, 0, 1]]
  (sample, first, second) = (each(0..3), each(0..3), each(0..3))
  result = fit_charges(waters[sample], waters[first], waters[second], 0)
  expect (result is :close(_, _)) == (first != second and (sample == first or sample == second))
}

test "the worst ion is the furthest above or below the blend, and the earlier of two that tie" {
  expect worst_ion([21, 17, 22], [30, 30, 30], [10, 10, 10], 500_000) == 1
  expect worst_ion([21, 18, 23], [30, 30, 30], [10, 10, 10], 500_000) == 2
  expect worst_ion([20, 18, 22], [30, 30, 30], [10, 10, 10], 500_000) == 1
  expect worst_ion([15, 15, 15], [30, 30, 30], [10, 10, 10], 250_000) is none
}

type Whole = Int where 0 <= it <= 100

test "a true blend gives back its share" (a: [u16; 6], b: [u16; 6], percent: Whole) {
  // The first source has far more sulfate, so the two are never alike.
  first: List<Charge> = List.filled_by(6, i => 100 * (Int(a[i]) + if i == 4 { 200_000 } else { 1 }))
  second: List<Charge> = List.filled_by(6, i => 100 * (Int(b[i]) + 1))
  mixed: List<Charge> =
    List.filled_by(6, i => (percent * first[i] + (100 - percent) * second[i]) / 100)
  expect fit_charges(mixed, first, second, 0) == :close(percent * 10_000, 0)
  expect fit_charges(mixed, second, first, 0) == :close(whole - percent * 10_000, 0)
}
