// Fits one water as a blend of two others.
//
// The fit uses each ion's charge per litre, and not its share on the diagram. Only concentrations
// mix in proportion to volume: a little strong seepage moves a mark most of the way.
//
// The share is the least-squares one: the point nearest to the sample, on the line through the two
// sources. It's reported if it lies between them, and the misfit there is within the limit.
//
// Here a water is just its charges, in the ion table's order. An ion that isn't fitted has 0.
import big { Integer }
import ./blend_spec {
  are_too_alike, blend_error, contrast, ion_error, is_close_blend, is_faint, is_least_squares, lean,
  level, sure_error, would_pass_for_each_other,
}
import ./water { FineCharge, Percent, Share, whole }
import ./wide { ProductSum }

// Sources that differ by no more than the misfit limit can't be told apart, so any share would fit.
// For that purpose, the limit is held between these percentages of the stronger one's charge.
const least_contrast: Percent = 5   // A laboratory's usual error.
const ample_contrast: Percent = 25  // A loose limit still gives shares for an adit and a stream.

// 1e-15 meq/L. A water with less than this in the fitted ions has too few figures for a fit.
const least_charge = 1_000_000_000

// How far a blend is from the sample, summed over the ions, in hundredths of a percent of the
// sample's charge. A faint sample's can be too large for an Int.
pub type Misfit = i128 where it >= 0

// A share is the part of the volume that's from the first source.
pub type Fit =
  | close(share: Share, misfit: Misfit)
  | poor(best_share: Share, misfit: Misfit)
  | beyond_first(misfit: Misfit)   // The best share is above 1. The misfit is the first source's.
  | beyond_second(misfit: Misfit)  // The best share is below 0. The misfit is the second source's.
  | sources_alike
  | no_tracers  // The sample has no charge in any ion that's fitted.
  | too_dilute  // The sample has some, or the stronger source has, but less than `least_charge`.

pub fn Fit.misfit(self) -> Misfit? {
  // A sample that was compared with the sources always says how far off it is, so that one that's
  // unlike them can't be taken for a near miss.
  claim (result is none) == (self is :sources_alike | :no_tracers | :too_dilute)
  claim if self is :close(_, own) | :poor(_, own) | :beyond_first(own) | :beyond_second(own) {
    result == own
  }

  match self {
    :close(_, misfit) | :poor(_, misfit) | :beyond_first(misfit) | :beyond_second(misfit) => misfit
    :sources_alike | :no_tracers | :too_dilute => none
  }
}

// The blend that the misfit is measured from. It's a share to report only if the fit is close.
pub fn Fit.nearest_blend(self) -> Share? {
  claim if self is :close(share, _) | :poor(share, _) { result == share }

  // Out of range, it's the nearer source alone.
  claim if self is :beyond_first(_) { result == whole }
  claim if self is :beyond_second(_) { result == 0 }

  match self {
    :close(share, _) | :poor(share, _) => share
    :beyond_first(_) => whole
    :beyond_second(_) => 0
    :sources_alike | :no_tracers | :too_dilute => none
  }
}

// The three waters have to come from the same ion table.
pub fn fit(
  sample: [FineCharge],
  first: [FineCharge],
  second: [FineCharge],
  max_misfit: Percent,
) -> Fit {
  require sample.size == first.size == second.size

  spec are_faint = is_faint(max(first.sum(), second.sum()))
  spec are_apart = not are_faint and not are_too_alike(first, second, max_misfit)

  // Each verdict is given only for its own reason. They're in the order in which they're tried.
  claim (result is :too_dilute) == (are_faint or (are_apart and is_faint(sample.sum())))
  claim (result is :sources_alike) == (not are_faint and not are_apart)
  claim (result is :no_tracers) == (are_apart and sample.sum() == 0)
  claim if result is :beyond_second(_) { lean(sample, first, second) < 0 }
  claim if result is :beyond_first(_) { lean(sample, first, second) > lean(first, first, second) }
  claim if result is :poor(share, misfit) {
    is_least_squares(sample, first, second, share)
      and not is_close_blend(sample, first, second, share, max_misfit)
      and misfit > max_misfit.units
  }

  claim if result is :close(share, misfit) {
    is_least_squares(sample, first, second, share)
      and is_close_blend(sample, first, second, share, max_misfit)
      and misfit <= max_misfit.units
  }

  // Whatever the method, no share comes from a faint sample. Nor does one come from sources that
  // would pass for each other, unless the limit is a loose one.
  claim if result is :close(_, _) {
    sample.sum() > 0
      and not is_faint(sample.sum())
      and (max_misfit > 25 or not would_pass_for_each_other(first, second, max_misfit))
  }

  // Every misfit is measured from the verdict's nearest blend.
  claim if result.misfit() is some(misfit) {
    result.nearest_blend() is some(share) and misfit == misfit_of(sample, first, second, share)
  }

  // First, what would make a fit meaningless.
  if 0 < max(first.sum(), second.sum()) < least_charge { return :too_dilute }
  if are_alike(first, second, max_misfit) { return :sources_alike }
  if sample.sum() == 0 { return :no_tracers }
  if sample.sum() < least_charge { return :too_dilute }

  // Taking one source for the other is wrong by just their difference.
  prove blend_error(first, first, second, 0) == whole * contrast(first, second)

  // The least-squares share is the ratio of these two.
  numerator = dot_product(sample, first, second)
  denominator = dot_product(first, first, second)
  if numerator.compare(Integer.from_int(0)) < 0 {
    return :beyond_second(misfit_of(sample, first, second, 0))
  }

  if numerator.compare(denominator) > 0 {
    return :beyond_first(misfit_of(sample, first, second, whole))
  }

  share = nearest_share(numerator, denominator)
  misfit = misfit_of(sample, first, second, share)
  if misfit <= max_misfit.units { :close(share, misfit) } else { :poor(share, misfit) }
}

fn are_alike(first: [FineCharge], second: [FineCharge], max_misfit: Percent) -> Bool {
  require first.size == second.size

  claim result == are_too_alike(first, second, max_misfit)

  var difference: i128 = 0
  for ion, charge in first {
    invariant difference
      == range_list(0, ion).sum(done => (level(first, done) - level(second, done)).abs())

    difference += (charge - second[ion]).abs()
  }

  limit = max_misfit.clamp(least_contrast, ample_contrast)
  stronger = max(first.sum(), second.sum())
  (difference - rounding_noise(first.size, stronger)) * 10_000 <= limit.units * stronger
}

fn rounding_noise(ion_count: Int, total: i128) -> i128 { ion_count + total / 100_000_000_000 }

// The dot product of the sample's and the first source's differences from the second source.
fn dot_product(sample: [FineCharge], first: [FineCharge], second: [FineCharge]) -> Integer {
  claim result.value() == lean(sample, first, second)

  var sum = ProductSum()
  for ion, origin in second {
    invariant sum.value() == range_list(0, ion).sum(done => {
      (level(sample, done) - level(second, done)) * (level(first, done) - level(second, done))
    })

    sum.add_product(sample[ion] - origin, first[ion] - origin)
  }

  sum.total()
}

fn nearest_share(part: Integer, span: Integer) -> Share {
  claim if 0 <= part.value() <= span.value() {
    result == (2 * part.value() * whole + span.value()) / (2 * span.value())
  }

  division = part.mul_int(2 * whole).add(span).div_rem_floor(span.mul_int(2))
  division?.quotient.to_int() else panic("the sources differ, and the share is in range")
}

// It's rounded up, so that a poor fit never seems to be just within the limit.
fn misfit_of(
  sample: [FineCharge],
  first: [FineCharge],
  second: [FineCharge],
  share: Share,
) -> Misfit {
  spec error = sure_error(sample, first, second, share) * 10_000
  claim (result - 1) * whole * sample.sum() < error <= result * whole * sample.sum()

  var sum: i128 = 0
  for ion, charge in sample {
    invariant sum == range_list(0, ion).sum(done => ion_error(sample, first, second, share, done))

    sum += gap(charge, first[ion], second[ion], share)
  }

  excess = max(sum - whole * rounding_noise(sample.size, sample.sum()), 0)
  hundredth = sample.sum() * (whole / 10_000)
  (excess + hundredth - 1) / hundredth
}

// The ion that's furthest from the blend, or none if the sample is exactly that blend.
pub fn worst_ion(
  sample: [FineCharge],
  first: [FineCharge],
  second: [FineCharge],
  share: Share,
) -> Size? {
  require sample.size == first.size == second.size

  claim (result is none) == (blend_error(sample, first, second, share) == 0)

  // A tie goes to the earlier ion.
  claim if result is some(worst) {
    worst < sample.size
      and ion_error(sample, first, second, share, worst) > 0
      and (every ion in 0..worst {
        ion_error(sample, first, second, share, ion)
          < ion_error(sample, first, second, share, worst)
      })
      and every ion in worst..sample.size {
        ion_error(sample, first, second, share, ion)
          <= ion_error(sample, first, second, share, worst)
      }
  }

  var worst: Size? = none, widest: i128 = 0
  for ion, charge in sample {
    invariant if worst is some(at) {
      at < ion
        and 0 < widest == ion_error(sample, first, second, share, at)
        and every done in 0..at { ion_error(sample, first, second, share, done) < widest }
    } else {
      widest == 0
    }

    invariant widest
      <= range_list(0, ion).sum(done => ion_error(sample, first, second, share, done))
      <= ion * widest

    invariant every done in 0..ion { ion_error(sample, first, second, share, done) <= widest }

    distance = gap(charge, first[ion], second[ion], share)
    if distance > widest {
      worst = ion
      widest = distance
    }
  }

  worst
}

// How far one ion is from the blend, in millionths of a FineCharge.
fn gap(sample: FineCharge, first: FineCharge, second: FineCharge, share: Share) -> i128 {
  (share * first + (whole - share) * second - whole * sample).abs()
}
