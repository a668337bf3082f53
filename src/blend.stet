// Fits one water as a blend of two others.
//
// The fit uses each ion's charge per litre, and not its share on the diagram. Only concentrations
// mix in proportion to volume: a little strong seepage moves a mark most of the way.
//
// Here a water is just those charges, in the ion table's order. An ion that isn't fitted has 0.
import ./water { Charge, Hundredths, Percent, Share, whole }

// Sources that differ by no more than the misfit limit can't be told apart, so any share would fit.
// For that purpose, the limit is held between these percentages of the stronger one's charge.
const least_contrast: Percent = 5   // A laboratory's usual error.
const ample_contrast: Percent = 25  // A loose limit still gives shares for an adit and a stream.

// A share is the part of the volume that's from the first source. A misfit is how far the blend is
// from the sample, summed over the ions, as a percentage of the sample's charge.
pub type Fit =
  | close(share: Share, misfit: Hundredths)
  | poor(best_share: Share, misfit: Hundredths)
  | beyond_first   // The best share is above 1.
  | beyond_second  // The best share is below 0.
  | sources_alike
  | no_tracers  // The sample has no charge in any ion that's fitted.

pub fn Fit.misfit(self) -> Hundredths? {
  match self {
    :close(_, misfit) | :poor(_, misfit) => misfit
    :beyond_first | :beyond_second | :sources_alike | :no_tracers => none
  }
}

// The rule, in exact arithmetic. The code below calls none of this.

spec fn level(sample: [Charge], ion: Int) -> Int {
  if 0 <= ion < sample.size { sample[ion] } else { 0 }
}

// The least-squares share is `lean(sample, first, second) / lean(first, first, second)`.
spec fn lean(sample: [Charge], first: [Charge], second: [Charge]) -> Int {
  range_list(0, second.size).sum(ion => {
    (level(sample, ion) - level(second, ion)) * (level(first, ion) - level(second, ion))
  })
}

spec fn contrast(first: [Charge], second: [Charge]) -> Int {
  range_list(0, first.size).sum(ion => (level(first, ion) - level(second, ion)).abs())
}

// They differ by at most this percentage of the stronger one's charge.
spec fn are_within(first: [Charge], second: [Charge], limit: Percent) -> Bool {
  contrast(first, second) * 10_000 <= limit.units * max(first.sum(), second.sum())
}

spec fn are_too_alike(first: [Charge], second: [Charge], max_misfit: Percent) -> Bool {
  are_within(first, second, 5)
    or (are_within(first, second, max_misfit) and are_within(first, second, 25))
}

// How far one ion of the sample is from a blend with this share, in millionths of a Charge.
spec fn ion_error(
  sample: [Charge],
  first: [Charge],
  second: [Charge],
  share: Int,
  ion: Int,
) -> Int {
  blended = share * level(first, ion) + (whole - share) * level(second, ion)
  (blended - whole * level(sample, ion)).abs()
}

spec fn blend_error(sample: [Charge], first: [Charge], second: [Charge], share: Int) -> Int {
  range_list(0, sample.size).sum(ion => ion_error(sample, first, second, share, ion))
}

pub spec fn is_close_blend(
  sample: [Charge],
  first: [Charge],
  second: [Charge],
  share: Int,
  limit: Percent,
) -> Bool {
  0 <= share <= whole
    and blend_error(sample, first, second, share) * 10_000 <= limit.units * whole * sample.sum()
}

// The three waters have to come from the same ion table.
pub fn fit(sample: [Charge], first: [Charge], second: [Charge], max_misfit: Percent) -> Fit {
  require sample.size == first.size == second.size

  spec toward = lean(sample, first, second)
  spec span = lean(first, first, second)

  // Whatever the method, mixing the sources in a reported share gives back nearly the sample.
  claim if result is :close(share, _) { is_close_blend(sample, first, second, share, max_misfit) }

  // It's the least-squares share to the nearest millionth, and was in range before it was rounded.
  claim if result is :close(share, _) {
    0 <= toward <= span and 2 * (share * span - toward * whole).abs() <= span
  }

  // The misfit that goes with a share is that share's, and no misfit contradicts its verdict.
  claim if result is :close(share, misfit) {
    misfit <= max_misfit and misfit == misfit_of(sample, first, second, share)
  }

  claim if result is :poor(share, misfit) {
    misfit > max_misfit and misfit == misfit_of(sample, first, second, share)
  }

  // A share is withheld only for the reason that's given.
  claim if result is :poor(share, _) {
    span > 0
      and share == (2 * toward * whole + span) / (2 * span)
      and not is_close_blend(sample, first, second, share, max_misfit)
  }

  claim (result is :sources_alike) == are_too_alike(first, second, max_misfit)
  claim (result is :no_tracers)
    == (sample.sum() == 0 and not are_too_alike(first, second, max_misfit))
  claim if result is :beyond_first { toward > span }
  claim if result is :beyond_second { toward < 0 }

  // Unless the limit is a loose one, no share comes from sources that would pass for each other.
  claim if result is :close(_, _) and max_misfit <= 25 {
    not (is_close_blend(first, first, second, 0, max_misfit)
      and is_close_blend(second, first, second, whole, max_misfit))
  }

  if are_alike(first, second, max_misfit) { return :sources_alike }
  if sample.sum() == 0 { return :no_tracers }

  // Taking one source for the other is wrong by just their difference.
  prove blend_error(first, first, second, 0) == whole * contrast(first, second)
  numerator = project(sample, first, second)
  denominator = project(first, first, second)
  if numerator < 0 { return :beyond_second }
  if numerator > denominator { return :beyond_first }
  share = Int((2 * numerator * whole + denominator) / (2 * denominator))
  misfit = misfit_of(sample, first, second, share)
  if misfit <= max_misfit { :close(share, misfit) } else { :poor(share, misfit) }
}

fn are_alike(first: [Charge], second: [Charge], max_misfit: Percent) -> Bool {
  require first.size == second.size

  claim result == are_too_alike(first, second, max_misfit)

  var difference = 0
  for ion, charge in first { difference += (charge - second[ion]).abs() }

  limit = max_misfit.clamp(least_contrast, ample_contrast)
  difference * 10_000 <= limit.units * max(first.sum(), second.sum())
}

fn project(sample: [Charge], first: [Charge], second: [Charge]) -> i128 {
  claim result == lean(sample, first, second)

  var sum: i128 = 0
  for ion, base in second { sum += i128(sample[ion] - base) * (first[ion] - base) }

  sum
}

// It's rounded up, so that a poor fit never seems to be just within the limit.
fn misfit_of(sample: [Charge], first: [Charge], second: [Charge], share: Share) -> Hundredths {
  spec error = blend_error(sample, first, second, share) * 10_000
  claim (result.units - 1) * whole * sample.sum() < error <= result.units * whole * sample.sum()

  var sum = 0
  for ion, charge in sample {
    invariant sum == range_list(0, ion).sum(done => ion_error(sample, first, second, share, done))

    sum += gap(charge, first[ion], second[ion], share)
  }

  Hundredths.units(sum.ceil_div(sample.sum() * (whole / 10_000)))
}

// The ion that's furthest from the blend, or none if the sample is exactly that blend.
pub fn worst_ion(sample: [Charge], first: [Charge], second: [Charge], share: Share) -> Size? {
  require sample.size == first.size == second.size

  claim (result is none) == (blend_error(sample, first, second, share) == 0)

  // A tie goes to the earlier ion.
  claim if result is some(worst) {
    worst < sample.size
      and ion_error(sample, first, second, share, worst) > 0
      and (every ion in 0..worst {
        ion_error(sample, first, second, share, ion)
          < ion_error(sample, first, second, share, worst)
      })
      and every ion in worst..sample.size {
        ion_error(sample, first, second, share, ion)
          <= ion_error(sample, first, second, share, worst)
      }
  }

  var worst: Size? = none, widest = 0
  for ion, charge in sample {
    invariant if worst is some(at) {
      at < ion
        and 0 < widest == ion_error(sample, first, second, share, at)
        and every done in 0..at { ion_error(sample, first, second, share, done) < widest }
    } else {
      widest == 0
    }

    invariant widest
      <= range_list(0, ion).sum(done => ion_error(sample, first, second, share, done))
      <= ion * widest

    invariant every done in 0..ion { ion_error(sample, first, second, share, done) <= widest }

    distance = gap(charge, first[ion], second[ion], share)
    if distance > widest {
      worst = ion
      widest = distance
    }
  }

  worst
}

// How far one ion is from the blend, in millionths of a Charge.
fn gap(sample: Charge, first: Charge, second: Charge, share: Share) -> Int {
  (share * first + (whole - share) * second - whole * sample).abs()
}
