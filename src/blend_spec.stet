// The terms in which blend.stet makes its claims, in exact arithmetic. Its code calls none of them,
// and shares no limit with them, so that one slip can't change both.
import ./water { FineCharge, Percent, whole }

pub spec fn level(sample: [FineCharge], ion: Int) -> Int {
  if 0 <= ion < sample.size { sample[ion] } else { 0 }
}

// The least-squares share is `lean(sample, first, second) / lean(first, first, second)`.
pub spec fn lean(sample: [FineCharge], first: [FineCharge], second: [FineCharge]) -> Int {
  range_list(0, second.size).sum(ion => {
    (level(sample, ion) - level(second, ion)) * (level(first, ion) - level(second, ion))
  })
}

// The least-squares share is from 0 to 1, and this is the nearest millionth to it. A half goes up.
pub spec fn is_least_squares(
  sample: [FineCharge],
  first: [FineCharge],
  second: [FineCharge],
  share: Int,
) -> Bool {
  toward = lean(sample, first, second)
  span = lean(first, first, second)
  0 <= toward <= span and -span < 2 * (share * span - toward * whole) <= span
}

pub spec fn contrast(first: [FineCharge], second: [FineCharge]) -> Int {
  range_list(0, first.size).sum(ion => (level(first, ion) - level(second, ion)).abs())
}

// Rounding the charges can put this much between two waters that the file gives as equal: a unit
// for each ion, and a hundred-billionth of the total. It's let off, so that a tie isn't tipped.
spec fn let_off(ion_count: Int, total: Int) -> Int { ion_count + total / 100_000_000_000 }

const faint_limit = 1_000_000_000  // 1e-15 meq/L, as a FineCharge.

// There's some charge, but so little that rounding could hide a poor fit.
pub spec fn is_faint(total: Int) -> Bool { 0 < total < faint_limit }

// They differ by at most this percentage of the stronger one's charge.
spec fn are_within(first: [FineCharge], second: [FineCharge], limit: Percent) -> Bool {
  stronger = max(first.sum(), second.sum())
  (contrast(first, second) - let_off(first.size, stronger)) * 10_000 <= limit.units * stronger
}

pub spec fn are_too_alike(first: [FineCharge], second: [FineCharge], max_misfit: Percent) -> Bool {
  are_within(first, second, 5)
    or (are_within(first, second, max_misfit) and are_within(first, second, 25))
}

// How far one ion of the sample is from a blend with this share, in millionths of a FineCharge.
pub spec fn ion_error(
  sample: [FineCharge],
  first: [FineCharge],
  second: [FineCharge],
  share: Int,
  ion: Int,
) -> Int {
  blended = share * level(first, ion) + (whole - share) * level(second, ion)
  (blended - whole * level(sample, ion)).abs()
}

pub spec fn blend_error(
  sample: [FineCharge],
  first: [FineCharge],
  second: [FineCharge],
  share: Int,
) -> Int {
  range_list(0, sample.size).sum(ion => ion_error(sample, first, second, share, ion))
}

// The part of that error that rounding can't account for.
pub spec fn sure_error(
  sample: [FineCharge],
  first: [FineCharge],
  second: [FineCharge],
  share: Int,
) -> Int {
  max(blend_error(sample, first, second, share) - whole * let_off(sample.size, sample.sum()), 0)
}

pub spec fn is_close_blend(
  sample: [FineCharge],
  first: [FineCharge],
  second: [FineCharge],
  share: Int,
  limit: Percent,
) -> Bool {
  0 <= share <= whole
    and sure_error(sample, first, second, share) * 10_000 <= limit.units * whole * sample.sum()
}

// Each source alone is a close fit for the other.
pub spec fn would_pass_for_each_other(
  first: [FineCharge],
  second: [FineCharge],
  limit: Percent,
) -> Bool {
  is_close_blend(first, first, second, 0, limit)
    and is_close_blend(second, first, second, whole, limit)
}
