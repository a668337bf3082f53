// The chemistry of one sample: the charge that its ions carry, their shares and their balance.
//
// Charges are whole numbers, which makes a comparison with a limit exact. Each ion has two: a
// Charge for the balance and the marks, and a FineCharge for a fit.
import ./ions { Corner, Ion }

// 1,000 equivalents per litre. A litre of water has only 55 moles in it, so no real sample is near.
pub const max_charge = 1_000_000_000_000

// In nanoequivalents per litre, a millionth of the usual meq/L.
pub type Charge = Int where 0 <= it <= max_charge

// In units of 1e-24 meq/L, since a fit may see nothing but trace ions.
pub type FineCharge = i128 where 0 <= it <= 2_000_000_000_000_000_000_000_000_000_000

// Shares are counted in millionths.
pub const whole = 1_000_000

pub type Share = Int where 0 <= it <= whole

pub type Hundredths = Decimal(2)
pub type Percent = Hundredths where 0 <= it <= 100

pub type Concentration = F64 where it >= 0.0  // In mg/L.

// One kind of ion in a sample. The charges have been rounded, so the concentration is kept as well.
pub data Solute {
  corner: Corner,
  charge: Charge,
  fine_charge: FineCharge,
  concentration: Concentration,
}

// An ion that was looked for, and wasn't found.
pub fn Solute.absent(ion: Ion) -> Solute {
  Solute { corner: ion.corner, charge: 0, fine_charge: 0, concentration: 0.0 }
}

// An ion that was found, even if so faintly that its concentration is 0 as a float. Returns none if
// there's more than any water could hold.
pub fn Solute.found(ion: Ion, concentration: Concentration) -> Solute? {
  // However faint a trace is, it's never rounded away to nothing.
  claim if result is some(solute) { solute.corner == ion.corner and solute.fine_charge > 0 }

  charge = try charge_of(ion, concentration)
  Solute {
    corner: ion.corner,
    charge,
    fine_charge: fine_charge_of(ion, concentration),
    concentration,
  }
}

// Returns none if the concentration is negative, or is more than any water could hold.
fn charge_of(ion: Ion, milligrams_per_litre: F64) -> Charge? {
  if milligrams_per_litre < 0.0 { return none }
  (meq_per_litre(ion, milligrams_per_litre) * 1e6).round().to_int(0, max_charge)
}

// It's at least 1, and is rounded to 13 figures. That drops floating point's noise, so that charges
// that are equal in the file's numbers are equal here.
fn fine_charge_of(ion: Ion, milligrams_per_litre: F64) -> FineCharge {
  units = meq_per_litre(ion, milligrams_per_litre) * 1e24
  var step = 1
  while units >= F64(step) * 1e13 { step *= 10 }
  figures = (units / F64(step)).round().to_int() else panic("it's below 1e13")
  i128(max(figures, 1)) * step
}

fn meq_per_litre(ion: Ion, milligrams_per_litre: F64) -> F64 {
  milligrams_per_litre / ion.mass * F64(ion.charge).abs()
}

spec fn charge_with_sign(solutes: [Solute], is_positive: Bool) -> Int {
  solutes.sum(solute => if solute.corner.is_positive == is_positive { solute.charge } else { 0 })
}

// A complete analysis, with a solute for each row of the ion table, in order.
pub type Water {
  pub readonly solutes: List<Solute>,
  pub readonly positive: Charge,
  pub readonly negative: Charge,
}
  claim @positive == charge_with_sign(@solutes, true) and @positive > 0
  claim @negative == charge_with_sign(@solutes, false) and @negative > 0
  claim @positive + @negative <= max_charge

pub type Unusable = no_positive_charge | no_negative_charge | too_concentrated

pub fn Water.new(take solutes: List<Solute>) -> Water {
  claim if succeeds { result.solutes == old solutes }
  claim succeeds
    == (charge_with_sign(old solutes, true) > 0
      and charge_with_sign(old solutes, false) > 0
      and charge_with_sign(old solutes, true) + charge_with_sign(old solutes, false) <= max_charge)

  var positive: i128 = 0, negative: i128 = 0
  for solute in solutes {
    if solute.corner.is_positive { positive += solute.charge } else { negative += solute.charge }
  }

  if positive + negative > max_charge { fail Unusable.too_concentrated }
  if positive == 0 { fail Unusable.no_positive_charge }
  if negative == 0 { fail Unusable.no_negative_charge }
  Water { solutes, positive: Int(positive), negative: Int(negative) }
}

pub fn Water.total(self) -> Charge {
  claim result == @solutes.sum(solute => solute.charge)

  @positive + @negative
}

// The charge balance error, in percent. It's above 0 if there's more positive charge. It's rounded
// away from 0, so that a flagged sample never seems to be just within the tolerance.
pub fn Water.imbalance(self) -> Hundredths {
  claim every tolerance: Percent {
    @is_balanced(tolerance) == (-tolerance.units <= result.units <= tolerance.units)
  }

  size = ((@positive - @negative).abs() * 10_000).ceil_div(@total())
  Hundredths.units(if @positive < @negative { -size } else { size })
}

pub fn Water.is_balanced(self, tolerance: Percent) -> Bool {
  // The charges differ by no more than the tolerance, as a percentage of their sum.
  claim result
    == (@positive * (10_000 - tolerance.units) <= @negative * (10_000 + tolerance.units)
      and @negative * (10_000 - tolerance.units) <= @positive * (10_000 + tolerance.units))

  // Equal charges are never flagged, and at 5% neither passes if it's a ninth more than the other.
  claim if @positive == @negative { result }
  claim if result and tolerance <= 5 {
    9 * @positive < 10 * @negative and 9 * @negative < 10 * @positive
  }

  (@positive - @negative).abs() * 10_000 <= tolerance.units * @total()
}

// The corner's share of the charge in its own triangle, rounded down.
pub fn Water.share(self, corner: Corner) -> Share {
  spec in_corner = @solutes.sum(solute => if solute.corner == corner { solute.charge } else { 0 })
  spec in_triangle = charge_with_sign(@solutes, corner.is_positive)
  claim result * in_triangle <= in_corner * whole < (result + 1) * in_triangle

  charge = @solutes.sum(solute => if solute.corner == corner { solute.charge } else { 0 })
  charge * whole / if corner.is_positive { @positive } else { @negative }
}
