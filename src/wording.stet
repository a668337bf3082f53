// The words and numbers that the figure and the CSV share. Nothing here knows how they're laid out.
import ./blend { Fit, Misfit }
import ./mixing { Role }
import ./survey { Sample }
import ./water { Charge, Percent, Share, whole }

// What follows a site's name in the figure.
pub table role_label(role: Role) -> Str {
  :first_source  => " (first source)"
  :second_source => " (second source)"
  :not_source    => ""
}

// The CSV's cell in the column `source`.
pub table role_cell(role: Role) -> Str {
  :first_source  => "first"
  :second_source => "second"
  :not_source    => ""
}

pub fn warning(sample: Sample, tolerance: Percent) -> Text? {
  claim (result is none)
    == (sample.analysis is :complete(measured) and measured.is_balanced(tolerance))

  match sample.analysis {
    :incomplete(reason) => "Incomplete, so not plotted: {reason}"
    :complete(measured) if measured.is_balanced(tolerance) => none
    :complete(_) => "Flagged: its charges disagree by more than {limit_in_percent(tolerance)}%"
  }
}

// Says why the fit gives no share, or returns none if it gives one.
pub table no_share(fit: Fit) -> Str? {
  :close(_, _)      => none
  :poor(_, _)       => "No share: the fit is poor"
  :beyond_first(_)  => "No share: it would be above 100%"
  :beyond_second(_) => "No share: it would be below 0%"
  :sources_alike    => "No share: the sources are too alike"
  :no_tracers       => "No share: it has none of the tracers"
  :too_dilute       => "No share: the tracers are too dilute"
}

// The reasons that a misfit can follow, so that the table can leave room for them.
pub const reasons_with_misfit: List<Text> =
  [Fit.poor(0, 0), :beyond_first(0), :beyond_second(0)].filter_map(fit => no_share(fit))

// Each number below is written without its unit, which the figure adds and the CSV doesn't.

pub fn milliequivalents(charge: Charge) -> Text { (F64(charge) / 1e6).to_fixed(3) }

// Writes a tolerance or a misfit limit of 5.00 as "5".
pub fn limit_in_percent(limit: Percent) -> Text { limit.text().without_trailing_zeros() }

pub fn misfit_in_percent(misfit: Misfit) -> Text {
  "{misfit / 100}.{Int(misfit % 100).zero_pad(2)}"
}

// A trace of strong seepage matters, so a share near either end isn't rounded to 0% or 100%.
pub fn share_in_percent(share: Share) -> Text {
  from_end = min(share, whole - share)
  places = if from_end == 0 or from_end >= 10_000 { 1 } else { 5 - from_end.ilog10() }
  (F64(share) * 100.0 / F64(whole)).to_fixed(min(places, 4))
}
