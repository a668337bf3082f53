// Decides which samples get a mixing estimate, and makes it from the two sources.
part tracer_lemmas, pin_lemmas

import time { Date }
import ./blend { Fit }
import ./blend_spec { is_close_blend }
import ./source {
  BadSource, Pin, Reading, Source, can_be_source, find_source, is_usable, pinned_day, reading_of,
  site_named,
}
import ./survey { Sample, Site }
import ./tracers { Tracers }
import ./water { Percent, Water, whole }

pub type Mixing {
  pub readonly first: Source,
  pub readonly second: Source,
  pub readonly tolerance: Percent,
  pub readonly max_misfit: Percent,
  pub readonly tracers: Tracers,
}
  claim @first.site != @second.site
  claim every reading in @first.readings { reading.water.is_balanced(@tolerance) }
  claim every reading in @second.readings { reading.water.is_balanced(@tolerance) }

pub fn Mixing.new(
  sites: [Site],
  names: (Text, Text),
  tolerance: Percent,
  max_misfit: Percent,
  tracers: Tracers = :every_ion,
  pins: [Pin] = [],
) -> Mixing {
  spec first_day = pinned_day(pins, names.0)
  spec second_day = pinned_day(pins, names.1)
  claim succeeds
    == (can_be_source(sites, names.0, first_day, tolerance)
      and can_be_source(sites, names.1, second_day, tolerance)
      and site_named(sites, names.0) != site_named(sites, names.1))
  claim if succeeds {
    result.tolerance == tolerance and result.max_misfit == max_misfit and result.tracers == tracers
  }

  claim if succeeds {
    result.first.stands_for(sites, names.0, first_day, tolerance)
      and result.second.stands_for(sites, names.1, second_day, tolerance)
  }

  first = find_source(sites, names.0, pinned_day(pins, names.0), tolerance)
  second = find_source(sites, names.1, pinned_day(pins, names.1), tolerance)
  if first.site == second.site { fail BadSource.same_site }
  Mixing { first, second, tolerance, max_misfit, tracers }
}

// A site's part in the mixing.
pub type Role = first_source | second_source | not_source

pub fn Mixing.role_of(self, site: Size) -> Role {
  if site == @first.site { return :first_source }
  if site == @second.site { :second_source } else { :not_source }
}

// A sample's fit, and the readings that stood for the two sources in it.
pub data Estimate { fit: Fit, sample: Water, first: Reading, second: Reading }

// Each ion's concentration in the sample minus that in the blend, in mg/L, if there's a share.
pub fn Estimate.changes(self) -> List<F64>? {
  claim (result is not none) == (@fit is :close(_, _))
  claim if result is some(changes) and @fit is :close(share, _) {
    changes.size == @sample.solutes.size and every ion, solute in @sample.solutes {
      first = @first.water.solutes[ion].concentration
      second = @second.water.solutes[ion].concentration
      identical(changes[ion], solute.concentration - (second + F64(share) / 1e6 * (first - second)))
    }
  }

  :close(share, _) = @fit else return none
  List.filled_by(@sample.solutes.size, ion => {
    first = @first.water.solutes[ion].concentration
    second = @second.water.solutes[ion].concentration
    blended = second + F64(share) / F64(whole) * (first - second)
    @sample.solutes[ion].concentration - blended
  })
}

// A sample gets no estimate if it's flagged or incomplete, or if its site is one of the sources.
pub fn Mixing.estimate(self, site: Size, sample: Sample) -> Estimate? {
  claim (result is not none)
    == (site != @first.site
      and site != @second.site
      and sample.analysis is :complete(water)
      and water.is_balanced(@tolerance))
  claim if result is some(found) {
    found.first.water.is_balanced(@tolerance) and found.second.water.is_balanced(@tolerance)
  }

  claim if result is some(found) and sample.analysis is :complete(water) {
    found.sample == water
      and found.first == @first.nearest(sample.date)
      and found.second == @second.nearest(sample.date)
      and found.fit == blend.fit(
        @tracers.charges_in(water),
        @tracers.charges_in(found.first.water),
        @tracers.charges_in(found.second.water),
        @max_misfit,
      )
  }

  claim if result is some(found) and found.fit is :close(share, _) {
    sample.analysis is :complete(water)
      and is_close_blend(
        @tracers.charges_in(water),
        @tracers.charges_in(found.first.water),
        @tracers.charges_in(found.second.water),
        share,
        @max_misfit,
      )
  }

  if @role_of(site) is not :not_source { return none }
  reading = try reading_of(sample, day: none, tolerance: @tolerance)
  first = @first.nearest(sample.date)
  second = @second.nearest(sample.date)
  fit = blend.fit(
    @tracers.charges_in(reading.water),
    @tracers.charges_in(first.water),
    @tracers.charges_in(second.water),
    @max_misfit,
  )
  Estimate { fit, sample: reading.water, first, second }
}

// The place in the ion table of the fitted ion that's furthest from the blend, if there's a misfit.
pub fn Mixing.worst_ion(self, estimate: Estimate) -> Size? {
  claim if result is some(ion) { @tracers.has(ion) }
  claim if estimate.fit.nearest_blend() is some(share) and estimate.fit.misfit() != 0 {
    result == blend.worst_ion(
      @tracers.charges_in(estimate.sample),
      @tracers.charges_in(estimate.first.water),
      @tracers.charges_in(estimate.second.water),
      share,
    )
  } else {
    result is none
  }

  share = try estimate.fit.nearest_blend()
  if estimate.fit.misfit() == 0 { return none }
  blend.worst_ion(
    @tracers.charges_in(estimate.sample),
    @tracers.charges_in(estimate.first.water),
    @tracers.charges_in(estimate.second.water),
    share,
  )
}
