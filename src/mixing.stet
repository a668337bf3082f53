// Chooses the samples that go into a mixing estimate, and keeps the flagged ones out.
import time { Date }
import ./blend { Fit, is_close_blend }
import ./spelling { name_key }
import ./survey { Sample, Site }
import ./tracers { Tracers }
import ./water { Percent, Water, whole }

// A sample that's complete and balanced.
pub data Reading { date: Date, water: Water }

fn reading_of(sample: Sample, tolerance: Percent) -> Reading? {
  claim (result is not none)
    == (sample.analysis is :complete(water) and water.is_balanced(tolerance))
  claim if result is some(reading) {
    reading.date == sample.date and sample.analysis is :complete(water) and reading.water == water
  }

  :complete(water) = sample.analysis else return none
  if water.is_balanced(tolerance) { Reading { date: sample.date, water } } else { none }
}

// A source's name, and the one day that it's to be taken from.
pub type Pin = (Text, Date)

fn pinned_day(pins: [Pin], name: Str) -> Date? {
  pins.first_where(pin => name_key(pin.0) == name_key(name))?.1
}

// The sample's reading, if it may stand for a source that's pinned to this day, or to none.
fn source_reading(sample: Sample, day: Date?, tolerance: Percent) -> Reading? {
  if day is none or day == sample.date { reading_of(sample, tolerance) } else { none }
}

fn readings_of(site: Site, day: Date?, tolerance: Percent) -> List<Reading> {
  claim result == site.samples.filter_map(sample => source_reading(sample, day, tolerance))
  claim every later in 0..result.size {
    every earlier in 0..later { result[earlier].date <= result[later].date }
  }

  site.samples.filter_map(sample => source_reading(sample, day, tolerance))
}

// One end of the mixture.
pub type Source { pub readonly name: Text, pub readonly site: Size, readings: List<Reading> }
  claim @readings.size > 0
  claim every later in 0..@readings.size {
    every earlier in 0..later { @readings[earlier].date <= @readings[later].date }
  }

pub type BadSource =
  | unknown_site(Text)
  | no_balanced_sample(Text)
  | no_complete_sample_on(Text, Date)
  | only_flagged_on(Text, Date)
  | same_site

// Says why none of the site's samples can stand for it.
fn why_unusable(site: Site, pinned: Date?) -> BadSource {
  day = pinned else return :no_balanced_sample(site.name)
  if site.samples.any(sample => sample.date == day and sample.analysis is :complete(_)) {
    :only_flagged_on(site.name, day)
  } else {
    :no_complete_sample_on(site.name, day)
  }
}

spec fn site_named(sites: [Site], name: Str) -> Int? {
  sites.find_where(site => name_key(site.name) == name_key(name))
}

spec fn can_be_source(sites: [Site], name: Str, day: Date?, tolerance: Percent) -> Bool {
  site_named(sites, name) is some(site) and any sample in sites[site].samples {
    (day is none or day == sample.date)
      and sample.analysis is :complete(water)
      and water.is_balanced(tolerance)
  }
}

// The source is the named site, with all of its balanced samples in their order, and no others.
// If it's pinned, it has just those from that day.
spec fn Source.stands_for(self, sites: [Site], name: Str, day: Date?, tolerance: Percent) -> Bool {
  site_named(sites, name) == @site
    and @name == sites[@site].name
    and @readings
      == sites[@site].samples.filter_map(sample => source_reading(sample, day, tolerance))
}

fn find_source(sites: [Site], name: Str, day: Date?, tolerance: Percent) -> Source {
  claim succeeds == can_be_source(sites, name, day, tolerance)
  claim if succeeds { result.stands_for(sites, name, day, tolerance) }
  claim if succeeds {
    every reading in result.readings { reading.water.is_balanced(tolerance) }
  }

  site = sites.find_where(site => name_key(site.name) == name_key(name))
    else fail BadSource.unknown_site(name)
  readings = readings_of(sites[site], day, tolerance)
  if readings.is_empty() { fail why_unusable(sites[site], day) }
  Source { name: sites[site].name, site, readings }
}

spec fn days_apart(a: Date, b: Date) -> Int { time.days_between(a, b).abs() }

// The reading nearest in time. A pinned source's all tie, so it gets the first in the file.
fn Source.nearest(self, date: Date) -> Reading {
  claim any at in 0..@readings.size { result == @readings[at] }
  claim every other in @readings {
    days_apart(result.date, date) <= days_apart(other.date, date)
  }

  // A tie goes to the earlier date, and then to the first in the file.
  claim every other in @readings {
    if days_apart(other.date, date) == days_apart(result.date, date) { result.date <= other.date }
  }

  claim @readings.find_where(other => other.date == result.date) is some(at)
    and result == @readings[at]

  next = @readings.partition_point(reading => reading.date < date)
  if next == 0 { return @readings[0] }
  before = @readings[next - 1].date
  if next < @readings.size
      and time.days_between(date, @readings[next].date) < time.days_between(before, date) {
    return @readings[next]
  }

  @readings[@readings.partition_point(reading => reading.date < before)]
}

pub type Mixing {
  pub readonly first: Source,
  pub readonly second: Source,
  pub readonly tolerance: Percent,
  pub readonly max_misfit: Percent,
  pub readonly tracers: Tracers,
}
  claim @first.site != @second.site
  claim every reading in @first.readings { reading.water.is_balanced(@tolerance) }
  claim every reading in @second.readings { reading.water.is_balanced(@tolerance) }

pub fn Mixing.new(
  sites: [Site],
  names: (Text, Text),
  tolerance: Percent,
  max_misfit: Percent,
  tracers: Tracers = :every_ion,
  pins: [Pin] = [],
) -> Mixing {
  spec first_day = pinned_day(pins, names.0)
  spec second_day = pinned_day(pins, names.1)
  claim succeeds
    == (can_be_source(sites, names.0, first_day, tolerance)
      and can_be_source(sites, names.1, second_day, tolerance)
      and site_named(sites, names.0) != site_named(sites, names.1))
  claim if succeeds {
    result.tolerance == tolerance and result.max_misfit == max_misfit and result.tracers == tracers
  }

  claim if succeeds {
    result.first.stands_for(sites, names.0, first_day, tolerance)
      and result.second.stands_for(sites, names.1, second_day, tolerance)
  }

  first = find_source(sites, names.0, pinned_day(pins, names.0), tolerance)
  second = find_source(sites, names.1, pinned_day(pins, names.1), tolerance)
  if first.site == second.site { fail BadSource.same_site }
  Mixing { first, second, tolerance, max_misfit, tracers }
}

pub fn Mixing.is_source(self, site: Size) -> Bool { site == @first.site or site == @second.site }

// A sample's fit, and the readings that stood for the two sources in it.
pub data Estimate { fit: Fit, sample: Water, first: Reading, second: Reading }

// Each ion's concentration in the sample minus that in the blend, in mg/L, if there's a share.
pub fn Estimate.changes(self) -> List<F64>? {
  claim (result is not none) == (@fit is :close(_, _))
  claim if result is some(changes) and @fit is :close(share, _) {
    changes.size == @sample.solutes.size and every ion, solute in @sample.solutes {
      first = @first.water.solutes[ion].concentration
      second = @second.water.solutes[ion].concentration
      identical(changes[ion], solute.concentration - (second + F64(share) / 1e6 * (first - second)))
    }
  }

  :close(share, _) = @fit else return none
  List.filled_by(@sample.solutes.size, ion => {
    first = @first.water.solutes[ion].concentration
    second = @second.water.solutes[ion].concentration
    blended = second + F64(share) / F64(whole) * (first - second)
    @sample.solutes[ion].concentration - blended
  })
}

pub fn Mixing.estimate(self, sample: Sample) -> Estimate? {
  claim (result is not none)
    == (sample.analysis is :complete(water) and water.is_balanced(@tolerance))
  claim if result is some(found) {
    found.first.water.is_balanced(@tolerance) and found.second.water.is_balanced(@tolerance)
  }

  claim if result is some(found) and sample.analysis is :complete(water) {
    found.sample == water
      and found.first == @first.nearest(sample.date)
      and found.second == @second.nearest(sample.date)
      and found.fit == blend.fit(
        @tracers.charges_in(water),
        @tracers.charges_in(found.first.water),
        @tracers.charges_in(found.second.water),
        @max_misfit,
      )
  }

  claim if result is some(found) and found.fit is :close(share, _) {
    sample.analysis is :complete(water)
      and is_close_blend(
        @tracers.charges_in(water),
        @tracers.charges_in(found.first.water),
        @tracers.charges_in(found.second.water),
        share,
        @max_misfit,
      )
  }

  reading = try reading_of(sample, @tolerance)
  first = @first.nearest(sample.date)
  second = @second.nearest(sample.date)
  fit = blend.fit(
    @tracers.charges_in(reading.water),
    @tracers.charges_in(first.water),
    @tracers.charges_in(second.water),
    @max_misfit,
  )
  Estimate { fit, sample: reading.water, first, second }
}

// The place in the ion table of the fitted ion that's furthest from the blend, if there's a misfit.
pub fn Mixing.worst_ion(self, estimate: Estimate) -> Size? {
  claim if result is some(ion) { @tracers.has(ion) }
  claim if estimate.fit is :close(share, _) | :poor(share, _) {
    result == blend.worst_ion(
      @tracers.charges_in(estimate.sample),
      @tracers.charges_in(estimate.first.water),
      @tracers.charges_in(estimate.second.water),
      share,
    )
  } else {
    result is none
  }

  :close(share, _) | :poor(share, _) = estimate.fit else return none
  blend.worst_ion(
    @tracers.charges_in(estimate.sample),
    @tracers.charges_in(estimate.first.water),
    @tracers.charges_in(estimate.second.water),
    share,
  )
}

spec fn agree_on(tracers: Tracers, a: Water, b: Water) -> Bool {
  a.solutes.size == b.solutes.size and every ion in 0..a.solutes.size {
    if tracers.has(ion) { a.solutes[ion].charge == b.solutes[ion].charge }
  }
}

// The same samples are complete and balanced in both, and they differ only in the other ions.
spec fn sources_agree_on(tracers: Tracers, a: Source, b: Source) -> Bool {
  a.readings.size == b.readings.size and every at in 0..a.readings.size {
    a.readings[at].date == b.readings[at].date
      and agree_on(tracers, a.readings[at].water, b.readings[at].water)
  }
}

proof fn charges_agree(tracers: Tracers, a: Water, b: Water) {
  require agree_on(tracers, a, b)

  claim tracers.charges_in(a) == tracers.charges_in(b)
}

// Only the dates decide which reading stands for a source.
proof fn nearest_agree(tracers: Tracers, a: Source, b: Source, date: Date) {
  require sources_agree_on(tracers, a, b)

  claim tracers.charges_in(a.nearest(date).water) == tracers.charges_in(b.nearest(date).water)

  prove agree_on(tracers, a.nearest(date).water, b.nearest(date).water)
}

// An ion that isn't a tracer never changes a share, a misfit or the reason for having none.
pub proof fn only_tracers_count(a: Mixing, b: Mixing, in_a: Sample, in_b: Sample) {
  require a.tracers == b.tracers and a.max_misfit == b.max_misfit and in_a.date == in_b.date
  require sources_agree_on(a.tracers, a.first, b.first)
    and sources_agree_on(a.tracers, a.second, b.second)

  claim if a.estimate(in_a) is some(one)
      and b.estimate(in_b) is some(other)
      and agree_on(a.tracers, one.sample, other.sample) {
    one.fit == other.fit
  }

  nearest_agree(a.tracers, a.first, b.first, in_a.date)
  nearest_agree(a.tracers, a.second, b.second, in_a.date)
  if in_a.analysis is :complete(one)
      and in_b.analysis is :complete(other)
      and agree_on(a.tracers, one, other) {
    charges_agree(a.tracers, one, other)
  }
}
