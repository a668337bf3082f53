// Chooses the samples that go into a mixing estimate, and keeps the flagged ones out.
import time { Date }
import ./blend { Fit, is_close_blend }
import ./spelling { name_key }
import ./survey { Sample, Site }
import ./tracers { Tracers }
import ./water { Percent, Water, whole }

// A sample that's complete and balanced.
pub data Reading { date: Date, water: Water }

fn reading_of(sample: Sample, tolerance: Percent) -> Reading? {
  claim (result is not none)
    == (sample.analysis is :complete(water) and water.is_balanced(tolerance))
  claim if result is some(reading) {
    reading.date == sample.date and sample.analysis is :complete(water) and reading.water == water
  }

  :complete(water) = sample.analysis else return none
  if water.is_balanced(tolerance) { Reading { date: sample.date, water } } else { none }
}

// A source's name, and the one day that it's to be taken from.
pub type Pin = (Text, Date)

fn pinned_day(pins: [Pin], name: Str) -> Date? {
  claim (result is not none) == any pin in pins { name_key(pin.0) == name_key(name) }
  claim if result is some(day) {
    any pin in pins { name_key(pin.0) == name_key(name) and pin.1 == day }
  }

  pins.first_where(pin => name_key(pin.0) == name_key(name))?.1
}

// The sample may stand for a source that's pinned to this day, or to none.
spec fn is_usable(sample: Sample, day: Date?, tolerance: Percent) -> Bool {
  (day is none or day == sample.date)
    and sample.analysis is :complete(water)
    and water.is_balanced(tolerance)
}

fn source_reading(sample: Sample, day: Date?, tolerance: Percent) -> Reading? {
  claim (result is not none) == is_usable(sample, day, tolerance)
  claim if result is some(reading) {
    reading.date == sample.date and sample.analysis is :complete(water) and reading.water == water
  }

  if day is none or day == sample.date { reading_of(sample, tolerance) } else { none }
}

fn readings_of(site: Site, day: Date?, tolerance: Percent) -> List<Reading> {
  claim result == site.samples.filter_map(sample => source_reading(sample, day, tolerance))
  claim every later in 0..result.size {
    every earlier in 0..later { result[earlier].date <= result[later].date }
  }

  site.samples.filter_map(sample => source_reading(sample, day, tolerance))
}

// One end of the mixture.
pub type Source { pub readonly name: Text, pub readonly site: Size, readings: List<Reading> }
  claim @readings.size > 0
  claim every later in 0..@readings.size {
    every earlier in 0..later { @readings[earlier].date <= @readings[later].date }
  }

pub type BadSource =
  | unknown_site(Text)
  | no_balanced_sample(Text)
  | no_complete_sample_on(Text, Date)
  | only_flagged_on(Text, Date)
  | same_site

// Says why none of the site's samples can stand for it.
fn why_unusable(site: Site, pinned: Date?) -> BadSource {
  day = pinned else return :no_balanced_sample(site.name)
  if site.samples.any(sample => sample.date == day and sample.analysis is :complete(_)) {
    :only_flagged_on(site.name, day)
  } else {
    :no_complete_sample_on(site.name, day)
  }
}

spec fn site_named(sites: [Site], name: Str) -> Int? {
  sites.find_where(site => name_key(site.name) == name_key(name))
}

spec fn can_be_source(sites: [Site], name: Str, day: Date?, tolerance: Percent) -> Bool {
  site_named(sites, name) is some(site)
    and any sample in sites[site].samples { is_usable(sample, day, tolerance) }
}

// The source is the named site, with all of its balanced samples in their order, and no others.
// If it's pinned, it has just those from that day.
spec fn Source.stands_for(self, sites: [Site], name: Str, day: Date?, tolerance: Percent) -> Bool {
  site_named(sites, name) == @site
    and @name == sites[@site].name
    and @readings
      == sites[@site].samples.filter_map(sample => source_reading(sample, day, tolerance))
}

fn find_source(sites: [Site], name: Str, day: Date?, tolerance: Percent) -> Source {
  claim succeeds == can_be_source(sites, name, day, tolerance)
  claim if succeeds { result.stands_for(sites, name, day, tolerance) }
  claim if succeeds {
    every reading in result.readings { reading.water.is_balanced(tolerance) }
  }

  site = sites.find_where(site => name_key(site.name) == name_key(name))
    else fail BadSource.unknown_site(name)
  readings = readings_of(sites[site], day, tolerance)
  if readings.is_empty() { fail why_unusable(sites[site], day) }
  Source { name: sites[site].name, site, readings }
}

spec fn days_apart(a: Date, b: Date) -> Int { time.days_between(a, b).abs() }

// The reading nearest in time. A pinned source's all tie, so it gets the first in the file.
fn Source.nearest(self, date: Date) -> Reading {
  claim any at in 0..@readings.size { result == @readings[at] }
  claim every other in @readings {
    days_apart(result.date, date) <= days_apart(other.date, date)
  }

  // A tie goes to the earlier date, and then to the first in the file.
  claim every other in @readings {
    if days_apart(other.date, date) == days_apart(result.date, date) { result.date <= other.date }
  }

  claim @readings.find_where(other => other.date == result.date) is some(at)
    and result == @readings[at]

  next = @readings.partition_point(reading => reading.date < date)
  if next == 0 { return @readings[0] }
  before = @readings[next - 1].date
  if next < @readings.size
      and time.days_between(date, @readings[next].date) < time.days_between(before, date) {
    return @readings[next]
  }

  @readings[@readings.partition_point(reading => reading.date < before)]
}

pub type Mixing {
  pub readonly first: Source,
  pub readonly second: Source,
  pub readonly tolerance: Percent,
  pub readonly max_misfit: Percent,
  pub readonly tracers: Tracers,
}
  claim @first.site != @second.site
  claim every reading in @first.readings { reading.water.is_balanced(@tolerance) }
  claim every reading in @second.readings { reading.water.is_balanced(@tolerance) }

pub fn Mixing.new(
  sites: [Site],
  names: (Text, Text),
  tolerance: Percent,
  max_misfit: Percent,
  tracers: Tracers = :every_ion,
  pins: [Pin] = [],
) -> Mixing {
  spec first_day = pinned_day(pins, names.0)
  spec second_day = pinned_day(pins, names.1)
  claim succeeds
    == (can_be_source(sites, names.0, first_day, tolerance)
      and can_be_source(sites, names.1, second_day, tolerance)
      and site_named(sites, names.0) != site_named(sites, names.1))
  claim if succeeds {
    result.tolerance == tolerance and result.max_misfit == max_misfit and result.tracers == tracers
  }

  claim if succeeds {
    result.first.stands_for(sites, names.0, first_day, tolerance)
      and result.second.stands_for(sites, names.1, second_day, tolerance)
  }

  first = find_source(sites, names.0, pinned_day(pins, names.0), tolerance)
  second = find_source(sites, names.1, pinned_day(pins, names.1), tolerance)
  if first.site == second.site { fail BadSource.same_site }
  Mixing { first, second, tolerance, max_misfit, tracers }
}

pub fn Mixing.is_source(self, site: Size) -> Bool { site == @first.site or site == @second.site }

// A sample's fit, and the readings that stood for the two sources in it.
pub data Estimate { fit: Fit, sample: Water, first: Reading, second: Reading }

// Each ion's concentration in the sample minus that in the blend, in mg/L, if there's a share.
pub fn Estimate.changes(self) -> List<F64>? {
  claim (result is not none) == (@fit is :close(_, _))
  claim if result is some(changes) and @fit is :close(share, _) {
    changes.size == @sample.solutes.size and every ion, solute in @sample.solutes {
      first = @first.water.solutes[ion].concentration
      second = @second.water.solutes[ion].concentration
      identical(changes[ion], solute.concentration - (second + F64(share) / 1e6 * (first - second)))
    }
  }

  :close(share, _) = @fit else return none
  List.filled_by(@sample.solutes.size, ion => {
    first = @first.water.solutes[ion].concentration
    second = @second.water.solutes[ion].concentration
    blended = second + F64(share) / F64(whole) * (first - second)
    @sample.solutes[ion].concentration - blended
  })
}

pub fn Mixing.estimate(self, sample: Sample) -> Estimate? {
  claim (result is not none)
    == (sample.analysis is :complete(water) and water.is_balanced(@tolerance))
  claim if result is some(found) {
    found.first.water.is_balanced(@tolerance) and found.second.water.is_balanced(@tolerance)
  }

  claim if result is some(found) and sample.analysis is :complete(water) {
    found.sample == water
      and found.first == @first.nearest(sample.date)
      and found.second == @second.nearest(sample.date)
      and found.fit == blend.fit(
        @tracers.charges_in(water),
        @tracers.charges_in(found.first.water),
        @tracers.charges_in(found.second.water),
        @max_misfit,
      )
  }

  claim if result is some(found) and found.fit is :close(share, _) {
    sample.analysis is :complete(water)
      and is_close_blend(
        @tracers.charges_in(water),
        @tracers.charges_in(found.first.water),
        @tracers.charges_in(found.second.water),
        share,
        @max_misfit,
      )
  }

  reading = try reading_of(sample, @tolerance)
  first = @first.nearest(sample.date)
  second = @second.nearest(sample.date)
  fit = blend.fit(
    @tracers.charges_in(reading.water),
    @tracers.charges_in(first.water),
    @tracers.charges_in(second.water),
    @max_misfit,
  )
  Estimate { fit, sample: reading.water, first, second }
}

// The place in the ion table of the fitted ion that's furthest from the blend, if there's a misfit.
pub fn Mixing.worst_ion(self, estimate: Estimate) -> Size? {
  claim if result is some(ion) { @tracers.has(ion) }
  claim if estimate.fit.nearest_blend() is some(share) and estimate.fit.misfit() != 0 {
    result == blend.worst_ion(
      @tracers.charges_in(estimate.sample),
      @tracers.charges_in(estimate.first.water),
      @tracers.charges_in(estimate.second.water),
      share,
    )
  } else {
    result is none
  }

  share = try estimate.fit.nearest_blend()
  if estimate.fit.misfit() == 0 { return none }
  blend.worst_ion(
    @tracers.charges_in(estimate.sample),
    @tracers.charges_in(estimate.first.water),
    @tracers.charges_in(estimate.second.water),
    share,
  )
}

spec fn agree_on(tracers: Tracers, a: Water, b: Water) -> Bool {
  a.solutes.size == b.solutes.size and every ion in 0..a.solutes.size {
    if tracers.has(ion) { a.solutes[ion].fine_charge == b.solutes[ion].fine_charge }
  }
}

// The same samples are complete and balanced in both, and they differ only in the other ions.
spec fn sources_agree_on(tracers: Tracers, a: Source, b: Source) -> Bool {
  a.readings.size == b.readings.size and every at in 0..a.readings.size {
    a.readings[at].date == b.readings[at].date
      and agree_on(tracers, a.readings[at].water, b.readings[at].water)
  }
}

proof fn charges_agree(tracers: Tracers, a: Water, b: Water) {
  require agree_on(tracers, a, b)

  claim tracers.charges_in(a) == tracers.charges_in(b)
}

// Only the dates decide which reading stands for a source.
proof fn nearest_agree(tracers: Tracers, a: Source, b: Source, date: Date) {
  require sources_agree_on(tracers, a, b)

  claim tracers.charges_in(a.nearest(date).water) == tracers.charges_in(b.nearest(date).water)

  prove agree_on(tracers, a.nearest(date).water, b.nearest(date).water)
}

// An ion that isn't a tracer never changes a share, a misfit or the reason for having none.
pub proof fn only_tracers_count(a: Mixing, b: Mixing, in_a: Sample, in_b: Sample) {
  require a.tracers == b.tracers and a.max_misfit == b.max_misfit and in_a.date == in_b.date
  require sources_agree_on(a.tracers, a.first, b.first)
    and sources_agree_on(a.tracers, a.second, b.second)

  claim if a.estimate(in_a) is some(one)
      and b.estimate(in_b) is some(other)
      and agree_on(a.tracers, one.sample, other.sample) {
    one.fit == other.fit
  }

  nearest_agree(a.tracers, a.first, b.first, in_a.date)
  nearest_agree(a.tracers, a.second, b.second, in_a.date)
  if in_a.analysis is :complete(one)
      and in_b.analysis is :complete(other)
      and agree_on(a.tracers, one, other) {
    charges_agree(a.tracers, one, other)
  }
}

// The reading is that of the site's first balanced sample from this day.
spec fn is_first_on(reading: Reading, site: Site, day: Date, tolerance: Percent) -> Bool {
  reading.date == day
    and site.samples.find_where(sample => is_usable(sample, day, tolerance)) is some(at)
    and site.samples[at].analysis is :complete(water)
    and reading.water == water
}

proof fn first_usable_is_read_first(samples: [Sample], day: Date?, tolerance: Percent) {
  claim if samples.find_where(sample => is_usable(sample, day, tolerance)) is some(at) {
    samples.filter_map(sample => source_reading(sample, day, tolerance)).first()
      == source_reading(samples[at], day, tolerance)
  } else {
    samples.filter_map(sample => source_reading(sample, day, tolerance)).is_empty()
  }

  if not samples.is_empty() {
    first_usable_is_read_first(samples[..samples.size - 1], day, tolerance)
  }
}

proof fn pinned_is_first(
  source: Source,
  sites: [Site],
  name: Str,
  day: Date,
  tolerance: Percent,
  date: Date,
) {
  require source.stands_for(sites, name, day, tolerance)

  claim is_first_on(source.nearest(date), sites[source.site], day, tolerance)

  first_usable_is_read_first(sites[source.site].samples, day, tolerance)
  prove every reading in source.readings { reading.date == day }
  prove source.nearest(date) == source.readings[0]
}

// Every estimate takes a pinned source from the pinned day, whatever the sample's own date.
pub proof fn pins_are_followed(
  sites: [Site],
  names: (Text, Text),
  tolerance: Percent,
  max_misfit: Percent,
  tracers: Tracers,
  pins: [Pin],
  sample: Sample,
) {
  claim if Mixing(sites, names, tolerance, max_misfit, tracers, pins) returns mix
      and mix.estimate(sample) is some(found) {
    (if pinned_day(pins, names.0) is some(day) {
      is_first_on(found.first, sites[mix.first.site], day, tolerance)
    })
      and (if pinned_day(pins, names.1) is some(day) {
        is_first_on(found.second, sites[mix.second.site], day, tolerance)
      })
  }

  if Mixing(sites, names, tolerance, max_misfit, tracers, pins) returns mix {
    if pinned_day(pins, names.0) is some(day) {
      pinned_is_first(mix.first, sites, names.0, day, tolerance, sample.date)
    }

    if pinned_day(pins, names.1) is some(day) {
      pinned_is_first(mix.second, sites, names.1, day, tolerance, sample.date)
    }
  }
}

// The named site has the same samples in both surveys, or if it's pinned, the same from that day.
spec fn differ_only_on_other_days(a: [Site], b: [Site], name: Str, day: Date?) -> Bool {
  site_named(a, name) is some(in_a)
    and site_named(b, name) is some(in_b)
    and identical(samples_on(a[in_a].samples, day), samples_on(b[in_b].samples, day))
}

spec fn samples_on(samples: [Sample], day: Date?) -> List<Sample> {
  samples.filter(sample => day is none or day == sample.date)
}

proof fn only_the_day_is_read(samples: [Sample], day: Date?, tolerance: Percent) {
  claim identical(
    samples.filter_map(sample => source_reading(sample, day, tolerance)),
    samples_on(samples, day).filter_map(sample => source_reading(sample, day, tolerance)),
  )
}

proof fn same_readings(
  one: Source,
  other: Source,
  a: [Site],
  b: [Site],
  name: Str,
  day: Date?,
  tolerance: Percent,
) {
  require differ_only_on_other_days(a, b, name, day)
  require one.stands_for(a, name, day, tolerance) and other.stands_for(b, name, day, tolerance)

  claim one.readings == other.readings

  only_the_day_is_read(a[one.site].samples, day, tolerance)
  only_the_day_is_read(b[other.site].samples, day, tolerance)
}

proof fn readings_decide(a: Mixing, b: Mixing, sample: Sample) {
  require a.tolerance == b.tolerance and a.max_misfit == b.max_misfit and a.tracers == b.tracers
  require a.first.readings == b.first.readings and a.second.readings == b.second.readings

  claim a.estimate(sample)?.fit == b.estimate(sample)?.fit

  prove sources_agree_on(a.tracers, a.first, b.first)
  prove sources_agree_on(a.tracers, a.second, b.second)

  only_tracers_count(a, b, sample, sample)
}

// Adding, removing or changing a pinned source's samples from other days never changes a share, a
// misfit or the reason for having none.
pub proof fn other_days_never_count(
  a: [Site],
  b: [Site],
  names: (Text, Text),
  tolerance: Percent,
  max_misfit: Percent,
  tracers: Tracers,
  pins: [Pin],
  sample: Sample,
) {
  require differ_only_on_other_days(a, b, names.0, pinned_day(pins, names.0))
  require differ_only_on_other_days(a, b, names.1, pinned_day(pins, names.1))

  claim if Mixing(a, names, tolerance, max_misfit, tracers, pins) returns one
      and Mixing(b, names, tolerance, max_misfit, tracers, pins) returns other {
    one.estimate(sample)?.fit == other.estimate(sample)?.fit
  }

  if Mixing(a, names, tolerance, max_misfit, tracers, pins) returns one
      and Mixing(b, names, tolerance, max_misfit, tracers, pins) returns other {
    same_readings(one.first, other.first, a, b, names.0, pinned_day(pins, names.0), tolerance)
    same_readings(one.second, other.second, a, b, names.1, pinned_day(pins, names.1), tolerance)
    readings_decide(one, other, sample)
  }
}
