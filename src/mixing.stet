// Chooses the samples that go into a mixing estimate, and keeps the flagged ones out.
import time { Date }
import unicode
import ./blend { Fit, is_close_blend }
import ./survey { Sample, Site }
import ./water { Percent, Water }

// A sample that's complete and balanced.
pub data Reading { date: Date, water: Water }

fn reading_of(sample: Sample, tolerance: Percent) -> Reading? {
  :complete(water) = sample.analysis else return none
  if water.is_balanced(tolerance) { Reading { date: sample.date, water } } else { none }
}

// One end of the mixture. Its readings are in date order, as its site's samples are.
pub type Source { pub readonly name: Text, pub readonly site: Size, readings: List<Reading> }
  claim @readings.size > 0

pub type BadSource = unknown_site(Text) | no_balanced_sample(Text) | same_site

fn find_source(sites: [Site], name: Str, tolerance: Percent) -> Source {
  claim if succeeds {
    every reading in result.readings { reading.water.is_balanced(tolerance) }
  }

  site = sites.find_where(site => unicode.name_key(site.name) == unicode.name_key(name))
    else fail BadSource.unknown_site(name)
  readings = sites[site].samples.filter_map(sample => reading_of(sample, tolerance))
  if readings.is_empty() { fail BadSource.no_balanced_sample(sites[site].name) }
  Source { name: sites[site].name, site, readings }
}

// The reading nearest in time. A tie goes to the earlier date, and then to the first in the file.
fn Source.nearest(self, date: Date) -> Reading {
  claim any at in 0..@readings.size { result == @readings[at] }

  next = @readings.partition_point(reading => reading.date < date)
  if next == 0 { return @readings[0] }
  before = @readings[next - 1].date
  if next < @readings.size
      and time.days_between(date, @readings[next].date) < time.days_between(before, date) {
    return @readings[next]
  }

  @readings[@readings.partition_point(reading => reading.date < before)]
}

pub type Mixing {
  pub readonly first: Source,
  pub readonly second: Source,
  pub readonly tolerance: Percent,
  pub readonly max_misfit: Percent,
}
  claim every reading in @first.readings { reading.water.is_balanced(@tolerance) }
  claim every reading in @second.readings { reading.water.is_balanced(@tolerance) }

pub fn Mixing.new(
  sites: [Site],
  names: (Text, Text),
  tolerance: Percent,
  max_misfit: Percent,
) -> Mixing {
  claim if succeeds {
    result.tolerance == tolerance and result.max_misfit == max_misfit
  }

  first = find_source(sites, names.0, tolerance)
  second = find_source(sites, names.1, tolerance)
  if first.site == second.site { fail BadSource.same_site }
  Mixing { first, second, tolerance, max_misfit }
}

pub fn Mixing.is_source(self, site: Size) -> Bool { site == @first.site or site == @second.site }

// A fit, and the readings that stood for the two sources in it.
pub data Estimate { fit: Fit, first: Reading, second: Reading }

pub fn Mixing.estimate(self, sample: Sample) -> Estimate? {
  claim (result is not none)
    == (sample.analysis is :complete(water) and water.is_balanced(@tolerance))
  claim if result is some(found) {
    found.first.water.is_balanced(@tolerance) and found.second.water.is_balanced(@tolerance)
  }

  claim if result is some(found) and sample.analysis is :complete(water) {
    found.first == @first.nearest(sample.date)
      and found.second == @second.nearest(sample.date)
      and found.fit == blend.fit(water, found.first.water, found.second.water, @max_misfit)
  }

  claim if result is some(found) and found.fit is :close(share, _) {
    sample.analysis is :complete(water)
      and is_close_blend(water, found.first.water, found.second.water, share, @max_misfit)
  }

  reading = try reading_of(sample, @tolerance)
  first = @first.nearest(sample.date)
  second = @second.nearest(sample.date)
  Estimate { fit: blend.fit(reading.water, first.water, second.water, @max_misfit), first, second }
}
