// Chooses the sample that stands for a source: a balanced one, from the nearest or the pinned day.
import time { Date }
import ./spelling { name_key }
import ./survey { Sample, Site }
import ./water { Percent, Water }

// A sample that's complete and balanced.
pub data Reading { date: Date, water: Water }

// The sample is complete and balanced, and if there's a day, it's from that one.
pub spec fn is_usable(sample: Sample, day: Date?, tolerance: Percent) -> Bool {
  (day is none or day == sample.date)
    and sample.analysis is :complete(water)
    and water.is_balanced(tolerance)
}

// With no day, a sample of any date will do.
pub fn reading_of(sample: Sample, day: Date?, tolerance: Percent) -> Reading? {
  claim (result is not none) == is_usable(sample, day, tolerance)
  claim if result is some(reading) {
    reading.date == sample.date and sample.analysis is :complete(water) and reading.water == water
  }

  if day is not none and day != sample.date { return none }
  :complete(water) = sample.analysis else return none
  if water.is_balanced(tolerance) { Reading { date: sample.date, water } } else { none }
}

// The one day that a source is to be taken from.
pub data Pin { site: Text, day: Date }

pub fn pinned_day(pins: [Pin], name: Str) -> Date? {
  claim (result is not none) == any pin in pins { name_key(pin.site) == name_key(name) }
  claim if result is some(day) {
    any pin in pins { name_key(pin.site) == name_key(name) and pin.day == day }
  }

  pins.first_where(pin => name_key(pin.site) == name_key(name))?.day
}

// One end of the mixture. Its readings are in date order.
pub type Source {
  pub readonly name: Text,
  pub readonly site: Size,
  pub readonly readings: List<Reading>,
}
  claim @readings.size > 0
  claim every later in 0..@readings.size {
    every earlier in 0..later { @readings[earlier].date <= @readings[later].date }
  }

pub type BadSource =
  | unknown_site(Text)
  | no_balanced_sample(Text)
  | no_complete_sample_on(Text, Date)
  | only_flagged_on(Text, Date)
  | same_site

// Says why none of the site's samples can stand for it.
fn why_unusable(site: Site, pinned: Date?) -> BadSource {
  day = pinned else return :no_balanced_sample(site.name)
  if site.samples.any(sample => sample.date == day and sample.analysis is :complete(_)) {
    :only_flagged_on(site.name, day)
  } else {
    :no_complete_sample_on(site.name, day)
  }
}

pub spec fn site_named(sites: [Site], name: Str) -> Int? {
  sites.find_where(site => name_key(site.name) == name_key(name))
}

pub spec fn can_be_source(sites: [Site], name: Str, day: Date?, tolerance: Percent) -> Bool {
  site_named(sites, name) is some(site)
    and any sample in sites[site].samples { is_usable(sample, day, tolerance) }
}

// The source is the named site, with all of its balanced samples in their order, and no others.
// If it's pinned, it has just those from that day.
pub spec fn Source.stands_for(
  self,
  sites: [Site],
  name: Str,
  day: Date?,
  tolerance: Percent,
) -> Bool {
  site_named(sites, name) == @site
    and @name == sites[@site].name
    and @readings == sites[@site].samples.filter_map(sample => reading_of(sample, day, tolerance))
}

pub fn find_source(sites: [Site], name: Str, day: Date?, tolerance: Percent) -> Source {
  claim succeeds == can_be_source(sites, name, day, tolerance)
  claim if succeeds { result.stands_for(sites, name, day, tolerance) }
  claim if succeeds {
    every reading in result.readings { reading.water.is_balanced(tolerance) }
  }

  site = sites.find_where(site => name_key(site.name) == name_key(name))
    else fail BadSource.unknown_site(name)
  readings = sites[site].samples.filter_map(sample => reading_of(sample, day, tolerance))
  prove every later in 0..readings.size {
    every earlier in 0..later { readings[earlier].date <= readings[later].date }
  }

  if readings.is_empty() { fail why_unusable(sites[site], day) }
  Source { name: sites[site].name, site, readings }
}

spec fn days_apart(a: Date, b: Date) -> Int { time.days_between(a, b).abs() }

// The reading nearest in time. A pinned source's all tie, so it gets the first in the file.
pub fn Source.nearest(self, date: Date) -> Reading {
  claim any at in 0..@readings.size { result == @readings[at] }
  claim every other in @readings {
    days_apart(result.date, date) <= days_apart(other.date, date)
  }

  // A tie goes to the earlier date, and then to the first in the file.
  claim every other in @readings {
    if days_apart(other.date, date) == days_apart(result.date, date) { result.date <= other.date }
  }

  claim @readings.find_where(other => other.date == result.date) is some(at)
    and result == @readings[at]

  next = @readings.partition_point(reading => reading.date < date)
  if next == 0 { return @readings[0] }
  before = @readings[next - 1].date
  if next < @readings.size
      and time.days_between(date, @readings[next].date) < time.days_between(before, date) {
    return @readings[next]
  }

  @readings[@readings.partition_point(reading => reading.date < before)]
}
