// Proves that a pinned source is taken from its day, and from no other. None of this is built.
part of mixing

// The reading is that of the site's first balanced sample from this day.
spec fn is_first_on(reading: Reading, site: Site, day: Date, tolerance: Percent) -> Bool {
  reading.date == day
    and site.samples.find_where(sample => is_usable(sample, day, tolerance)) is some(at)
    and site.samples[at].analysis is :complete(water)
    and reading.water == water
}

proof fn first_usable_is_read_first(samples: [Sample], day: Date?, tolerance: Percent) {
  claim if samples.find_where(sample => is_usable(sample, day, tolerance)) is some(at) {
    samples.filter_map(sample => reading_of(sample, day, tolerance)).first()
      == reading_of(samples[at], day, tolerance)
  } else {
    samples.filter_map(sample => reading_of(sample, day, tolerance)).is_empty()
  }

  if not samples.is_empty() {
    first_usable_is_read_first(samples[..samples.size - 1], day, tolerance)
  }
}

proof fn pinned_is_first(
  source: Source,
  sites: [Site],
  name: Str,
  day: Date,
  tolerance: Percent,
  date: Date,
) {
  require source.stands_for(sites, name, day, tolerance)

  claim is_first_on(source.nearest(date), sites[source.site], day, tolerance)

  first_usable_is_read_first(sites[source.site].samples, day, tolerance)
  prove every reading in source.readings { reading.date == day }
  prove source.nearest(date) == source.readings[0]
}

// Every estimate takes a pinned source from the pinned day, whatever the sample's own date.
pub proof fn pins_are_followed(
  sites: [Site],
  names: (Text, Text),
  tolerance: Percent,
  max_misfit: Percent,
  tracers: Tracers,
  pins: [Pin],
  site: Size,
  sample: Sample,
) {
  claim if Mixing(sites, names, tolerance, max_misfit, tracers, pins) returns mix
      and mix.estimate(site, sample) is some(found) {
    (if pinned_day(pins, names.0) is some(day) {
      is_first_on(found.first, sites[mix.first.site], day, tolerance)
    })
      and (if pinned_day(pins, names.1) is some(day) {
        is_first_on(found.second, sites[mix.second.site], day, tolerance)
      })
  }

  if Mixing(sites, names, tolerance, max_misfit, tracers, pins) returns mix {
    if pinned_day(pins, names.0) is some(day) {
      pinned_is_first(mix.first, sites, names.0, day, tolerance, sample.date)
    }

    if pinned_day(pins, names.1) is some(day) {
      pinned_is_first(mix.second, sites, names.1, day, tolerance, sample.date)
    }
  }
}

// The named site has the same samples in both surveys, or if it's pinned, the same from that day.
spec fn differ_only_on_other_days(a: [Site], b: [Site], name: Str, day: Date?) -> Bool {
  site_named(a, name) is some(in_a)
    and site_named(b, name) is some(in_b)
    and identical(samples_on(a[in_a].samples, day), samples_on(b[in_b].samples, day))
}

spec fn samples_on(samples: [Sample], day: Date?) -> List<Sample> {
  samples.filter(sample => day is none or day == sample.date)
}

proof fn only_the_day_is_read(samples: [Sample], day: Date?, tolerance: Percent) {
  claim identical(
    samples.filter_map(sample => reading_of(sample, day, tolerance)),
    samples_on(samples, day).filter_map(sample => reading_of(sample, day, tolerance)),
  )
}

proof fn same_readings(
  one: Source,
  other: Source,
  a: [Site],
  b: [Site],
  name: Str,
  day: Date?,
  tolerance: Percent,
) {
  require differ_only_on_other_days(a, b, name, day)
  require one.stands_for(a, name, day, tolerance) and other.stands_for(b, name, day, tolerance)

  claim one.readings == other.readings

  only_the_day_is_read(a[one.site].samples, day, tolerance)
  only_the_day_is_read(b[other.site].samples, day, tolerance)
}

proof fn readings_decide(a: Mixing, b: Mixing, site_a: Size, site_b: Size, sample: Sample) {
  require a.tolerance == b.tolerance and a.max_misfit == b.max_misfit and a.tracers == b.tracers
  require a.first.readings == b.first.readings and a.second.readings == b.second.readings

  claim if a.role_of(site_a) == b.role_of(site_b) {
    a.estimate(site_a, sample)?.fit == b.estimate(site_b, sample)?.fit
  }

  prove sources_agree_on(a.tracers, a.first, b.first)
  prove sources_agree_on(a.tracers, a.second, b.second)

  only_tracers_count(a, b, site_a, site_b, sample, sample)
}

// Adding, removing or changing a pinned source's samples from other days never changes a share, a
// misfit or the reason for having none. The sample's site may have another place in each survey.
pub proof fn other_days_never_count(
  a: [Site],
  b: [Site],
  names: (Text, Text),
  tolerance: Percent,
  max_misfit: Percent,
  tracers: Tracers,
  pins: [Pin],
  site_a: Size,
  site_b: Size,
  sample: Sample,
) {
  require differ_only_on_other_days(a, b, names.0, pinned_day(pins, names.0))
  require differ_only_on_other_days(a, b, names.1, pinned_day(pins, names.1))

  claim if Mixing(a, names, tolerance, max_misfit, tracers, pins) returns one
      and Mixing(b, names, tolerance, max_misfit, tracers, pins) returns other
      and one.role_of(site_a) == other.role_of(site_b) {
    one.estimate(site_a, sample)?.fit == other.estimate(site_b, sample)?.fit
  }

  if Mixing(a, names, tolerance, max_misfit, tracers, pins) returns one
      and Mixing(b, names, tolerance, max_misfit, tracers, pins) returns other {
    same_readings(one.first, other.first, a, b, names.0, pinned_day(pins, names.0), tolerance)
    same_readings(one.second, other.second, a, b, names.1, pinned_day(pins, names.1), tolerance)
    readings_decide(one, other, site_a, site_b, sample)
  }
}
