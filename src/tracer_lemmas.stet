// Proves that an ion that isn't a tracer never changes a fit. None of this is built.
part of mixing

spec fn agree_on(tracers: Tracers, a: Water, b: Water) -> Bool {
  a.solutes.size == b.solutes.size and every ion in 0..a.solutes.size {
    if tracers.has(ion) { a.solutes[ion].fine_charge == b.solutes[ion].fine_charge }
  }
}

// The same samples are complete and balanced in both, and they differ only in the other ions.
spec fn sources_agree_on(tracers: Tracers, a: Source, b: Source) -> Bool {
  a.readings.size == b.readings.size and every at in 0..a.readings.size {
    a.readings[at].date == b.readings[at].date
      and agree_on(tracers, a.readings[at].water, b.readings[at].water)
  }
}

proof fn charges_agree(tracers: Tracers, a: Water, b: Water) {
  require agree_on(tracers, a, b)

  claim tracers.charges_in(a) == tracers.charges_in(b)
}

// Only the dates decide which reading stands for a source.
proof fn nearest_agree(tracers: Tracers, a: Source, b: Source, date: Date) {
  require sources_agree_on(tracers, a, b)

  claim tracers.charges_in(a.nearest(date).water) == tracers.charges_in(b.nearest(date).water)

  prove agree_on(tracers, a.nearest(date).water, b.nearest(date).water)
}

// An ion that isn't a tracer never changes a share, a misfit or the reason for having none.
pub proof fn only_tracers_count(
  a: Mixing,
  b: Mixing,
  site_a: Size,
  site_b: Size,
  in_a: Sample,
  in_b: Sample,
) {
  require a.tracers == b.tracers and a.max_misfit == b.max_misfit and in_a.date == in_b.date
  require sources_agree_on(a.tracers, a.first, b.first)
    and sources_agree_on(a.tracers, a.second, b.second)

  claim if a.estimate(site_a, in_a) is some(one)
      and b.estimate(site_b, in_b) is some(other)
      and agree_on(a.tracers, one.sample, other.sample) {
    one.fit == other.fit
  }

  nearest_agree(a.tracers, a.first, b.first, in_a.date)
  nearest_agree(a.tracers, a.second, b.second, in_a.date)
  if in_a.analysis is :complete(one)
      and in_b.analysis is :complete(other)
      and agree_on(a.tracers, one, other) {
    charges_agree(a.tracers, one, other)
  }
}
