// The samples, as they're drawn on the diagram.
import markup
import time { Date }
import ./canvas { Pixel, pixel }
import ./mixing { Mixing }
import ./piper { Look }
import ./survey { Sample, Site }
import ./symbols
import ./water { Percent, Water }

pub fn draw_samples(sites: [Site], tolerance: Percent) -> Html {
  // Every mark belongs to a sample, every complete sample gets its three, and there are no more.
  claim before symbols.draw_mark(look, place) { is_true_mark(sites, tolerance, look, place) }
  claim every index, site in sites {
    every at, sample in site.samples { has_been_marked(sample, index, at + 1) }
  }

  claim if succeeds {
    symbols.draw_mark.calls.size == 3 * sites.sum(site => waters(site.samples).size)
  }

  var groups = List<Html>()
  for index, site in sites {
    invariant symbols.draw_mark.calls.size
      == 3 * sites[..index].sum(done => waters(done.samples).size)
    invariant every i, done in sites[..index] {
      every at, sample in done.samples { has_been_marked(sample, i, at + 1) }
    }

    for at, sample in site.samples {
      invariant symbols.draw_mark.calls.size
        == 3 * sites[..index].sum(done => waters(done.samples).size)
          + 3 * waters(site.samples[..at]).size
      invariant every i, done in sites[..index] {
        every j, other in done.samples { has_been_marked(other, i, j + 1) }
      }

      invariant every j in 0..at { has_been_marked(site.samples[j], index, j + 1) }

      marks = piper.marks(sample, index, at + 1, tolerance)
      [cations, anions, both] = marks else continue
      drawn = marks.map(mark => symbols.draw_mark(mark.look, pixel(mark.point)))

      // The style sheet shows this line while the pointer is over any of the three marks.
      route = "M{pixel(cations.point)}L{pixel(both.point)}L{pixel(anions.point)}"
      projection: Html = "<path class='projection' d='{route}'/>"
      groups.push(
        "<g class='sample'><title>{site.name}, {sample.date.text()}</title>{projection}{drawn}</g>\n"
      )
    }
  }

  Html.join(groups)
}

// Links each site's marks in date order, in each panel. A link passes over an incomplete sample.
pub fn draw_tracks(sites: [Site]) -> Html {
  // A track is drawn as the site whose marks it joins, and no site with two samples is left out.
  claim before symbols.draw_track(index, stops) {
    index < sites.size and any panel in 0..3 { is_track(sites[index], panel, stops) }
  }

  claim every index, site in sites {
    if waters(site.samples).size >= 2 {
      every panel in 0..3 { has_been_linked(site, index, panel) }
    }
  }

  var tracks = List<Html>()
  for index, site in sites {
    var stops = List<[piper.Point; 3]>()
    for at, sample in site.samples {
      invariant stops.size == waters(site.samples[..at]).size
      invariant every i, measured in waters(site.samples[..at]) {
        stops[i] == piper.points(measured)
      }

      if sample.analysis is :complete(measured) { stops.push(piper.points(measured)) }
    }

    if stops.size < 2 { continue }
    for panel in 0..3 {
      invariant every done in 0..panel { has_been_linked(site, index, done) }

      tracks.push(symbols.draw_track(index, stops.map(points => pixel(points[panel]))))
    }
  }

  Html.join(tracks)
}

// Joins each pair of source samples that an estimate used. Their blends lie along that line.
pub fn draw_mixing_lines(sites: [Site], mix: Mixing) -> Html {
  var drawn = Set<(Date, Date)>(), route = ""
  for index, site in sites {
    for sample in site.samples {
      estimate = mix.estimate(index, sample) else continue
      if not drawn.add((estimate.first.date, estimate.second.date)) { continue }
      from = piper.points(estimate.first.water)
      to = piper.points(estimate.second.water)
      for panel in 0..3 { route.add("M{pixel(from[panel])}L{pixel(to[panel])}") }
    }
  }

  "<path class='mixing' d='{route}'/>"
}

// The terms that the claims above use.

// The look's site and number name a complete sample. It has that sample's flag, and is at one of
// its three points.
spec fn is_true_mark(sites: [Site], tolerance: Percent, look: Look, place: Pixel) -> Bool {
  sites.get(look.site) is some(site)
    and site.samples.get(look.number - 1) is some(sample)
    and sample.analysis is :complete(measured)
    and look.is_flagged == not measured.is_balanced(tolerance)
    and any panel in 0..3 { identical(place, pixel(piper.points(measured)[panel])) }
}

spec fn has_been_marked(sample: Sample, site: Int, number: Int) -> Bool {
  if sample.analysis is :complete(measured) {
    every panel in 0..3 {
      any symbols.draw_mark(look, place) returned _ {
        look.site == site
          and look.number == number
          and identical(place, pixel(piper.points(measured)[panel]))
      }
    }
  } else {
    true
  }
}

// Those of the complete samples.
spec fn waters(samples: [Sample]) -> List<Water> {
  samples.filter_map(sample => if sample.analysis is :complete(measured) { measured } else { none })
}

// The stops are at the site's own marks in this panel, all of them and in their order.
spec fn is_track(site: Site, panel: Int, stops: [Pixel]) -> Bool {
  0 <= panel < 3
    and stops.size == waters(site.samples).size
    and every at, measured in waters(site.samples) {
      identical(stops[at], pixel(piper.points(measured)[panel]))
    }
}

spec fn has_been_linked(site: Site, index: Int, panel: Int) -> Bool {
  any symbols.draw_track(drawn, stops) returned _ {
    drawn == index and is_track(site, panel, stops)
  }
}
