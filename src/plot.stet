// The samples, as they're drawn on the diagram.
import markup
import time { Date }
import ./canvas { pixel }
import ./mixing { Mixing }
import ./piper
import ./survey { Site }
import ./symbols
import ./water { Percent }

pub fn draw_samples(sites: [Site], tolerance: Percent) -> Html {
  var groups = List<Html>()
  for index, site in sites {
    for at, sample in site.samples {
      marks = piper.marks(sample, index, at + 1, tolerance)
      [cations, anions, both] = marks else continue
      drawn = marks.map(mark => symbols.draw_mark(mark.look, pixel(mark.point)))

      // The style sheet shows this line while the pointer is over any of the three marks.
      route = "M{pixel(cations.point)}L{pixel(both.point)}L{pixel(anions.point)}"
      projection: Html = "<path class='projection' d='{route}'/>"
      groups.push(
        "<g class='sample'><title>{site.name}, {sample.date.text()}</title>{projection}{drawn}</g>\n"
      )
    }
  }

  Html.join(groups)
}

// Links each site's marks in date order, in each panel. A link passes over an incomplete sample.
pub fn draw_tracks(sites: [Site]) -> Html {
  var tracks = List<Html>()
  for index, site in sites {
    var stops = List<[piper.Point; 3]>()
    for sample in site.samples {
      if sample.analysis is :complete(measured) { stops.push(piper.points(measured)) }
    }

    if stops.size < 2 { continue }
    for panel in 0..3 {
      tracks.push(symbols.draw_track(index, stops.map(points => pixel(points[panel]))))
    }
  }

  Html.join(tracks)
}

// Joins each pair of source samples that an estimate used. Their blends lie along that line.
pub fn draw_mixing_lines(sites: [Site], mix: Mixing) -> Html {
  var drawn = Set<(Date, Date)>(), route = ""
  for index, site in sites {
    if mix.is_source(index) { continue }
    for sample in site.samples {
      estimate = mix.estimate(sample) else continue
      if not drawn.add((estimate.first.date, estimate.second.date)) { continue }
      from = piper.points(estimate.first.water)
      to = piper.points(estimate.second.water)
      for panel in 0..3 { route.add("M{pixel(from[panel])}L{pixel(to[panel])}") }
    }
  }

  "<path class='mixing' d='{route}'/>"
}
