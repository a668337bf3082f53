// The samples, as they're drawn on the diagram.
import markup
import ./canvas { pixel }
import ./piper
import ./survey { Site }
import ./symbols
import ./water { Percent }

pub fn draw_samples(sites: [Site], tolerance: Percent) -> Html {
  var groups = List<Html>()
  for index, site in sites {
    for at, sample in site.samples {
      marks = piper.marks(sample, index, at + 1, tolerance)
      [cations, anions, both] = marks else continue
      drawn = marks.map(mark => symbols.draw_mark(mark.look, pixel(mark.point)))

      // The style sheet shows this line while the pointer is over any of the three marks.
      route = "M{pixel(cations.point)}L{pixel(both.point)}L{pixel(anions.point)}"
      projection: Html = "<path class='projection' d='{route}'/>"
      groups.push(
        "<g class='sample'><title>{site.name}, {sample.date.text()}</title>{projection}{drawn}</g>\n"
      )
    }
  }

  Html.join(groups)
}
