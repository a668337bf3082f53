// Puts the whole SVG file together.
import markup
import ./canvas { Place, margin, width }
import ./caption
import ./frame
import ./ions { Ion }
import ./legend
import ./listing
import ./mixing { Mixing }
import ./plot
import ./survey { Survey }
import ./water { Percent }

const style: Html = embed "style.html"
const title_place = Place(:title, width - 2 * margin, columns: 70)

// All that a figure shows.
pub data Figure { title: Text, ions: List<Ion>, survey: Survey, tolerance: Percent, mix: Mixing? }

pub fn Figure.svg(self) -> Text {
  // A sample that's drawn as flagged is also one that the estimates leave out.
  proved require if @mix is some(mix) { mix.tolerance == @tolerance }

  // Each part is drawn from the whole survey.
  claim any plot.draw_tracks(sites) returned _ { sites == @survey.sites }
  claim any legend.draw_sites(sites) returned _ { sites == @survey.sites }
  claim any plot.draw_samples(sites, tolerance) returned _ {
    sites == @survey.sites and tolerance == @tolerance
  }

  claim any listing.draw(sites, tolerance, mix, _) returned _ {
    sites == @survey.sites and tolerance == @tolerance and mix == @mix
  }

  tracer_names = if @mix is some(mix) { mix.tracers.names(@ions) } else { [] }
  (fitted_on, table_top) = caption.draw(tracer_names, canvas.base_line + 100)
  (rows, bottom) = listing.draw(@survey.sites, @tolerance, @mix, table_top)
  height = bottom + margin
  var mixing_lines: Html = ""
  if @mix is some(mix) {
    mixing_lines = "{plot.draw_mixing_lines(@survey.sites, mix)}{legend.draw_mixing_key(mix)}"
  }

  page: Html = """
    <svg xmlns='http://www.w3.org/2000/svg' width='{width}' height='{height}' viewBox='0 0 {width} {height}'>
    <title>{@title}</title>
    {style}
    <rect width='{width}' height='{height}' fill='white'/>
    <text class='title' x='{margin}' y='48'>{title_place.fitted(@title)}</text>
    <text class='quiet' x='{margin}' y='70'>Each axis is a percentage of the positive or the negative charge.</text>
    {frame.draw(@ions)}
    {legend.draw_sites(@survey.sites)}
    {legend.draw_key(@tolerance)}
    {mixing_lines}
    {plot.draw_tracks(@survey.sites)}
    {plot.draw_samples(@survey.sites, @tolerance)}
    {fitted_on}{rows}
    </svg>

    """
  page.xml()
}
