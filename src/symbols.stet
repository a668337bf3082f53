// How a mark is drawn. Sites differ in shape as well as colour, so that they survive a grey print.
import markup
import ./canvas { Pixel }
import ./piper { Look }

// The two lists' sizes share no factor, so 40 sites go by before a pair repeats.
const colours: List<Text> = [
  "#c2510a", "#0b6fb3", "#0a8060", "#8a4bb0", "#b5306f", "#7d6a00", "#157f91", "#4d5560",
]

const outlines: List<Text> = [
  "M-8,0a8,8 0 1 0 16,0a8,8 0 1 0 -16,0Z",  // Circle
  "M-7,-7H7V7H-7Z",                         // Square
  "M0,-10L10,0 0,10 -10,0Z",                // Diamond
  "M0,-12L10.5,6.5H-10.5Z",                 // Triangle
  "M0,12L10.5,-6.5H-10.5Z",                 // Inverted triangle
]

// The site whose marks are grey circles. The key borrows its style.
pub const grey = 15

pub fn colour(site: Size) -> Str { colours[site % colours.size] }

fn outline(site: Size) -> Str { outlines[site % outlines.size] }

// A flagged sample's mark is hollow, with a ring around it.
pub fn draw_mark(look: Look, at: Pixel) -> Html {
  ink = colour(look.site)
  (fill, stroke) = if look.is_flagged { ("white", ink) } else { (ink, "white") }
  ring: Html = if look.is_flagged { "<circle class='flag' r='13'/>" } else { "" }
  shape: Html = "<path d='{outline(look.site)}' fill='{fill}' stroke='{stroke}'/>"
  size = if look.number < 100 { 10 } else if look.number < 1000 { 7 } else { 5 }
  number: Html =
    "<text y='{F64(size) * 0.35}' font-size='{size}' fill='{stroke}'>{look.number}</text>"
  "<g class='mark' transform='translate({at.text()})'>{ring}{shape}{number}</g>"
}

// On a shorter link, the marks would hide the arrow.
const shortest_link_with_arrow = 30.0

// A line through the stops, with an arrow halfway along each link.
pub fn draw_track(site: Size, stops: [Pixel]) -> Html {
  var arrows = List<Html>()
  for at in 1..stops.size {
    (from, to) = (stops[at - 1], stops[at])
    length = from.distance_to(to)
    if length < shortest_link_with_arrow { continue }
    transform = "translate({from.toward(to, length / 2.0)}) rotate({from.angle_to(to)})"
    arrows.push("<path d='M5,0L-4,4V-4Z' transform='{transform}'/>")
  }

  points = stops.map(stop => stop.text()).join(" ")
  line: Html = "<polyline points='{points}' stroke='{colour(site)}'/>"
  "<g class='track' fill='{colour(site)}'>{line}{arrows}</g>\n"
}
