// The empty diagram: its three panels, with their grids and labelled axes.
import markup
import ./canvas { Pixel, Place, edge_length, pixel }
import ./ions { Corner, Ion }
import ./piper { Point, anion_start, gap }
import ./water { whole }

// An edge that measures the share of some corners' ions, from 0% at `from` to 100% at `to`.
// `outward` is one step along its grid lines, away from the panel.
data Axis { corners: List<Corner>, from: Point, to: Point, outward: Point }

fn at(along: Int, up: Int) -> Point { Point { along, up } }

fn axis(take corners: List<Corner>, from: Point, to: Point, outward: Point) -> Axis {
  Axis { corners, from, to, outward }
}

const calcium = at(0, 0)
const magnesium = at(0, whole)
const sodium = at(whole, 0)
const bicarbonate = at(anion_start, 0)
const sulfate = at(anion_start, whole)
const chloride = at(anion_start + whole, 0)
const diamond_left = at(0, anion_start)
const diamond_top = at(0, anion_start + whole)
const diamond_right = at(whole, anion_start)
const diamond_bottom = at(whole, gap)

const triangle_axes: List<Axis> = [
  axis([:calcium], sodium, calcium, at(1, -1)),
  axis([:magnesium], calcium, magnesium, at(-1, 0)),
  axis([:sodium], magnesium, sodium, at(0, 1)),
  axis([:bicarbonate], sulfate, bicarbonate, at(-1, 1)),
  axis([:sulfate], chloride, sulfate, at(1, 0)),
  axis([:chloride], bicarbonate, chloride, at(0, -1)),
]

const diamond_axes: List<Axis> = [
  axis([:sulfate, :chloride], diamond_left, diamond_top, at(-1, 1)),
  axis([:calcium, :magnesium], diamond_right, diamond_top, at(0, 1)),
]

fn Axis.tick(self, percent: Int) -> Point {
  at(
    @from.along + (@to.along - @from.along) * percent / 100,
    @from.up + (@to.up - @from.up) * percent / 100,
  )
}

// Follows the grid line through a tick out of the panel, or into it for a negative distance.
fn Axis.beyond(self, percent: Int, distance: Int) -> Point {
  tick = @tick(percent)
  at(tick.along + @outward.along * distance, tick.up + @outward.up * distance)
}

pub fn draw(ions: [Ion]) -> Html {
  outlines = [
    "{pixel(calcium)} {pixel(magnesium)} {pixel(sodium)}",
    "{pixel(bicarbonate)} {pixel(sulfate)} {pixel(chloride)}",
    "{pixel(diamond_left)} {pixel(diamond_top)} {pixel(diamond_right)} {pixel(diamond_bottom)}",
  ]
  var parts = List<Html>()
  for outline in outlines { parts.push("<polygon class='panel' points='{outline}'/>\n") }
  for edge in triangle_axes { parts.push(draw_axis(edge, ions, percent => 100 - percent)) }
  for edge in diamond_axes { parts.push(draw_axis(edge, ions, _ => 100)) }
  Html.join(parts)
}

// `depth` says how far across the panel it is from a tick, in percent of an edge.
fn draw_axis(edge: Axis, ions: [Ion], depth: fn(Int) -> Int) -> Html {
  var grid = "", ticks = "", numbers = List<Html>()
  for percent in 20..100 by 20 {
    tick = pixel(edge.tick(percent))
    outside = pixel(edge.beyond(percent, whole))
    grid.add("M{tick}L{pixel(edge.beyond(percent, -depth(percent) * whole / 100))}")
    ticks.add("M{tick}L{tick.toward(outside, 6.0)}")
    place = "{tick.toward(outside, 17.0)}"
    numbers.push("<text class='tick' transform='translate({place})' y='4'>{percent}</text>")
  }

  "<path class='grid' d='{grid}'/><path class='ticks' d='{ticks}'/>{numbers}{draw_title(edge, ions)}\n"
}

// Names the axis's ions beside it, the right way up, with an arrow toward 100%.
fn draw_title(edge: Axis, ions: [Ion]) -> Html {
  names = edge.corners
    .flat_map(corner => ions.filter(ion => ion.corner == corner))
    .map(ion => ion.name)
    .join(" + ")
  from = pixel(edge.from)
  to = pixel(edge.to)
  middle = pixel(edge.tick(50))
  is_below = pixel(edge.beyond(50, whole)).y > middle.y + 1.0
  label = Place(:heading, edge_length, columns: 40).beside(" →").fitted(names)
  (angle, text): (F64, Html) = if from.x < to.x {
    (from.angle_to(to), "{label} →")
  } else {
    (to.angle_to(from), "← {label}")
  }

  transform = "translate({middle}) rotate({angle})"
  "<text class='axis' transform='{transform}' y='{if is_below { 44 } else { -32 }}'>{text}</text>"
}
