// Positions on the page, and text that fits there.
import markup
import unicode
import ./piper { Point }
import ./water { whole }

pub const width = 1100
pub const margin = 40
pub const base_line = 900  // The y of the triangles' bottom edges.

const edge_length = 420.0
const origin_x = 88.0

// As in SVG, y grows downward.
pub data Pixel { x: F64, y: F64 }

pub fn Pixel.new(x: Int, y: Int) -> Pixel { Pixel { x: F64(x), y: F64(y) } }

pub Pixel is Shown {
  fn text(self) -> Text { "{@x.round_to(2)},{@y.round_to(2)}" }
}

pub fn pixel(point: Point) -> Pixel {
  along = F64(point.along) / F64(whole) * edge_length
  up = F64(point.up) / F64(whole) * edge_length
  Pixel { x: origin_x + along + up / 2.0, y: F64(base_line) - up * 0.75.sqrt() }
}

// Goes `distance` pixels from here in the direction of `target`, which must be somewhere else.
pub fn Pixel.toward(self, target: Pixel, distance: F64) -> Pixel {
  part = distance / @distance_to(target)
  Pixel { x: @x + (target.x - @x) * part, y: @y + (target.y - @y) * part }
}

pub fn Pixel.distance_to(self, other: Pixel) -> F64 { (other.x - @x).hypot(other.y - @y) }

// The direction of `target`, in degrees clockwise from the right.
pub fn Pixel.angle_to(self, target: Pixel) -> F64 {
  (target.y - @y).atan2(target.x - @x).to_degrees().round_to(1)
}

pub fn fits(text: Str, columns: Int) -> Bool { unicode.display_width(text) <= columns }

// The content of a <text> element. What's too long is cut short, and shown in full as a tooltip.
pub fn fitted(text: Str, columns: Int) -> Html {
  if fits(text, columns) { return "{text}" }
  "{unicode.truncate(text, columns)}<title>{text}</title>"
}
