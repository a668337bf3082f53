// Positions on the page, and text that fits there.
import markup
import unicode
import ./lettering { Font, units_per_pixel }
import ./piper { Point }
import ./water { whole }

pub const width = 1100
pub const margin = 40
pub const base_line = 900  // The y of the triangles' bottom edges.

pub const edge_length = 420
const origin_x = 88.0

// As in SVG, y grows downward.
pub data Pixel { x: F64, y: F64 }

pub fn Pixel.new(x: Int, y: Int) -> Pixel { Pixel { x: F64(x), y: F64(y) } }

pub Pixel is Shown {
  fn text(self) -> Text { "{@x.round_to(2)},{@y.round_to(2)}" }
}

pub fn pixel(point: Point) -> Pixel {
  along = F64(point.along) / F64(whole) * F64(edge_length)
  up = F64(point.up) / F64(whole) * F64(edge_length)
  Pixel { x: origin_x + along + up / 2.0, y: F64(base_line) - up * 0.75.sqrt() }
}

// Goes `distance` pixels from here in the direction of `target`, which must be somewhere else.
pub fn Pixel.toward(self, target: Pixel, distance: F64) -> Pixel {
  part = distance / @distance_to(target)
  Pixel { x: @x + (target.x - @x) * part, y: @y + (target.y - @y) * part }
}

pub fn Pixel.distance_to(self, other: Pixel) -> F64 { (other.x - @x).hypot(other.y - @y) }

// The direction of `target`, in degrees clockwise from the right.
pub fn Pixel.angle_to(self, target: Pixel) -> F64 {
  (target.y - @y).atan2(target.x - @x).to_degrees().round_to(1)
}

// Where some text goes. It's limited in pixels by what's beside it, and in columns for brevity.
pub data Place { font: Font, room: Int, columns: Int }

pub fn Place.new(font: Font, pixels: Int, columns: Int) -> Place {
  Place { font, room: pixels * units_per_pixel, columns }
}

// What's left of the place once these words, which are never cut, are in it too.
pub fn Place.beside(self, words: Str) -> Place {
  Place { ..self, room: @room - @font.width_of(words) }
}

// What's left of the place, whichever of these is in it too.
pub fn Place.beside_widest(self, choices: [Text]) -> Place {
  choices.map(words => @beside(words)).min_by(rest => rest.room) else self
}

pub fn Place.fits(self, text: Str) -> Bool {
  unicode.display_width(text) <= @columns and @font.width_of(text) <= @room
}

// The text, or as much of it as fits with an ellipsis.
pub fn Place.cut(self, text: Str) -> Text {
  if @fits(text) { return text }
  var kept = "", rest = @beside("…")
  for letter in unicode.graphemes(text) {
    rest = rest.beside(letter)
    rest.columns -= unicode.display_width(letter)
    if rest.room < 0 or rest.columns < 1 { break }
    kept.add(letter)
  }

  "{kept}…"
}

// The content of a <text> element. What's too long is cut short, and shown in full as a tooltip.
pub fn Place.fitted(self, text: Str) -> Html {
  if @fits(text) { "{text}" } else { "{@cut(text)}<title>{text}</title>" }
}
