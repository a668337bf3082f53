// The lines just above the table that name the tracers.
import markup
import unicode
import ./canvas { Place, margin, width }

const line_height = 24

const line_place = Place(:body, width - 2 * margin, columns: 78)

// Returns the caption, and the y at which it ends. With no names, there's no caption.
pub fn draw(names: [Text], top: Int) -> (Html, Int) {
  if names.is_empty() { return ("", top) }

  // A comma wouldn't show where "Na, dissolved" ends.
  separator = if names.any(name => name.has(',')) { ";" } else { "," }
  var lines: List<Text> = ["Shares are fitted on"], drawn = List<Html>()
  for at, name in names {
    add_phrase(edit lines, if at + 1 < names.size { "{name}{separator}" } else { name })
  }

  for at, line in lines {
    drawn.push("<text x='{margin}' y='{top + at * line_height}'>{line}</text>\n")
  }

  (Html.join(drawn), top + lines.size * line_height)
}

// A phrase is broken only if it's longer than a line, and then between words where it can be.
fn add_phrase(edit lines: List<Text>, phrase: Str) {
  if line_place.fits(phrase) { return add_piece(edit lines, " ", phrase) }
  for word in unicode.words(phrase) {
    if line_place.fits(word) {
      add_piece(edit lines, " ", word)
    } else {
      lines.push("")
      for letter in unicode.graphemes(word) { add_piece(edit lines, "", letter) }
    }
  }
}

// Adds the piece to the last line, after the gap, or else begins a new line with it.
fn add_piece(edit lines: List<Text>, gap: Str, piece: Str) {
  last = lines.size - 1
  longer = "{lines[last]}{gap}{piece}"
  if line_place.fits(longer) { lines[last] = longer } else { lines.push(piece) }
}
