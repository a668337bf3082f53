// The table below the diagram, which has a row for every sample.
import markup
import ./canvas { Pixel, margin, width }
import ./piper
import ./survey { Sample, Site }
import ./symbols
import ./water { Charge, Percent, Water, percent_text }

const row_height = 28

// Text begins at its column's x, and numbers end there.
const date_x = 84
const positive_x = 250
const negative_x = 330
const imbalance_x = 415
const note_x = 445

// Returns the table, and the y at which it ends.
pub fn draw(sites: [Site], tolerance: Percent, top: Int) -> (Html, Int) {
  var rows: List<Html> = [draw_headings()]
  for index, site in sites {
    rows.push(draw_site_name(site.name))
    for at, sample in site.samples { rows.push(draw_row(sample, index, at + 1, tolerance)) }
  }

  var placed = List<Html>()
  for at, row in rows {
    placed.push("<g class='row' transform='translate(0,{top + at * row_height})'>{row}</g>\n")
  }

  (Html.join(placed), top + rows.size * row_height)
}

fn text_cell(x: Int, content: Html) -> Html { "<text x='{x}' y='4'>{content}</text>" }

fn number_cell(x: Int, number: Str) -> Html { "<text class='number' x='{x}' y='4'>{number}</text>" }

fn draw_headings() -> Html {
  cells = [
    text_cell(date_x, "Date"),
    number_cell(positive_x, "+ meq/L"),
    number_cell(negative_x, "− meq/L"),
    number_cell(imbalance_x, "Imbalance"),
  ]
  "<g class='quiet'>{cells}</g>"
}

fn draw_site_name(name: Str) -> Html {
  band: Html = "<rect class='band' x='{margin}' y='-12' width='{width - 2 * margin}' height='24'/>"
  "{band}<text class='heading' x='{margin + 8}' y='5'>{canvas.fitted(name, 100)}</text>"
}

fn draw_row(sample: Sample, site: Size, number: Int, tolerance: Percent) -> Html {
  var cells = List<Html>()
  if piper.marks(sample, site, number, tolerance).first() is some(mark) {
    cells.push(symbols.draw_mark(mark.look, Pixel(margin + 16, 0)))
  }

  cells.push(text_cell(date_x, "{sample.date.text()}"))
  match sample.analysis {
    :incomplete(reason) => cells.push(warning("Incomplete, so not plotted: {reason}"))
    :complete(measured) => {
      cells.push(draw_charges(measured))
      if not measured.is_balanced(tolerance) {
        cells.push(warning("Flagged: its charges disagree by more than {percent_text(tolerance)}"))
      }
    }
  }

  Html.join(cells)
}

fn warning(message: Str) -> Html {
  "<text class='warning' x='{note_x}' y='4'>{canvas.fitted(message, 90)}</text>"
}

fn draw_charges(measured: Water) -> Html {
  imbalance = measured.imbalance()
  Html.join([
    number_cell(positive_x, milliequivalents(measured.positive)),
    number_cell(negative_x, milliequivalents(measured.negative)),
    number_cell(imbalance_x, "{if imbalance > 0 { "+" } else { "" }}{imbalance}%"),
  ])
}

fn milliequivalents(charge: Charge) -> Text { (F64(charge) / 1e6).to_fixed(3) }
