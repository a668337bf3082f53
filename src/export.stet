// The table as CSV, with the same words and numbers as the figure's.
import ./survey { Sample, Site }
import ./water { Percent }
import ./wording { milliequivalents }

const sample_headings = "site,number,date,positive_meq_l,negative_meq_l,imbalance_pct,note"

pub fn table_csv(sites: [Site], tolerance: Percent) -> Text {
  var text = "{sample_headings}\n"
  for site in sites {
    for at, sample in site.samples {
      text.add(line(sample_cells(site.name, at + 1, sample, tolerance)))
    }
  }

  text
}

fn sample_cells(site: Str, number: Int, sample: Sample, tolerance: Percent) -> List<Text> {
  var cells: List<Text> = [site, "{number}", sample.date.text()]
  cells += if sample.analysis is :complete(measured) {
    [
      milliequivalents(measured.positive),
      milliequivalents(measured.negative),
      "{measured.imbalance()}",
    ]
  } else {
    ["", "", ""]
  }

  cells.push(wording.warning(sample, tolerance) else "")
  cells
}

// `csv.Writer` won't do, since it also quotes a cell that begins with a byte-order mark.
fn line(cells: [Text]) -> Text { cells.map(cell => quoted_if_needed(cell)).join(",") + "\n" }

const needs_quotes = ascii_set(",\"\r\n")

fn quoted_if_needed(cell: Str) -> Text {
  if cell.find_in(needs_quotes) is none { cell } else { "\"{cell.replace("\"", "\"\"")}\"" }
}
