// The table as CSV, with the same words and numbers as the figure's.
import ./ions { Ion }
import ./mixing { Estimate, Mixing }
import ./survey { Sample, Site }
import ./water { Percent }
import ./wording { milliequivalents, role_cell }

const sample_headings: List<Text> = [
  "site", "number", "date", "positive_meq_l", "negative_meq_l", "imbalance_pct", "note",
]

const mixing_headings: List<Text> = [
  "source", "share_pct", "misfit_pct", "worst_ion", "first_date", "second_date",
]

pub fn table_csv(ions: [Ion], sites: [Site], tolerance: Percent, mix: Mixing?) -> Text {
  // A sample that's listed as flagged is also one that the estimates leave out.
  proved require if mix is some(sources) { sources.tolerance == tolerance }

  // Each sample gets one row, with its site and number, and its estimate if it has one.
  claim before sample_cells(name, number, sample, limit, estimate) {
    limit == tolerance and any index in 0..sites.size {
      name == sites[index].name
        and sites[index].samples.get(number - 1) == sample
        and estimate == mix?.estimate(index, sample)
    }
  }

  claim before estimate_cells(shown, _, _) {
    last sample_cells(_, _, _, _, estimate) returned _ and estimate == shown
  }

  claim after sample_cells(_, _, _, _, estimate) returned _ {
    if estimate is some(found) {
      any estimate_cells(shown, _, _) returned _ { shown == found }
    }
  }

  claim every site in sites {
    every at, sample in site.samples { has_row(site.name, at + 1, sample) }
  }

  claim if succeeds {
    sample_cells.calls.size == sites.sum(site => site.samples.size)
  }

  var headings = sample_headings
  if mix is not none {
    headings += mixing_headings + ions.map(ion => "{ion.name} change")
  }

  var text = line(headings)
  for index, site in sites {
    invariant sample_cells.calls.size == sites[..index].sum(done => done.samples.size)

    for at, sample in site.samples {
      invariant sample_cells.calls.size == sites[..index].sum(done => done.samples.size) + at
      invariant every done in sites[..index] {
        every j, other in done.samples { has_row(done.name, j + 1, other) }
      }

      invariant every j in 0..at { has_row(site.name, j + 1, site.samples[j]) }

      estimate = mix?.estimate(index, sample)
      var cells = sample_cells(site.name, at + 1, sample, tolerance, estimate)
      if mix is some(sources) {
        cells.push(role_cell(sources.role_of(index)))
        if estimate is some(found) { cells += estimate_cells(found, sources, ions) }
      }

      cells.grow_to(headings.size, "")
      text.add(line(cells))
    }
  }

  text
}

spec fn has_row(site: Str, number: Int, sample: Sample) -> Bool {
  any sample_cells(its_site, its_number, listed, _, _) returned _ {
    its_site == site and its_number == number and listed == sample
  }
}

fn sample_cells(
  site: Str,
  number: Int,
  sample: Sample,
  tolerance: Percent,
  estimate: Estimate?,
) -> List<Text> {
  var cells: List<Text> = [site, "{number}", sample.date.text()]
  cells += if sample.analysis is :complete(measured) {
    [
      milliequivalents(measured.positive),
      milliequivalents(measured.negative),
      "{measured.imbalance()}",
    ]
  } else {
    ["", "", ""]
  }

  // A sample that has an estimate has no warning.
  note: Text? = if estimate is some(found) {
    wording.no_share(found.fit)
  } else {
    wording.warning(sample, tolerance)
  }

  cells.push(note else "")
  cells
}

fn estimate_cells(estimate: Estimate, mix: Mixing, ions: [Ion]) -> List<Text> {
  var cells: List<Text> = [
    if estimate.fit is :close(share, _) { wording.share_in_percent(share) } else { "" },
    if estimate.fit.misfit() is some(misfit) { wording.misfit_in_percent(misfit) } else { "" },
    if mix.worst_ion(estimate) is some(ion) { ions[ion].name } else { "" },
    estimate.first.date.text(),
    estimate.second.date.text(),
  ]
  if estimate.changes() is some(changes) { cells += changes.map(change => change_text(change)) }
  cells
}

// A half is rounded away from 0, even where floating point has left it a hair short.
fn change_text(change: F64) -> Text {
  size = (change.abs() + 1e-10).to_fixed(3)
  if change < 0.0 and size != "0.000" { "-{size}" } else { size }
}

// `csv.Writer` won't do, since it also quotes a cell that begins with a byte-order mark.
fn line(cells: [Text]) -> Text { cells.map(cell => quoted_if_needed(cell)).join(",") + "\n" }

const needs_quotes = ascii_set(",\"\r\n")

fn quoted_if_needed(cell: Str) -> Text {
  if cell.find_in(needs_quotes) is none { cell } else { "\"{cell.replace("\"", "\"\"")}\"" }
}
