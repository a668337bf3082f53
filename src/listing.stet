// Lays out the table below the diagram, which has a row for every sample. What a row says of its
// sample comes from wording.stet.
import markup
import ./canvas { Pixel, Place, margin, width }
import ./mixing { Estimate, Mixing, Role }
import ./piper
import ./spelling { name_key }
import ./survey { Sample, Site }
import ./symbols
import ./water { Percent, Share, Water, whole }
import ./wording { milliequivalents, misfit_in_percent, role_label, share_in_percent }

const row_height = 28

// Text begins at its column's x, and numbers end there.
const date_x = 84
const positive_x = 250
const negative_x = 330
const imbalance_x = 415
const note_x = 445
const share_x = 705
const misfit_x = 780
const sources_x = 810

const bar_width = 190
const name_x = margin + 8
const share_heading = "Share of the water from "

const name_place = Place(:heading, width - 2 * name_x, columns: 100)
const warning_place = Place(:body, width - margin - note_x, columns: 90)

// Both sources have the same room, so that they're cut alike if they begin alike.
const source_place = name_place.beside_widest(Role.all.map(role => Text(role_label(role))))

// These two share the space from a note's start to a misfit's end with the widest text beside them.
const heading_place = Place(:body, misfit_x - note_x, columns: 18).beside("{share_heading}  Misfit")

const misfit_place = Place(:body, misfit_x - note_x, columns: 20)
  .beside_widest(wording.reasons_with_misfit)
  .beside("  ")

// Returns the table, and the y at which it ends.
pub fn draw(sites: [Site], tolerance: Percent, mix: Mixing?, top: Int) -> (Html, Int) {
  proved require if mix is some(sources) { sources.tolerance == tolerance }

  // Each sample gets one row, below its site's name, with the site and number that its marks have.
  claim before draw_row(sample, site, number, limit) {
    site < sites.size
      and sites[site].samples.get(number - 1) == sample
      and limit == tolerance
      and last draw_site_name(name, _, _) returned _
      and name == sites[site].name
  }

  // The sources are called first and second as the estimates have them, and no other site is.
  claim before draw_row(_, site, _, _) {
    last draw_site_name(_, role, _) returned _
      and (role is :first_source) == (mix is some(sources) and site == sources.first.site)
      and (role is :second_source) == (mix is some(sources) and site == sources.second.site)
  }

  claim every index, site in sites {
    every at in 0..site.samples.size { has_been_listed(index, at + 1) }
  }

  claim if succeeds { draw_row.calls.size == sites.sum(site => site.samples.size) }

  // An estimate is that of the row it follows, which is never a flagged sample's or a source's.
  claim before draw_estimate(estimate, _) {
    mix is some(sources)
      and last draw_row(sample, site, _, _) returned _
      and sources.estimate(site, sample) == estimate
      and sample.analysis is :complete(measured)
      and measured.is_balanced(tolerance)
      and site != sources.first.site
      and site != sources.second.site
  }

  // And every other sample's row is followed by its estimate.
  claim after draw_row(sample, site, _, _) returned _ {
    if mix is some(sources) and sources.estimate(site, sample) is some(estimate) {
      any draw_estimate(drawn, _) returned _ { drawn == estimate }
    }
  }

  // If the sources would be cut alike, only their whole names can tell them apart in print.
  keeps_sources_whole = mix is some(sources) and are_alike_if_cut(sources)
  var rows: List<Html> = [draw_headings(mix)]
  for index, site in sites {
    rows.push(draw_site_name(site.name, mix?.role_of(index) else :not_source, keeps_sources_whole))
    for at, sample in site.samples {
      invariant every i, done in sites[..index] {
        every j in 0..done.samples.size { has_been_listed(i, j + 1) }
      }

      invariant every j in 0..at { has_been_listed(index, j + 1) }

      var row = draw_row(sample, index, at + 1, tolerance)
      if mix is some(sources) and sources.estimate(index, sample) is some(estimate) {
        row.add(draw_estimate(estimate, symbols.colour(sources.first.site)))
      }

      rows.push(row)
    }
  }

  var placed = List<Html>()
  for at, row in rows {
    placed.push("<g class='row' transform='translate(0,{top + at * row_height})'>{row}</g>\n")
  }

  (Html.join(placed), top + rows.size * row_height)
}

spec fn has_been_listed(site: Int, number: Int) -> Bool {
  any draw_row(_, drawn_site, drawn_number, _) returned _ {
    drawn_site == site and drawn_number == number
  }
}

fn text_cell(x: Int, content: Html) -> Html { "<text x='{x}' y='4'>{content}</text>" }

fn number_cell(x: Int, number: Html) -> Html {
  "<text class='number' x='{x}' y='4'>{number}</text>"
}

fn draw_headings(mix: Mixing?) -> Html {
  var cells: List<Html> = [
    text_cell(date_x, "Date"),
    number_cell(positive_x, "+ meq/L"),
    number_cell(negative_x, "− meq/L"),
    number_cell(imbalance_x, "Imbalance"),
  ]
  if mix is some(sources) {
    // A name that's cut short could be either source's, and a tooltip isn't printed.
    source: Str = if heading_place.fits(sources.first.name) {
      sources.first.name
    } else {
      "the first source"
    }

    cells.push(text_cell(note_x, "{share_heading}{source}"))
    cells.push(number_cell(misfit_x, "Misfit"))
    cells.push(text_cell(sources_x, "Sources sampled on"))
  }

  "<g class='quiet'>{cells}</g>"
}

fn are_alike_if_cut(sources: Mixing) -> Bool {
  name_key(source_place.cut(sources.first.name)) == name_key(source_place.cut(sources.second.name))
}

fn draw_site_name(name: Str, role: Role, keeps_sources_whole: Bool) -> Html {
  band: Html = "<rect class='band' x='{margin}' y='-12' width='{width - 2 * margin}' height='24'/>"
  if role is not :not_source and keeps_sources_whole {
    // It's squeezed or stretched to the band's width.
    return "{band}<text class='heading' x='{name_x}' y='5' textLength='{width - 2 * name_x}' lengthAdjust='spacingAndGlyphs'>{name}{role_label(role)}</text>"
  }

  place = if role is :not_source { name_place } else { source_place }
  "{band}<text class='heading' x='{name_x}' y='5'>{place.fitted(name)}{role_label(role)}</text>"
}

fn draw_row(sample: Sample, site: Size, number: Int, tolerance: Percent) -> Html {
  // Its mark matches the diagram's, and it has a warning if it's incomplete or flagged.
  claim before symbols.draw_mark(look, _) {
    sample.analysis is :complete(measured)
      and look == piper.Look { site, number, is_flagged: not measured.is_balanced(tolerance) }
  }

  claim if succeeds {
    (draw_warning called)
      == not (sample.analysis is :complete(measured) and measured.is_balanced(tolerance))
  }

  var cells = List<Html>()
  if piper.marks(sample, site, number, tolerance).first() is some(mark) {
    cells.push(symbols.draw_mark(mark.look, Pixel(margin + 16, 0)))
  }

  cells.push(text_cell(date_x, "{sample.date.text()}"))
  if sample.analysis is :complete(measured) { cells.push(draw_charges(measured)) }
  if wording.warning(sample, tolerance) is some(message) { cells.push(draw_warning(message)) }
  Html.join(cells)
}

fn draw_warning(message: Str) -> Html {
  "<text class='warning' x='{note_x}' y='4'>{warning_place.fitted(message)}</text>"
}

fn draw_charges(measured: Water) -> Html {
  imbalance = measured.imbalance()
  Html.join([
    number_cell(positive_x, "{milliequivalents(measured.positive)}"),
    number_cell(negative_x, "{milliequivalents(measured.negative)}"),
    number_cell(imbalance_x, "{if imbalance > 0 { "+" } else { "" }}{imbalance}%"),
  ])
}

fn draw_estimate(estimate: Estimate, colour: Str) -> Html {
  // A share is shown for a close fit and no other, and it's that fit's share.
  claim before draw_share(shown, _) { estimate.fit is :close(share, _) and shown == share }
  claim if succeeds { (draw_share called) == (estimate.fit is :close(_, _)) }

  var cells = List<Html>()
  if estimate.fit is :close(share, _) { cells.push(draw_share(share, colour)) }
  if wording.no_share(estimate.fit) is some(reason) {
    cells.push("<text class='quiet' x='{note_x}' y='4'>{reason}</text>")
  }

  if estimate.fit.misfit() is some(misfit) {
    cells.push(number_cell(misfit_x, misfit_place.fitted("{misfit_in_percent(misfit)}%")))
  }

  dates = "{estimate.first.date} and {estimate.second.date}"
  cells.push(text_cell(sources_x, "{dates}"))
  Html.join(cells)
}

fn draw_share(share: Share, colour: Str) -> Html {
  filled = (F64(bar_width * share) / F64(whole)).round_to(2)
  Html.join([
    "<rect class='band' x='{note_x}' y='-7' width='{bar_width}' height='14'/>",
    "<rect x='{note_x}' y='-7' width='{filled}' height='14' fill='{colour}'/>",
    "<text class='number share' x='{share_x}' y='4'>{share_in_percent(share)}%</text>",
  ])
}
