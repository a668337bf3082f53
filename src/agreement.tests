// Checks that the parts of a finished figure agree with the model, and with each other.
import random
import ./fixtures { Choices, csv_from, csv_header, mixing_header, svg_from }
import ./model { Survey, Visit, either_survey, random_survey, sources, traced_survey }
import ./readback { Line, Spot, Symbol, are_at, csv_lines, number }
import ./source { Pin }
import ./water { Hundredths, Percent }

const roles: [Str; 2] = [" (first source)", " (second source)"]

fn percent(amount: Int) -> Percent { Hundredths.units(100 * amount) }

fn choices_of(given: Survey, is_mixed: Bool) -> Choices {
  Choices {
    tolerance: percent(given.tolerance),
    mix: if is_mixed { (sources[0], sources[1]) } else { none },
    max_misfit: percent(given.max_misfit),
    tracers: given.tracers,
    pins: given.pins.map(((site, day)) => Pin { site, day }),
  }
}

fn figure_of(given: Survey, is_mixed: Bool) -> Text {
  svg_from(given.ion_file(), given.sample_file(), choices_of(given, is_mixed))
}

fn svg_of(given: Survey) -> Text { figure_of(given, is_mixed: given.can_mix()) }

fn table_of(given: Survey) -> List<List<Text>> {
  readback.rows(svg_of(given)).map(row => row.cells)
}

fn csv_of(given: Survey, is_mixed: Bool) -> List<Line> {
  text = csv_from(given.ion_file(), given.sample_file(), choices_of(given, is_mixed))
  expect text.lines()[0]
    == if is_mixed { mixing_header(given.ions.map(ion => ion.name)) } else { csv_header }
  csv_lines(text)
}

// The CSV's rows for the sites that aren't sources.
fn estimate_rows(given: Survey) -> List<Line> {
  csv_of(given, is_mixed: true).filter(line => line.source == "")
}

// The surveys that the tests below draw.

test "the random surveys have the awkward cases in them" {
  surveys = List.filled_by(100, seed => random_survey(u32(seed)))
  histories = surveys.flat_map(given => given.sites().map(site => given.history(site)))
  expect surveys.any(given => given.sites().size > 12)
  expect surveys.any(given => given.ions.size > 10)
  expect surveys.any(given => given.visits.any(visit => given.is_flagged(visit)))
  expect histories.any(visits => visits.all(visit => visit.blank is not none))
  expect histories.any(visits => visits.size > 2 and visits[1].blank is not none)
  expect histories.any(visits => visits.size > 1 and visits[0].date == visits[1].date)

  mixed = surveys.filter(given => given.can_mix())
  estimates = mixed.flat_map(given => given.visits.filter_map(visit => given.estimate(visit)))
  reasons = estimates.map(found => if found.verdict is :withheld(reason) { reason } else { "" })
  expect Set.of(reasons).size == 5  // A share, and each of the four reasons for none.
  expect mixed.size > 30
}

test "the random surveys with tracers have shares, and every reason for none" {
  mixed = List.filled_by(200, seed => traced_survey(u32(seed))).filter(given => given.can_mix())
  estimates = mixed.flat_map(given => given.visits.filter_map(visit => given.estimate(visit)))
  reasons = estimates.map(found => if found.verdict is :withheld(reason) { reason } else { "" })
  expect Set.of(reasons).size == 6
}

test "the random surveys with pins have the awkward cases in them" {
  surveys = List.filled_by(300, seed => random_survey(u32(seed)).with_pins(u32(seed)))
  mixed = surveys.filter(given => given.can_mix())
  expect mixed.size > 75 and mixed.any(given => given.pins.size == 2)
  expect mixed.any(given => estimate_rows(given) != estimate_rows(Survey { ..given, pins: [] }))

  // For each pin, whether each complete sample from its day is flagged.
  days = surveys.flat_map(given => given.pins.map(((site, day)) => {
    visits = given.history(site).filter(visit => visit.date == day and visit.blank is none)
    visits.map(visit => given.is_flagged(visit))
  }))

  expect days.has([]) and days.has([true]) and days.has([true, false]) and days.has([false, false])
}

// The diagram.

test "each complete sample has three marks where the model puts them" (seed: u32) {
  given = either_survey(seed)
  svg = svg_of(given)
  plotted = readback.plotted(svg)
  var next = 0
  for site in given.sites() {
    for at, visit in given.history(site) {
      if visit.blank is not none { continue }
      sample = plotted[next]
      next += 1
      spots = given.spots(visit)
      expect sample.tooltip == "{site}, {visit.date}"
      expect are_at(sample.marks.map(mark => mark.at), spots)
      expect are_at(sample.projection, [spots[0], spots[2], spots[1]])
      for mark in sample.marks {
        expect mark.number == "{at + 1}" and mark.is_flagged == given.is_flagged(visit)
      }
    }
  }

  expect next == plotted.size

  // The only other marks are the table's, the legend's and the key's two.
  expect svg.count("class='mark'") == 4 * plotted.size + min(given.sites().size, 12) + 2
}

test "a site has one symbol in the diagram, the legend and the table" (seed: u32) {
  given = random_survey(seed)
  svg = svg_of(given)
  legend = readback.site_legend(svg)
  expect legend.map(entry => entry.label) == given.sites().first_items(12)
  expect legend.all(entry => not entry.mark.is_flagged)

  var seen = Set<(Text, Symbol)>(), heading = ""
  for entry in legend { seen.add((entry.label, entry.mark.symbol)) }
  for sample in readback.plotted(svg) {
    for mark in sample.marks { seen.add((Text(sample.tooltip.cut(',').0), mark.symbol)) }
  }

  for row in readback.rows(svg) {
    if row.cells.size == 1 {
      heading = row.cells[0].trim_suffix(roles[0]).trim_suffix(roles[1])
    }

    for mark in row.marks { seen.add((heading, mark.symbol)) }
  }

  // No site has two symbols, and no symbol has two sites.
  expect Set.of(seen.keys().map(pair => pair.0)).size == seen.size
  expect Set.of(seen.keys().map(pair => pair.1)).size == seen.size
}

test "each site's own marks are linked by date, in its own colour" (seed: u32) {
  given = random_survey(seed)
  svg = svg_of(given)
  (tracks, plotted) = (readback.tracks(svg), readback.plotted(svg))
  var next = 0
  for site in given.sites() {
    visits = given.history(site).filter(visit => visit.blank is none)
    if visits.size < 2 { continue }
    own = plotted.filter(sample => sample.tooltip.starts_with("{site},"))
    for panel in 0..3 {
      expect are_at(tracks[next].stops, visits.map(visit => given.spots(visit)[panel]))
      expect tracks[next].colour == own[0].marks[panel].symbol.colour
      next += 1
    }
  }

  expect next == tracks.size
}

test "a link has an arrow to the later sample, unless the marks would hide it" (seed: u32) {
  for track in readback.tracks(svg_of(random_survey(seed))) {
    var next = 0
    for at in 1..track.stops.size {
      (from, to) = (track.stops[at - 1], track.stops[at])
      has_arrow = track.arrows.get(next) is some(arrow)
        and arrow.at.distance_to(from.halfway_to(to)) < 0.02
        and arrow.points_to(to)
      if has_arrow { next += 1 }

      // The limit is 30 pixels, and the stops that were read back are rounded.
      expect if has_arrow { from.distance_to(to) > 29.98 } else { from.distance_to(to) < 30.02 }
    }

    expect next == track.arrows.size
  }
}

test "a mixing line joins each pair of source samples that an estimate used" (seed: u32) {
  given = either_survey(seed)
  if not given.can_mix() {
    expect not svg_of(given).contains("class='mixing'")
    return
  }

  visits = given.sites().flat_map(site => given.history(site))
  var pairs = List<(Visit, Visit)>(), ends = List<Spot>()
  for estimate in visits.filter_map(visit => given.estimate(visit)) {
    pairs.push_unique((estimate.first, estimate.second))
  }

  for (first, second) in pairs {
    for panel in 0..3 {
      ends += [given.spots(first)[panel], given.spots(second)[panel]]
    }
  }

  expect are_at(readback.mixing_lines(svg_of(given)), ends)
}

test "the key gives the limits and the sources that the figure was made with" (seed: u32) {
  given = random_survey(seed)
  svg = svg_of(given)
  key = readback.key(svg)
  expect key.map(entry => (entry.label, entry.mark.number, entry.mark.is_flagged)) == [
    ("A site's second sample", "2", false),
    ("Flagged: imbalance over {given.tolerance}%", "2", true),
  ]

  // Its marks can't be taken for those of a site in the legend.
  expect readback.site_legend(svg).all(entry => entry.mark.symbol != key[0].mark.symbol)

  for line in [">Blends of Site 0<", ">and Site 1<", ">of at most {given.max_misfit}%<"] {
    expect svg.contains(line) == given.can_mix()
  }
}

// Each axis's panel, and the corners that it counts.
const expected_axes: List<(Int, List<Int>)> = [
  (0, [0]),
  (0, [1]),
  (0, [2]),
  (1, [3]),
  (1, [4]),
  (1, [5]),
  (2, [4, 5]),
  (2, [0, 1]),
]

test "reading a mark off an axis gives the share of the ions that it names" (seed: u32) {
  given = random_survey(seed)
  svg = svg_of(given)
  (axes, plotted) = (readback.axes(svg), readback.plotted(svg))
  visits = given.sites().flat_map(site => given.history(site)).filter(visit => visit.blank is none)
  expect axes.size == expected_axes.size
  for index, (panel, corners) in expected_axes {
    counted = corners.flat_map(corner => given.ions.filter(ion => ion.corner == corner))
    expect axes[index].title == counted.map(ion => ion.name).join(" + ")
    for at, visit in visits {
      share = 100.0 * corners.map(corner => given.part(visit, corner)).sum()
      expect (axes[index].reading_at(plotted[at].marks[panel].at) - share).abs() < 0.05
    }
  }
}

fn is_on_edge(spot: Spot, outline: [Spot]) -> Bool {
  List
    .filled_by(outline.size, at => (outline[at], outline[(at + 1) % outline.size]))
    .any(
      ((from, to)) => spot.distance_to(from) + spot.distance_to(to) < from.distance_to(to) + 0.001
    )
}

test "each grid line crosses its panel, and each axis's arrow points up its scale" {
  svg = svg_of(random_survey(1))
  panels = readback.panels(svg)
  expect panels.map(outline => outline.size) == [3, 3, 4]
  for index, axis in readback.axes(svg) {
    outline = panels[expected_axes[index].0]
    expect axis.lines.map(line => line.percent) == [20.0, 40.0, 60.0, 80.0]
    expect axis.lines.all(line => is_on_edge(line.from, outline) and is_on_edge(line.to, outline))
    expect axis.arrow.points_to(axis.lines[3].from)

    // The title is on the other side of the axis from the panel.
    (low, high) = (axis.lines[0], axis.lines[3])
    expect axis.title_at.offset_from(low.from, high.from) * low.to.offset_from(low.from, high.from)
      < 0.0
  }
}

// The table and its shares.

test "the table lists every sample under its site, with its number and its flag" (seed: u32) {
  given = random_survey(seed)
  svg = figure_of(given, is_mixed: false)
  rows = readback.rows(svg)
  var next = 1
  for site in given.sites() {
    expect rows[next].cells == [site]
    next += 1
    for at, visit in given.history(site) {
      expect rows[next].cells == given.cells(visit)
      expect rows[next].marks.map(mark => (mark.number, mark.is_flagged))
        == if visit.blank is none { [("{at + 1}", given.is_flagged(visit))] } else { [] }
      next += 1
    }
  }

  expect next == rows.size

  // No row is hidden by the diagram or another row, or falls off the page.
  heights = [950.0] + rows.map(row => row.y) + [readback.page_height(svg)]
  for at in 1..heights.size { expect heights[at] - heights[at - 1] >= 24.0 }
}

// The first source that can't be used is the one that's complained of.
fn expect_refusal(given: Survey) {
  site = sources.first_where(site => not given.can_use(site)) else panic("it can't be mixed")
  visits = given.history(site)
  day = given.pinned_day(site)
  if visits.is_empty() {
    expect figure_of(given, is_mixed: true) fails :unknown_site(_)
  } else if day is none {
    expect figure_of(given, is_mixed: true) fails :no_balanced_sample(_)
  } else if visits.any(visit => visit.date == day and visit.blank is none) {
    expect figure_of(given, is_mixed: true) fails :only_flagged_on(_, _)
  } else {
    expect figure_of(given, is_mixed: true) fails :no_complete_sample_on(_, _)
  }
}

test "each share is the model's, and its bar shows the same" (seed: u32) {
  given = either_survey(seed)
  if not given.can_mix() {
    expect_refusal(given)
    return
  }

  svg = svg_of(given)
  rows = readback.rows(svg)
  first_source = readback.plotted(svg).filter(sample => sample.tooltip.starts_with("Site 0,"))
  expect rows[0].cells[4] == "Share of the water from Site 0"
  var next = 1
  for site in given.sites() {
    expect rows[next].cells
      == [if sources.find(site) is some(at) { "{site}{roles[at]}" } else { site }]
    next += 1
    for visit in given.history(site) {
      row = rows[next]
      next += 1
      estimate = given.estimate(visit) else {
        expect row.cells == given.cells(visit) and row.bar is none
        continue
      }

      expect row.cells == given.cells(visit) + [row.cells[4]] + estimate.last_cells()
      match estimate.verdict {
        :withheld(reason) => expect row.cells[4] == "No share: {reason}" and row.bar is none
        :share(share) => {
          expect (number(row.cells[4]) - share).abs() < 0.0501  // It's shown to 0.1% or better.
          expect row.bar is some(bar)
            and (100.0 * bar.filled - share).abs() < 0.003
            and bar.colour == first_source[0].marks[0].symbol.colour
        }
      }

      // Each cell is under its heading, but for a share, which is at the far end of its bar.
      var columns = copy rows[0].columns
      if row.bar is not none { columns[4] = "705" }
      if estimate.misfit is none { columns.remove(5) }
      expect row.columns == columns
    }
  }

  expect next == rows.size
}

test "the tracers are named between the diagram and the table, in the ion table's order" (
  seed: u32,
) {
  given = either_survey(seed)
  svg = svg_of(given)
  if given.tracers.is_empty() or not given.can_mix() {
    expect not svg.contains("fitted on")
    return
  }

  lines = readback.caption(svg)
  expect lines.map(line => line.1).join(" ")
    == "Shares are fitted on {given.fitted().map(ion => given.ions[ion].name).join(", ")}"

  heights = [950.0]
    + lines.map(line => line.0)
    + readback.rows(svg).map(row => row.y)
    + [readback.page_height(svg)]
  for at in 1..heights.size { expect heights[at] - heights[at - 1] >= 24.0 }
}

test "naming every ion as a tracer gives the same table as naming none" (seed: u32) {
  given = random_survey(seed)
  expect table_of(Survey { ..given, tracers: given.ions.reversed().map(ion => ion.name) })
    == table_of(given)
}

test "an ion that isn't a tracer never changes a share" (seed: u32) {
  given = traced_survey(seed)
  var changed = copy given, rng = random.new(seed)
  for edit visit in changed.visits {
    for at, ion in given.ions {
      if given.tracers.has(ion.name) { continue }
      var other = visit
      other.levels[at] = rng.below(2 * visit.levels[at] + 500)
      if given.is_flagged(other) == given.is_flagged(visit) { visit = other }
    }
  }

  // The first four cells are the date, the charges and the imbalance.
  expect table_of(changed).map(cells => copy cells[min(4, cells.size)..])
    == table_of(given).map(cells => copy cells[min(4, cells.size)..])
}

test "a pinned source's samples from other days never change an estimate" (seed: u32) {
  given =
    (if each(false, true) { traced_survey(seed) } else { random_survey(seed) }).with_pins(seed)
  if not given.can_mix() { return }
  var changed = copy given
  for (site, day) in given.pins {
    changed.visits.retain(visit => visit.site != site or visit.date == day)

    // Now it has a twin of every sample from another day, which would be the nearest to it.
    for visit in given.visits {
      if visit.date != day { changed.visits.push(Visit { ..visit, site }) }
    }
  }

  expect estimate_rows(changed) == estimate_rows(given)
}

// The CSV.

// What the figure's table should say of a row of the CSV.
fn as_in_figure(line: Line) -> List<Text> {
  var cells: List<Text> = [line.date, line.positive, line.negative]
  if line.imbalance != "" {
    cells.push("{if number(line.imbalance) > 0.0 { "+" } else { "" }}{line.imbalance}%")
  }

  cells.push(line.note)
  cells += [line.share, line.misfit].filter(cell => cell != "").map(cell => "{cell}%")
  if line.first_date != "" or line.second_date != "" {
    cells.push("{line.first_date} and {line.second_date}")
  }

  cells.filter(cell => cell != "")
}

test "the CSV and the figure's table agree on every sample, number and reason" (seed: u32) {
  given = either_survey(seed)
  is_mixed = each(false, true) and given.can_mix()
  lines = csv_of(given, is_mixed)
  var next = 0, heading = "", place = 0
  for row in readback.rows(figure_of(given, is_mixed))[1..] {
    if row.cells.size == 1 {
      heading = row.cells[0]
      place = 0
      continue
    }

    line = lines[next]
    next += 1
    place += 1
    expect heading
      == if line.source != "" { "{line.site} ({line.source} source)" } else { line.site }
    expect line.number == "{place}" and row.marks.all(mark => mark.number == line.number)
    expect as_in_figure(line) == row.cells
  }

  expect next == lines.size
}

test "the worst ion is the model's" (seed: u32) {
  given = either_survey(seed)
  if not given.can_mix() { return }
  visits = given.sites().flat_map(site => given.history(site))
  expect csv_of(given, is_mixed: true).map(line => line.worst_ion)
    == visits.map(visit => given.estimate(visit)?.worst_ion else "")
}

test "changes are given exactly where a share is, and each is the sample minus the blend" (
  seed: u32,
) {
  given = either_survey(seed)
  if not given.can_mix() { return }
  lines = csv_of(given, is_mixed: true)
  for at, visit in given.sites().flat_map(site => given.history(site)) {
    (share_cell, cells) = (lines[at].share, lines[at].changes)
    if given.estimate(visit) is some(estimate) and estimate.verdict is :share(share) {
      expect share_cell != ""
      for ion, change in given.changes(visit, estimate, share) {
        expect (number(cells[ion]) - change).abs() < 0.000_500_01
        expect cells[ion].cut('.').1?.size == 3 and cells[ion] != "-0.000"
      }
    } else {
      expect share_cell == "" and cells.all(cell => cell == "")
    }
  }
}
