import ./fixtures { survey_of, unit_ions }
import ./ions

const spring = "Spring,2026-01-01,1,0,0,1,0,0\n"

// Estimates the first sample of the file's first site.
fn estimate_of(rows: Str) -> Estimate? {
  sites = survey_of(rows).sites
  Mixing(sites, ("adit", "Spring"), 5, 10).estimate(0, sites[0].samples[0])
}

test "a seep that has weakened is compared as it was at the time" {
  adit = "Adit,2026-01-01,0,20,0,0,20,0\nAdit,2027-01-01,0,10,0,0,10,0\n"
  expect estimate_of("Weir,2026-02-01,0.75,5,0,0.75,5,0\n{adit}{spring}")?.fit == :close(250_000, 0)
  expect estimate_of("Weir,2026-12-01,0.5,5,0,0.5,5,0\n{adit}{spring}")?.fit == :close(500_000, 0)
}

test "ions that have reacted spoil the fit, unless they're left out of it" {
  sites =
    survey_of("Weir,2026-01-01,0.75,1.75,0,0,2.5,0\nAdit,2026-01-01,0,10,0,0,10,0\n{spring}").sites
  unreactive = tracers.find(ions.parse(unit_ions), ["Ca", "SO4"])
  weir = sites[0].samples[0]
  expect Mixing(sites, ("Adit", "Spring"), 5, 10).estimate(0, weir)?.fit is some(:poor(_, _))
  expect Mixing(sites, ("Adit", "Spring"), 5, 10, unreactive).estimate(0, weir)?.fit
    == :close(250_000, 0)
}

test "a flagged or incomplete sample gets no estimate" {
  weir = each("0.5,5,0,0.5,6,0", "0.5,5,,0.5,5,0")
  expect estimate_of("Weir,2026-01-01,{weir}\nAdit,2026-01-01,0,10,0,0,10,0\n{spring}") is none
}

test "a source's own sample gets no estimate" {
  adit = "Adit,2026-01-01,0,10,0,0,10,0\n"
  expect estimate_of(each(adit + spring, spring + adit)) is none
}

test "a flagged sample doesn't stand for its source, even on the same day" {
  adit = "Adit,2026-01-01,0,10,0,0,12,0\nAdit,1999-01-01,0,10,0,0,10,0\n"
  expect estimate_of("Weir,2026-01-01,0.5,5,0,0.5,5,0\n{adit}{spring}")?.fit == :close(500_000, 0)
}

test "the sources have to be two sites, each with a balanced sample" {
  sites = survey_of("Adit,2026-01-01,0,10,0,0,12,0\nAdit,2026-01-02,,1,1,1,1,1\n{spring}").sites
  expect Mixing(sites, ("Spring", "Shaft"), 5, 10) fails :unknown_site("Shaft")
  expect Mixing(sites, ("adit", "Spring"), 5, 10) fails :no_balanced_sample("Adit")
  expect Mixing(sites, ("spring", "Spring"), 5, 10) fails :same_site
}

type Day = Int where 1 <= it <= 9

test "a source's reading is the nearest balanced one" (
  others: List<(Day, Bool)>,
  one: Day,
  day: Day,
) {
  // Each row has its own amount of magnesium, by which we can tell which was chosen.
  visits = others + [(one, true)]
  var rows = "Weir,2026-01-0{day},1,1,1,1,1,1\n{spring}", best = (99, 0, 0)
  for at, (visited, is_balanced) in visits {
    rows.add(
      "Adit,2026-01-0{visited},0,{at + 1},0,0,{if is_balanced { at + 1 } else { 3 * (at + 1) }},0\n"
    )
    rank = ((visited - day).abs(), Int(visited), at + 1)
    if is_balanced and rank < best { best = rank }
  }

  expect estimate_of(rows)?.first.water.positive == best.2 * 1_000_000
}

test "nearness is counted in days, across months, years and the whole calendar" {
  (weir, earlier, later, nearest) = each(
    ("2024-03-01", "2024-02-27", "2024-03-03", "2024-03-03"),  // 2024 has a February 29.
    ("2026-03-01", "2026-02-27", "2026-03-03", "2026-02-27"),  // This one is a tie.
    ("2026-01-01", "2025-12-31", "2026-01-03", "2025-12-31"),
    ("9999-12-31", "0001-01-01", "0001-01-02", "0001-01-02"),
  )
  adit = "Adit,{later},0,9,0,0,9,0\nAdit,{earlier},0,8,0,0,8,0\n"
  found = estimate_of("Weir,{weir},1,1,1,1,1,1\n{adit}{spring}") else panic("it's balanced")
  expect found.first.date.text() == nearest
}

test "a pinned source's reading is the day's first balanced one" (
  visits: List<(Day, Bool)>,
  pinned: Day,
  day: Day,
) {
  // As above, a row is known by its amount of magnesium. An incomplete one is added last.
  var rows = "Weir,2026-01-0{day},1,1,1,1,1,1\n{spring}"
  for at, (visited, is_balanced) in visits {
    rows.add(
      "Adit,2026-01-0{visited},0,{at + 1},0,0,{if is_balanced { at + 1 } else { 3 * (at + 1) }},0\n"
    )
  }

  sites = survey_of("{rows}Adit,2026-01-0{pinned},,1,1,1,1,1\n").sites
  names: (Text, Text) = ("adit", "Spring")
  pins = [Pin { site: "ADIT", day: Date { year: 2026, month: 1, day: pinned } }]
  if visits.find((pinned, true)) is some(at) {
    found = Mixing(sites, names, 5, 10, pins: pins).estimate(0, sites[0].samples[0])
    expect found?.first.water.positive == (at + 1) * 1_000_000
  } else if visits.has((pinned, false)) {
    expect Mixing(sites, names, 5, 10, pins: pins) fails :only_flagged_on("Adit", _)
  } else {
    expect Mixing(sites, names, 5, 10, pins: pins) fails :no_complete_sample_on("Adit", _)
  }
}
