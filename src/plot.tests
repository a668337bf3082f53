import ./fixtures { between, survey_of }

// Pure salts, whose marks are at corners. The dates are out of order, and the sites are mixed.
const rows = """
  Weir,2026-03-01,0,0,1,0,0,1
  Adit,2026-02-01,0,1,0,0,1,0
  Weir,2026-01-01,1,0,0,1,0,0
  Weir,2026-02-01,1,0,0,,0,0
  Weir,2026-04-01,0,2,0,0,1,0
  """

test "each site's samples are linked in date order, in each panel" {
  drawn = draw_tracks(survey_of(rows).sites)
  expect between(drawn.text(), "points='", "'") == [
    "88,900 508,900 298,536.27",
    "592,900 1012,900 802,536.27",
    "340,463.52 760,463.52 550,99.79",
  ]
}

test "the arrows point forward in time" {
  drawn = draw_tracks(survey_of(rows).sites)
  expect between(drawn.text(), "rotate(", ")") == ["0", "-120", "0", "-120", "0", "-120"]
}

test "a sample's three marks differ only in where they are" {
  groups = between(draw_samples(survey_of(rows).sites, 5).text(), "<g class='sample'>", "\n")
  expect groups.map(group => between(group, "<title>", "<")[0])
    == ["Weir, 2026-01-01", "Weir, 2026-03-01", "Weir, 2026-04-01", "Adit, 2026-02-01"]
  expect between(groups[1], "translate(", ")") == ["508,900", "1012,900", "760,463.52"]
  looks = groups.map(group => between(group, ")'>", "</g>"))
  for three in looks { expect three == List.filled(3, three[0]) }
  expect Set.of(looks.map(three => three[0])).size == 4
  expect looks.map(three => three[0].contains("class='flag'")) == [false, false, true, false]
}

test "a mixing line is drawn once for each pair of source samples that's used" {
  sites = survey_of("""
    Adit,2026-01-01,0,1,0,0,1,0
    Adit,2030-01-01,0,0,1,0,0,1
    Spring,2026-01-01,1,0,0,1,0,0
    Weir,2026-01-01,1,1,0,1,1,0
    Weir,2026-02-01,2,1,0,2,1,0
    """).sites
  drawn = draw_mixing_lines(sites, Mixing(sites, ("Adit", "Spring"), 5, 10))
  expect between(drawn.text(), " d='", "'")
    == ["M298,536.27L88,900M802,536.27L592,900M550,99.79L340,463.52"]
}
