import ./fixtures { survey_of }

test "the legend names the sites that it has room for, and counts the rest" {
  rows = List.filled_by(15, n => "Well {n},2026-01-01,1,1,1,1,1,1").join("\n")
  drawn = draw_sites(survey_of(rows).sites)
  expect drawn.text().contains(">Well 11<") and not drawn.text().contains(">Well 12<")
  expect drawn.text().contains(">and 3 more, listed below<")
}

expect draw_key(7.5).text().contains(">Flagged: imbalance over 7.5%<")
expect draw_key(10).text().contains(">Flagged: imbalance over 10%<")
