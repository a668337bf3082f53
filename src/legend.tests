import ./fixtures { between, survey_of }

test "the legend names the sites that it has room for, and counts the rest" {
  rows = List.filled_by(15, n => "Well {n},2026-01-01,1,1,1,1,1,1").join("\n")
  drawn = draw_sites(survey_of(rows).sites)
  expect drawn.text().contains(">Well 11<") and not drawn.text().contains(">Well 12<")
  expect drawn.text().contains(">and 3 more, listed below<")
}

expect draw_key(7.5).text().contains(">Flagged: imbalance over 7.5%<")
expect draw_key(10).text().contains(">Flagged: imbalance over 10%<")

test "the legend counts the rest only if there are any" {
  count = each(12, 13)
  rows = List.filled_by(count, n => "Well {n},2026-01-01,1,1,1,1,1,1").join("\n")
  drawn = draw_sites(survey_of(rows).sites)
  expect between(drawn.text(), ">and ", "<")
    == if count == 13 { ["1 more, listed below"] } else { [] }
}

test "a name that's too long is cut short, and shown in full as a tooltip" {
  longest = "Seep below the old mill pond"
  rows = "{longest},2026-01-01,1,1,1,1,1,1\n{longest}s,2026-01-01,1,1,1,1,1,1"
  drawn = draw_sites(survey_of(rows).sites)
  expect drawn.text().contains(">{longest}</text>")
  expect drawn.text().contains(">Seep below the old mill pon…<title>{longest}s</title></text>")
}
